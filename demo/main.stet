// Sends clues across a noisy playground, and reports how many survive as the noise rises,
// for a child who stands and for one who walks.

import birdsong
import cli
import io
import parallel
import ./trial { Motion, Outcome, Trial }
import ./walk
import ./wav

// Sings clues through made-up shouts, wind and squeaking swings.
data Options {
  clues: ClueCount = 300,  // how many clues to send at each level of noise
  seed: Int = 1,  // another seed gives other clues and other noise
  wav: cli.File?,  // save the first song here, alone and then in noise, in place of the report
}

type ClueCount = Int where it >= 1

Options is cli.Cli {
  clues as "--clues N", seed as "--seed N", wav as "--wav FILE"
}

// How many decibels louder the noise is than the song.
const levels: List<Int?> = [none, 0, 6, 9, 12, 15, 18, 21, 24, 27, 30]

fn main() -> u8 {
  options = cli.read<Options>("demo") catch e { return cli.report(e) }
  if options.wav is some(file) {
    first = Trial.new(options.seed, 0)
    io.save(file.path(), wav.encode(first.recording(none) + first.recording(12)))
    Console.print("Saved this clue, alone and then under +12 dB of noise:\n  {first.clue}")
  } else {
    report(options)
  }

  0
}

fn report(options: Options) {
  Console.print(
    "Singing {options.clues.with_noun("clue", "clues")} across the playground, such as:"
  )
  Console.print("  {Trial.new(options.seed, 0).clue}\n")

  print_table(options, :standing)
  Console.print("\nA lost song failed its checksum. A missed one was never noticed.")

  Console.print("\nAt a steady walk of {walk.top_speed} m/s, toward the singer or away:")
  print_table(options, :steady_walk)
  Console.print("\nSetting off, stopping or turning back once during the song:")
  print_table(options, :change_of_pace)
}

fn print_table(options: Options, motion: Motion) {
  outcomes =
    parallel.filled_by(options.clues, index => send(Trial.new(options.seed, index, motion)))
  Console.print("noise over song  survived    lost  missed garbled")
  for at, level in levels {
    Console.print(row(level, outcomes.map(by_level => by_level[at])))
  }
}

fn send(sent: Trial) -> List<Outcome> {
  levels.map(level => trial.outcome(sent.clue, birdsong.listen(sent.recording(level))))
}

fn row(level: Int?, outcomes: [Outcome]) -> Text {
  label = if level is some(decibels) { "+{decibels} dB" } else { "no noise" }
  var line = label.pad_start(15) + "  "
  for kind in Outcome.all {
    line.add("{outcomes.count(outcome => outcome == kind)}".pad_start(8))
  }

  bar = "#".repeat(25 * outcomes.count(outcome => outcome == :survived) / outcomes.size)
  if not bar.is_empty() { line.add("  {bar}") }
  line
}
