// Sends clues across a noisy playground, and reports how many survive as the noise rises.

import birdsong
import cli
import parallel
import ./trial { Outcome, Trial }

// Sings clues through made-up shouts, wind and squeaking swings.
data Options {
  clues: ClueCount = 300,  // how many clues to send at each level of noise
  seed: Int = 1,           // another seed gives other clues and other noise
}

type ClueCount = Int where it >= 1

Options is cli.Cli { clues as "--clues N", seed as "--seed N" }

// How many decibels louder the noise is than the song.
const levels: List<Int?> = [none, 0, 6, 9, 12, 15, 18, 21, 24, 27, 30]

fn main() -> u8 {
  options = cli.read<Options>("demo") catch e { return cli.report(e) }
  Console.print(
    "Singing {options.clues.with_noun("clue", "clues")} across the playground, such as:"
  )
  Console.print("  {Trial.new(options.seed, 0).clue}\n")

  outcomes = parallel.filled_by(options.clues, index => send(Trial.new(options.seed, index)))
  Console.print("noise over song  survived    lost  missed garbled")
  for at, level in levels {
    Console.print(row(level, outcomes.map(by_level => by_level[at])))
  }

  Console.print("\nA lost song failed its checksum. A missed one was never noticed.")
  0
}

fn send(sent: Trial) -> List<Outcome> {
  levels.map(level => trial.outcome(sent.clue, birdsong.listen(sent.recording(level))))
}

fn row(level: Int?, outcomes: [Outcome]) -> Text {
  label = if level is some(decibels) { "+{decibels} dB" } else { "no noise" }
  var line = label.pad_start(15) + "  "
  for kind in Outcome.all {
    line.add("{outcomes.count(outcome => outcome == kind)}".pad_start(8))
  }

  bar = "#".repeat(25 * outcomes.count(outcome => outcome == :survived) / outcomes.size)
  if not bar.is_empty() { line.add("  {bar}") }
  line
}
