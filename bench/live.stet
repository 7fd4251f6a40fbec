// Times an hour of the playground with a song each minute, live and as a whole recording. Run it
// with STET_CORES=1.

import birdsong { Heard, Listener, sample_rate }
import random
import ../testing/clues
import ../testing/sounds { hiss_over, sung }
import ./recording

fn main() {
  var rng = random.new(1)
  hour = recording.hour(edit rng)

  var started = Clock.monotonic()
  whole = birdsong.listen(hour)
  Console.print("the whole recording: {(Clock.monotonic() - started).ms()} ms")

  var listener = Listener.new(), heard = List<Heard>()
  started = Clock.monotonic()
  for piece in hour.chunks(sample_rate / 100) {
    for report in listener.hear(piece) { heard.push(report.heard) }
  }

  for report in listener.finish() { heard.push(report.heard) }
  Console.print("live: {(Clock.monotonic() - started).ms()} ms, {heard.size} songs of {whole.size}")

  var slowest = 0s
  for piece in hour.chunks(sample_rate / 100) {
    started = Clock.monotonic()
    _ = listener.hear(piece)
    slowest = max(slowest, Clock.monotonic() - started)
  }

  Console.print("the slowest piece: {slowest.micros()} microseconds")
  Console.print("giving up on a song: {time_to_give_up(edit rng).micros()} microseconds")
}

// Times the piece in which a song that broke off is given up, since that searches the last sound.
fn time_to_give_up(edit rng: random.Rng) -> Duration {
  broken = sung(clues.sentence)[..4 * sample_rate]
  var listener = Listener.new()
  for piece in hiss_over(broken, 4, 1.0, 10 * sample_rate, edit rng).chunks(sample_rate / 100) {
    was_under_way = listener.is_song_under_way()
    started = Clock.monotonic()
    _ = listener.hear(piece)
    if was_under_way and not listener.is_song_under_way() { return Clock.monotonic() - started }
  }

  panic("the song is given up within 3 seconds")
}
