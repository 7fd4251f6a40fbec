// Times an hour of the playground with a song each minute, live and as a whole recording. Run it
// with STET_CORES=1.

import birdsong { Heard, Listener, sample_rate }
import random
import ./recording

fn main() {
  var rng = random.new(1)
  hour = recording.hour(edit rng)

  var started = Clock.monotonic()
  whole = birdsong.listen(hour)
  Console.print("the whole recording: {(Clock.monotonic() - started).ms()} ms")

  var listener = Listener.new(), heard = List<Heard>()
  started = Clock.monotonic()
  for piece in hour.chunks(sample_rate / 100) {
    for report in listener.hear(piece) { heard.push(report.heard) }
  }

  for report in listener.finish() { heard.push(report.heard) }
  Console.print("live: {(Clock.monotonic() - started).ms()} ms, {heard.size} songs of {whole.size}")

  var slowest = 0s
  for piece in hour.chunks(sample_rate / 100) {
    started = Clock.monotonic()
    _ = listener.hear(piece)
    slowest = max(slowest, Clock.monotonic() - started)
  }

  Console.print("the slowest piece: {slowest.micros()} microseconds")
}
