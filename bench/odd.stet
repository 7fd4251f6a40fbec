// Times `listen` beside the plain code, on tiny and unusual recordings.

import random
import extra/timing
import ../birdsong { sample_rate }
import ../plain_birdsong
import ../testing/clues
import ../testing/sounds { silence }

fn main() {
  var rng = random.new(1)
  minute = 60 * sample_rate
  song = birdsong.sing(clues.sentence)
  compare("no sound", [])
  compare("10 ms of hiss", List.filled_by(160, _ => i16.wrap(rng.next())))
  compare("a song with no noise", song)
  compare("a minute of silence", silence(minute))
  compare("a minute of calls", song[..18_000].repeat(minute / 18_000))

  // A chirp every 64 samples has the same evidence for a call each time, so estimates can't choose.
  buzz = List.filled_by(64, at => i16(List.filled_by(8, lap => song[64 * lap + at] / 8).sum()))
  compare("a minute of buzz", buzz.repeat(minute / 64))
}

fn compare(name: Str, samples: List<i16>) {
  inputs = timing.inputs([samples])
  report = timing.run((edit bench) => {
    bench.time("plain", inputs, recording => plain_birdsong.listen(recording))
    bench.time("tuned", inputs, recording => birdsong.listen(recording))
  })

  Console.print("{name}\n{report.comparison_text("plain")}")
}
