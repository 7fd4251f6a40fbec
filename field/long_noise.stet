// Listens to hours of noise with no song in it. A bird that reported a lost song there would keep
// asking for a clue that nobody sang.

import parallel
import random { Rng }
import ../birdsong
import ../demo/playground
import ../testing/sounds { hiss }

const minute = 60 * birdsong.sample_rate

fn main() {
  // Hiss is the noise most like a call. One of these minutes has an evidence of 37.3, and a call
  // needs 38.
  expect_nothing("hiss", 30 * 60, (edit rng) => hiss(minute, 4000, edit rng))

  var hour_rng = random.new(1)
  hour = hiss(60 * minute, 4000, edit hour_rng)
  if not birdsong.listen(hour).is_empty() { panic("an hour of hiss in one piece gave a song") }

  expect_nothing("the playground", 2 * 60, (edit rng) => {
    playground.noise(minute, edit rng)
      .map(level => { i16((4000.0 * level).to_int_clamped(-32_768, 32_767)) })
  })
}

fn expect_nothing(name: Str, minutes: Size, record: pure fn(edit Rng) -> List<i16>) {
  parallel.each_index(minutes, seed => {
    var rng = random.new(seed)
    heard = birdsong.listen(record(edit rng))
    if not heard.is_empty() { panic("minute {seed} of {name} gave {heard}") }
  })
}
