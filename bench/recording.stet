// Makes up the recordings that the benchmarks listen to.

import birdsong { sample_rate }
import random { Rng }
import ../demo/playground

const minute = 60 * sample_rate

// An hour of the playground, with a song each minute.
pub fn hour(edit rng: Rng) -> List<i16> {
  var samples = List<i16>()
  samples.reserve_exact(60 * minute)
  for index in 0..60 {
    samples.append(record(birdsong.sing(invent_clue(index, edit rng)), minute, edit rng))
  }

  samples
}

// A sentence of 30 to 90 bytes, which its number sets apart from the others.
pub fn invent_clue(number: Int, edit rng: Rng) -> Text {
  words = ["look", "under", "behind", "the", "red", "mossy", "slide", "bench", "oak", "and", "dig"]
  size = rng.between(30, 90)
  var clue = "Clue {number}:"
  while clue.size < size { clue.add(" {words[rng.below(words.size)]}") }
  "{clue.first_bytes(size - 1)}."
}

// Puts a song anywhere in `size` samples of noise that's 0 to 21 dB louder than it.
pub fn record(song: [i16], size: Size, edit rng: Rng) -> List<i16> {
  noise_gain = F32(10).pow(F32(21.0 * rng.float()) / 20.0)
  var sound = playground.noise(size, edit rng).map(level => noise_gain * level)
  start = rng.below(size - song.size)
  for at, level in playground.normalized(song.map(level => F32(level))) {
    sound[start + at] += level
  }

  gain = 4000.0 / F32(1).hypot(noise_gain)
  sound.map(level => i16((gain * level).to_int_clamped(-32_768, 32_767)))
}
