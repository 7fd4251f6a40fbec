// Sends one made-up clue across the playground, at several levels of noise.

import birdsong { Heard, sample_rate }
import random { Rng }
import ./playground
import ./walk { Walk }

// The noise is the same at every level, and only its loudness changes.
pub type Trial { pub readonly clue: Text, song: List<F32>, noise: List<F32> }

// What the listening child does during the song. Half of those who walk go toward the singer.
pub type Motion = standing | steady_walk | change_of_pace

pub fn Trial.new(seed: Int, index: Size, motion: Motion = :standing) -> Trial {
  var rng = random.stream(seed, index)
  clue = invent_clue(edit rng)
  sung = birdsong.sing(clue) catch _ { panic("every invented clue fits in a song") }
  samples = match motion {
    :standing => sung
    :steady_walk => Walk { speed: [walk.top_speed, -walk.top_speed][index % 2] }.hear(sung)
    :change_of_pace => walk.with_one_change(sung.size, edit rng).hear(sung)
  }

  // The listener doesn't know when the song will start.
  var song = List.filled(rng.between(sample_rate / 2, 2 * sample_rate), F32(0))
  song.append(playground.normalized(samples.map(level => F32(level))))
  song.grow_by(sample_rate / 2, 0.0)
  noise = playground.noise(song.size, edit rng)
  Trial { clue, song, noise }
}

// What the microphone picks up, if the noise is this many decibels louder than the song. With none,
// there's no noise at all.
pub fn Trial.recording(self, decibels: Int?) -> List<i16> {
  noise_gain = if decibels is some(level) { F32(10).pow(F32(level) / 20.0) } else { 0.0 }

  // The microphone turns itself down as the playground gets louder, but the worst shouts still
  // clip.
  gain = 4000.0 / F32(1).hypot(noise_gain)
  List.filled_by(@song.size, at => {
    i16((gain * (@song[at] + noise_gain * @noise[at])).to_int_clamped(-32_768, 32_767))
  })
}

pub type Outcome = survived | lost | missed | garbled

pub fn outcome(sent: Str, heard: [Heard]) -> Outcome {
  if heard.any(song => song is :clue(clue) and clue != sent) { return :garbled }
  if heard.any(song => song is :clue(_)) { return :survived }
  if heard.is_empty() { :missed } else { :lost }
}

fn invent_clue(edit rng: Rng) -> Text {
  opening =
    pick(edit rng, ["Look", "Dig", "Search", "Tiptoe over and peek", "Hop twice, then hunt"])
  where = pick(edit rng, ["under", "behind", "beside", "just north of", "ten steps from"])
  kind = pick(edit rng, ["red", "wobbly", "tallest", "mossy", "creaky old", "second"])
  thing = pick(edit rng, ["slide", "bench", "oak tree", "sandpit", "see-saw", "climbing frame"])
  prize = pick(edit rng, ["a key", "the map", "3 gold coins", "a blue feather", "the next bird"])
  "{opening} {where} the {kind} {thing} for {prize}."
}

fn pick(edit rng: Rng, words: [Str]) -> Text { copy words[rng.below(words.size)] }
