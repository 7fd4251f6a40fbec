// Makes up the sounds that the tests and the trials listen to. Sizes and times are in samples.

import random { Rng }
import ../birdsong
import ../demo/walk
import ../plain_tune
import ../song
import ../tune

// A song ends with its last note and a breath.
pub const last_note_to_end = song.length(1) - song.place(0).start

pub fn sung(clue: Str) -> List<i16> {
  birdsong.sing(clue) catch _ { panic("every clue here fits") }
}

// The song of a clue, with these bits of its checksum flipped before it's encoded.
pub fn spoiled(clue: Str, flipped: u32 = 1) -> List<i16> {
  require clue.size <= birdsong.max_clue_size

  // The code is linear, so flipping a frame's bits flips its notes by those bits' own notes.
  var notes = tune.compose(clue), damage = List.filled(clue.size, u8(0))
  damage.put_be32(flipped)
  for at, note in plain_tune.to_notes(damage) { notes[tune.header_size + at] ^= note }
  song.render(notes)
}

pub fn silence(size: Size) -> List<i16> { List.filled(size, i16(0)) }

// A sound, and then enough silence for a listener to be done with it.
pub fn then_silence(sound: [i16]) -> List<i16> { sound + silence(70 * song.sample_rate) }

// A sound with silence in place of its samples from `from` up to `to`.
pub fn with_gap(take sound: List<i16>, from: Size, to: Size) -> List<i16> {
  sound[from..to].fill(0)
  sound
}

pub fn hiss(size: Size, peak: Int, edit rng: Rng) -> List<i16> {
  List.filled_by(size, _ => i16(rng.between(-peak, peak)))
}

// A steady buzz of up to this size, which may be silent. Its period is often in step with the
// call's chirps, where it's most like a call.
pub fn any_buzz(size: Size, edit rng: Rng) -> List<i16> {
  period = [1, 64][rng.below(2)] * rng.between(1, 5) + rng.below(2) * rng.below(200)
  hiss(period, 2000 * rng.below(3), edit rng).repeat(size / period)
}

// Adds a sound at 1 / `divisor` of its level. What falls outside the recording is left out, and
// what's too loud clips.
pub fn mix_in(edit samples: [i16], sound: [i16], start: Int, divisor: Int) {
  for at in max(start, 0)..min(start + sound.size, samples.size) {
    level = Int(samples[at]) + Int(sound[at - start]) / divisor
    samples[at] = i16(level.clamp(-32_768, 32_767))
  }
}

// A sound at 1 / `divisor` of its level, in `size` samples of hiss with this many times its power.
pub fn hiss_over(sound: [i16], divisor: Int, times: F64, size: Size, edit rng: Rng) -> List<i16> {
  // Even hiss has a third of the power of its peak.
  power = sound.sum(level => (F64(level) / F64(divisor)).powi(2)) / F64(sound.size)
  peak = (3.0 * times * power).sqrt().ceil().to_int() else panic("a power is finite")
  var samples = hiss(size, peak, edit rng)
  mix_in(edit samples, sound, 0, divisor)
  samples
}

// A sound between two hard walls: this many copies at an eighth of its level, `gap` samples apart.
pub fn echoing(sound: [i16], copies: Size, gap: Size) -> List<i16> {
  var samples = silence(sound.size + copies * gap)
  for n in 0..copies { mix_in(edit samples, sound, n * gap, 8) }
  samples
}

// A sound at half its level, and its echo from `delay` on, at 1 / `divisor` of that.
pub fn beside_wall(direct: [i16], echo: [i16], delay: Size, divisor: Int) -> List<i16> {
  var samples = silence(max(direct.size, delay + echo.size))
  mix_in(edit samples, direct, 0, 2)
  mix_in(edit samples, echo, delay, 2 * divisor)
  samples
}

// Two songs that start together. The standing ear follows the first, and the walking ear the
// second, which is a little louder and is heard at a walk.
pub fn duet(standing: [i16], walking: [i16]) -> List<i16> {
  walked = walk.Walk { speed: walk.top_speed }.hear(walking)
  var samples = silence(max(standing.size, walked.size))
  mix_in(edit samples, standing, 0, 5)
  mix_in(edit samples, walked, 0, 4)
  samples
}

// Up to three calls, from plain to barely there, anywhere in some hiss that has a clap in it. In
// half of the scenes, they're heard at a walk.
pub fn scene(size: Size, edit rng: Rng) -> List<i16> {
  peak = [0, 2, 300, 4000, 30_000][rng.below(5)]
  var samples = hiss(size, peak, edit rng)
  var call = song.render([0])
  if rng.chance(0.5) { call = walk.aimless(call.size, edit rng).hear(call) }
  for _ in 0..rng.between(1, 3) {
    divisor = max(rng.between(5000, 200_000) / max(peak, 100), 1)
    mix_in(edit samples, call, rng.between(-song.call_length, size), divisor)
  }

  mix_in(edit samples, hiss(rng.below(500), 32_767, edit rng), rng.between(0, size), 1)
  samples
}

// A call at a walk and two standing ones after it, in some hiss. They're from twice as loud as the
// first to far fainter, and many are near the limits of what's taken for its echo.
pub fn echoed_call(edit rng: Rng) -> List<i16> {
  call = song.render([0])
  var samples = hiss(36_000, [0, 300, rng.below(9000)][rng.below(3)], edit rng)
  start = rng.below(1000)
  mix_in(edit samples, walk.Walk { speed: 3.0 * rng.float() - 1.5 }.hear(call), start, 8)
  for latest in [400, 17_000] {
    mix_in(edit samples, call, start + rng.below(latest), rng.between(4, [16, 80][rng.below(2)]))
  }

  samples
}
