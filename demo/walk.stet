// How a song sounds to a child who walks toward the singer, or away.

import birdsong { sample_rate }
import math { pi }
import random { Rng }

// In meters a second, as all speeds here are.
const speed_of_sound = 343.0
pub const top_speed = 1.5

// Setting off or stopping takes half a second, and turning back a whole one.
const acceleration = 3.0

// A speed is toward the singer, or away if it's negative.
pub data Walk { speed: F64, changes: List<Change> = [] }

// The child starts to change to another speed, this many seconds into the song.
pub data Change { at: F64, speed: F64 }

// Sets off, stops or turns back, toward the singer or away, at any moment of this many samples.
pub fn with_one_change(size: Size, edit rng: Rng) -> Walk {
  speed = if rng.chance(0.5) { top_speed } else { -top_speed }
  (before, after) = [(0.0, speed), (speed, 0.0), (speed, -speed)][rng.below(3)]
  at = rng.float() * F64(size) / F64(sample_rate)
  Walk { speed: before, changes: [Change { at, speed: after }] }
}

// Changes speed again and again during this many samples, most often to a full walk or a stop.
pub fn aimless(size: Size, edit rng: Rng) -> Walk {
  var changes = List<Change>(), at = 2.0 * rng.float() - 1.0
  while at < F64(size) / F64(sample_rate) {
    changes.push(Change { at, speed: any_speed(edit rng) })
    at += 3.0 * rng.float()
  }

  Walk { speed: any_speed(edit rng), changes }
}

fn any_speed(edit rng: Rng) -> F64 {
  top_speed * [-1.0, 0.0, 1.0, 2.0 * rng.float() - 1.0][rng.below(4)]
}

// Returns a sound as the child's bird records it.
pub fn Walk.hear(self, sound: [i16]) -> List<i16> {
  step = acceleration / F64(sample_rate)
  var heard = List<i16>(), time = 0.0, speed = @speed
  while time < F64(sound.size) {
    now = F64(heard.size) / F64(sample_rate)
    wanted = @changes.last_where(change => change.at <= now)?.speed else @speed
    heard.push(level_at(sound, time))
    speed += (wanted - speed).clamp(-step, step)
    time += 1.0 + speed / speed_of_sound
  }

  heard
}

// The sound between its samples. Taking the nearest sample would add noise of its own.
fn level_at(samples: [i16], time: F64) -> i16 {
  before = time.to_int() else panic("a time is finite")
  weights = sinc_weights[((time - F64(before)) * F64(phases)).to_int_clamped(0, phases - 1)]
  var level = 0.0
  for tap, weight in weights {
    level += weight * F64(samples.get(before + tap + 1 - reach) else 0)
  }

  i16(level.to_int_clamped(-32_768, 32_767))
}

// A windowed sinc that reaches this many samples each way, for each of this many times between two.
const reach = 8
const phases = 128

const sinc_weights: List<List<F64>> = List.filled_by(phases, phase => {
  List.filled_by(2 * reach, tap => {
    angle = pi * ((F64(phase) + 0.5) / F64(phases) - F64(tap + 1 - reach))
    angle.sin() / angle * (angle / F64(2 * reach)).cos().powi(2)
  })
})
