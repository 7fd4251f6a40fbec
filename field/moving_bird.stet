// Carries a singing bird toward the listener and away, at the speeds that README.md gives.

import math { pi }
import parallel
import ../birdsong
import ../demo/trial { Outcome, Trial }

const clue_count = 24

// In meters a second, as all speeds here are.
const speed_of_sound = 343.0

fn main() {
  for direction in [-1.0, 1.0] {
    expect_all(:survived, speed: direction * 0.5, decibels: 12)
    expect_all(:survived, speed: direction * 1.0, decibels: none)
    expect_all(:lost, speed: direction * 1.4, decibels: none)
  }
}

fn expect_all(expected: Outcome, speed: F64, decibels: Int?) {
  parallel.each_index(clue_count, index => {
    sent = Trial.new(1, index)
    outcome = trial.outcome(sent.clue, birdsong.listen(carried(sent.recording(decibels), speed)))
    if outcome != expected {
      panic("at {speed} m/s, clue {index} was {outcome}, not {expected}")
    }
  })
}

// A sound as it's heard while its source comes nearer at this speed.
fn carried(samples: [i16], speed: F64) -> List<i16> {
  rate = speed_of_sound / (speed_of_sound - speed)
  size = (F64(samples.size) / rate).to_int() else panic("the speed is far below that of sound")
  List.filled_by(size, at => level_at(samples, F64(at) * rate))
}

// The sound between its samples. Taking the nearest sample would add noise of its own.
fn level_at(samples: [i16], time: F64) -> i16 {
  before = time.to_int() else panic("a time is finite")
  weights = sinc_weights[((time - F64(before)) * F64(phases)).to_int_clamped(0, phases - 1)]
  var level = 0.0
  for tap, weight in weights {
    level += weight * F64(samples.get(before + tap + 1 - reach) else 0)
  }

  i16(level.to_int_clamped(-32_768, 32_767))
}

// A windowed sinc that reaches this many samples each way, for each of this many times between two.
const reach = 8
const phases = 128

const sinc_weights: List<List<F64>> = List.filled_by(phases, phase => {
  List.filled_by(2 * reach, tap => {
    angle = pi * ((F64(phase) + 0.5) / F64(phases) - F64(tap + 1 - reach))
    angle.sin() / angle * (angle / F64(2 * reach)).cos().powi(2)
  })
})
