// Carries a singing bird toward the listener and away, at the speeds that README.md gives.

import parallel
import ../birdsong
import ../demo/trial { Outcome, Trial }
import ../demo/walk { Walk }

const clue_count = 24

fn main() {
  for direction in [-1.0, 1.0] {
    expect_all(:survived, speed: direction * 0.5, decibels: 12)
    expect_all(:survived, speed: direction * 1.0, decibels: none)
    expect_all(:lost, speed: direction * 1.4, decibels: none)
  }
}

fn expect_all(expected: Outcome, speed: F64, decibels: Int?) {
  parallel.each_index(clue_count, index => {
    sent = Trial.new(1, index)
    outcome =
      trial.outcome(sent.clue, birdsong.listen(Walk { speed }.hear(sent.recording(decibels))))
    if outcome != expected {
      panic("at {speed} m/s, clue {index} was {outcome}, not {expected}")
    }
  })
}
