// Carries a listening bird toward the singer and away, as README.md says that a child may.

import parallel
import random
import ../birdsong
import ../demo/trial { Motion, Trial }
import ../demo/walk { Walk }
import ../testing/clues

fn main() {
  every_size_comes_back()
  expect_survivors(:steady_walk, decibels: 6)
  expect_survivors(:change_of_pace, decibels: 0)
  for direction in [-1.0, 1.0] {
    expect_all_survive(speed: direction * 0.5, decibels: 12)
    expect_all_survive(speed: direction * 1.0, decibels: none)
    expect_all_survive(speed: direction * 1.4, decibels: none)
  }

  running_garbles_nothing()
}

fn every_size_comes_back() {
  parallel.each_index(birdsong.max_clue_size + 1, size => {
    var rng = random.new(size)
    clue = clues.invent(size, edit rng)
    sung = birdsong.sing(clue)
    steady = Walk { speed: [walk.top_speed, -walk.top_speed][size % 2] }
    turn_in_call = walk.with_one_change(birdsong.sample_rate, edit rng)
    for way in [steady, turn_in_call, walk.aimless(sung.size, edit rng)] {
      heard = birdsong.listen(way.hear(sung))
      if heard != [:clue(clue)] { panic("a clue of {size} bytes gave {heard} on {way}") }
    }
  })
}

// At least 285 of the demo's 300 clues have to survive.
fn expect_survivors(motion: Motion, decibels: Int) {
  outcomes = parallel.filled_by(300, index => {
    sent = Trial.new(1, index, motion)
    trial.outcome(sent.clue, birdsong.listen(sent.recording(decibels)))
  })

  survivors = outcomes.count(outcome => outcome == :survived)
  if survivors < 285 {
    panic("only {survivors} clues survived a {motion} at +{decibels} dB")
  }
}

fn expect_all_survive(speed: F64, decibels: Int?) {
  parallel.each_index(24, index => {
    outcome = outcome_at(speed, index, decibels)
    if outcome != :survived { panic("at {speed} m/s, clue {index} was {outcome}") }
  })
}

// Above a walk, a song may be heard, lost or missed.
fn running_garbles_nothing() {
  parallel.each_index(200, index => {
    speed = [1.0, -1.0][index % 2] * (walk.top_speed + F64(index) / 40.0)
    if outcome_at(speed, index, none) == :garbled { panic("at {speed} m/s, a clue was garbled") }
  })
}

fn outcome_at(speed: F64, index: Size, decibels: Int?) -> trial.Outcome {
  sent = Trial.new(1, index)
  trial.outcome(sent.clue, birdsong.listen(Walk { speed }.hear(sent.recording(decibels))))
}
