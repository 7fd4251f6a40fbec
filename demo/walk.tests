// How many samples fewer the child records of three seconds of sound.
fn samples_saved(walk: Walk) -> Int {
  3 * sample_rate - walk.hear(List.filled(3 * sample_rate, i16(0))).size
}

test "a song is shorter by the time that sound takes to cover the ground gained" {
  // A meter is 46.6 samples.
  expect samples_saved(Walk { speed: 0.0 }) == 0
  expect samples_saved(Walk { speed: 1.5 }) == 208
  expect samples_saved(Walk { speed: -1.5 }) == -211
  expect samples_saved(Walk { speed: 0.0, changes: [Change { at: 1.0, speed: 1.5 }] }) == 121
  expect samples_saved(Walk { speed: -1.5, changes: [Change { at: 0.5, speed: 1.5 }] }) == 69
}

test "a tone rises as the child comes nearer" {
  tone = List.filled_by(2000, at => i16((10_000.0 * F64(at).sin()).to_int_clamped(-10_000, 10_000)))
  heard = Walk { speed: 1.5 }.hear(tone)
  for at in 100..1900 {
    expect F64(heard[at]).is_near(10_000.0 * (F64(at) * (1.0 + 1.5 / 343.0)).sin(), 60.0)
  }
}
