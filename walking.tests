// Listens while a child walks toward the singer, or away.

import random
import ./birdsong { listen, sample_rate, sing }
import ./demo/walk { Change, Walk }
import ./recordings

const bench_clue = "Look under the bench beside the red slide."

test "a clue is heard at a steady walk, toward the singer or away" {
  set_time_limit(120s)
  clue = each(bench_clue, "", "Follow the fence. ".repeat(14) + "Dig")
  expect listen(Walk { speed: each(1.5, -1.5) }.hear(sing(clue))) == [:clue(clue)]
}

test "a clue is heard though the child sets off during the song" {
  sets_off = Walk { speed: 0.0, changes: [Change { at: 3.0, speed: 1.5 }] }
  expect listen(sets_off.hear(sing(bench_clue))) == [:clue(bench_clue)]
}

test "a clue is heard though the child turns back during the call" {
  turns = Walk { speed: -1.5, changes: [Change { at: 0.2, speed: 1.5 }] }
  expect listen(turns.hear(sing(bench_clue))) == [:clue(bench_clue)]
}

test "each song of a recording is heard at its own pace" {
  samples = Walk { speed: 1.5 }.hear(sing("one"))
    + List.filled(2 * sample_rate, i16(0))
    + Walk { speed: -1.5 }.hear(sing("two"))
  expect listen(samples) == [:clue("one"), :clue("two")]
}

test "a song with a wrong checksum is lost at a walk" {
  spoiled = recordings.spoiled_song("Dig by the oak", 1)
  expect listen(Walk { speed: each(1.5, -1.5) }.hear(spoiled)) == [:lost]
}

test "a clue is heard at a walk though an echo comes right behind it" {
  heard = Walk { speed: -1.5 }.hear(sing("Dig by the oak"))
  expect listen(recordings.beside_wall(heard, heard, 16, 2)) == [:clue("Dig by the oak")]
}

// field/wall.stet does the same live, with clues of every size.
test "without noise, one echo at any steady pace never costs a walking child the clue" (seed: u32) {
  set_time_limit(120s)
  var rng = random.new(seed)
  clue = "Hop".first_bytes(rng.below(4))
  direct = Walk { speed: F64(rng.between(-30, 30)) / 20.0 }.hear(sing(clue))
  echo = Walk { speed: F64(rng.between(-30, 30) * rng.below(2)) / 20.0 }.hear(sing(clue))
  delay = rng.between(1, [60, 1000, 15_000][rng.below(3)])
  heard = listen(recordings.beside_wall(direct, echo, delay, rng.between(2, 10)))
  expect heard.filter(entry => entry is :clue(_)) == [:clue(clue)]
}

// field/moving_bird.stet does the same with clues of every size.
test "without noise, a clue comes back exactly, however the child walks" (
  text: Text,
  delay: u8,
  seed: u32,
) {
  set_time_limit(120s)
  var rng = random.new(seed)
  clue = text.first_bytes(4)
  sung = sing(clue)
  samples = List.filled(delay, i16(0)) + walk.aimless(sung.size, edit rng).hear(sung)
  expect listen(samples) == [:clue(clue)]
}

test "no sound that repeats itself is a song, however the child walks past it" (seed: u32) {
  set_time_limit(120s)
  var rng = random.new(seed)

  // These periods are in step with the call's chirps at some speed, or nearly.
  period = 64 * rng.between(1, 3) + rng.between(-1, 1)
  buzz = recordings.hiss(period, 4000, edit rng).repeat(rng.between(1000, 30_000) / period)
  expect listen(walk.aimless(buzz.size, edit rng).hear(buzz)).is_empty()
}
