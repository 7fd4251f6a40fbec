// Listens while a child walks toward the singer, or away.

import random
import ./birdsong { listen, sample_rate, sing }
import ./demo/walk { Change, Walk }
import ./testing/clues { sentence }
import ./testing/sounds { silence }

test "a clue is heard at a steady walk, toward the singer or away" {
  set_time_limit(120s)
  clue = each(sentence, "", clues.longest)
  expect listen(Walk { speed: each(1.5, -1.5) }.hear(sing(clue))) == [:clue(clue)]
}

test "a clue is heard though the child sets off during the song" {
  sets_off = Walk { speed: 0.0, changes: [Change { at: 3.0, speed: 1.5 }] }
  expect listen(sets_off.hear(sing(sentence))) == [:clue(sentence)]
}

test "a clue is heard though the child turns back during the call" {
  turns = Walk { speed: -1.5, changes: [Change { at: 0.2, speed: 1.5 }] }
  expect listen(turns.hear(sing(sentence))) == [:clue(sentence)]
}

test "each song of a recording is heard at its own pace" {
  samples = Walk { speed: 1.5 }.hear(sing("one"))
    + silence(2 * sample_rate)
    + Walk { speed: -1.5 }.hear(sing("two"))
  expect listen(samples) == [:clue("one"), :clue("two")]
}

test "a song with a wrong checksum is lost at a walk" {
  spoiled = sounds.spoiled("Dig by the oak")
  expect listen(Walk { speed: each(1.5, -1.5) }.hear(spoiled)) == [:lost]
}

test "a clue is heard at a walk though an echo comes right behind it" {
  heard = Walk { speed: -1.5 }.hear(sing("Dig by the oak"))
  expect listen(sounds.beside_wall(heard, heard, 16, 2)) == [:clue("Dig by the oak")]
}

// field/wall.stet does the same live, with clues of every size.
test "without noise, one echo at any steady pace never costs a walking child the clue" (seed: u32) {
  set_time_limit(120s)
  var rng = random.new(seed)
  clue = "Hop".first_bytes(rng.below(4))
  direct = Walk { speed: F64(rng.between(-30, 30)) / 20.0 }.hear(sing(clue))
  echo = Walk { speed: F64(rng.between(-30, 30) * rng.below(2)) / 20.0 }.hear(sing(clue))
  delay = rng.between(1, [60, 1000, 15_000][rng.below(3)])
  heard = listen(sounds.beside_wall(direct, echo, delay, rng.between(2, 10)))
  expect heard.filter(entry => entry is :clue(_)) == [:clue(clue)]
}

// field/moving_bird.stet does the same with clues of every size.
test "without noise, a clue comes back exactly, however the child walks" (
  text: Text,
  delay: u8,
  seed: u32,
) {
  set_time_limit(120s)
  var rng = random.new(seed)
  clue = text.first_bytes(4)
  sung = sing(clue)
  samples = silence(delay) + walk.aimless(sung.size, edit rng).hear(sung)
  expect listen(samples) == [:clue(clue)]
}

test "no sound that repeats itself is a song, however the child walks past it" (seed: u32) {
  set_time_limit(120s)
  var rng = random.new(seed)

  // These periods are in step with the call's chirps at some speed, or nearly.
  period = 64 * rng.between(1, 3) + rng.between(-1, 1)
  buzz = sounds.hiss(period, 4000, edit rng).repeat(rng.between(1000, 30_000) / period)
  expect listen(walk.aimless(buzz.size, edit rng).hear(buzz)).is_empty()
}
