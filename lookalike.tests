import random
import ./birdsong
import ./demo/walk { Walk }
import ./finder
import ./plain_birdsong
import ./testing/clues { call_like_early }
import ./testing/sounds { silence }

// Whether the tuned and the plain code both hear `expected`.
fn are_heard_as(samples: [i16], expected: [birdsong.Heard]) -> Bool {
  birdsong.listen(samples) == expected and plain_birdsong.listen(samples) == expected
}

fn call_like_place() -> Position {
  [0, place] = finder.find_songs(sounds.sung(call_like_early))
    else panic("the tune is like a call in one place")
  place
}

test "a tune that's like a call isn't a lost song, wherever it starts and whatever joins it" {
  (start, hiss, echo_divisor) = each((1, 0, 1000), (34, 0, 3), (20_003, 2000, 1000))
  sung = birdsong.sing(call_like_early)
  var rng = random.new(1), samples = sounds.hiss(start + sung.size, hiss, edit rng)
  sounds.mix_in(edit samples, sung, start, 2)
  sounds.mix_in(edit samples, sung, start + 300, 2 * echo_divisor)
  expect finder.find_songs(samples).size == 2
  expect are_heard_as(samples, [:clue(call_like_early)])
}

test "a tune that's like a call only at a walk isn't a lost song" {
  clue = clues.call_like_at_a_walk
  samples = Walk { speed: 1.25 }.hear(birdsong.sing(clue))
  expect finder.find_songs(samples).size == 2
  expect are_heard_as(samples, [:clue(clue)])
}

test "a real call is reported even at the very place where a tune is like one" {
  var samples = birdsong.sing(call_like_early).map(level => level / 2)
  sounds.mix_in(edit samples, song.render([0]), call_like_place(), 4)
  expect are_heard_as(samples, [:clue(call_like_early), :lost])
}

test "a tune explains a call only near the place where it's like one" {
  (sung, place) = (birdsong.sing(call_like_early), call_like_place())
  for sign in [-1, 1] {
    expect is_in_tune(sung, place, call_like_early, sign * (song.call_length - 1000))
    expect not is_in_tune(sung, place, call_like_early, sign * (song.call_length + 1000))
  }
}

test "a song is heard or lost in a buzz that passes for a call, and the buzz is left out" {
  var rng = random.new(52)
  buzz = sounds.hiss(64, 4000, edit rng).repeat(1300)
  expect finder.find_songs(buzz).size > 1
  expect are_heard_as(buzz, [])

  var whole = copy buzz, cut = copy buzz
  sounds.mix_in(edit whole, birdsong.sing("a"), 22_001, 8)
  sounds.mix_in(edit cut, song.render([0]), 22_001, 8)
  expect are_heard_as(whole, [:clue("a")])
  expect are_heard_as(cut, [:lost])
}

// The buzz that's most like a call, which is its own chirps over and over, in a little hiss.
fn chirping_buzz_at_a_walk(seed: u32) -> List<i16> {
  var rng = random.new(seed), buzz = silence(rng.between(1000, 20_000))
  (chirps, period) = (song.render([0]), block_length * rng.between(1, 6))
  for chirp in [song.call[0], song.call[2]] {
    sound = chirps[chirp.start..][..song.note_length]
    for start in block_length * rng.below(3) - 1024..buzz.size by period {
      sounds.mix_in(edit buzz, sound, start, 16)
    }
  }

  var samples = sounds.hiss(30_000, 300, edit rng)
  sounds.mix_in(edit samples, walk.aimless(buzz.size, edit rng).hear(buzz), rng.below(9000), 1)
  samples
}

test "a buzz that passes for a call at a walk is left out" {
  // In these, its repeats drift out of step with the blocks.
  samples = chirping_buzz_at_a_walk(each(2274, 2447, 2992, 5456, 6538))
  expect not finder.find_songs(samples).is_empty()
  expect are_heard_as(samples, [])
}

// A sound and echoes that are as loud as it, `count` in all, each this many samples after the last.
fn in_hiss(peak: Int, sound: [i16], count: Size, gap: Size) -> List<i16> {
  var rng = random.new(1), samples = sounds.hiss(sound.size + 10_000, peak, edit rng)
  for n in 0..count { sounds.mix_in(edit samples, sound, 1000 + n * gap, 12) }
  samples
}

test "echoes make a buzz of a faint call only if there are many, in step with the blocks" {
  call = song.render([0])
  expect are_heard_as(in_hiss(16_000, call, buzz_repeats - 1, 10 * block_length), [:lost])
  expect are_heard_as(in_hiss(16_000, call, buzz_repeats, 10 * block_length), [])
  expect are_heard_as(in_hiss(16_000, call, buzz_repeats, 10 * block_length + 20), [:lost])
}

test "it takes far more echoes to make a buzz of a clear call" {
  count = each(buzz_repeats - 1, buzz_repeats, clear_buzz_repeats - 1)
  gap = 10 * block_length + each(0, 20)
  expect are_heard_as(in_hiss(3000, song.render([0]), count, gap), [:lost])
  expect are_heard_as(in_hiss(3000, song.render([0]), 2 * clear_buzz_repeats, 3 * block_length), [])
}

test "a call whose echoes make a buzz of it is reported if a tune follows it" {
  samples = in_hiss(15_000, sounds.spoiled("Dig"), buzz_repeats, 10 * block_length)
  expect finder.find_songs(samples).all(start => is_buzz(samples, start))
  expect are_heard_as(samples, [:lost])
}
