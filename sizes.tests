import random
import ./birdsong { sing }
import ./clarity { header_fit }
import ./testing/ratings { heard_clearly }
import ./testing/sounds
import ./tune { no_ratings, read_size }

test "a shorter reading is ruled out for one bird, and not for two" {
  expect not may_be_shorter(sing("Hop"), 0, 3)
  expect may_be_shorter(sing("Hop"), 0, 4)
  expect may_be_shorter(sounds.duet(sing("Dig!"), sing("Hop")), 0, 4)
  expect not may_be_shorter(sounds.duet(sing("Dig"), sing("Hop!")), 0, 3)
}

test "a header's fit is never over the best possible for its size, and ends at it" (
  seed: u32,
  size: u8,
) {
  var rng = random.new(seed), header = copy heard_clearly("?".repeat(size))[..header_size]
  for edit heard in header {
    if rng.chance(0.1) { heard = no_ratings }
    if rng.chance(0.5) { heard[rng.below(pitch_count)] = u8(rng.below(100)) }
  }

  (likeliest, bits) = (read_size(header), header_fit(header))
  if likeliest == frame.max_clue_size { return }
  var with_it = Sizes.below(likeliest + 1), without_it = Sizes.below(likeliest)
  for at, heard in header {
    expect with_it.best_possible_fit() > bits
    with_it.hear(heard, at)
    without_it.hear(heard, at)
  }

  expect bits < with_it.best_possible_fit() < bits + 0.01
  expect without_it.best_possible_fit() < bits
}
