// Says what a Viterbi decoder has to choose, in exact arithmetic. Both decoders are proved to
// choose this. Nothing here is ever run.

part proofs/trellis

import ./convolution { Rating, State, bit_at, is_encoding, memory, outputs, state_after }

// The most that two ratings can add to a score, or take from it.
pub const max_gain = 2 * 128

// The encoder starts in state 0. The other states start too far behind to catch up in the six steps
// that it takes for paths from state 0 to replace them all.
pub const handicap = 16 * max_gain

pub spec fn agreement(bit: Bool, rating: Int) -> Int {
  if bit { rating } else { -rating }
}

pub spec fn rating_at(ratings: [Rating], at: Int) -> Rating { ratings.get(at) else 0 }

// How well a step's two ratings agree with what the encoder sends for `bit` in `state`.
pub spec fn gain(ratings: [Rating], step: Int, state: State, bit: Bool) -> Int {
  opaque

  claim -max_gain <= result <= max_gain

  (first, second) = outputs(state, bit)
  agreement(first, rating_at(ratings, 2 * step))
    + agreement(second, rating_at(ratings, 2 * step + 1))
}

// The score of the best path that's in `state` after this many steps.
pub spec fn score(ratings: [Rating], steps: Int, state: State) -> Int {
  opaque

  decreases steps
  claim -handicap - max(steps, 0) * max_gain <= result <= max(steps, 0) * max_gain

  if steps <= 0 {
    return if state == 0 { 0 } else { -handicap }
  }

  (lower, upper, bit) = (state / 2, state / 2 + 32, state % 2 == 1)
  max(
    score(ratings, steps - 1, lower) + gain(ratings, steps - 1, lower, bit),
    score(ratings, steps - 1, upper) + gain(ratings, steps - 1, upper, bit),
  )
}

// The score of the best path that takes this step from `from`, with this bit.
pub spec fn score_via(ratings: [Rating], step: Int, from: State, bit: Bool) -> Int {
  score(ratings, step, from) + gain(ratings, step, from, bit)
}

// The state from which a step best reaches `state`. On a tie, it's the lower one.
pub spec fn source(ratings: [Rating], step: Int, state: State) -> State {
  opaque

  claim result == state / 2 or result == state / 2 + 32

  (lower, upper, bit) = (state / 2, state / 2 + 32, state % 2 == 1)
  if score_via(ratings, step, upper, bit) > score_via(ratings, step, lower, bit) {
    upper
  } else {
    lower
  }
}

// The state of the best path after this many steps. It ends in state 0, as the encoder does.
pub spec fn path(ratings: [Rating], steps: Int) -> State {
  opaque

  decreases ratings.size / 2 - steps

  if steps >= ratings.size / 2 { 0 } else { source(ratings, steps, path(ratings, steps + 1)) }
}

// Whether this is the message that takes the encoder along the best path.
pub spec fn is_decoding(ratings: [Rating], message: [u8]) -> Bool {
  ratings.size == 16 * message.size + 2 * memory
    and every at in 0..8 * message.size { bit_at(message, at) == (path(ratings, at + 1) % 2 == 1) }
}

// Whether a path from state 0 can be in `state` after this many steps.
pub spec fn is_reached(steps: Int, state: State) -> Bool {
  state == 0
    or (steps >= 1 and state < 2)
    or (steps >= 2 and state < 4)
    or (steps >= 3 and state < 8)
    or (steps >= 4 and state < 16)
    or (steps >= 5 and state < 32)
    or steps >= 6
}

pub proof fn best_step(ratings: [Rating], step: Int, state: State) {
  require step >= 0

  spec (lower, upper, bit) = (state / 2, state / 2 + 32, state % 2 == 1)
  claim score(ratings, step + 1, state)
    == max(score_via(ratings, step, lower, bit), score_via(ratings, step, upper, bit))
  claim score(ratings, step + 1, state)
    == score_via(ratings, step, source(ratings, step, state), bit)
  claim (source(ratings, step, state) == upper)
    == (score_via(ratings, step, upper, bit) > score_via(ratings, step, lower, bit))
}

// Scores never drift far apart, however long the message is. Two states that differ only in their
// newest few bits can be reached from one state in as many steps.
pub proof fn scores_stay_close(ratings: [Rating], steps: Int, a: State, b: State, bits: Int) {
  require 0 <= bits <= memory, a >> bits == b >> bits
  claim score(ratings, steps, a) - score(ratings, steps, b) <= handicap + 2 * bits * max_gain
  decreases bits

  if steps > 0 and bits > 0 {
    before_a = source(ratings, steps - 1, a)
    before_b = b / 2 + before_a / 32 * 32
    scores_stay_close(ratings, steps - 1, before_a, before_b, bits - 1)
  }
}

proof fn handicap_holds(ratings: [Rating], steps: Int, state: State) {
  require 0 <= steps <= memory
  claim if is_reached(steps, state) {
    score(ratings, steps, state) >= -steps * max_gain
  } else {
    score(ratings, steps, state) <= -handicap + steps * max_gain
  }

  decreases steps

  if steps > 0 {
    handicap_holds(ratings, steps - 1, state / 2)
    handicap_holds(ratings, steps - 1, state / 2 + 32)
  }
}

// A path that doesn't start in state 0 never wins.
pub proof fn source_is_reached(ratings: [Rating], step: Int, state: State) {
  require step >= 0, is_reached(step + 1, state)
  claim is_reached(step, source(ratings, step, state))

  if step < memory {
    handicap_holds(ratings, step, state / 2)

    // No path has reached the upper source yet, so its handicap keeps it from winning.
    handicap_holds(ratings, step, state / 2 + 32)
  }
}

pub proof fn path_is_reached(ratings: [Rating], steps: Int) {
  require steps >= 0
  claim is_reached(steps, path(ratings, steps))
  decreases ratings.size / 2 - steps

  if steps < ratings.size / 2 {
    path_is_reached(ratings, steps + 1)
    source_is_reached(ratings, steps, path(ratings, steps + 1))
  }
}

// A state's oldest bit was the newest five steps before.
pub proof fn oldest_bit(ratings: [Rating], steps: Int) {
  require steps + 5 <= ratings.size / 2
  claim path(ratings, steps + 5) / 32 == path(ratings, steps) % 2

  prove every at in steps..steps + 5 { path(ratings, at) % 32 == path(ratings, at + 1) / 2 }
  prove path(ratings, steps + 1) / 2 % 2 == path(ratings, steps) % 2
}

pub proof fn one_decoding(ratings: [Rating], a: [u8], b: [u8]) {
  require is_decoding(ratings, a), is_decoding(ratings, b)
  claim a == b

  convolution.same_bits(a, b)
}

// How well some coded bits agree with their ratings, over this many steps.
pub spec fn fit(coded: [Bool], ratings: [Rating], steps: Int) -> Int {
  require 0 <= 2 * steps <= coded.size == ratings.size
  decreases steps

  if steps == 0 { return 0 }
  (first, second) = (2 * steps - 2, 2 * steps - 1)
  fit(coded, ratings, steps - 1)
    + agreement(coded[first], ratings[first])
    + agreement(coded[second], ratings[second])
}

// Whether every rating leans toward the bit that was sent, however slightly.
pub spec fn leans_toward(ratings: [Rating], coded: [Bool]) -> Bool {
  ratings.size == coded.size and every at in 0..coded.size { agreement(coded[at], ratings[at]) > 0 }
}
