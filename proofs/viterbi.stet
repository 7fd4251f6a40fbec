// Why the decoder's 16-bit lanes and packed choices stand for the exact ones in trellis.stet.

part of viterbi

// Whether a 16-bit score is an exact one, wrapped.
spec fn wraps(short: i16, exact: Int) -> Bool { (exact - short) % 65_536 == 0 }

spec fn has_scores(ratings: [Rating], steps: Int, scores: [i16; state_count]) -> Bool {
  every state in 0..state_count { wraps(scores[state], trellis.score(ratings, steps, state)) }
}

spec fn takes_upper(ratings: [Rating], step: Int, state: State) -> Bool {
  trellis.source(ratings, step, state) >= half
}

// Whether a lane has the right score for a state after this step, and a lead of the right sign.
spec fn is_chosen(ratings: [Rating], step: Int, state: State, score: i16, lead: i16) -> Bool {
  wraps(score, trellis.score(ratings, step + 1, state))
    and (lead < 0) == takes_upper(ratings, step, state)
}

// Where a state's bit is, in a word of choices.
spec fn position_of(state: State) -> Int { state / 2 + state % 2 * 32 }

spec fn has_choices(ratings: [Rating], step: Int, word: u64) -> Bool {
  opaque
  every state in 0..state_count {
    has_bit(word, position_of(state)) == takes_upper(ratings, step, state)
  }
}

// One gain, or its opposite, serves all four of a lane's branches.
spec fn is_lane_gain(ratings: [Rating], step: Int, k: Int, gain: i16) -> Bool {
  0 <= k < half
    and trellis.gain(ratings, step, k, false) == gain
    and trellis.gain(ratings, step, k, true) == -gain
    and trellis.gain(ratings, step, k + half, false) == -gain
    and trellis.gain(ratings, step, k + half, true) == gain
}

proof fn lane_signs(k: Int) {
  require 0 <= k < half

  spec (first, second) = (outputs(k, false).0, outputs(k, false).1)
  claim first_signs[k] == if first { 1 } else { -1 }
  claim second_signs[k] == if second { 1 } else { -1 }
  claim outputs(k, true) == (not first, not second)
  claim outputs(k + half, false) == (not first, not second)
  claim outputs(k + half, true) == (first, second)
}

proof fn lane_gain(ratings: [Rating], step: Int, k: Int, first: i16, second: i16, gain: i16) {
  require 0 <= k < half, 0 <= 2 * step < ratings.size - 1
  require first == ratings[2 * step], second == ratings[2 * step + 1]
  require gain == first_signs[k] *% first +% second_signs[k] *% second
  claim is_lane_gain(ratings, step, k, gain)

  lane_signs(k)
}

// Comparing two wrapped scores is as good as comparing the exact ones, if those are close.
proof fn wrapped_choice(lower: i16, upper: i16, exact_lower: Int, exact_upper: Int) {
  require wraps(lower, exact_lower), wraps(upper, exact_upper)
  require -32_768 <= exact_lower - exact_upper <= 32_767
  claim lower -% upper == exact_lower - exact_upper
  claim wraps(upper +% max(lower -% upper, 0), max(exact_lower, exact_upper))
}

proof fn lane_chooses(ratings: [Rating], step: Int, k: Int, lower: i16, upper: i16, gain: i16) {
  require step >= 0, 0 <= k < half, is_lane_gain(ratings, step, k, gain)
  require wraps(lower, trellis.score(ratings, step, k))
  require wraps(upper, trellis.score(ratings, step, k + half))

  spec even_lead = (lower +% gain) -% (upper -% gain)
  spec odd_lead = (lower -% gain) -% (upper +% gain)
  claim is_chosen(ratings, step, 2 * k, upper -% gain +% max(even_lead, 0), even_lead)
  claim is_chosen(ratings, step, 2 * k + 1, upper +% gain +% max(odd_lead, 0), odd_lead)

  trellis.scores_stay_close(ratings, step, k, k + half, memory)
  trellis.scores_stay_close(ratings, step, k + half, k, memory)
  (exact_lower, exact_upper) =
    (trellis.score(ratings, step, k), trellis.score(ratings, step, k + half))
  wrapped_choice(lower +% gain, upper -% gain, exact_lower + gain, exact_upper - gain)

  // The odd state makes the same choice, with the opposite gain.
  wrapped_choice(lower -% gain, upper +% gain, exact_lower - gain, exact_upper + gain)
}

proof fn step_back(ratings: [Rating], step: Int, word: u64, position: u64, chosen: u64) {
  require 0 <= step < ratings.size / 2, has_choices(ratings, step, word)
  require position == position_of(path(ratings, step + 1)), chosen == (word >> position) & 1
  claim chosen == path(ratings, step - 5) % 2
  claim ((position & 1) << 5) | ((position & 31) >> 1) | (chosen << 4)
    == position_of(path(ratings, step))

  state = path(ratings, step + 1)
  prove path(ratings, step) == state / 2 + 32 * chosen
  trellis.oldest_bit(ratings, step - 5)
}

proof fn adding_a_bit(byte: u64, bit: Int, chosen: u64) {
  require 0 <= bit < 8, byte < 1 << bit, chosen <= 1
  claim byte | (chosen << bit) < 1 << (bit + 1)
  claim every k in 0..8 {
    has_bit(byte | (chosen << bit), k) == if k == bit { chosen == 1 } else { has_bit(byte, k) }
  }
}
