// Why the best path spells the likeliest message, and the one that was sent if the ratings are
// clear.

part of trellis

// No message beats the score of the state that it leads to.
pub proof fn fit_is_at_most_score(ratings: [Rating], message: [u8], coded: [Bool], steps: Int) {
  require is_encoding(message, coded), coded.size == ratings.size, 0 <= steps <= coded.size / 2
  claim fit(coded, ratings, steps) <= score(ratings, steps, state_after(message, steps))
  decreases steps

  if steps > 0 { fit_is_at_most_score(ratings, message, coded, steps - 1) }
}

// The best path's last six bits are the zeros that follow a message.
proof fn path_ends_in_zeros(ratings: [Rating], steps: Int) {
  require steps > ratings.size / 2 - memory
  claim path(ratings, steps) % 2 == 0
}

// The decoded message follows the best path, and so has its score.
pub proof fn decoding_has_score(ratings: [Rating], message: [u8], coded: [Bool], steps: Int) {
  require is_decoding(ratings, message), is_encoding(message, coded), 0 <= steps <= coded.size / 2
  claim state_after(message, steps) == path(ratings, steps)
  claim fit(coded, ratings, steps) == score(ratings, steps, path(ratings, steps))
  decreases steps

  if steps == 0 {
    path_is_reached(ratings, 0)
  } else {
    decoding_has_score(ratings, message, coded, steps - 1)
    if steps > 8 * message.size { path_ends_in_zeros(ratings, steps) }
    prove path(ratings, steps - 1) == source(ratings, steps - 1, path(ratings, steps))
  }
}

proof fn sent_step_gains_most(
  ratings: [Rating],
  message: [u8],
  coded: [Bool],
  step: Int,
  from: State,
  bit: Bool,
) {
  require is_encoding(message, coded), leans_toward(ratings, coded), 0 <= step < coded.size / 2

  spec most = gain(ratings, step, state_after(message, step), bit_at(message, step))
  claim gain(ratings, step, from, bit) <= most
  claim if from == state_after(message, step) and bit != bit_at(message, step) {
    gain(ratings, step, from, bit) < most
  }

  convolution.other_bit_flips_both(from)
}

// Then the encoder's own state is always strictly ahead of the others.
proof fn sent_state_leads(
  ratings: [Rating],
  message: [u8],
  coded: [Bool],
  steps: Int,
  state: State,
) {
  require is_encoding(message, coded), leans_toward(ratings, coded), 0 <= steps <= coded.size / 2
  claim score(ratings, steps, state) <= fit(coded, ratings, steps)
  claim if score(ratings, steps, state) == fit(coded, ratings, steps) {
    state == state_after(message, steps)
      and (steps == 0 or source(ratings, steps - 1, state) == state_after(message, steps - 1))
  }

  decreases steps

  if steps > 0 {
    from = source(ratings, steps - 1, state)
    sent_state_leads(ratings, message, coded, steps - 1, from)
    sent_step_gains_most(ratings, message, coded, steps - 1, from, state % 2 == 1)
  }
}

proof fn path_is_sent(ratings: [Rating], message: [u8], coded: [Bool], steps: Int) {
  require is_encoding(message, coded), leans_toward(ratings, coded), 0 <= steps <= coded.size / 2
  claim path(ratings, steps) == state_after(message, steps)
  decreases coded.size / 2 - steps

  if steps == coded.size / 2 {
    convolution.ends_in_zero(message)
  } else {
    path_is_sent(ratings, message, coded, steps + 1)
    fit_is_at_most_score(ratings, message, coded, steps + 1)
    sent_state_leads(ratings, message, coded, steps + 1, state_after(message, steps + 1))
  }
}

pub proof fn clear_ratings_decode(ratings: [Rating], message: [u8], coded: [Bool]) {
  require is_encoding(message, coded), leans_toward(ratings, coded)
  claim is_decoding(ratings, message)

  prove every at in 0..8 * message.size {
    bit_at(message, at) == (path(ratings, at + 1) % 2 == 1)
  } by {
    path_is_sent(ratings, message, coded, at + 1)
  }
}
