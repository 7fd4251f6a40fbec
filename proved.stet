// The package's rules that take more than one call to state.

import ./convolution { Rating, coded_size, encode, is_coded_size }
import ./trellis { fit }
import ./viterbi

// However long or noisy the ratings are, no message agrees with them better than the one decoded.
pub proof fn no_message_fits_better(ratings: [Rating], other: [u8]) {
  require ratings.size == coded_size(other.size)

  spec steps = ratings.size / 2
  claim fit(encode(other), ratings, steps) <= fit(encode(viterbi.decode(ratings)), ratings, steps)

  chosen = viterbi.decode(ratings)
  convolution.ends_in_zero(other)
  trellis.fit_is_at_most_score(ratings, other, encode(other), steps)
  trellis.decoding_has_score(ratings, chosen, encode(chosen), steps)
}

// A message comes back exactly if every rating leans toward the bit that was sent.
pub proof fn a_clear_message_comes_back(message: [u8], ratings: [Rating]) {
  require trellis.leans_toward(ratings, encode(message))
  claim viterbi.decode(ratings) == message

  trellis.clear_ratings_decode(ratings, message, encode(message))
  trellis.one_decoding(ratings, message, viterbi.decode(ratings))
}
