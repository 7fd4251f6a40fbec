// The package's rules that take more than one call to state.

import ./convolution { Rating, coded_size, encode, is_coded_size }
import ./frame
import ./trellis { fit }
import ./tune { NoteRatings, header_size }
import ./viterbi

// However long or noisy the ratings are, no message agrees with them better than the one decoded.
pub proof fn no_message_fits_better(ratings: [Rating], other: [u8]) {
  require ratings.size == coded_size(other.size)

  spec steps = ratings.size / 2
  claim fit(encode(other), ratings, steps) <= fit(encode(viterbi.decode(ratings)), ratings, steps)

  chosen = viterbi.decode(ratings)
  convolution.ends_in_zero(other)
  trellis.fit_is_at_most_score(ratings, other, encode(other), steps)
  trellis.decoding_has_score(ratings, chosen, encode(chosen), steps)
}

// A message comes back exactly if every rating leans toward the bit that was sent.
pub proof fn a_clear_message_comes_back(message: [u8], ratings: [Rating]) {
  require trellis.leans_toward(ratings, encode(message))
  claim viterbi.decode(ratings) == message

  trellis.clear_ratings_decode(ratings, message, encode(message))
  trellis.one_decoding(ratings, message, viterbi.decode(ratings))
}

// A tune gives back its size and its clue, if each note's own pitch is rated above the others.
// - That the ear rates them so when there's no noise is only tested.
pub proof fn a_clear_tune_gives_its_clue(clue: Str, ratings: [NoteRatings]) {
  require clue.size <= 255, tune.is_heard_clearly(ratings, tune.compose(clue))
  claim ratings.size == header_size + tune.body_size(u8(clue.size))
  claim tune.read_size(ratings[..header_size]) == clue.size
  claim tune.read_clue(ratings[header_size..]) == clue

  (sung, bytes) = (tune.compose(clue), frame.pack(clue))
  tune.clear_header(ratings, sung, u8(clue.size), bytes)
  tune.clear_body(ratings, sung, u8(clue.size), bytes)
  tune.only_likeliest(tune.body_bits(ratings[header_size..]), bytes)
}
