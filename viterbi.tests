import random
import ./convolution { coded_size, encode }

fn agrees_with_plain(ratings: [Rating]) -> Bool { decode(ratings) == plain_viterbi.decode(ratings) }

test "the decoder chooses the plain decoder's bits for any ratings" (ratings: [Rating; 60]) {
  expect agrees_with_plain(ratings)
}

test "the decoder breaks ties as the plain one does" (seed: u32, size: u8) {
  // With so few values, most steps have a tie.
  var rng = random.new(seed)
  ratings = List.filled_by(coded_size(size % 24), _ => i8(rng.between(-1, 1)))
  expect agrees_with_plain(ratings)
}

test "the two decoders agree when all the ratings are the same" {
  expect agrees_with_plain(List.filled(coded_size(each(0, 1, 40)), i8(each(-128, -1, 0, 1, 127))))
}

test "the two decoders agree on the surest ratings, which spread the scores furthest" (seed: u32) {
  var rng = random.new(seed)
  ratings = List.filled_by(coded_size(48), _ => if rng.chance(0.5) { i8(127) } else { i8(-128) })
  expect agrees_with_plain(ratings)
}

test "a path that doesn't start in state 0 never wins" {
  // These are a message's coded bits from partway through, so another start fits them perfectly.
  coded = encode([u8(each(0..64)), 0xa5, 0x3c])[16..]
  expect agrees_with_plain(coded.map(bit => if bit { i8(127) } else { i8(-128) }))
}

test "scores that wrap a hundred times still choose the right bits" {
  var rng = random.new(1)
  message = rng.bytes(3300)
  ratings = encode(message).map(bit => if bit { i8(127) } else { i8(-128) })
  expect decode(ratings) == message
}
