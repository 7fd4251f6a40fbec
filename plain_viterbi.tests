import ./convolution { encode }

fn sure_ratings(message: [u8]) -> List<Rating> {
  encode(message).map(bit => if bit { i8(100) } else { i8(-100) })
}

test "any four wrong bits are corrected" (message: [u8; 5], places: [u8; 4]) {
  sent = sure_ratings(message)
  var heard = copy sent
  for place in places {
    heard[Int(place) % sent.size] = -sent[Int(place) % sent.size]
  }

  expect decode(heard) == message
}

fn total_agreement(message: [u8], ratings: [Rating]) -> Int {
  var total = 0
  for at, bit in encode(message) { total += Int(ratings[at]) * (2 * Int(bit) - 1) }
  total
}

test "no message agrees with the ratings better than the one chosen" (ratings: [Rating; 28]) {
  chosen = total_agreement(decode(ratings), ratings)
  for byte in 0..256 { expect total_agreement([u8(byte)], ratings) <= chosen }
}

test "when everything ties, zeros are chosen" { expect decode([i8(0); 44]) == [0, 0] }
