fn digits(bits: [Bool]) -> Text { bits.map(bit => "{Int(bit)}").join("") }

test "a single 1 is answered by the two generators, 171 and 133 in octal" {
  coded = encode([0x80])
  expect digits(List.filled_by(7, step => coded[2 * step])) == "1111001"
  expect digits(List.filled_by(7, step => coded[2 * step + 1])) == "1011011"
  expect not coded[14..].has(true)
}

test "the code is linear, so that answer settles all others" (pairs: List<(u8, u8)>) {
  a = encode(pairs.map(pair => pair.0))
  b = encode(pairs.map(pair => pair.1))
  expect encode(pairs.map(pair => pair.0 ^ pair.1)) == List.filled_by(a.size, at => a[at] != b[at])
}

expect digits(encode([])) == "000000000000"
