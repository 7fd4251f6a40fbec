import codec

test "a file has the bytes that Python's wave module writes" {
  file = encode([1, -2])
  expect codec.hex(file[..24]) == "524946462800000057415645666d74201000000001000100"
  expect codec.hex(file[24..]) == "803e0000007d00000200100064617461040000000100feff"
}
