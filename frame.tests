test "a frame gives back its clue" (clue: Text) {
  frame = pack(clue)
  expect unpack(frame) == clue
}

test "any one or two wrong bits are caught" {
  sent = pack("Dig here")
  for first in 0..8 * sent.size {
    for second in first..8 * sent.size {
      var frame = copy sent
      frame[first / 8] ^= u8(1) << (first % 8)
      if second != first { frame[second / 8] ^= u8(1) << (second % 8) }
      expect unpack(frame) is none
    }
  }
}

test "the zeros that silence decodes to are never a frame" {
  for size in 0..=max_clue_size + checksum_size {
    zeros = List.filled(size, u8(0))
    expect unpack(zeros) is none
  }
}

test "bytes that aren't text are refused, even with the right checksum" {
  var frame: List<u8> = [0xff]
  frame.put_be32(checksum([0xff]))
  expect unpack(frame) is none
}
