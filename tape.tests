type PieceSizes = List<u16> where it.size <= 12

test "a tape has its latest piece and what came just before, each sample in its place" (
  sizes: PieceSizes,
) {
  var tape = Tape.new(), given = 0
  for size in [longest_piece, longest_piece, longest_piece] + sizes.map(n => n % longest_piece) {
    // Only every thousandth sample is numbered, to keep the test quick.
    var piece = List.filled(size, i16(0))
    for time in given.round_up(1000)..given + size by 1000 {
      piece[time - given] = i16(time / 1000)
    }

    tape.record(piece)
    for time in max(given - memory, 0).round_up(1000)..given + size by 1000 {
      expect tape.samples[tape.position(time)] == time / 1000
    }

    expect tape.position(max(given - memory, 0)) >= 0 and tape.position(0) % block_length == 0
    given += size
    expect tape.now() == given
  }
}

test "a tape reaches no further than its sound, until it's stopped" {
  var tape = Tape.new()
  tape.record([1, 2, 3])
  expect tape.reaches(3) and not tape.reaches(4)
  tape.stop()
  expect tape.reaches(1_000_000)
}
