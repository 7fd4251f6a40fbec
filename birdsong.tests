test "a sentence takes about twelve seconds to sing" {
  expect sing("Look under the bench beside the red slide.").size / sample_rate == 12
}

test "a clue that doesn't fit is refused, and its size is counted in bytes" {
  expect sing("a".repeat(256)) fails ClueTooLong { size: 256 }
  expect sing("é".repeat(128)) fails ClueTooLong { size: 256 }
}
