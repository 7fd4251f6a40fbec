// A frame is a clue's bytes and then their checksum. Its size is sung separately, ahead of it.

import crc

// The song gives a clue's size in one byte.
pub const max_clue_size = 255
pub const checksum_size = 4
pub const max_size = max_clue_size + checksum_size

pub type FrameSize = Int where 0 <= it <= max_size

// Starting from 0 would give an empty clue the checksum 0, and the zeros that silence decodes to
// would then be a valid frame.
const checksum_start: u32 = 0xb1_2d_50_96

fn checksum(bytes: [u8]) -> u32 { crc.crc32c(checksum_start, bytes) }

pub fn pack(clue: Str) -> List<u8> {
  claim result.size == clue.size + checksum_size

  var frame = copy clue.bytes
  frame.put_be32(checksum(clue.bytes))
  frame
}

// Returns the clue in a frame, or none if the frame is damaged.
pub fn unpack(frame: [u8]) -> Str? {
  // A clue only comes from the very frame that it would be sent as.
  claim if result is some(clue) { frame == pack(clue) }

  size = frame.size - checksum_size
  if size < 0 or frame.be32(size) != checksum(frame[..size]) { return none }
  frame[..size].utf8()
}

pub proof fn a_whole_frame_gives_its_clue(clue: Str) { claim unpack(pack(clue)) == clue }
