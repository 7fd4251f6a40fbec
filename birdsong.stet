// Lets one toy bird sing a treasure-hunt clue to another.

pub module

import ./frame
import ./song
import ./tune

// Sound is 16-bit mono, with this many samples a second.
pub const sample_rate = song.sample_rate

// In bytes of UTF-8.
pub const max_clue_size = frame.max_clue_size

pub data ClueTooLong { size: Size }

ClueTooLong is Shown {
  fn text(self) -> LogLine {
    "the clue has {@size} bytes, and a song holds {max_clue_size}"
  }
}

// Returns the samples of a clue's song.
pub fn sing(clue: Str) -> List<i16> fails ClueTooLong {
  claim fails == (clue.size > 255)

  if clue.size > max_clue_size { fail ClueTooLong { size: clue.size } }
  song.render(tune.compose(clue))
}
