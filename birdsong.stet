// Lets one toy bird sing a treasure-hunt clue to another.

pub module

import ./ear { Ear }
import ./finder
import ./frame
import ./song
import ./tune

// Sound is 16-bit mono, with this many samples a second.
pub const sample_rate = song.sample_rate

// In bytes of UTF-8.
pub const max_clue_size = frame.max_clue_size

pub data ClueTooLong { size: Size }

ClueTooLong is Shown {
  fn text(self) -> LogLine {
    "the clue has {@size} bytes, and a song holds {max_clue_size}"
  }
}

// Returns the samples of a clue's song.
pub fn sing(clue: Str) -> List<i16> fails ClueTooLong {
  claim fails == (clue.size > 255)

  if clue.size > max_clue_size { fail ClueTooLong { size: clue.size } }
  song.render(tune.compose(clue))
}

// What became of one song.
pub type Heard =
  | clue(Text)
  | lost  // There was a song, but it failed its checksum.

// Returns what was heard of each song in a recording, in order. It's empty if no song was found.
pub fn listen(samples: [i16]) -> List<Heard> {
  finder.find_songs(samples).map(start => hear_song(samples, start))
}

fn hear_song(samples: [i16], start: Int) -> Heard {
  var ear = Ear.new(samples, start)
  size = tune.read_size(ear.rate_notes(tune.header_size))
  body = ear.rate_notes(tune.body_size(size))
  if tune.read_clue(body) is some(clue) { :clue(clue) } else { :lost }
}
