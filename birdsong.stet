// Lets one toy bird sing a treasure-hunt clue to another.

pub module

must only panic explicitly

import ./ear { Ear }
import ./finder
import ./frame
import ./plain_birdsong
import ./song
import ./tune

// Sound is 16-bit mono, with this many samples a second.
pub const sample_rate = song.sample_rate

// In bytes of UTF-8.
pub const max_clue_size = frame.max_clue_size

pub data ClueTooLong { size: Size }

ClueTooLong is Shown {
  fn text(self) -> LogLine {
    "the clue has {@size} bytes, and a song holds {max_clue_size}"
  }
}

// Returns the samples of a clue's song.
pub fn sing(clue: Str) -> List<i16> fails ClueTooLong {
  claim fails == (clue.size > 255)
  claim never panics
  claim terminates

  if clue.size > max_clue_size { fail ClueTooLong { size: clue.size } }
  song.render(tune.compose(clue))
}

// What became of one song.
pub type Heard =
  | clue(Text)
  | lost  // There was a song, but it failed its checksum.

// Returns what was heard of each song in a recording, in order. It's empty if no song was found.
pub fn listen(samples: [i16]) -> List<Heard> {
  claim never panics
  claim terminates
  tested claim same as plain_birdsong.listen

  var heard = List<Heard>(), explained_until = Int.min_value()
  for (start, reading) in finder.read_songs(samples, start => read_song(samples, start)) {
    if reading is some(clue) {
      last_note = tune.header_size + tune.body_size(u8(clue.size)) - 1
      explained_until = max(explained_until, start + song.place(last_note).start)
      heard.push(:clue(clue))
    } else if start > explained_until {
      // A few tunes sound like a call in places, so one inside a good song isn't a lost song.
      heard.push(:lost)
    }
  }

  heard
}

fn read_song(samples: [i16], start: song.Position) -> Text? {
  claim if result is some(clue) { clue.size <= max_clue_size }

  var ear = Ear.new(samples, start)
  size = tune.read_size(ear.rate_notes(tune.header_size))
  tune.read_clue(ear.rate_notes(tune.body_size(size)))
}
