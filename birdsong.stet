// Lets one toy bird sing a treasure-hunt clue to another.

pub module

must only panic explicitly

part birdsong_model, listener

import ./finder
import ./follower { Follower }
import ./frame
import ./lookalike
import ./plain_birdsong
import ./reading { Reading, read_song }
import ./reading_model { either_ear_gives }
import ./song { Position, last_note_start }
import ./tape { Tape }
import ./track { longest_wait }
import ./tune
import ./turns { Turns }
import ./watch { Call, Watch, are_apart }

// Sound is 16-bit mono, with this many samples a second.
pub const sample_rate = song.sample_rate

// In bytes of UTF-8.
pub const max_clue_size = frame.max_clue_size

pub data ClueTooLong { size: Size }

ClueTooLong is Shown {
  fn text(self) -> LogLine {
    "the clue has {@size} bytes, and a song holds {max_clue_size}"
  }
}

// Returns the samples of a clue's song.
pub fn sing(clue: Str) -> List<i16> fails ClueTooLong {
  claim fails == (clue.size > 255)
  claim never panics
  claim terminates

  if clue.size > max_clue_size { fail ClueTooLong { size: clue.size } }
  song.render(tune.compose(clue))
}

// What became of one song.
pub type Heard =
  | clue(Text)
  | lost  // There was a song, but it failed its checksum.

// Returns what was heard of each song in a recording, in order. It's empty if no song was found.
pub fn listen(samples: [i16]) -> List<Heard> {
  // A child is only given a clue that was decoded from the recording along with its checksum.
  claim every heard in result {
    if heard is :clue(clue) {
      any start: Position { either_ear_gives(samples, start, clue) }
    }
  }

  // Each song that's found gives its clue, or else is reported as lost. A call with an audible tune
  // after it is never left out, whatever else it sounds like.
  claim is_report(samples, result, read_songs(samples))

  claim never panics
  claim terminates
  tested claim same as plain_birdsong.listen

  songs = read_songs(samples)
  var heard = List<Heard>(), sung_until = Int.min_value()
  for at, (start, reading) in songs {
    invariant is_report(samples, heard, songs[..at])
    invariant every entry in heard {
      if entry is :clue(clue) {
        any from: Position { either_ear_gives(samples, from, clue) }
      }
    }

    invariant every (from, earlier) in songs[..at] {
      if earlier is :clue(clue) { from + last_note_start(u8(clue.size)) <= sung_until }
    }

    match reading {
      :clue(clue) => {
        prove either_ear_gives(samples, start, clue)
        sung_until = max(sung_until, start + last_note_start(u8(clue.size)))
        heard.push(:clue(clue))
      }
      :damaged => heard.push(:lost)
      :no_tune => if not lookalike.is_buzz(samples, start) {
        is_in_tune =
          start <= sung_until and songs[..at].any(earlier => explains(samples, earlier, start))
        if not is_in_tune { heard.push(:lost) }
      }
    }
  }

  heard
}

// Where a song starts, and what was read there.
type Song = (Position, Reading)

fn read_songs(samples: [i16]) -> List<Song> {
  claim every (start, reading) in result { reading == read_song(samples, start) }
  claim never panics

  finder.read_songs(samples, start => read_song(samples, start))
}

// Whether the call at `start` is only part of the tune of an earlier song, which gave its clue.
fn explains(samples: [i16], earlier: Song, start: Position) -> Bool {
  proved require if earlier.1 is :clue(clue) { clue.size <= max_clue_size }

  (from, :clue(clue)) = earlier else return false
  start <= from + last_note_start(u8(clue.size))
    and lookalike.is_in_tune(samples, start, clue, from)
}
