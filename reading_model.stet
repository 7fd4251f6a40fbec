// Says what it means for a song to give a clue. Nothing here is ever run.
//
// A try gives a clue if the likeliest frame for its notes is that clue's bytes and their checksum.
// An ear has a whole try at any song, and an early one at a long song. The first five functions
// differ only in which tries they count.

import ./early
import ./frame
import ./notes { Notes }
import ./song { Position }
import ./track { begin_song, rate_song }
import ./tune

// The try that has all of the notes.
pub spec fn whole_try_gives(notes: Notes, clue: Str) -> Bool {
  opaque

  claim if result {
    clue.size <= frame.max_clue_size and notes.body.size == tune.body_size(u8(clue.size))
  }

  clue.size <= frame.max_clue_size
    and tune.is_likeliest(tune.body_bits(notes.body), frame.pack(clue))
}

// The try that has only the early notes. It's false for a short song.
pub spec fn early_try_gives(notes: Notes, clue: Str) -> Bool {
  notes.early() is some(heard) and whole_try_gives(heard, clue)
}

// The try that an ear makes first, which needs only the notes that `begin_song` rates.
pub spec fn first_try_gives(notes: Notes, clue: Str) -> Bool {
  if early.note_count(notes.body.size) is none {
    whole_try_gives(notes, clue)
  } else {
    early_try_gives(notes, clue)
  }
}

// Both tries of one ear.
pub spec fn either_try_gives(notes: Notes, clue: Str) -> Bool {
  whole_try_gives(notes, clue) or early_try_gives(notes, clue)
}

// Every try of both ears, at the song that starts there in a recording.
pub spec fn either_ear_gives(samples: [i16], start: Position, clue: Str) -> Bool {
  first_try_gives(begin_song(samples, start, :standing).notes, clue)
    or either_try_gives(rate_song(samples, start, :standing), clue)
    or either_try_gives(rate_song(samples, start, :walking), clue)
}

// Whether either ear can hear the notes of a tune after the call at `start`.
pub spec fn has_tune(samples: [i16], start: Position) -> Bool {
  rate_song(samples, start, :standing).are_audible()
    or rate_song(samples, start, :walking).are_audible()
}
