// Decides what a song says, from what a standing and a walking ear heard of it.

import ./frame
import ./notes { Notes }
import ./reading_model {
  early_try_gives, either_ear_gives, either_try_gives, has_tune, whole_try_gives,
}
import ./sizes { may_be_shorter }
import ./song { Position }
import ./track { begin_song, rate_song }

// What follows a call.
pub type Reading =
  | clue(Text)
  | damaged  // There's a tune, but it failed its checksum.
  | no_tune  // The song was cut off or drowned, or else the call was some other sound.

// Reads the song whose call begins at `start`, in a whole recording.
pub fn read_song(samples: [i16], start: Position) -> Reading {
  // It gives a clue exactly when either ear's likeliest frame is a clue and its checksum, early or
  // at the end.
  claim if result is :clue(clue) {
    clue.size <= frame.max_clue_size and either_ear_gives(samples, start, clue)
  }

  // The standing ear's clue gives way only to a shorter one, or to an early one.
  claim every clue: Text {
    if rate_song(samples, start, :standing) returns notes and whole_try_gives(notes, clue) {
      result is :clue(given)
        and (given == clue
          or given.size < clue.size
          or early_try_gives(notes, given)
          or early_try_gives(rate_song(samples, start, :walking), given))
    }
  }

  // It never gives way to a longer one if its header is audible.
  claim every clue: Text {
    if rate_song(samples, start, :standing) returns notes
        and either_try_gives(notes, clue)
        and notes.has_audible_header() {
      result is :clue(given) and given.size <= clue.size
    }
  }

  claim every clue: Text {
    if either_ear_gives(samples, start, clue) { result is :clue(_) }
  }

  // Only `:no_tune` can go unreported, so this keeps a failed song from being taken for a buzz.
  claim if result is :no_tune { not has_tune(samples, start) }

  // Most songs need only the standing ear's first try.
  begun = begin_song(samples, start, :standing)
  if begun.notes.soonest_clue() is some(clue)
      and not may_be_shorter(samples, start, u8(clue.size)) {
    return :clue(clue)
  }

  standing = begun.rate_rest(samples, start)
  prove identical(standing, rate_song(samples, start, :standing))
  walking = rate_song(samples, start, :walking)
  if walking.outranks(standing) { judge(walking, standing) } else { judge(standing, walking) }
}

// What two ears make of a song, if the first outranks the second.
fn judge(first: Notes, second: Notes) -> Reading {
  claim if result is :clue(clue) {
    either_try_gives(first, clue) or either_try_gives(second, clue)
  }

  claim every clue: Text {
    if either_try_gives(first, clue) or either_try_gives(second, clue) { result is :clue(_) }
  }

  // The second ear's clue beats the first's only if it's early, and overtakes it.
  claim every clue: Text {
    if either_try_gives(first, clue) {
      result is :clue(given)
        and (given == clue
          or early_try_gives(first, given)
          or (second.overtakes(first) and early_try_gives(second, given)))
    }
  }

  claim if result is :no_tune { not first.are_audible() and not second.are_audible() }

  for attempt in attempts(first, second) {
    notes = if attempt.is_by_first { first } else { second }
    if attempt.clue(notes) is some(clue) { return :clue(clue) }
  }

  failure(first, second)
}

// What two ears make of a song that gave no clue.
pub fn failure(first: Notes, second: Notes) -> Reading {
  if first.are_audible() or second.are_audible() { :damaged } else { :no_tune }
}

// Each ear tries for a long clue early, and for any clue at the end.
pub table Attempt | is_by_first: Bool | is_early: Bool {
  first_early     | true              | true
  first_whole     | true              | false
  second_early    | false             | true
  second_whole    | false             | false
}

// The clue that this attempt gives, from the notes of the ear that makes it.
pub fn Attempt.clue(self, notes: Notes) -> Text? {
  claim every clue: Text {
    (result == clue)
      == if @is_early { early_try_gives(notes, clue) } else { whole_try_gives(notes, clue) }
  }

  if @is_early { (try notes.early()).clue() } else { notes.clue() }
}

// The order of the attempts, which the headers alone decide. A listener can't take a clue back, so
// the first to pass wins, in a whole recording too.
pub fn attempts(first: Notes, second: Notes) -> [Attempt; 4] {
  if second.overtakes(first) {
    [:first_early, :second_early, :first_whole, :second_whole]
  } else {
    [:first_early, :first_whole, :second_early, :second_whole]
  }
}
