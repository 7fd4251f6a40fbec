// Takes one ear through a song: in a whole recording, or live as far as the tape goes.

import ./clarity
import ./ear { Ear, Gait }
import ./early
import ./notes { Notes }
import ./pace
import ./reading_model { first_try_gives }
import ./song { Position }
import ./tape { Tape, Time }
import ./tune

// An ear, and the notes that it has rated so far. The rest are unheard.
pub type Track { pub readonly ear: Ear, pub readonly notes: Notes }
  where ear.next_note >= tune.header_size

// Rates the header of the song whose call begins at `start`, which says how many notes follow.
pub fn Track.new(samples: [i16], start: Position, gait: Gait) -> Track {
  claim result.ear.next_note == tune.header_size

  var ear = first_ear(samples, start, gait)
  header = ear.rate_notes(samples, start, tune.header_size)
  body = List.filled(tune.body_size(tune.read_size(header)), tune.no_ratings)
  Track { ear, notes: Notes { header, body } }
}

// An ear that's ready for a song's first note.
fn first_ear(samples: [i16], start: Position, gait: Gait) -> Ear {
  match gait {
    :standing => Ear.standing()
    :walking => Ear.walking(first_pace(samples, start))
  }
}

// The pace from which a walking ear hears the header best. The one that fit the call wouldn't do,
// since the child may have turned during it.
fn first_pace(samples: [i16], start: Position) -> pace.Pace {
  best = pace.all.max_by(guess => {
    var ear = Ear.walking(guess)
    clarity.header_fit(ear.rate_notes(samples, start, tune.header_size))
  })

  best else never
}

fn Track.note_count(self) -> Size { tune.header_size + @notes.body.size }

fn Track.rate_next(edit self, samples: [i16], start: Position, count: Size) {
  require @ear.next_note + count <= @note_count()
  claim @ear.next_note == old @ear.next_note + count

  done = @ear.next_note - tune.header_size
  ratings = @ear.rate_notes(samples, start, count)
  @notes.body[done..done + count].copy_from(ratings)
}

// Rates a song's header, and then as many notes as that says there are.
pub fn rate_song(samples: [i16], start: Position, gait: Gait) -> Notes {
  // The later notes make no difference to the first try.
  spec begun = begin_song(samples, start, gait).notes
  claim result.header == begun.header and result.body.size == begun.body.size
  claim every clue: Text {
    first_try_gives(result, clue) == first_try_gives(begun, clue)
  }

  claim never panics
  claim terminates

  begin_song(samples, start, gait).rate_rest(samples, start)
}

// Rates the notes that an ear's first try needs.
pub fn begin_song(samples: [i16], start: Position, gait: Gait) -> Track {
  claim result.ear.next_note
    == (early.note_count(result.notes.body.size) else (tune.header_size + result.notes.body.size))
  claim never panics
  claim terminates

  var track = Track.new(samples, start, gait)
  count = early.note_count(track.notes.body.size) else track.note_count()
  track.rate_next(samples, start, count - tune.header_size)
  track
}

pub fn Track.rate_rest(take self, samples: [i16], start: Position) -> Notes {
  proved require @ear.next_note <= tune.header_size + @notes.body.size

  spec before = old @notes
  spec count = old @ear.next_note - tune.header_size
  claim result.header == before.header and result.body.size == before.body.size
  claim if count == before.body.size { identical(result, before) }
  claim if early.note_count(before.body.size) == tune.header_size + count {
    identical(result.early(), before.early())
  }

  claim never panics
  claim terminates

  @rate_next(samples, start, @note_count() - @ear.next_note)
  @notes
}

// No song takes longer than this to read, whatever its header says.
pub const longest_wait = 65 * song.sample_rate

// Rates the notes that are on the tape by now. Returns when the last of them that sounds like part
// of a tune was sung, or else 0.
pub fn Track.read_on(edit self, sound: Tape, start: Time) -> Position {
  claim if sound.reaches(start + longest_wait) { @is_done() }

  var heard_at: Position = 0
  while not @is_done() and sound.reaches(start + @ear.reach()) {
    decreases tune.max_notes - @ear.next_note

    at = @ear.next_note - tune.header_size
    time = start + @ear.reach() - song.note_length
    @rate_next(sound.samples, sound.position(start), 1)
    if at > 0 and clarity.are_two_notes(@notes.body[at - 1], @notes.body[at]) { heard_at = time }
  }

  heard_at
}

pub fn Track.is_done(self) -> Bool { @ear.next_note >= @note_count() }

// A short song has no early notes to wait for.
pub fn Track.has_early_notes(self) -> Bool {
  @ear.next_note >= (early.note_count(@notes.body.size) else 0)
}
