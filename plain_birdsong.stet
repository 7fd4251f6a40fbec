// Listens with the plain finder, ear and tune, one song after another. It says what `listen` has to
// hear. No toy runs it.

import ./birdsong { Heard }
import ./pace { Pace }
import ./plain_ear { Ear }
import ./plain_finder
import ./plain_song
import ./plain_tune
import ./song { Position }
import ./tune { NoteRatings }

type Clue = Text where it.size <= 255

pub fn listen(samples: [i16]) -> List<Heard> {
  var heard = List<Heard>(), good_songs = List<(Position, Clue)>()
  evidence = plain_finder.evidence_in(samples)
  for start in plain_finder.find_songs(samples) {
    if read_song(samples, start) is some(clue) {
      good_songs.push((start, clue))
      heard.push(:clue(clue))
    } else if has_tune(samples, start) {
      heard.push(:lost)
    } else if not is_buzz(evidence, start) {
      if not good_songs.any(((from, clue)) => is_in_tune(evidence, start, clue, from)) {
        heard.push(:lost)
      }
    }
  }

  heard
}

// Of the tries that pass the checksum, the one that waits for the fewest notes wins, or else an
// earlier one in this list.
fn read_song(samples: [i16], start: Position) -> Text? {
  claim if result is some(clue) { clue.size <= 255 }

  (standing, walking) = (rate_song(Ear.new(samples, start)), rate_song(walking_ear(samples, start)))
  (shorter, longer) = if walking.1.size < standing.1.size {
    (walking, standing)
  } else {
    (standing, walking)
  }

  // An early clue waits for a shorter song whose header is audible.
  has_rival = shorter.1.size < longer.1.size and plain_tune.is_audible_header(shorter.0)
  tries = [
    (early_count(shorter.1), early_clue(shorter.1)),
    (shorter.1.size, plain_tune.read_clue(shorter.1)),
    (max(early_count(longer.1), if has_rival { shorter.1.size } else { 0 }), early_clue(longer.1)),
    (longer.1.size, plain_tune.read_clue(longer.1)),
  ]

  for (_, passed) in tries.sorted_by(each => each.0) {
    if passed is some(clue) { return Clue(clue) }
  }

  none
}

// How many of a body's notes end in the first 72% of its song.
fn early_count(body: [NoteRatings]) -> Size {
  require body.size <= tune.max_body_size

  length = song.length(tune.header_size + body.size)
  List
    .filled_by(body.size, at => song.place(tune.header_size + at).start + song.note_length)
    .count(end => 100 * end <= 72 * length)
}

// A clue of 20 bytes or more can be read from just those notes.
fn early_clue(body: [NoteRatings]) -> Text? {
  require body.size <= tune.max_body_size, body.size % 4 == 3

  if body.size < tune.body_size(20) { return none }
  count = early_count(body)
  plain_tune.read_clue(List.filled_by(body.size, at => if at < count {
    body[at]
  } else {
    tune.no_ratings
  }))
}

fn has_tune(samples: [i16], start: Position) -> Bool {
  [rate_song(Ear.new(samples, start)), rate_song(walking_ear(samples, start))].any(
    ((header, body)) => plain_tune.is_audible(header, body)
  )
}

// The first of the walking ears that hear the header best.
fn walking_ear(samples: [i16], start: Position) -> Ear {
  claim result.next_note == 0

  var best: Pace = 0, best_fit = -F64.infinity()
  for guess in pace.all {
    var ear = Ear.walking(samples, start, guess)
    fit = plain_tune.header_fit(ear.rate_notes(tune.header_size))
    if fit > best_fit { (best, best_fit) = (guess, fit) }
  }

  Ear.walking(samples, start, best)
}

// Returns the ratings of a song's header, and those of its body.
fn rate_song(take ear: Ear) -> (List<NoteRatings>, List<NoteRatings>) {
  require ear.next_note == 0
  claim result.1.size <= tune.max_body_size and result.1.size % 4 == 3

  header = ear.rate_notes(tune.header_size)
  body = ear.rate_notes(tune.body_size(plain_tune.read_size(header)))
  (header, body)
}

// Whether the call at `start` comes during the song of `clue`, which began at `from`, and that
// song's notes have three quarters of its evidence by themselves at some pace, within a call's
// length of there.
fn is_in_tune(evidence: [F32], start: Position, clue: Clue, from: Position) -> Bool {
  notes = plain_tune.compose(clue)
  if start > from + song.place(notes.size - 1).start { return false }

  bar = 0.75 * evidence_at(evidence, start)
  in_song = plain_finder.evidence_in(plain_song.render(notes), walking_share: 1.0)
  place = (start - from) / 64 * 64
  for time in max(place - song.call_length, song.sample_rate)..place + song.call_length by 4 {
    if evidence_at(in_song, time) >= bar { return true }
  }

  false
}

// Whether at least six starts have three quarters of the evidence of this one, among those that are
// within a call's length, and within 2 samples of a multiple of 64 as some pace stretches it. It
// takes 15 if this one has an evidence of 60 or more.
fn is_buzz(evidence: [F32], start: Position) -> Bool {
  for speed in pace.all {
    period = 64.0 * (1.0 + pace.stretch(speed))
    var repeats = 0
    for offset in -song.call_length..song.call_length by 4 {
      if evidence_at(evidence, start + offset) < 0.75 * evidence_at(evidence, start) { continue }
      if (F64(offset) - period * (F64(offset) / period).round()).abs() <= 2.0 { repeats += 1 }
    }

    if repeats >= if evidence_at(evidence, start) < 60.0 { 6 } else { 15 } { return true }
  }

  false
}

// The evidence for a call that starts at this sample. There's none far outside the recording.
fn evidence_at(evidence: [F32], start: Int) -> F32 {
  evidence.get(start / 4 + song.call_length / 4) else 0.0
}
