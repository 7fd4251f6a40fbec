// Lets one toy bird sing a treasure-hunt clue to another.

pub module

must only panic explicitly

part follower, listener, turns

import ./ear { Ear, Gait, furthest_reach }
import ./early
import ./finder { echo_length }
import ./frame
import ./lookalike
import ./pace
import ./plain_birdsong
import ./song { Position }
import ./tape { Tape, Time }
import ./tune
import ./watch { Call, Watch, are_apart }

// Sound is 16-bit mono, with this many samples a second.
pub const sample_rate = song.sample_rate

// In bytes of UTF-8.
pub const max_clue_size = frame.max_clue_size

pub data ClueTooLong { size: Size }

ClueTooLong is Shown {
  fn text(self) -> LogLine {
    "the clue has {@size} bytes, and a song holds {max_clue_size}"
  }
}

// Returns the samples of a clue's song.
pub fn sing(clue: Str) -> List<i16> fails ClueTooLong {
  claim fails == (clue.size > 255)
  claim never panics
  claim terminates

  if clue.size > max_clue_size { fail ClueTooLong { size: clue.size } }
  song.render(tune.compose(clue))
}

// What became of one song.
pub type Heard =
  | clue(Text)
  | lost  // There was a song, but it failed its checksum.

// Returns what was heard of each song in a recording, in order. It's empty if no song was found.
pub fn listen(samples: [i16]) -> List<Heard> {
  // A child is only given a clue that was decoded from the recording along with its checksum.
  claim every heard in result {
    if heard is :clue(clue) {
      any start: Position { has_frame(samples, start, clue) }
    }
  }

  // Each song that's found gives its clue, or else is reported as lost. A call with an audible tune
  // after it is never left out, whatever else it sounds like.
  claim is_report(samples, result, read_songs(samples))

  claim never panics
  claim terminates
  tested claim same as plain_birdsong.listen

  songs = read_songs(samples)
  var heard = List<Heard>(), sung_until = Int.min_value()
  for at, (start, reading) in songs {
    invariant is_report(samples, heard, songs[..at])
    invariant every entry in heard {
      if entry is :clue(clue) {
        any from: Position { has_frame(samples, from, clue) }
      }
    }

    invariant every (from, earlier) in songs[..at] {
      if earlier is :clue(clue) { from + last_note_start(u8(clue.size)) <= sung_until }
    }

    match reading {
      :clue(clue) => {
        prove has_frame(samples, start, clue)
        sung_until = max(sung_until, start + last_note_start(u8(clue.size)))
        heard.push(:clue(clue))
      }
      :damaged => heard.push(:lost)
      :no_tune => if not lookalike.is_buzz(samples, start) {
        is_in_tune =
          start <= sung_until and songs[..at].any(earlier => explains(samples, earlier, start))
        if not is_in_tune { heard.push(:lost) }
      }
    }
  }

  heard
}

// What follows a call.
type Reading =
  | clue(Text)
  | damaged  // There's a tune, but it failed its checksum.
  | no_tune  // The song was cut off or drowned, or else the call was some other sound.

// Where a song starts, and what was read there.
type Song = (Position, Reading)

fn read_songs(samples: [i16]) -> List<Song> {
  claim every (start, reading) in result { reading == read_song(samples, start) }
  claim never panics

  finder.read_songs(samples, start => read_song(samples, start))
}

fn read_song(samples: [i16], start: Position) -> Reading {
  // It gives a clue exactly when either ear's likeliest frame is a clue and its checksum, early or
  // at the end.
  claim if result is :clue(clue) {
    clue.size <= max_clue_size and has_frame(samples, start, clue)
  }

  // The standing ear's clue gives way only to a shorter one, or to an early one.
  claim every clue: Text {
    if rate_song(samples, start, :standing) returns notes and is_frame(notes, clue) {
      result is :clue(given)
        and (given == clue
          or given.size < clue.size
          or is_early_frame(notes, given)
          or is_early_frame(rate_song(samples, start, :walking), given))
    }
  }

  // It never gives way to a longer one if its header is audible.
  claim every clue: Text {
    if rate_song(samples, start, :standing) returns notes
        and notes.has_frame(clue)
        and notes.has_audible_header() {
      result is :clue(given) and given.size <= clue.size
    }
  }

  claim every clue: Text {
    if has_frame(samples, start, clue) { result is :clue(_) }
  }

  // Only `:no_tune` can go unreported, so this keeps a failed song from being taken for a buzz.
  claim if result is :no_tune { not has_tune(samples, start) }

  // Most songs need only the standing ear's first try.
  begun = begin_song(samples, start, :standing)
  if begun.notes.soonest_clue() is some(clue)
      and not may_be_shorter(samples, start, u8(clue.size)) {
    return :clue(clue)
  }

  standing = begun.rate_rest(samples, start)
  prove identical(standing, rate_song(samples, start, :standing))
  walking = rate_song(samples, start, :walking)
  if walking.outranks(standing) { judge(walking, standing) } else { judge(standing, walking) }
}

// What two ears make of a song, if the first outranks the second.
fn judge(first: Notes, second: Notes) -> Reading {
  claim if result is :clue(clue) { first.has_frame(clue) or second.has_frame(clue) }
  claim every clue: Text {
    if first.has_frame(clue) or second.has_frame(clue) { result is :clue(_) }
  }

  // The second ear's clue beats the first's only if it's early, and overtakes it.
  claim every clue: Text {
    if first.has_frame(clue) {
      result is :clue(given)
        and (given == clue
          or is_early_frame(first, given)
          or (second.overtakes(first) and is_early_frame(second, given)))
    }
  }

  claim if result is :no_tune { not first.are_audible() and not second.are_audible() }

  for attempt in attempts(first, second) {
    notes = if attempt.is_by_first { first } else { second }
    if notes.clue_at(attempt) is some(clue) { return :clue(clue) }
  }

  failure(first, second)
}

// What two ears make of a song that gave no clue.
fn failure(first: Notes, second: Notes) -> Reading {
  if first.are_audible() or second.are_audible() { :damaged } else { :no_tune }
}

// Each ear tries for a long clue early, and for any clue at the end.
table Attempt  | is_by_first: Bool | is_early: Bool {
  first_early  | true              | true
  first_whole  | true              | false
  second_early | false             | true
  second_whole | false             | false
}

// The order of the attempts, which the headers alone decide. A listener can't take a clue back, so
// the first to pass wins, in a whole recording too.
fn attempts(first: Notes, second: Notes) -> [Attempt; 4] {
  if second.overtakes(first) {
    [:first_early, :second_early, :first_whole, :second_whole]
  } else {
    [:first_early, :first_whole, :second_early, :second_whole]
  }
}

// The ratings of a song's notes.
type Notes { header: List<tune.NoteRatings>, body: List<tune.NoteRatings> }
  where header.size == tune.header_size and body.size <= tune.max_body_size and body.size % 4 == 3

fn Notes.clue(self) -> Text? {
  claim if result is some(clue) { is_frame(self, clue) }
  claim every clue: Text {
    if is_frame(self, clue) { result == clue }
  } by {
    if is_frame(self, clue) {
      tune.only_likeliest(tune.body_bits(@body), frame.pack(clue))

      // That frame is the one decoded, and it passes its checksum.
      frame.a_whole_frame_gives_its_clue(clue)
    }
  }

  tune.read_clue(@body)
}

// What an ear has for its early try, with the later notes unheard. It's none for a short clue.
fn Notes.early(self) -> Notes? {
  claim (result is none) == (early.note_count(@body.size) is none)
  claim if result is some(notes) and early.note_count(@body.size) is some(count) {
    notes.header == @header and notes.body.size == @body.size and every at in 0..@body.size {
      notes.body[at] == if tune.header_size + at < count { @body[at] } else { tune.no_ratings }
    }
  }

  count = try early.note_count(@body.size)
  var body = List.filled(@body.size, tune.no_ratings)
  for at, heard in @body.first_items(count - tune.header_size) { body[at] = heard }
  Notes { header: @header, body }
}

fn Notes.clue_at(self, attempt: Attempt) -> Text? {
  claim every clue: Text {
    (result == clue)
      == if attempt.is_early { is_early_frame(self, clue) } else { is_frame(self, clue) }
  }

  if attempt.is_early { (try @early()).clue() } else { @clue() }
}

// The clue of this ear's first try, unless an ear that it outranks could overtake that.
fn Notes.soonest_clue(self) -> Text? {
  claim if result is some(clue) {
    every other: Text { @has_first_frame(other) == (other == clue) }
  }

  if @early() is some(notes) { return notes.clue() }
  if @has_audible_header() { @clue() } else { none }
}

// Two birds that start together can give each ear a clue of its own. The shorter one wins, since a
// toy that listens live has to give it out before the longer one has been sung.
fn Notes.outranks(self, other: Notes) -> Bool { @body.size < other.body.size }

// Whether this ear's early try goes before the other's last. An ear that has lost track of a walk
// may read any size, so only an audible header is taken for a shorter song that's worth the wait.
// Of 67,000 sizes misread at a walk with no noise, none fit half as well as that takes.
fn Notes.overtakes(self, other: Notes) -> Bool {
  count = early.note_count(@body.size) else return false
  count < tune.header_size + other.body.size
    and not (other.outranks(self) and other.has_audible_header())
}

fn Notes.has_audible_header(self) -> Bool { tune.is_audible_header(@header) }

fn Notes.audible_size(self) -> u8? {
  if @has_audible_header() { tune.read_size(@header) } else { none }
}

fn Notes.are_audible(self) -> Bool { tune.is_audible(@header, @body) }

// Rates a song's header, and then as many notes as that says there are.
fn rate_song(samples: [i16], start: Position, gait: Gait) -> Notes {
  // The later notes make no difference to the first try.
  spec begun = begin_song(samples, start, gait).notes
  claim result.header == begun.header and result.body.size == begun.body.size
  claim every clue: Text { result.has_first_frame(clue) == begun.has_first_frame(clue) }

  claim never panics
  claim terminates

  begin_song(samples, start, gait).rate_rest(samples, start)
}

// Rates the notes that an ear's first try needs.
fn begin_song(samples: [i16], start: Position, gait: Gait) -> Track {
  claim result.ear.next_note
    == (early.note_count(result.notes.body.size) else (tune.header_size + result.notes.body.size))
  claim never panics
  claim terminates

  var ear = first_ear(samples, start, gait)
  header = ear.rate_notes(samples, start, tune.header_size)
  size = tune.body_size(tune.read_size(header))
  count = early.note_count(size) else (tune.header_size + size)
  var body = ear.rate_notes(samples, start, count - tune.header_size)
  body.grow_to(size, tune.no_ratings)
  Track { ear, notes: Notes { header, body } }
}

fn Track.rate_rest(take self, samples: [i16], start: Position) -> Notes {
  proved require @ear.next_note <= tune.header_size + @notes.body.size

  spec before = old @notes
  spec count = old @ear.next_note - tune.header_size
  claim result.header == before.header and result.body.size == before.body.size
  claim if count == before.body.size { identical(result, before) }
  claim if early.note_count(before.body.size) == tune.header_size + count {
    identical(result.early(), before.early())
  }

  claim never panics
  claim terminates

  done = @ear.next_note - tune.header_size
  rest = @ear.rate_notes(samples, start, @notes.body.size - done)
  @notes.body[done..].copy_from(rest)
  @notes
}

// An ear that's ready for a song's first note.
fn first_ear(samples: [i16], start: Position, gait: Gait) -> Ear {
  match gait {
    :standing => Ear.standing()
    :walking => Ear.walking(first_pace(samples, start))
  }
}

// The pace from which a walking ear hears the header best. The one that fit the call wouldn't do,
// since the child may have turned during it.
fn first_pace(samples: [i16], start: Position) -> pace.Pace {
  best = pace.all.max_by(guess => {
    var ear = Ear.walking(guess)
    tune.header_fit(ear.rate_notes(samples, start, tune.header_size))
  })

  best else never
}

// Whether the walking ear may read a smaller size than this. It tells in a quarter of the time that
// `first_pace` takes, by giving up on a pace once no smaller size can fit as well as the header
// that the first pace heard.
fn may_be_shorter(samples: [i16], start: Position, size: u8) -> Bool {
  var first = Ear.walking(pace.all[0])
  header = first.rate_notes(samples, start, tune.header_size)
  if tune.read_size(header) < size { return true }

  bar = tune.header_fit(header)
  pace.all[1..].any(guess => {
    var ear = Ear.walking(guess), smaller = tune.Sizes.below(size)
    for at in 0..tune.header_size {
      if smaller.best_possible_fit() < bar { return false }
      smaller.hear(ear.rate_notes(samples, start, 1)[0], at)
    }

    smaller.best_possible_fit() >= bar
  })
}

// Whether the call at `start` is only part of the tune of an earlier song, which gave its clue.
fn explains(samples: [i16], earlier: Song, start: Position) -> Bool {
  proved require if earlier.1 is :clue(clue) { clue.size <= max_clue_size }

  (from, :clue(clue)) = earlier else return false
  start <= from + last_note_start(u8(clue.size))
    and lookalike.is_in_tune(samples, start, clue, from)
}

fn last_note_start(clue_size: u8) -> Size {
  claim result <= song.latest_start

  song.place(tune.header_size + tune.body_size(clue_size) - 1).start
}

// Whether the song at `start` decodes to a clue's bytes and their checksum, by either ear.
spec fn has_frame(samples: [i16], start: Position, clue: Str) -> Bool {
  begin_song(samples, start, :standing).notes.has_first_frame(clue)
    or rate_song(samples, start, :standing).has_frame(clue)
    or rate_song(samples, start, :walking).has_frame(clue)
}

spec fn Notes.has_frame(self, clue: Str) -> Bool {
  is_frame(self, clue) or is_early_frame(self, clue)
}

spec fn Notes.has_first_frame(self, clue: Str) -> Bool {
  if early.note_count(@body.size) is none {
    is_frame(self, clue)
  } else {
    is_early_frame(self, clue)
  }
}

spec fn is_early_frame(notes: Notes, clue: Str) -> Bool {
  notes.early() is some(heard) and is_frame(heard, clue)
}

spec fn is_frame(notes: Notes, clue: Str) -> Bool {
  opaque

  claim if result {
    clue.size <= max_clue_size and notes.body.size == tune.body_size(u8(clue.size))
  }

  clue.size <= max_clue_size and tune.is_likeliest(tune.body_bits(notes.body), frame.pack(clue))
}

// Whether either ear can hear the notes of a tune after the call at `start`.
spec fn has_tune(samples: [i16], start: Position) -> Bool {
  rate_song(samples, start, :standing).are_audible()
    or rate_song(samples, start, :walking).are_audible()
}

// Whether `heard` has an entry for each of the songs, in order. Only a call that has no tune
// after it, and that a buzz or an earlier song explains, is left out.
spec fn is_report(samples: [i16], heard: [Heard], songs: [Song]) -> Bool {
  decreases songs.size

  (start, reading) = songs.last() else return heard.is_empty()
  earlier = songs[..songs.size - 1]
  if reading is :no_tune
      and (lookalike.is_buzz(samples, start) or is_explained(samples, earlier, start)) {
    return is_report(samples, heard, earlier)
  }

  entry = heard.last() else return false
  is_right = match entry {
    :clue(clue) => reading == :clue(clue)
    :lost => reading is not :clue(_)
  }

  is_right and is_report(samples, heard[..heard.size - 1], earlier)
}

// Whether a song that gave its clue hadn't got past its last note's start at this time, and its
// tune sounds like the call that was found then.
spec fn is_explained(samples: [i16], songs: [Song], time: Position) -> Bool {
  any (start, reading) in songs {
    reading is :clue(clue)
      and clue.size <= max_clue_size
      and time <= start + last_note_start(u8(clue.size))
      and lookalike.is_in_tune(samples, time, clue, start)
  }
}
