// Reads one song as it's sung. It ends with what `read_song` makes of the whole recording.

part of birdsong

// A lookalike is a call that a buzz or an earlier song's tune explains.
type Follower {
  call: Call,
  is_lookalike: Bool = false,
  has_audible_header: Bool = false,
  stage: Stage = :header,
}

type Stage =
  | header  // It's waiting for the whole header, which the walking ear needs to choose its pace.
  | body(Track, Track)  // The first outranks the second.
  | done(Reading)

// An ear, and the notes that it has rated so far.
type Track { ear: Ear, notes: Notes } where ear.next_note >= tune.header_size

// Reads as far as the tape goes, which it has to do after each piece. Returns the reading, once
// that's sure.
fn Follower.read_on(edit self, sound: Tape) -> Reading? {
  start = @call.start
  if @stage is :header and sound.reaches(start + furthest_reach(tune.header_size)) {
    standing = Track.new(sound, start, :standing)
    walking = Track.new(sound, start, :walking)
    @has_audible_header =
      tune.is_audible_header(standing.notes.header) or tune.is_audible_header(walking.notes.header)
    @stage = if walking.notes.outranks(standing.notes) {
      :body(walking, standing)
    } else {
      :body(standing, walking)
    }
  }

  // The second ear may have misread the size, and go on for a minute. A clue doesn't wait for it.
  if edit @stage is :body(first, second) {
    was_reading = not first.is_done()
    first.read_on(sound, start)
    second.read_on(sound, start)
    if first.is_done() and second.is_done() {
      @stage = :done(judge(first.notes, second.notes))
    } else if was_reading and first.is_done() and first.notes.clue() is some(clue) {
      @stage = :done(:clue(clue))
    }
  }

  if @stage is :done(reading) { reading } else { none }
}

// Whether it seems so far to be following a song, and not just a sound that's like a call.
fn Follower.has_song(self) -> Bool { @has_audible_header or not @is_lookalike }

fn Track.new(sound: Tape, start: Time, gait: Gait) -> Track {
  at = sound.position(start)
  var ear = first_ear(sound.samples, at, gait)
  header = ear.rate_notes(sound.samples, at, tune.header_size)
  body = List.filled(tune.body_size(tune.read_size(header)), tune.no_ratings)
  Track { ear, notes: Notes { header, body } }
}

fn Track.is_done(self) -> Bool { @ear.next_note >= tune.header_size + @notes.body.size }

fn Track.read_on(edit self, sound: Tape, start: Time) {
  while not @is_done() and sound.reaches(start + @ear.reach()) {
    at = @ear.next_note - tune.header_size
    @notes.body[at] = @ear.rate_notes(sound.samples, sound.position(start), 1)[0]
  }
}
