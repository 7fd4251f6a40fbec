// Reads one song as it's sung. It ends with what `read_song` makes of the whole recording.

part of birdsong

// A lookalike is a call that a buzz or an earlier song's tune explains. The tracks begin once the
// whole header has come, which the walking ear needs to choose its pace. The first outranks the
// second.
type Follower {
  call: Call,
  is_lookalike: Bool = false,
  tracks: (Track, Track)? = none,
  untried: List<Attempt> = [],
  reading: Reading? = none,
}
  // A child is only given a clue that one of the ears decoded along with its checksum.
  claim if @reading is some(:clue(clue)) {
    @tracks is some((first, second))
      and (first.notes.has_frame(clue) or second.notes.has_frame(clue))
  }

// An ear, and the notes that it has rated so far. Live, it also says when it last heard a tune.
type Track { ear: Ear, notes: Notes, heard_at: Position = 0 }
  where ear.next_note >= tune.header_size

// No song takes longer than this to read, whatever its header says.
const longest_wait = 65 * sample_rate

// Reads as far as the tape goes, which it has to do after each piece, until it has its reading.
fn Follower.read_on(edit self, sound: Tape) {
  claim if sound.reaches(@call.start + longest_wait) { @reading is not none }
  claim identical(@call, old @call)

  if @reading is not none { return }
  start = @call.start
  if @tracks is none and sound.reaches(start + furthest_reach(tune.header_size)) {
    standing = Track.new(sound, start, :standing)
    walking = Track.new(sound, start, :walking)
    (first, second) = if walking.notes.outranks(standing.notes) {
      (walking, standing)
    } else {
      (standing, walking)
    }

    @untried = copy attempts(first.notes, second.notes)[..]
    @tracks = (first, second)
  }

  if edit @tracks is some((first, second)) {
    first.read_on(sound, start)
    second.read_on(sound, start)

    // The second ear may have misread the size, and go on for a minute. A clue doesn't wait for it.
    while @untried.first() is some(attempt) {
      decreases @untried.size

      track = if attempt.is_by_first { first } else { second }
      if not track.is_ready_for(attempt) { return }
      if track.notes.clue_at(attempt) is some(clue) {
        @reading = :clue(clue)
        return
      }

      _ = @untried.remove(0)
    }

    @reading = failure(first.notes, second.notes)
  }
}

fn Track.new(sound: Tape, start: Time, gait: Gait) -> Track {
  at = sound.position(start)
  var ear = first_ear(sound.samples, at, gait)
  header = ear.rate_notes(sound.samples, at, tune.header_size)
  body = List.filled(tune.body_size(tune.read_size(header)), tune.no_ratings)
  Track { ear, notes: Notes { header, body } }
}

fn Track.is_done(self) -> Bool { @ear.next_note >= tune.header_size + @notes.body.size }

fn Track.is_ready_for(self, attempt: Attempt) -> Bool {
  if @is_done() { return true }
  attempt.is_early and @ear.next_note >= (early.note_count(@notes.body.size) else 0)
}

fn Track.read_on(edit self, sound: Tape, start: Time) {
  claim if sound.reaches(start + longest_wait) { @is_done() }

  while not @is_done() and sound.reaches(start + @ear.reach()) {
    decreases tune.max_notes - @ear.next_note

    at = @ear.next_note - tune.header_size
    time = start + @ear.reach() - song.note_length
    @notes.body[at] = @ear.rate_notes(sound.samples, sound.position(start), 1)[0]
    if at > 0 and tune.are_two_notes(@notes.body[at - 1], @notes.body[at]) { @heard_at = time }
  }
}
