// Reads one song as it's sung. It ends with what `read_song` makes of the whole recording.

part of birdsong

// A lookalike is a call that a buzz or an earlier song's tune explains. The tracks begin once the
// whole header has come, which the walking ear needs to choose its pace. The first outranks the
// second. `heard_at` is when either last heard a tune.
type Follower {
  call: Call,
  is_lookalike: Bool = false,
  tracks: (Track, Track)? = none,
  heard_at: Position = 0,
  untried: List<Attempt> = [],
  reading: Reading? = none,
}
  // A child is only given a clue that one of the ears decoded along with its checksum.
  claim if @reading is some(:clue(clue)) {
    @tracks is some((first, second))
      and (either_try_gives(first.notes, clue) or either_try_gives(second.notes, clue))
  }

// Reads as far as the tape goes, which it has to do after each piece, until it has its reading.
fn Follower.read_on(edit self, sound: Tape) {
  claim if sound.reaches(@call.start + longest_wait) { @reading is not none }
  claim identical(@call, old @call)

  if @reading is not none { return }
  start = @call.start
  if @tracks is none and sound.reaches(start + furthest_reach(tune.header_size)) {
    standing = Track.new(sound.samples, sound.position(start), :standing)
    walking = Track.new(sound.samples, sound.position(start), :walking)
    (first, second) = if walking.notes.outranks(standing.notes) {
      (walking, standing)
    } else {
      (standing, walking)
    }

    @untried = copy attempts(first.notes, second.notes)[..]
    @tracks = (first, second)
  }

  if edit @tracks is some((first, second)) {
    if first.read_on(sound, start) is some(time) { @heard_at = max(@heard_at, time) }
    if second.read_on(sound, start) is some(time) { @heard_at = max(@heard_at, time) }

    // The second ear may have misread the size, and go on for a minute. A clue doesn't wait for it.
    while @untried.first() is some(attempt) {
      decreases @untried.size

      track = if attempt.is_by_first { first } else { second }
      if not (track.is_done() or (attempt.is_early and track.has_early_notes())) { return }
      if attempt.clue(track.notes) is some(clue) {
        @reading = :clue(clue)
        return
      }

      _ = @untried.remove(0)
    }

    @reading = failure(first.notes, second.notes)
  }
}
