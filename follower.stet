// Reads one song as it's sung. It ends with what `read_song` makes of the whole recording.

import ./ear { furthest_reach }
import ./reading { Attempt, Reading, attempts, failure }
import ./reading_model { either_try_gives }
import ./song { Position }
import ./tape { Tape }
import ./track { Track, longest_wait }
import ./tune
import ./watch { Call }

// A lookalike is a call that a buzz or an earlier song's tune explains. The tracks begin once the
// whole header has come, which the walking ear needs to choose its pace. The first outranks the
// second.
pub type Follower {
  pub readonly call: Call,
  pub is_lookalike: Bool,
  pub readonly tracks: (Track, Track)? = none,
  untried: List<Attempt> = [],
  pub readonly reading: Reading? = none,
}
  // A child is only given a clue that one of the ears decoded along with its checksum.
  claim if @reading is some(:clue(clue)) {
    @tracks is some((first, second))
      and (either_try_gives(first.notes, clue) or either_try_gives(second.notes, clue))
  }

pub fn Follower.new(call: Call, is_lookalike: Bool) -> Follower { Follower { call, is_lookalike } }

// What a follower made of one piece. `heard_at` is when it last heard a tune there, or else 0.
pub data News { is_header_new: Bool = false, heard_at: Position = 0 }

// Reads as far as the tape goes, which it has to do after each piece, until it has its reading.
pub fn Follower.read_on(edit self, sound: Tape) -> News {
  claim if sound.reaches(@call.start + longest_wait) { @reading is not none }
  claim identical(@call, old @call)

  var news = News {}
  if @reading is not none { return news }
  start = @call.start
  if @tracks is none and sound.reaches(start + furthest_reach(tune.header_size)) {
    standing = Track.new(sound.samples, sound.position(start), :standing)
    walking = Track.new(sound.samples, sound.position(start), :walking)
    (first, second) = if walking.notes.outranks(standing.notes) {
      (walking, standing)
    } else {
      (standing, walking)
    }

    @untried = copy attempts(first.notes, second.notes)[..]
    @tracks = (first, second)
    news.is_header_new = true
  }

  if edit @tracks is some((first, second)) {
    news.heard_at = max(first.read_on(sound, start), second.read_on(sound, start))

    // The second ear may have misread the size, and go on for a minute. A clue doesn't wait for it.
    while @untried.first() is some(attempt) {
      decreases @untried.size

      track = if attempt.is_by_first { first } else { second }
      if not (track.is_done() or (attempt.is_early and track.has_early_notes())) { return news }
      if attempt.clue(track.notes) is some(clue) {
        @reading = :clue(clue)
        return news
      }

      _ = @untried.remove(0)
    }

    @reading = failure(first.notes, second.notes)
  }

  news
}
