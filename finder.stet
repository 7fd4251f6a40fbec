// Finds where songs start in a recording, by their opening call. The recording is searched in
// stretches, side by side.

import parallel
import ./band { BlockNumber, block, block_length, tick }
import ./chirps
import ./echo { Rival, echo_length, sure_evidence }
import ./evidence { Candidate, enough }
import ./plain_finder
import ./song { Position }

// Returns the sample at which each song starts, in order. It's negative if the recording began
// during the call.
pub fn find_songs(samples: [i16]) -> List<Position> {
  tested claim same as plain_finder.find_songs

  read_songs(samples, _ => ()).map(((start, _)) => start)
}

// Returns those same starts, each with what `read_song` makes of it.
//
// Reading a song takes as long as searching much of it, so it doesn't wait for the search to end.
// Each stretch reads the songs that it would choose by itself. Near its ends, the next stretch may
// have a better call, so the real choice is made afterward, from all of their candidates.
pub fn read_songs<T: Owned + Copy>(
  samples: [i16],
  read_song: pure fn(Position) -> T,
) -> List<(Position, T)> {
  claim every (start, reading) in result { identical(reading, read_song(start)) }

  searched = parallel.map(stretches(samples.size), ((first, end)) => {
    var found = evidence.estimate(samples, first, end) else evidence.measure(samples, first, end)
    starts = choose_starts(samples, edit found)
    (found, starts.map(start => (start, read_song(start))))
  })

  spec all_searched = searched
  prove every stretch in all_searched {
    every entry in stretch.1 { identical(entry.1, read_song(entry.0)) }
  }

  var candidates = List<Candidate>(), readings = Map<Int, T>()
  for (found, songs) in take searched {
    invariant every start, reading in readings { identical(reading, read_song(start)) }

    prove every entry in songs { identical(entry.1, read_song(entry.0)) }
    candidates.append(found)
    for (start, reading) in take songs {
      invariant every known, kept in readings { identical(kept, read_song(known)) }

      readings.put(start, reading)
    }
  }

  chosen = choose_starts(samples, edit candidates)
  unread = chosen.filter(start => not readings.has(start))
  spec read_early = readings
  for at, (start, reading) in take parallel.map(unread, start => (start, read_song(start))) {
    invariant every known, kept in readings { identical(kept, read_song(known)) }
    invariant every known, _ in read_early { readings.has(known) }
    invariant every done in 0..at { readings.has(unread[done]) }

    readings.put(start, reading)
  }

  prove every start in unread { readings.has(start) }
  prove every start in chosen { readings.has(start) }
  chosen.map(start => (start, copy readings.get(start) else never))
}

// In blocks. A stretch reads a call's length past its end, so long ones waste less. They start
// short and double, so that a short recording has some for every core, and its song is soon found.
const shortest_stretch = 512
const longest_stretch = 8192

// Returns the first block of each stretch, and the block after its last.
fn stretches(sample_count: Size) -> List<(BlockNumber, BlockNumber)> {
  require sample_count <= Size.max_items()

  // The search starts a call's length before the recording, so that part of a call counts too.
  var found = List<(BlockNumber, BlockNumber)>()
  var first = -song.call_length / block_length
  var size = shortest_stretch
  last = chirps.audible_end(sample_count)
  while first < last {
    end = min(max(first, 0) + size, last)
    found.push((first, end))
    (first, size) = (end, min(2 * size, longest_stretch))
  }

  found
}

const echo_ticks = echo_length / tick

// Of the candidates within `echo_length` of each other, only one is kept. It's the one with the
// most evidence, unless that's an earlier one's echo. Where their bounds leave that open, they're
// measured, so the choice is always the one that measuring everything would give.
fn choose_starts(samples: [i16], edit candidates: [Candidate]) -> List<Position> {
  var starts = List<Position>(), at: Size = 0
  while at < candidates.size {
    until = candidates[at].tick + echo_ticks
    count = candidates[at..].partition_point(candidate => candidate.tick < until)
    match best_of(samples, edit candidates[at..at + count]) {
      none => at += count
      some(0) => {
        starts.push(candidates[at].tick * tick)
        at += count
      }

      // One that comes within `echo_length` of this one may replace it in turn.
      some(later) => at += later
    }
  }

  starts
}

// Returns the position of the rival that's left once each in turn has had its chance to replace the
// best so far. It's none if that one hasn't enough evidence.
fn best_of(samples: [i16], edit rivals: [Candidate]) -> Size? {
  bar = least_to_win(rivals)
  first = try rivals.find_where(rival => rival.most >= bar)
  last = try rivals.find_last_where(rival => rival.most >= bar)
  if first == last and rivals[first].least >= enough { return first }

  settle(samples, edit rivals[first..last + 1])
  var best = first
  for at in first + 1..last + 1 {
    if at_least(rivals[at]).replaces(at_least(rivals[best]), samples) { best = at }
  }

  if rivals[best].least >= enough { best } else { none }
}

// No rival wins with less evidence than this, so those that have less needn't be measured.
fn least_to_win(rivals: [Candidate]) -> F32 {
  var bar = enough
  for rival in rivals { bar = max(bar, rival.least) }

  // The one with the most may be an echo. It then loses to a call that only has to be sure.
  if may_have_echo(rivals) { min(bar, sure_evidence) } else { bar }
}

// Whether an echo could have more evidence than its call. Both would be sure, so it's enough to try
// the two that could be sure and are furthest apart.
fn may_have_echo(rivals: [Candidate]) -> Bool {
  first = rivals.first_where(rival => rival.most >= sure_evidence) else return false
  last = rivals.last_where(rival => rival.most >= sure_evidence) else never
  at_most(last).may_be_echo_of(at_most(first))
}

fn at_least(found: Candidate) -> Rival { Rival { start: found.tick * tick, evidence: found.least } }
fn at_most(found: Candidate) -> Rival { Rival { start: found.tick * tick, evidence: found.most } }

// Makes the candidates exact. One that hasn't enough evidence after all is left with none.
fn settle(samples: [i16], edit candidates: [Candidate]) {
  first = candidates.first_where(candidate => not candidate.is_exact())?.tick else return
  last = candidates.last_where(candidate => not candidate.is_exact())?.tick else return
  measured = evidence.measure(samples, first.floor_div(block), last.floor_div(block) + 1)
  for edit candidate in candidates {
    if candidate.is_exact() { continue }
    at = measured.partition_point(exact => exact.tick < candidate.tick)
    candidate = if measured.get(at) is some(exact) and exact.tick == candidate.tick {
      exact
    } else {
      Candidate { tick: candidate.tick, least: 0.0, most: 0.0 }
    }
  }
}
