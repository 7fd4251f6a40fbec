// Finds where songs start in a recording, by their opening call. The recording is searched in
// stretches, side by side.

import parallel
import ./band { BlockNumber, block, block_length, tick }
import ./chirps
import ./evidence { Candidate, enough }
import ./plain_finder
import ./song { Position }

// Calls that start closer together than this are taken for one call and its echo. It ends before a
// call's last chirp, so a call that's broken off for a new one within it is a chirp short, and so
// is the less clear.
pub const echo_length = song.sample_rate
const echo_ticks = echo_length / tick

// It takes this much evidence to have an echo, so that a loud tune that passes for a call can't
// hide a faint real one. With no noise, a call at a steady walk has about 90 or more, even beside a
// wall.
const sure_evidence: F32 = 70.0

// A chirp's evidence is weighed against the sound this near it, so a faint echo that comes any
// sooner has less than its call.
const soonest_echo = 128

// Whether a call is only the echo of an earlier one, which has this much evidence. Evidence doesn't
// depend on loudness, so a faint echo has more than its call if its pace fits better. An echo of
// half the amplitude is a quarter as loud.
pub fn is_echo(
  samples: [i16],
  start: Position,
  earlier: Position,
  evidence_of_earlier: F32,
) -> Bool {
  evidence_of_earlier >= sure_evidence
    and start - earlier >= soonest_echo
    and 2.0 * evidence.loudness(samples, start) < evidence.loudness(samples, earlier)
}

// Returns the sample at which each song starts, in order. It's negative if the recording began
// during the call.
pub fn find_songs(samples: [i16]) -> List<Position> {
  tested claim same as plain_finder.find_songs

  read_songs(samples, _ => ()).map(((start, _)) => start)
}

// Returns those same starts, each with what `read_song` makes of it.
//
// Reading a song takes as long as searching much of it, so it doesn't wait for the search to end.
// Each stretch reads the songs that it would choose by itself. Near its ends, the next stretch may
// have a better call, so the real choice is made afterward, from all of their candidates.
pub fn read_songs<T: Owned + Copy>(
  samples: [i16],
  read_song: pure fn(Position) -> T,
) -> List<(Position, T)> {
  claim every (start, reading) in result { identical(reading, read_song(start)) }

  searched = parallel.map(stretches(samples.size), ((first, end)) => {
    var found = evidence.estimate(samples, first, end) else evidence.measure(samples, first, end)
    starts = choose_starts(samples, edit found)
    (found, starts.map(start => (start, read_song(start))))
  })

  spec all_searched = searched
  prove every stretch in all_searched {
    every entry in stretch.1 { identical(entry.1, read_song(entry.0)) }
  }

  var candidates = List<Candidate>(), readings = Map<Int, T>()
  for (found, songs) in take searched {
    invariant every start, reading in readings { identical(reading, read_song(start)) }

    prove every entry in songs { identical(entry.1, read_song(entry.0)) }
    candidates.append(found)
    for (start, reading) in take songs {
      invariant every known, kept in readings { identical(kept, read_song(known)) }

      readings.put(start, reading)
    }
  }

  chosen = choose_starts(samples, edit candidates)
  unread = chosen.filter(start => not readings.has(start))
  spec read_early = readings
  for at, (start, reading) in take parallel.map(unread, start => (start, read_song(start))) {
    invariant every known, kept in readings { identical(kept, read_song(known)) }
    invariant every known, _ in read_early { readings.has(known) }
    invariant every done in 0..at { readings.has(unread[done]) }

    readings.put(start, reading)
  }

  prove every start in unread { readings.has(start) }
  prove every start in chosen { readings.has(start) }
  chosen.map(start => (start, copy readings.get(start) else never))
}

// In blocks. A stretch reads a call's length past its end, so long ones waste less. They start
// short and double, so that a short recording has some for every core, and its song is soon found.
const shortest_stretch = 512
const longest_stretch = 8192

// Returns the first block of each stretch, and the block after its last.
fn stretches(sample_count: Size) -> List<(BlockNumber, BlockNumber)> {
  require sample_count <= Size.max_items()

  // The search starts a call's length before the recording, so that part of a call counts too.
  var found = List<(BlockNumber, BlockNumber)>()
  var first = -song.call_length / block_length
  var size = shortest_stretch
  last = chirps.audible_end(sample_count)
  while first < last {
    end = min(max(first, 0) + size, last)
    found.push((first, end))
    (first, size) = (end, min(2 * size, longest_stretch))
  }

  found
}

// Of the candidates within `echo_length` of each other, such as a call and its echo, only the
// best is kept. Where their bounds leave that open, they're measured, so the choice is always the
// one that measuring everything would give.
fn choose_starts(samples: [i16], edit candidates: [Candidate]) -> List<Position> {
  var starts = List<Position>(), at: Size = 0
  while at < candidates.size {
    until = candidates[at].tick + echo_ticks
    count = candidates[at..].partition_point(candidate => candidate.tick < until)
    match best_of(samples, edit candidates[at..at + count]) {
      none => at += count
      some(0) => {
        starts.push(candidates[at].tick * tick)
        at += count
      }

      // One that comes within `echo_length` of this one may be better still.
      some(later) => at += later
    }
  }

  starts
}

// Returns the position of the best rival, if it has enough evidence. Each in turn takes the place
// of the best so far if it has more, unless it's that one's echo.
fn best_of(samples: [i16], edit rivals: [Candidate]) -> Size? {
  var bar = enough
  for rival in rivals { bar = max(bar, rival.least) }
  if may_have_echo(rivals) { bar = min(bar, sure_evidence) }
  first = try rivals.find_where(rival => rival.most >= bar)
  last = try rivals.find_last_where(rival => rival.most >= bar)
  if first == last and rivals[first].least >= enough { return first }

  settle(samples, edit rivals[first..last + 1])
  var best = first
  for at in first + 1..last + 1 {
    (rival, holder) = (rivals[at], rivals[best])
    if rival.least > holder.least
        and not is_echo(samples, rival.tick * tick, holder.tick * tick, holder.least) {
      best = at
    }
  }

  if rivals[best].least >= enough { best } else { none }
}

// Whether a rival could have more evidence than an earlier one, and be its echo.
fn may_have_echo(rivals: [Candidate]) -> Bool {
  first = rivals.first_where(rival => rival.most >= sure_evidence) else return false
  rivals.any(
    rival => rival.most >= sure_evidence and (rival.tick - first.tick) * tick >= soonest_echo
  )
}

// Makes the candidates exact. One that hasn't enough evidence after all is left with none.
fn settle(samples: [i16], edit candidates: [Candidate]) {
  first = candidates.first_where(candidate => not candidate.is_exact())?.tick else return
  last = candidates.last_where(candidate => not candidate.is_exact())?.tick else return
  measured = evidence.measure(samples, first.floor_div(block), last.floor_div(block) + 1)
  for edit candidate in candidates {
    if candidate.is_exact() { continue }
    at = measured.partition_point(exact => exact.tick < candidate.tick)
    candidate = if measured.get(at) is some(exact) and exact.tick == candidate.tick {
      exact
    } else {
      Candidate { tick: candidate.tick, least: 0.0, most: 0.0 }
    }
  }
}
