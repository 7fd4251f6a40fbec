// Finds where songs start in a recording, by their opening call. The recording is searched in
// stretches, side by side.

import parallel
import ./band { block_length, tick }
import ./chirps
import ./evidence { Candidate }
import ./plain_finder
import ./song

const call_ticks = song.call_length / tick

// Returns the sample at which each song starts, in order. It's negative if the recording began
// during the call.
pub fn find_songs(samples: [i16]) -> List<Int> {
  tested claim same as plain_finder.find_songs

  candidates = parallel.map(stretches(samples.size), ((first, end)) => {
    evidence.measure(samples, first, end)
  })

  peaks(candidates.flatten()).map(peak => peak.tick * tick)
}

// In blocks. A stretch reads a call's length past its end, so long ones waste less. They start
// short and double, so that a short recording has some for every core.
const shortest_stretch = 512
const longest_stretch = 8192

// Returns the first block of each stretch, and the block after its last.
fn stretches(sample_count: Size) -> List<(Int, Int)> {
  // The search starts a call's length before the recording, so that part of a call counts too.
  var found = List<(Int, Int)>(), first = -song.call_length / block_length, size = shortest_stretch
  last = chirps.audible_end(sample_count)
  while first < last {
    end = min(max(first, 0) + size, last)
    found.push((first, end))
    (first, size) = (end, min(2 * size, longest_stretch))
  }

  found
}

// Of the candidates within a call's length of each other, such as a call and its echo, only the
// best is kept.
fn peaks(candidates: [Candidate]) -> List<Candidate> {
  var found = List<Candidate>()
  for candidate in candidates {
    if found.last() is some(last) and candidate.tick - last.tick < call_ticks {
      if candidate.evidence > last.evidence { found[found.size - 1] = candidate }
    } else {
      found.push(candidate)
    }
  }

  found
}
