// Tells a call from other sounds that pass for one, so that those aren't reported as lost songs.

import ./band { BlockNumber, block_length, block_limit, tick }
import ./echo { echo_length }
import ./evidence { Candidate }
import ./frame
import ./pace { Pace }
import ./song { Position }
import ./tune

const call_blocks = song.call_length / block_length

// Another sound explains a call if it has this share of the call's evidence. Noise and echoes can
// add about a third to what a sound has by itself.
const share: F32 = 0.75

// Whether the call at `start` is just some notes of the song of `clue`, which began at `from`.
pub fn is_in_tune(samples: [i16], start: Position, clue: Str, from: Position) -> Bool {
  require clue.size <= frame.max_clue_size
  claim never panics
  claim terminates

  tune_has(clue, start - from, evidence_at(samples, start))
}

// Whether the song of `clue` explains a call that was found this many samples into it, with this
// much evidence. A few tunes sound like a call in places. Drift or an echo may move such a place by
// a call's length.
pub fn tune_has(clue: Str, time: Int, found: F32) -> Bool {
  require clue.size <= frame.max_clue_size
  claim never panics
  claim terminates

  sung = song.render(tune.compose(clue))
  place = time.floor_div(block_length)
  after_own_call = echo_length / block_length
  first = block_number(max(place - call_blocks, after_own_call))

  // A walk can make a tune that fits a call at one pace fit it at another, so they all count in
  // full.
  notes =
    evidence.measure(sung, first, block_number(place + call_blocks), bar: 0.0, walking_share: 1.0)
  notes.any(moment => moment.least >= share * found)
}

// A sound that repeats itself has to pass for a call this many times, counting the one that was
// found. An echo or two of a real call don't.
const buzz_repeats = 6

// Noise hides most of a faint buzz's repeats, but not those of one with this much evidence. So it
// needs more, which even a train of echoes seldom has.
const clear_evidence: F32 = 60.0
const clear_buzz_repeats = 15

// `is_buzz` looks at this many samples from a call's start on.
pub const reach = song.call_length + block_length + evidence.reach

// Whether the call at `start` is just a steady buzz. The call's chirps all start on a block, so a
// buzz that's in step with the blocks can fit all of them. But it then fits again and again, at the
// same tick of other blocks, where a real call fits only once. A buzz that's in step with the
// blocks as a walk would stretch them does the same.
pub fn is_buzz(samples: [i16], start: Position) -> Bool {
  claim never panics
  claim terminates

  place = start.floor_div(block_length)
  found = evidence_at(samples, start)
  needed = if found >= clear_evidence { clear_buzz_repeats } else { buzz_repeats }
  repeats = evidence_in(samples, place - call_blocks, place + call_blocks + 1)
    .filter(moment => moment.least >= share * found)
    .map(moment => moment.tick * tick - start)
    .filter(offset => -song.call_length <= offset < song.call_length)
  pace.all.any(speed => repeats.count(offset => is_in_step(offset, speed)) >= needed)
}

// Whether this many samples are a whole number of blocks at this pace, to the nearest tick.
fn is_in_step(offset: Int, speed: Pace) -> Bool {
  period = F64(block_length) * (1.0 + pace.stretch(speed))
  (F64(offset) - period * (F64(offset) / period).round()).abs() <= F64(tick / 2)
}

pub fn evidence_at(samples: [i16], start: Position) -> F32 {
  first = start.floor_div(block_length)
  evidence_in(samples, first, first + 1)
    .sum(moment => if moment.tick * tick == start { moment.least } else { 0.0 })
}

// Returns every tick of the blocks from `first` up to `end`, however little evidence it has.
fn evidence_in(samples: [i16], first: Int, end: Int) -> List<Candidate> {
  evidence.measure(samples, block_number(first), block_number(end), bar: 0.0)
}

fn block_number(at: Int) -> BlockNumber { at.clamp(-block_limit, block_limit) }
