// Finds calls in a sound as it comes. They're the ones that finder.stet finds in the whole of it.

import ./band { block_length, tick }
import ./echo { Rival, echo_length }
import ./evidence { Meter, enough }
import ./frame
import ./lookalike
import ./song
import ./tape { Tape, Time }

pub data Call { start: Time, evidence: F32 }

// Whether this call is only part of the tune of `clue`, whose song began earlier, at `from`.
pub fn Call.is_in_tune(self, clue: Str, from: Time) -> Bool {
  require clue.size <= frame.max_clue_size

  @start <= from + song.last_note_start(u8(clue.size))
    and lookalike.tune_has(clue, @start - from, @evidence)
}

// It has searched up to `next`. `best` is the best call lately, which a better one may yet replace.
pub type Watch {
  meter: Meter = Meter.new(),
  pub readonly next: Time = first_time,
  best: Call? = none,
}
  claim if @best is some(call) { call.start <= @next }

// No call that's still to be chosen starts before this.
pub spec fn Watch.earliest(self) -> Int {
  claim result <= @next

  @best?.start else @next
}

// Whether each call starts at least `echo_length` before the next, and the last before `until`.
pub spec fn are_apart(calls: [Call], until: Int) -> Bool {
  every at in 0..calls.size {
    calls[at].start + echo_length <= if at + 1 < calls.size { calls[at + 1].start } else { until }
  }
}

pub proof fn each_call_takes_a_second(calls: [Call], until: Int) {
  require are_apart(calls, until)
  claim if calls.first() is some(first) { first.start + calls.size * echo_length <= until }
  decreases calls.size

  if calls.size > 1 { each_call_takes_a_second(calls[1..], until) }
}

// A meter has to start in silence, a step before any call that could be heard.
const first_time = -song.call_length - step

const step = evidence.meter_blocks * block_length

// A call is chosen once the search is `echo_length` past it. The search stays this far behind the
// sound, so that there's enough of it by then to tell the call from a buzz.
const lag = lookalike.reach - echo_length

claim lag >= evidence.reach

pub fn Watch.new() -> Watch { Watch {} }

// Returns the calls that no later sound can replace, in order. It has to see each of a tape's
// pieces.
pub fn Watch.catch_up(edit self, sound: Tape) -> List<Call> {
  claim are_apart(result, @earliest())
  claim (old self).earliest() <= (result.first()?.start else @earliest())
  claim if not sound.has_ended { @next <= max(old @next, sound.now()) }

  spec from = @earliest()
  last = if sound.has_ended { sound.now() + echo_length } else { sound.now() - lag - step }
  var chosen = List<Call>()
  while @next <= last {
    invariant from <= (chosen.first()?.start else @best?.start else @next)

    for at, total in @meter.measure_next(sound.samples, sound.block(@next)) {
      invariant from <= (chosen.first()?.start else @best?.start else (@next + at * tick))

      start = @next + at * tick
      if @best is some(call) and start - call.start >= echo_length {
        chosen.push(call)
        @best = none
      }

      found = Call { start, evidence: total }
      if total >= enough and found.replaces(@best, sound) { @best = found }
    }

    @next += step
  }

  chosen
}

// Whether this call takes the place of the best lately, if there is one.
fn Call.replaces(self, best: Call?, sound: Tape) -> Bool {
  earlier = best else return true
  @on_tape(sound).replaces(earlier.on_tape(sound), sound.samples)
}

fn Call.on_tape(self, sound: Tape) -> Rival {
  Rival { start: sound.position(@start), evidence: @evidence }
}
