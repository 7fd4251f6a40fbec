// Says which of two calls that start close together is followed, so that a call beats its echo.
// finder.stet goes by this in a whole recording, and watch.stet live.

import ./evidence
import ./song { Position }

// Calls that start closer together than this are taken for one call and its echo. It ends before a
// call's last chirp, so a call that's broken off for a new one within it is a chirp short, and so
// is the less clear.
pub const echo_length = song.sample_rate

// It takes this much evidence to have an echo, so that a loud tune that passes for a call can't
// hide a faint real one. With no noise, a call at a steady walk has about 90 or more, even beside a
// wall.
pub const sure_evidence: F32 = 70.0

// A chirp's evidence is weighed against the sound this near it, so a faint echo that comes any
// sooner has less than its call.
const soonest_echo = 128

pub data Rival { start: Position, evidence: F32 }

// Whether this call takes the place of an earlier one, which is within `echo_length` of it.
pub fn Rival.replaces(self, earlier: Rival, samples: [i16]) -> Bool {
  @evidence > earlier.evidence and not @is_echo_of(earlier, samples)
}

// Evidence doesn't depend on power, so a faint echo has more than its call if its pace fits better.
// An echo of half the amplitude has a quarter of the power.
fn Rival.is_echo_of(self, earlier: Rival, samples: [i16]) -> Bool {
  @may_be_echo_of(earlier)
    and 2.0 * evidence.call_power(samples, @start) < evidence.call_power(samples, earlier.start)
}

// As much of that as can be told without measuring their power.
pub fn Rival.may_be_echo_of(self, earlier: Rival) -> Bool {
  earlier.evidence >= sure_evidence and @start - earlier.start >= soonest_echo
}
