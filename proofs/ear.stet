// Why no sound makes the ear's floats infinite, or not a number.

part of ear

spec fn is_unit<n>(wave: Wave<n>) -> Bool {
  every at in 0..n {
    wave.real[at].abs() <= 1.0 and wave.imaginary[at].abs() <= 1.0
  }
}

proof fn waves_are_units() {
  claim every voice in voices { is_unit<note_length>(voice) }
  claim every pitch in pitches { is_unit<pitch_count>(pitch) }
}

spec fn are_within<n, m>(rows: [[F32; m]; n], limit: F32) -> Bool {
  every row in 0..n {
    every at in 0..m { rows[row][at].abs() <= limit }
  }
}

// Whether a correlation is no larger than this many terms can make it.
spec fn is_sum_of(along: F32, across: F32, terms: Int) -> Bool {
  opaque
  0 <= terms <= period and along.abs() <= 5e5 * F32(terms) and across.abs() <= 5e5 * F32(terms)
}

proof fn one_more_term(along: F32, across: F32, terms: Int, x: F32, y: F32, cos: F32, sin: F32) {
  require terms < period, is_sum_of(along, across, terms)
  require x.abs() <= 2e5, y.abs() <= 2e5, cos.abs() <= 1.0, sin.abs() <= 1.0
  claim is_sum_of(along + (x * cos - y * sin), across + (x * sin + y * cos), terms + 1)
}

proof fn finite_energy(along: F32, across: F32) {
  require is_sum_of(along, across, period)
  claim 0.0 <= along * along + across * across <= 1e20
}

// Whether this many notes could have moved the delay so far.
spec fn is_within_reach(delay: F32, notes: song.Index) -> Bool {
  opaque
  delay.abs() <= 100.0 + 23.0 * F32(notes)
}

proof fn delay_is_small(delay: F32, notes: song.Index) {
  require is_within_reach(delay, notes)
  claim -F32(max_delay) <= delay <= F32(max_delay)
}

proof fn one_more_note(delay: F32, notes: song.Index, step: F32) {
  require notes < max_notes, is_within_reach(delay, notes), step.abs() <= 22.0
  claim is_within_reach(delay + step, notes + 1)
}

proof fn small_step(gait: Gait, late_by: F32, speed: F32, gap: Size) {
  require late_by.abs() <= 1.01, -max_speed <= speed <= max_speed, gap <= 2176
  claim (gait.agility * late_by + drift(speed, gap)).abs() <= 22.0
}
