// Finds where songs start, by working out the evidence at every tick of the whole recording. It
// says what finder.stet has to find, so it's slow and obvious. No toy runs it.
//
// It moves the call's band down to zero hertz, where a quarter as many samples describe it, and
// slides a rising and a falling chirp along that. A call is where its 16 chirps together stand out
// from the sound around them, spaced as they would be at some pace of a walk.

import math { pi, tau }
import ./pace { Pace }
import ./song

// The search works in ticks of this many samples. The call's center makes one whole cycle in a
// tick.
const tick = song.sample_rate / song.call_center
const chirp_ticks = song.note_length / tick
const call_ticks = song.call_length / tick

// Ticks are worked on side by side, a block at a time.
const block = 16
type Block = [F32; block]

// A chirp is compared with this many blocks on each side of its own.
const neighbors = 4

// The most evidence that one chirp can give, so that a clap or a clang can't pass for a call.
const most_evidence: F32 = 10.0

// Noise gives a call about 14, give or take 3, and a clear call gets about 135.
const enough_evidence: F32 = 38.0

// Returns the sample at which each song starts, in order. It's negative if the recording began
// during the call.
pub fn find_songs(samples: [i16]) -> List<song.Position> {
  peaks(evidence_in(samples), matches_in(samples)).map(at => (at - call_ticks) * tick)
}

// Returns the evidence for a call at each tick, from a call's length before the recording. A call
// that fits a walk counts for only a share of its evidence.
pub fn evidence_in(samples: [i16], walking_share: F32 = 0.8) -> List<F32> {
  var matches = matches_in(samples)
  weigh(edit matches.rising)
  weigh(edit matches.falling)

  var best = add_up_calls(matches, 0)
  for speed in [-3, -2, -1, 1, 2, 3] {
    for at, total in add_up_calls(matches, speed) {
      best[at] = max(best[at], walking_share * total)
    }
  }

  best
}

fn matches_in(samples: [i16]) -> Matches {
  // There's a call's worth of silence at each end, so that part of a call counts too.
  ticks = (call_ticks + samples.size / tick + call_ticks).round_up(block)
  match_chirps(shift_down(samples, ticks + chirp_ticks), ticks)
}

// Complex numbers, with their two parts apart so that each fills vectors.
data Wave { real: List<F32>, imaginary: List<F32> }

fn wave(size: Size, amplitude: fn(Int) -> F64, cycles: fn(Int) -> F64) -> Wave {
  Wave {
    real: List.filled_by(size, at => F32(amplitude(at) * (tau * cycles(at)).cos())),
    imaginary: List.filled_by(size, at => F32(amplitude(at) * (tau * cycles(at)).sin())),
  }
}

// A windowed sinc that keeps 2 kHz on each side of the call's center, and so drops the wind and
// most of a voice.
const filter_size = 32
const band_filter = wave(filter_size, low_pass, at => -song.tone(song.call_center, at))

fn low_pass(at: Int) -> F64 {
  offset = F64(at) + 0.5 - F64(filter_size / 2)
  angle = pi * offset / F64(tick)
  (pi * offset / F64(filter_size)).cos().powi(2) * angle.sin() / angle
}

// Returns the call's band, for `count` ticks that begin a call's length before the recording.
simd fn shift_down(samples: [i16], count: Size) -> Wave {
  require count % block == 0, count <= Size.max_items()
  claim result.real.size == count and result.imaginary.size == count

  // This centers the filter on its tick.
  lead = call_ticks * tick + (filter_size - tick) / 2

  var real = List.filled(count, F32(0)), imaginary = List.filled(count, F32(0))

  // A block's samples, dealt into one row for each position in a tick.
  var rows = [[F32(0); block + filter_size / tick]; tick]
  var window = [i16(0); block * tick + filter_size]
  for first in 0..count by block {
    read_padded(samples, first * tick - lead, edit window)
    for k in 0..block + filter_size / tick {
      for row in 0..tick { rows[row][k] = F32(window[k * tick + row]) }
    }

    // The filter's real part is zero at odd taps, and its imaginary part at even ones.
    var along: Block = [0.0; block], across: Block = [0.0; block]
    for tap in 0..filter_size by 2 {
      for k in 0..block {
        along[k] += band_filter.real[tap] * rows[tap % tick][k + tap / tick]
        across[k] += band_filter.imaginary[tap + 1] * rows[tap % tick + 1][k + tap / tick]
      }
    }

    real[first..first + block].copy_from(along)
    imaginary[first..first + block].copy_from(across)
  }

  Wave { real, imaginary }
}

// Fills `window` with the samples from `start` on, and with silence outside the recording.
inline fn read_padded(samples: [i16], start: Int, edit window: [i16]) {
  if 0 <= start <= samples.size - window.size {
    window.copy_from(samples[start..start + window.size])
  } else {
    for at in 0..window.size { window[at] = samples.get(start + at) else 0 }
  }
}

// The first half of a rising chirp. The second half is its mirror image, and a falling chirp is its
// conjugate, so the same four sums give the match with both.
const half_chirp =
  wave(chirp_ticks / 2, at => song.swell(middle_of(at)), at => song.chirp_bend(middle_of(at)))

fn middle_of(tick_index: Size) -> F64 { F64(tick_index * tick) + F64(tick - 1) / 2.0 }

// For each tick, how well a chirp that starts there fits.
data Matches { rising: List<F32>, falling: List<F32> }

simd fn match_chirps(band: Wave, count: Size) -> Matches {
  require count % block == 0,
    band.real.size == count + chirp_ticks,
    band.imaginary.size == band.real.size
  claim result.rising.size == count and result.falling.size == count

  var rising = List.filled(count, F32(0)), falling = List.filled(count, F32(0))
  for first in 0..count by block {
    real = band.real[first..][..chirp_ticks + block]
    imaginary = band.imaginary[first..][..chirp_ticks + block]
    var real_cos: Block = [0.0; block], real_sin: Block = [0.0; block]
    var imaginary_cos: Block = [0.0; block], imaginary_sin: Block = [0.0; block]
    for tap in 0..chirp_ticks / 2 {
      (cos, sin) = (half_chirp.real[tap], half_chirp.imaginary[tap])
      mirror = chirp_ticks - 1 - tap
      for k in 0..block {
        x = real[tap + k] + real[mirror + k]
        y = imaginary[tap + k] + imaginary[mirror + k]
        real_cos[k] += x * cos
        real_sin[k] += x * sin
        imaginary_cos[k] += y * cos
        imaginary_sin[k] += y * sin
      }
    }

    var up: Block = [0.0; block], down: Block = [0.0; block]
    for k in 0..block {
      up[k] = energy(real_cos[k] + imaginary_sin[k], imaginary_cos[k] - real_sin[k])
      down[k] = energy(real_cos[k] - imaginary_sin[k], imaginary_cos[k] + real_sin[k])
    }

    rising[first..first + block].copy_from(up)
    falling[first..first + block].copy_from(down)
  }

  Matches { rising, falling }
}

inline fn energy(real: F32, imaginary: F32) -> F32 { real * real + imaginary * imaginary }

// Turns each match into evidence of a chirp, by how far it stands above the matches around it. A
// loud shout raises them all, and so counts for nothing.
simd fn weigh(edit matches: [F32]) {
  totals = List.filled_by(matches.size / block, n => math.sum(matches[n * block..][..block]))
  for n in 0..totals.size {
    around = totals[max(n - neighbors, 0)..min(n + neighbors + 1, totals.size)]

    // The 1 is far below the faintest sound, and keeps silence from dividing zero by zero.
    usual = math.sum(around) / F32(around.size * block) + 1.0
    for edit fit in matches[n * block..][..block] { fit = fit / (usual + fit / most_evidence) }
  }
}

// Returns the evidence for a call that starts at each tick, if the birds part at this pace.
simd fn add_up_calls(evidence: Matches, speed: Pace) -> List<F32> {
  require evidence.rising.size >= call_ticks, evidence.falling.size == evidence.rising.size

  var totals = List.filled(evidence.rising.size - call_ticks, F32(0))
  for chirp in song.call {
    fits = if chirp.is_rising { evidence.rising[..] } else { evidence.falling[..] }
    later = fits[ticks_into_call(chirp, speed)..][..totals.size]
    for at in 0..totals.size { totals[at] += later[at] }
  }

  totals
}

fn ticks_into_call(chirp: song.Chirp, speed: Pace) -> Size {
  lag = (pace.lag(chirp, speed) / F64(tick)).round()
  (F64(chirp.start / tick) + lag).to_int(0, call_ticks) else panic("it's within the call")
}

// The most that half of a call's chirps reach at any pace, each within 3 ticks of its place.
fn call_power(matches: Matches, at: Size) -> F32 {
  var most = F32(0)
  for speed in pace.all {
    reached = song.call.map(chirp => {
      fits = if chirp.is_rising { matches.rising[..] } else { matches.falling[..] }
      var best = F32(0)
      for offset in -3..=3 {
        best = max(best, fits.get(at + ticks_into_call(chirp, speed) + offset) else 0.0)
      }

      best
    })

    most = max(most, reached.sorted()[8])
  }

  most
}

// Returns the ticks that have enough evidence. Of those within a second of each other, only the
// best is kept. But a call with an evidence of 70 keeps its place against an echo, which is one
// that's at least 128 samples later and has under half its power.
fn peaks(evidence: [F32], matches: Matches) -> List<Size> {
  claim every at in result { at < evidence.size }

  var found = List<Size>()
  for at, total in evidence {
    if total < enough_evidence { continue }
    if found.last() is some(last) and at - last < song.sample_rate / tick {
      if total <= evidence[last] { continue }
      is_echo = evidence[last] >= 70.0
        and (at - last) * tick >= 128
        and 2.0 * call_power(matches, at) < call_power(matches, last)
      if not is_echo { found[found.size - 1] = at }
    } else {
      found.push(at)
    }
  }

  found
}
