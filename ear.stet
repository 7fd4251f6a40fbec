// Rates how likely each note of a song is to have been each pitch.

part proofs/ear

import masks
import math { tau }
import cpu/simd512
import ./pace { Pace }
import ./song { Position, Voice, note_length }
import ./tune { Note, NoteRatings, max_notes, pitch_count }

// The energy at each pitch.
type Spectrum = [F32; pitch_count]

// No sound is loud enough to make an energy infinite, or not a number.
spec fn is_finite(spectrum: Spectrum) -> Bool {
  every k in 0..pitch_count { 0.0 <= spectrum[k] <= 1e20 }
}

// Adds in the order that `math.sum` does, but in a way that the prover can follow.
inline fn total_energy(spectrum: Spectrum) -> F32 {
  proved require is_finite(spectrum)
  claim result <= 1e22
  claim every k in 0..pitch_count { spectrum[k] <= result }

  var sums = [F32(0); 4]
  for k in 0..4 {
    sums[k] = spectrum[k] + spectrum[k + 4] + spectrum[k + 8] + spectrum[k + 12]
  }

  (sums[0] + sums[2]) + (sums[1] + sums[3])
}

// How an ear keeps time. One note can move its delay by at most `agility` samples, and its speed by
// at most `haste` meters a second. More would follow a sharper turn, but would wander further in
// noise or beside an echo. In the falling voice, a change of speed moves the pitch so that it seems
// like the opposite change. So `haste` has to stay small beside `agility`, or the ear swings
// further with each note.
pub table Gait | agility: F32 | haste: F32 {
  standing     | 4.0          | 0.0
  walking      | 8.0          | 0.7
}

// Follows one song, a note at a time. It keeps no sound, so it can wait for more.
//
// No two toys' clocks agree exactly, and over a long song they'd drift apart by much of a note. So
// `delay` is how many samples late the notes have lately been. A walk changes that too quickly to
// follow, so a walking ear also learns the `speed` at which the birds are parting, and looks ahead.
pub type Ear {
  gait: Gait = :standing,
  pub readonly next_note: song.Index = 0,
  delay: F32 = 0.0,
  speed: F32 = 0.0,
}
  claim is_within_reach(@delay, @next_note)
  claim -max_speed <= @speed <= max_speed

pub fn Ear.standing() -> Ear { Ear {} }

// An ear that expects the call to have been heard at this pace, and follows any change from there.
pub fn Ear.walking(at_first: Pace) -> Ear {
  speed = F32(at_first) * F32(pace.step)
  Ear { gait: :walking, delay: drift(speed, song.place(0).start), speed }
}

// How many samples of the song it needs in order to rate its next note.
pub fn Ear.reach(self) -> Int {
  claim -2 * max_delay <= result <= furthest_reach(@next_note)

  song.place(@next_note).start + in_samples(@delay) + note_length + probe
}

// The most samples by which a delay can be off at first, and can move with each note. A walking ear
// starts up to 80 off, which is its drift during the call. A note moves it by up to 19, which is
// its agility and its drift in the longest gap. proofs/ear.stet shows that these cover both.
const most_first_delay = 100
const most_delay_step = 23

// No sound can make an ear need more of a song than this for a note, or for those before it.
pub fn furthest_reach(note: song.Index) -> Int {
  // Rounding a delay to whole samples can add one.
  most_delay = most_first_delay + most_delay_step * note + 1
  song.place(note).start + most_delay + note_length + probe
}

// Rates the next `count` notes of the song whose call begins at `start`. One that lies outside the
// recording is rated as unheard.
pub simd fn Ear.rate_notes(
  edit self,
  samples: [i16],
  start: Position,
  count: Size,
) -> List<NoteRatings> {
  require @next_note + count <= max_notes
  claim result.size == count and @next_note == old @next_note + count
  claim never panics

  simd512.enable()
  var ratings = List.filled(count, tune.no_ratings)
  for edit rating in ratings { rating = @rate_note(samples, start) }

  ratings
}

inline fn Ear.rate_note(edit self, samples: [i16], start: Position) -> NoteRatings {
  require @next_note < max_notes
  claim @next_note == old @next_note + 1

  proof delay_is_small(@delay, @next_note)
  place = song.place(@next_note)
  at = start + place.start + in_samples(@delay)
  gap = song.gap_after(@next_note)
  @next_note += 1
  prefetch_note(samples, at + gap)

  spectra = spectra_around(samples, at, place.voice, nearest_pace(@speed))
  late_by = match @gait {
    :standing => lateness(spectra[0], spectra[2], loudest(spectra[1]))
    :walking => wide_lateness(spectra)
  }

  @speed = (@speed + @gait.haste * late_by).clamp(-max_speed, max_speed)
  proof small_step(@gait, late_by, @speed, gap)
  step = @gait.agility * late_by + drift(@speed, gap)
  proof one_more_note(@delay, @next_note - 1, step)
  @delay += step
  rate(spectra[1])
}

// Rates a note of this voice at any sample, without keeping time.
pub fn rate_at(samples: [i16], at: Int, voice: Voice) -> NoteRatings {
  claim never panics

  rate(spectrum_at(samples, at, voice, 0))
}

// A little over a walk. An ear that noise has led astray is then never far from the truth.
const max_speed: F32 = 1.7

// How many samples later the notes come, after the birds have parted for this many.
inline fn drift(speed: F32, time: Size) -> F32 { speed * (F32(time) / F32(pace.speed_of_sound)) }

inline fn nearest_pace(speed: F32) -> Pace {
  (speed / F32(pace.step)).round().to_int_clamped(-pace.fastest, pace.fastest)
}

// Each note is also measured this many samples early and late, where it has about half its energy.
const probe = 16

// The pauses between notes hide from the processor where the next one will be read.
inline fn prefetch_note(samples: [i16], at: Int) {
  samples_per_cache_line = 32
  for offset in 0..note_length + 4 * probe by samples_per_cache_line {
    samples.prefetch(at - probe + offset)
  }
}

// Even the longest tune can't move it further than this.
const max_delay = 25_000

fn in_samples(delay: F32) -> Int {
  proved require -F32(max_delay) <= delay <= F32(max_delay)
  claim -2 * max_delay <= result <= 2 * max_delay
  claim never panics

  delay.round().to_int() else never
}

// From -1, if a note of this pitch fits only the early measurement, to 1. Noise brings it toward 0.
//
// This is enough for a standing ear, whose steps are half a walking one's, and which has no speed
// for an echo to mislead. In the demo's noise, `wide_lateness` saved it no more clues than this.
inline fn lateness(early: Spectrum, late: Spectrum, pitch: Note) -> F32 {
  proved require is_finite(early) and is_finite(late)
  claim result.abs() <= 1.01

  total = total_energy(early) + total_energy(late)
  if total == 0.0 { 0.0 } else { (late[pitch] - early[pitch]) / total }
}

// Like `lateness`, but it goes by each pitch's best measurement. An echo can throw a walking ear 20
// samples off, where the wrong pitch is the loudest on time, and would lead it further away.
inline fn wide_lateness(spectra: [Spectrum; 3]) -> F32 {
  proved require every start in 0..3 { is_finite(spectra[start]) }
  claim result.abs() <= 1.01

  var best: Spectrum = [0.0; pitch_count]
  for k in 0..pitch_count {
    best[k] = max(spectra[1][k], max(spectra[0][k], spectra[2][k]))
  }

  (total, pitch) = (total_energy(best), loudest(best))
  if total == 0.0 { 0.0 } else { (spectra[2][pitch] - spectra[0][pitch]) / total }
}

fn loudest(spectrum: Spectrum) -> Note {
  claim never panics

  // Energies are never negative, so their bits are in the same order as they are.
  var most: u32 = 0
  for k in 0..pitch_count { most = max(most, spectrum[k].bits()) }
  masks.bitmask_x16(k => spectrum[k].bits() == most).trailing_zeros()
}

// Rates a pitch by its share of the note's sound. How loud the song is then doesn't matter, and a
// shout, which is loud at many pitches, makes a note doubtful instead of surely wrong.
fn rate(spectrum: Spectrum) -> NoteRatings {
  proved require is_finite(spectrum)
  claim never panics

  total = total_energy(spectrum)
  if total == 0.0 { return tune.no_ratings }
  var shares = [F32(0); pitch_count], ratings = tune.no_ratings
  for k in 0..pitch_count {
    invariant every done in 0..k { 0.0 <= shares[done] <= 127.5 }

    prove 0.0 <= spectrum[k] <= total
    shares[k] = 127.0 * (spectrum[k] / total).sqrt()
  }

  for k in 0..pitch_count { ratings[k] = u8(shares[k].to_int(0, 127) else never) }

  ratings
}

// Returns a note's spectrum early, on time and late.
inline fn spectra_around(samples: [i16], at: Int, voice: Voice, heard_at: Pace) -> [Spectrum; 3] {
  require -(1 << 57) <= at <= 1 << 57
  claim every start in 0..3 { is_finite(result[start]) }

  proof waves_are_units()
  if probe <= at <= samples.size - note_length - probe {
    return measure<3>(
      samples[at - probe..at + note_length + probe],
      voices[wave_number(voice, heard_at)],
    )
  }

  [
    spectrum_at(samples, at - probe, voice, heard_at),
    spectrum_at(samples, at, voice, heard_at),
    spectrum_at(samples, at + probe, voice, heard_at),
  ]
}

simd fn spectrum_at(samples: [i16], at: Int, voice: Voice, heard_at: Pace) -> Spectrum {
  claim is_finite(result)

  proof waves_are_units()
  if at < 0 or at > samples.size - note_length { return [0.0; pitch_count] }
  measure<1>(samples[at..at + note_length], voices[wave_number(voice, heard_at)])[0]
}

// A complex wave, with its two parts apart so that each fills vectors.
data Wave<n> { real: [F32; n], imaginary: [F32; n] }

// Multiplying a note by its voice's wave takes out the chirp or the trill, and leaves a steady tone
// at a multiple of the pitch step. There's a wave for each pace, since a walk moves every pitch by
// about as much as the middle one.
const voices: List<Wave<note_length>> = Voice.all.flat_map(voice => {
  middle = voice.lowest + pitch_count / 2 * song.pitch_step
  List.filled_by(pace.count, n => {
    stretch = pace.stretch(n - pace.fastest)
    wave<note_length>(sample => {
      (song.swell(F64(sample)), stretch * song.tone(middle, sample) - voice.phase(sample))
    })
  })
})

inline fn wave_number(voice: Voice, heard_at: Pace) -> Size {
  Int(voice) * pace.count + heard_at + pace.fastest
}

// Every such tone repeats after this many samples.
const period = song.sample_rate / song.pitch_step

// For each sample of a period, the wave that picks out each pitch.
const pitches: List<Wave<pitch_count>> = List.filled_by(period, sample => {
  wave<pitch_count>(note => (1.0, -song.tone(note * song.pitch_step, sample)))
})

// Builds a wave from the amplitude and the phase, in cycles, at each index.
fn wave<n>(polar: fn(Int) -> (F64, F64)) -> Wave<n> {
  var real = [F32(0); n], imaginary = [F32(0); n]
  for at in 0..n {
    (amplitude, phase) = polar(at)
    real[at] = F32(amplitude * (tau * phase).cos())
    imaginary[at] = F32(amplitude * (tau * phase).sin())
  }

  Wave { real, imaginary }
}

// Correlates a note with all 16 pitches of a voice, one in each lane, at n starts that are `probe`
// apart. Adding up the note's periods first leaves a quarter of the work.
//
// An FFT would take fewer steps, but would round differently. The ear's delay adds up every note's
// rounding, so sooner or later that would change what's heard.
inline fn measure<n>(sound: [i16], voice: Wave<note_length>) -> [Spectrum; n] {
  require sound.size == note_length + (n - 1) * probe
  proved require is_unit<note_length>(voice)
  claim every start in 0..n { is_finite(result[start]) }

  proof waves_are_units()
  var real = [[F32(0); period]; n], imaginary = [[F32(0); period]; n]
  for start in 0..n {
    invariant are_within<n, period>(real, 2e5) and are_within<n, period>(imaginary, 2e5)

    note = sound[start * probe..][..note_length]
    for at in 0..period {
      invariant are_within<n, period>(real, 2e5) and are_within<n, period>(imaginary, 2e5)

      var x = F32(note[at]) * voice.real[at], y = F32(note[at]) * voice.imaginary[at]
      for later in period..note_length by period {
        invariant x.abs() <= 300.0 * F32(later) and y.abs() <= 300.0 * F32(later)

        x += F32(note[later + at]) * voice.real[later + at]
        y += F32(note[later + at]) * voice.imaginary[later + at]
      }

      (real[start][at], imaginary[start][at]) = (x, y)
    }
  }

  var along = [[F32(0); pitch_count]; n], across = [[F32(0); pitch_count]; n]
  for at, pitch in pitches[..period] {
    invariant every start in 0..n {
      every k in 0..pitch_count { is_sum_of(along[start][k], across[start][k], at) }
    }

    prove is_unit<pitch_count>(pitch)
    for start in 0..n {
      invariant every row in 0..n {
        every k in 0..pitch_count {
          is_sum_of(along[row][k], across[row][k], at + Int(row < start))
        }
      }

      (x, y) = (real[start][at], imaginary[start][at])
      for k in 0..pitch_count {
        invariant every row in 0..n {
          every lane in 0..pitch_count {
            is_sum_of(
              along[row][lane],
              across[row][lane],
              at + Int(row < start or (row == start and lane < k)),
            )
          }
        }

        proof one_more_term(
          along[start][k],
          across[start][k],
          at,
          x,
          y,
          pitch.real[k],
          pitch.imaginary[k],
        )
        along[start][k] += x * pitch.real[k] - y * pitch.imaginary[k]
        across[start][k] += x * pitch.imaginary[k] + y * pitch.real[k]
      }
    }
  }

  var spectra = [[F32(0); pitch_count]; n]
  for start in 0..n {
    invariant every row in 0..n { is_finite(spectra[row]) }

    for k in 0..pitch_count {
      invariant every row in 0..n { is_finite(spectra[row]) }

      proof finite_energy(along[start][k], across[start][k])
      spectra[start][k] = along[start][k] * along[start][k] + across[start][k] * across[start][k]
    }
  }

  spectra
}
