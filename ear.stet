// Rates how likely each note of a song is to have been each pitch.

import masks
import math { tau }
import cpu/simd512
import ./song { Voice, note_length }
import ./tune { Note, NoteRatings, pitch_count }

// The energy at each pitch.
type Spectrum = [F32; pitch_count]

// Follows one song through a recording, a note at a time.
//
// No two toys' clocks agree exactly, and over a long song they'd drift apart by much of a note. So
// `delay` is how many samples late the notes have lately been.
pub type Ear { samples: [i16], start: Int, next_note: Size = 0, delay: F32 = 0.0 }

// `start` is the sample at which the song's call begins.
pub fn Ear.new(samples: [i16], start: Int) -> Ear { Ear { samples, start } }

// Rates the next `count` notes. One that lies outside the recording is rated as unheard.
pub simd fn Ear.rate_notes(edit self, count: Size) -> List<NoteRatings> {
  claim result.size == count

  simd512.enable()
  var ratings = List.filled(count, tune.no_ratings)
  for edit rating in ratings { rating = @rate_note() }
  ratings
}

inline fn Ear.rate_note(edit self) -> NoteRatings {
  place = song.place(@next_note)
  at = @start + place.start + (@delay.round().to_int() else panic("a delay moves by small steps"))
  @next_note += 1
  prefetch_note(@samples, at + song.place(@next_note).start - place.start)

  spectra = spectra_around(@samples, at, place.voice)
  @delay += agility * lateness(spectra[0], spectra[2], loudest(spectra[1]))
  rate(spectra[1])
}

// Each note is also measured this many samples early and late, where it has about half its energy.
const probe = 16

// The pauses between notes hide from the processor where the next one will be read.
inline fn prefetch_note(samples: [i16], at: Int) {
  samples_per_cache_line = 32
  for offset in 0..note_length + 4 * probe by samples_per_cache_line {
    samples.prefetch(at - probe + offset)
  }
}

// The most samples by which one note can move the delay. More would follow a worse clock, but would
// wander further in noise.
const agility: F32 = 4.0

// From -1, if a note of this pitch fits only the early measurement, to 1. Noise brings it toward 0.
inline fn lateness(early: Spectrum, late: Spectrum, pitch: Note) -> F32 {
  total = math.sum(early) + math.sum(late)
  if total == 0.0 { 0.0 } else { (late[pitch] - early[pitch]) / total }
}

inline fn loudest(spectrum: Spectrum) -> Note {
  // Energies are never negative, so their bits are in the same order as they are.
  var most: u32 = 0
  for k in 0..pitch_count { most = max(most, spectrum[k].bits()) }
  masks.bitmask_x16(k => spectrum[k].bits() == most).trailing_zeros()
}

// Rates a pitch by its share of the note's sound. How loud the song is then doesn't matter, and a
// shout, which is loud at many pitches, makes a note doubtful instead of surely wrong.
inline fn rate(spectrum: Spectrum) -> NoteRatings {
  total = math.sum(spectrum)
  if total == 0.0 { return tune.no_ratings }
  var shares = [F32(0); pitch_count], ratings = tune.no_ratings
  for k in 0..pitch_count { shares[k] = 127.0 * (spectrum[k] / total).sqrt() }
  for k in 0..pitch_count {
    ratings[k] = u8(shares[k].to_int(0, 127) else panic("a share is from 0 to 1"))
  }

  ratings
}

// Returns a note's spectrum early, on time and late.
inline fn spectra_around(samples: [i16], at: Int, voice: Voice) -> [Spectrum; 3] {
  if probe <= at <= samples.size - note_length - probe {
    return measure<3>(samples[at - probe..at + note_length + probe], voices[Int(voice)])
  }

  [
    spectrum_at(samples, at - probe, voice),
    spectrum_at(samples, at, voice),
    spectrum_at(samples, at + probe, voice),
  ]
}

simd fn spectrum_at(samples: [i16], at: Int, voice: Voice) -> Spectrum {
  if at < 0 or at > samples.size - note_length { return [0.0; pitch_count] }
  measure<1>(samples[at..at + note_length], voices[Int(voice)])[0]
}

// A complex wave, with its two parts apart so that each fills vectors.
data Wave<n> { real: [F32; n], imaginary: [F32; n] }

// Multiplying a note by its voice's wave takes out the chirp or the trill, and leaves a steady tone
// at a multiple of the pitch step.
const voices: List<Wave<note_length>> = Voice.all.map(voice => {
  wave<note_length>(sample => (song.loudness(F64(sample)), -voice.phase(sample)))
})

// Every such tone repeats after this many samples.
const period = song.sample_rate / song.pitch_step

// For each sample of a period, the wave that picks out each pitch.
const pitches: List<Wave<pitch_count>> = List.filled_by(period, sample => {
  wave<pitch_count>(note => (1.0, -song.tone(note * song.pitch_step, sample)))
})

// Builds a wave from the amplitude and the phase, in cycles, at each index.
fn wave<n>(polar: fn(Int) -> (F64, F64)) -> Wave<n> {
  var real = [F32(0); n], imaginary = [F32(0); n]
  for at in 0..n {
    (amplitude, phase) = polar(at)
    real[at] = F32(amplitude * (tau * phase).cos())
    imaginary[at] = F32(amplitude * (tau * phase).sin())
  }

  Wave { real, imaginary }
}

// Correlates a note with all 16 pitches of a voice, one in each lane, at n starts that are `probe`
// apart. Adding up the note's periods first leaves a quarter of the work.
//
// An FFT would take fewer steps, but would round differently. The ear's delay adds up every note's
// rounding, so sooner or later that would change what's heard.
inline fn measure<n>(sound: [i16], voice: Wave<note_length>) -> [Spectrum; n] {
  require sound.size == note_length + (n - 1) * probe

  var real = [[F32(0); period]; n], imaginary = [[F32(0); period]; n]
  for start in 0..n {
    note = sound[start * probe..][..note_length]
    for at in 0..period {
      var x = F32(note[at]) * voice.real[at], y = F32(note[at]) * voice.imaginary[at]
      for later in period..note_length by period {
        x += F32(note[later + at]) * voice.real[later + at]
        y += F32(note[later + at]) * voice.imaginary[later + at]
      }

      (real[start][at], imaginary[start][at]) = (x, y)
    }
  }

  var along = [[F32(0); pitch_count]; n], across = [[F32(0); pitch_count]; n]
  for at, pitch in pitches[..period] {
    for start in 0..n {
      (x, y) = (real[start][at], imaginary[start][at])
      for k in 0..pitch_count {
        along[start][k] += x * pitch.real[k] - y * pitch.imaginary[k]
        across[start][k] += x * pitch.imaginary[k] + y * pitch.real[k]
      }
    }
  }

  var spectra = [[F32(0); pitch_count]; n]
  for start in 0..n {
    for k in 0..pitch_count {
      spectra[start][k] = along[start][k] * along[start][k] + across[start][k] * across[start][k]
    }
  }

  spectra
}
