// Rates how likely each note of a song is to have been each pitch.

import arrays
import math { tau }
import ./song { Voice, note_length }
import ./tune { NoteRatings, pitch_count }

// The energy at each pitch.
type Spectrum = [F32; pitch_count]

// Rates the notes from `first` on, of a song that starts at sample `start`. A note that lies
// outside the recording is rated as unheard.
pub fn rate_notes(samples: [i16], start: Int, first: Size, count: Size) -> List<NoteRatings> {
  List.filled_by(count, n => {
    place = song.place(first + n)
    rate(spectrum_at(samples, start + place.start, place.voice))
  })
}

// Rates a pitch by its share of the note's sound. How loud the song is then doesn't matter, and a
// shout, which is loud at many pitches, makes a note doubtful instead of surely wrong.
fn rate(spectrum: Spectrum) -> NoteRatings {
  total = math.sum(spectrum)
  if total == 0.0 { return tune.no_ratings }
  arrays.map(spectrum, energy => u8((127.0 * (energy / total).sqrt()).to_int_clamped(0, 127)))
}

fn spectrum_at(samples: [i16], at: Int, voice: Voice) -> Spectrum {
  if at < 0 or at > samples.size - note_length { return [0.0; pitch_count] }
  measure(samples[at..at + note_length], voices[Int(voice)])
}

// A complex wave, with its two parts apart so that each fills vectors.
data Wave<n> { real: [F32; n], imaginary: [F32; n] }

// Multiplying a note by its voice's wave takes out the chirp or the trill, and leaves a steady tone
// at a multiple of the pitch step.
const voices: List<Wave<note_length>> = Voice.all.map(voice => {
  wave<note_length>(sample => (song.loudness(F64(sample)), -voice.phase(sample)))
})

// Every such tone repeats after this many samples.
const period = song.sample_rate / song.pitch_step

// For each sample of a period, the wave that picks out each pitch.
const pitches: List<Wave<pitch_count>> = List.filled_by(period, sample => {
  wave<pitch_count>(note => (1.0, -song.tone(note * song.pitch_step, sample)))
})

// Builds a wave from the amplitude and the phase, in cycles, at each index.
fn wave<n>(polar: fn(Int) -> (F64, F64)) -> Wave<n> {
  var real = [F32(0); n], imaginary = [F32(0); n]
  for at in 0..n {
    (amplitude, phase) = polar(at)
    real[at] = F32(amplitude * (tau * phase).cos())
    imaginary[at] = F32(amplitude * (tau * phase).sin())
  }

  Wave { real, imaginary }
}

// Correlates a note with all 16 pitches of a voice, one in each lane. Adding up the note's periods
// first leaves a quarter of the work.
simd fn measure(note: [i16], voice: Wave<note_length>) -> Spectrum {
  require note.size == note_length

  var real = [F32(0); period], imaginary = [F32(0); period]
  for lap in 0..note_length / period {
    for at in 0..period {
      sample = F32(note[lap * period + at])
      real[at] += sample * voice.real[lap * period + at]
      imaginary[at] += sample * voice.imaginary[lap * period + at]
    }
  }

  var along = [F32(0); pitch_count], across = [F32(0); pitch_count]
  for at, pitch in pitches[..period] {
    for k in 0..pitch_count {
      along[k] += real[at] * pitch.real[k] - imaginary[at] * pitch.imaginary[k]
      across[k] += real[at] * pitch.imaginary[k] + imaginary[at] * pitch.real[k]
    }
  }

  var spectrum = [F32(0); pitch_count]
  for k in 0..pitch_count { spectrum[k] = along[k] * along[k] + across[k] * across[k] }
  spectrum
}
