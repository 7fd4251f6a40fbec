// Rates a song's notes with one measurement at a time. It says what ear.stet has to give, to the
// last bit. No toy runs it.

import math { tau }
import ./pace { Pace }
import ./song { Position, Voice, note_length }
import ./tune { Note, NoteRatings, pitch_count }

// The energy at each pitch.
type Spectrum = [F32; pitch_count]

// Follows one song through a recording, a note at a time.
//
// No two toys' clocks agree exactly, and over a long song they'd drift apart by much of a note. So
// `delay` is how many samples late the notes have lately been. A walking ear also learns the
// `speed` at which the birds are parting, in meters a second.
pub type Ear {
  samples: [i16],
  start: Position,
  is_walking: Bool = false,
  pub readonly next_note: song.Index = 0,
  pub readonly delay: F32 = 0.0,
  speed: F32 = 0.0,
}

// `start` is the sample at which the song's call begins.
pub fn Ear.new(samples: [i16], start: Position) -> Ear { Ear { samples, start } }

// An ear that expects the call to have been heard at this pace.
pub fn Ear.walking(samples: [i16], start: Position, at_first: Pace) -> Ear {
  speed = 0.5 * F32(at_first)
  Ear { samples, start, is_walking: true, delay: speed * (F32(song.place(0).start) / 343.0), speed }
}

// Rates the next `count` notes. One that lies outside the recording is rated as unheard.
pub fn Ear.rate_notes(edit self, count: Size) -> List<NoteRatings> {
  require @next_note + count <= tune.max_notes
  claim result.size == count and @next_note == old @next_note + count

  var ratings = List<NoteRatings>()
  for _ in 0..count { ratings.push(@rate_note()) }
  ratings
}

fn Ear.rate_note(edit self) -> NoteRatings {
  require @next_note < tune.max_notes
  claim @next_note == old @next_note + 1

  place = song.place(@next_note)
  at = @start
    + place.start
    + (@delay.round().to_int(-25_000, 25_000) else panic("a delay moves by small steps"))
  nearest = (2.0 * @speed).round().to_int(-3, 3) else panic("a speed is at most 1.7")
  voice = voices[nearest + 3][Int(place.voice)]
  spectrum = spectrum_at(@samples, at, voice)
  early = spectrum_at(@samples, at - probe, voice)
  late = spectrum_at(@samples, at + probe, voice)
  @next_note += 1
  if @is_walking {
    late_by = wide_lateness(early, spectrum, late)
    @speed = (@speed + 0.7 * late_by).clamp(-1.7, 1.7)
    gap = song.place(@next_note).start - place.start
    @delay += 8.0 * late_by + @speed * (F32(gap) / 343.0)
  } else {
    @delay += 4.0 * lateness(early, late, loudest(spectrum))
  }

  rate(spectrum)
}

// Each note is also measured this many samples early and late, where it has about half its energy.
const probe = 16

// From -1, if a note of this pitch fits only the early measurement, to 1. Noise brings it toward 0.
fn lateness(early: Spectrum, late: Spectrum, pitch: Note) -> F32 {
  total = math.sum(early) + math.sum(late)
  if total == 0.0 { 0.0 } else { (late[pitch] - early[pitch]) / total }
}

// The same, by the most energy that each pitch has in any of the three measurements.
fn wide_lateness(early: Spectrum, on_time: Spectrum, late: Spectrum) -> F32 {
  var best = copy on_time
  for pitch in 0..pitch_count {
    best[pitch] = max(best[pitch], max(early[pitch], late[pitch]))
  }

  (total, pitch) = (math.sum(best), loudest(best))
  if total == 0.0 { 0.0 } else { (late[pitch] - early[pitch]) / total }
}

fn loudest(spectrum: Spectrum) -> Note {
  var best: Note = 0
  for pitch, energy in spectrum {
    if energy > spectrum[best] { best = pitch }
  }

  best
}

// Rates a pitch by its share of the note's sound. How loud the song is then doesn't matter, and a
// shout, which is loud at many pitches, makes a note doubtful instead of surely wrong.
fn rate(spectrum: Spectrum) -> NoteRatings {
  total = math.sum(spectrum)
  if total == 0.0 { return tune.no_ratings }
  var ratings = tune.no_ratings
  for pitch, energy in spectrum {
    share = (energy / total).sqrt()
    ratings[pitch] = u8((127.0 * share).to_int(0, 127) else panic("a share is from 0 to 1"))
  }

  ratings
}

fn spectrum_at(samples: [i16], at: Int, voice: Wave<note_length>) -> Spectrum {
  if at < 0 or at > samples.size - note_length { return [0.0; pitch_count] }
  measure(samples[at..at + note_length], voice)
}

// A complex wave, with its two parts apart so that each fills vectors.
data Wave<n> { real: [F32; n], imaginary: [F32; n] }

// Multiplying a note by its voice's wave takes out the chirp or the trill, and leaves a steady tone
// at a multiple of the pitch step. There's a set for each pace, which takes out as much as that
// moves a voice's middle pitch.
const voices: List<List<Wave<note_length>>> = [-3, -2, -1, 0, 1, 2, 3].map(speed => {
  Voice.all.map(voice => {
    wave<note_length>(sample => {
      shift = pace.stretch(speed) * song.tone(voice.lowest + 1000, sample)
      (song.swell(F64(sample)), shift - voice.phase(sample))
    })
  })
})

// Every such tone repeats after this many samples.
const period = song.sample_rate / song.pitch_step

// For each sample of a period, the wave that picks out each pitch.
const pitches: List<Wave<pitch_count>> = List.filled_by(period, sample => {
  wave<pitch_count>(note => (1.0, -song.tone(note * song.pitch_step, sample)))
})

// Builds a wave from the amplitude and the phase, in cycles, at each index.
fn wave<n>(polar: fn(Int) -> (F64, F64)) -> Wave<n> {
  var real = [F32(0); n], imaginary = [F32(0); n]
  for at in 0..n {
    (amplitude, phase) = polar(at)
    real[at] = F32(amplitude * (tau * phase).cos())
    imaginary[at] = F32(amplitude * (tau * phase).sin())
  }

  Wave { real, imaginary }
}

// Correlates a note with all 16 pitches of a voice, one in each lane. Adding up the note's periods
// first leaves a quarter of the work.
simd fn measure(note: [i16], voice: Wave<note_length>) -> Spectrum {
  require note.size == note_length

  var real = [F32(0); period], imaginary = [F32(0); period]
  for lap in 0..note_length / period {
    for at in 0..period {
      sample = F32(note[lap * period + at])
      real[at] += sample * voice.real[lap * period + at]
      imaginary[at] += sample * voice.imaginary[lap * period + at]
    }
  }

  var along = [F32(0); pitch_count], across = [F32(0); pitch_count]
  for at, pitch in pitches[..period] {
    for k in 0..pitch_count {
      along[k] += real[at] * pitch.real[k] - imaginary[at] * pitch.imaginary[k]
      across[k] += real[at] * pitch.imaginary[k] + imaginary[at] * pitch.real[k]
    }
  }

  var spectrum = [F32(0); pitch_count]
  for k in 0..pitch_count { spectrum[k] = along[k] * along[k] + across[k] * across[k] }
  spectrum
}
