// What the bird sounds like. A song opens with a call, which is always the same, and then sings a
// tune's notes in phrases of chirps and trills. Only a note's pitch carries the clue: its voice and
// its time depend on its place alone, so the listener knows them in advance.

part proofs/song

import math { pi, tau }
import ./plain_song
import ./tune { Note, max_notes, pitch_count }

pub const sample_rate = 16_000

// A sample's position in a recording. A song may start before the recording does.
pub type Position = Int where -(1 << 56) <= it <= 1 << 56

// Every chirp and note lasts 32 ms. All times here are counted in samples.
pub const note_length = 512

// In hertz. Pitches this far apart don't leak into each other over the length of a note.
pub const pitch_step = 125

const peak = 30_000.0

// A voice has the frequency of its lowest pitch, and the time from one note to the next. The voices
// lie in different ranges, so that a squeak at one frequency can't cover all of a song.
pub table Voice | lowest: Int | beat: Int {
  rise          | 2600        | 800
  trill         | 3400        | 512
  fall          | 3000        | 736
  arch          | 2200        | 896
}

// The phase of a voice's lowest pitch, in cycles, at a sample of a note.
pub fn Voice.phase(self, sample: Int) -> F64 {
  time = from_middle(F64(sample))

  // Each is the integral of a bend in frequency, whose size in hertz comes first.
  bend = match self {
    :rise => 800.0 * time * time / 2.0
    :trill => 200.0 * (2.0 * tau * time).sin() / (2.0 * tau)
    :fall => -1000.0 * time * time / 2.0
    :arch => 500.0 * (tau * time).sin() / tau
  }

  cycles(F64(@lowest) * time + bend)
}

// A chirp of the call sweeps much further than a note does, which lets a listener time it to within
// a few samples.
pub const call_center = 4000
const call_sweep = 2400.0

// How many samples a chirp would take to sweep from zero hertz to the call's center.
pub const chirp_rise_time = F64(call_center * note_length) / call_sweep

pub data Chirp { start: Size, is_rising: Bool }

// The call speeds up like a wood warbler's. No two of its gaps are alike, so it matches itself only
// when it's lined up exactly.
pub const call: List<Chirp> =
  List.filled_by(16, n => Chirp { start: 1536 * n - 32 * n * (n - 1), is_rising: n % 3 != 2 })

pub const call_length = call[call.size - 1].start + note_length

// How many cycles a rising chirp is ahead of a steady tone at the call's center.
pub fn chirp_bend(sample: F64) -> F64 {
  time = from_middle(sample)
  cycles(call_sweep * time * time / 2.0)
}

// Each sound swells and fades, so that it doesn't click.
pub fn swell(sample: F64) -> F64 { (pi * from_middle(sample)).cos() }

// Runs from -0.5 to 0.5 over a note.
fn from_middle(sample: F64) -> F64 { (sample + 0.5) / F64(note_length) - 0.5 }

// The cycles that a frequency makes in the length of a note.
fn cycles(hertz: F64) -> F64 { hertz * F64(note_length) / F64(sample_rate) }

// The phrases of a verse, each a voice and a count of notes. The verse repeats until the tune ends.
const phrases: List<(Voice, Int)> = [
  (:fall, 6),
  (:trill, 14),
  (:arch, 4),
  (:rise, 7),
  (:trill, 10),
  (:fall, 9),
  (:rise, 5),
  (:arch, 6),
]

const breath = 1280

// How and when a note is sung. Its start is counted from the start of the song.
pub data Place { voice: Voice, start: Size }

data Verse { places: List<Place>, length: Size }

const verse = lay_out_verse()

fn lay_out_verse() -> Verse {
  var places = List<Place>(), time = 0
  for (voice, count) in phrases {
    time += breath
    for _ in 0..count {
      places.push(Place { voice, start: time })
      time += voice.beat
    }
  }

  Verse { places, length: time }
}

// A note's index in a tune. The one after the longest tune's last note has a place too.
pub type Index = Int where 0 <= it <= max_notes

// No note starts later than a minute into its song.
pub const latest_start = 60 * sample_rate

pub fn place(index: Index) -> Place {
  claim call_length <= result.start <= latest_start

  within = verse.places[index % verse.places.size]
  Place { ..within, start: call_length + index / verse.places.size * verse.length + within.start }
}

// The time from a note's start to the next one's.
pub fn gap_after(index: Index) -> Size {
  require index < max_notes
  claim result <= 2176

  place(index + 1).start - place(index).start
}

// How long a song is, with the breath that follows its last note.
pub fn length(note_count: Size) -> Size {
  require 0 < note_count <= max_notes

  place(note_count - 1).start + note_length + breath
}

// When the last note of a clue's song starts.
pub fn last_note_start(clue_size: u8) -> Size {
  claim result <= latest_start

  place(tune.header_size + tune.body_size(clue_size) - 1).start
}

// How many of a tune's notes have ended this many samples into its song, if it has enough of them.
pub fn notes_ended_by(time: Size) -> Size {
  require time >= call_length + note_length

  latest = time - call_length - note_length
  latest / verse.length * verse.places.size
    + verse.places.count(within => within.start <= latest % verse.length)
}

pub fn render(notes: [Note]) -> List<i16> {
  require 0 < notes.size <= max_notes
  claim same as plain_song.render

  // The song grows from its start, so that no sample is written twice.
  var samples = List<i16>()
  samples.reserve_exact(length(notes.size))
  for index, chirp in call {
    invariant samples == first_sounds(notes, index)

    proof sounds_are_apart(notes, index)
    samples.grow_to(chirp.start, 0)
    samples.extend(if chirp.is_rising { rising_chirp[..] } else { falling_chirp[..] })
  }

  for index, note in notes {
    invariant samples == first_sounds(notes, call.size + index)

    proof sounds_are_apart(notes, call.size + index)
    Place { voice, start } = place(index)
    samples.grow_to(start, 0)
    samples.extend(note_sounds[Int(voice)][note])
  }

  samples.grow_by(breath, 0)
  proof sounds_are_apart(notes, call.size + notes.size - 1)
  prove has_sounds(samples, notes, call.size + notes.size)
  prove samples.size == length(notes.size)
  samples
}

// The phase of a steady tone, in cycles.
pub fn tone(hertz: Int, sample: Int) -> F64 { F64(hertz) * F64(sample) / F64(sample_rate) }

// The bird makes only 66 different sounds, so they're all worked out when the program is built.
pub type Sound = [i16; note_length]

const rising_chirp = whistle(sample => tone(call_center, sample) + chirp_bend(F64(sample)))
const falling_chirp = whistle(sample => tone(call_center, sample) - chirp_bend(F64(sample)))

// For each voice, the sound of each pitch.
const note_sounds: List<List<Sound>> = Voice.all.map(voice => {
  List.filled_by(pitch_count, note => {
    whistle(sample => voice.phase(sample) + tone(note * pitch_step, sample))
  })
})

fn whistle(phase: fn(Int) -> F64) -> Sound {
  var sound: Sound = [0; note_length]
  for sample in 0..note_length {
    level = peak * swell(F64(sample)) * (tau * phase(sample)).sin()
    sound[sample] = i16(level.round().to_int(-32_768, 32_767) else panic("a sine is from -1 to 1"))
  }

  sound
}
