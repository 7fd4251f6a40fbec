// Works out each sound from its sine, and writes it into silence at its place. It says what
// song.stet has to give, so it's obvious. No toy runs it.

import math { tau }
import ./song { Place, Sound, call, call_center, chirp_bend, note_length, pitch_step, swell, tone }
import ./tune { Note, max_notes, pitch_count }

const peak = 30_000.0

pub fn render(notes: [Note]) -> List<i16> {
  require 0 < notes.size <= max_notes
  claim song.has_sounds(result, notes, call.size + notes.size)
    and result.size == song.length(notes.size)

  // Both versions have the same 66 sounds, so only their places are left to prove.
  proof song.same_sounds()
  var samples = List.filled(song.length(notes.size), i16(0))
  for index, chirp in call {
    invariant song.has_sounds(samples, notes, index) and samples.size == song.length(notes.size)

    sound = if chirp.is_rising { rising_chirp } else { falling_chirp }
    proof song.writing_a_sound(samples, notes, index)
    samples[chirp.start..][..note_length].copy_from(sound)
  }

  for index, note in notes {
    Place { voice, start } = song.place(index)
    sound = note_sounds[Int(voice)][note]
    proof song.writing_a_sound(samples, notes, call.size + index)
    samples[start..][..note_length].copy_from(sound)
  }

  samples
}

// The prover doesn't know sines, so the build works these out, and the proof compares the numbers.
pub const rising_chirp = chirp_sound(1.0)
pub const falling_chirp = chirp_sound(-1.0)

pub const note_sounds: List<List<Sound>> =
  song.Voice.all.map(voice => List.filled_by(pitch_count, note => note_sound(voice, note)))

fn chirp_sound(direction: F64) -> Sound {
  whistle(sample => tone(call_center, sample) + direction * chirp_bend(F64(sample)))
}

fn note_sound(voice: song.Voice, note: Note) -> Sound {
  whistle(sample => voice.phase(sample) + tone(note * pitch_step, sample))
}

fn whistle(phase: fn(Int) -> F64) -> Sound {
  var samples: Sound = [0; note_length]
  for sample in 0..samples.size {
    level = peak * swell(F64(sample)) * (tau * phase(sample)).sin()
    samples[sample] =
      i16(level.round().to_int(-32_768, 32_767) else panic("a sine is from -1 to 1"))
  }

  samples
}
