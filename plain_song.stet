// Works out every sample of a song from its sine. It says what song.stet's tables have to give, so
// it's slow and obvious. No toy runs it.

import math { tau }
import ./song { Place, call, call_center, chirp_bend, loudness, note_length, pitch_step, tone }
import ./tune { Note, max_notes }

const peak = 30_000.0

pub fn render(notes: [Note]) -> List<i16> {
  require 0 < notes.size <= max_notes

  var samples = List.filled(song.length(notes.size), i16(0))
  for chirp in call {
    direction = if chirp.is_rising { 1.0 } else { -1.0 }
    whistle(edit samples[chirp.start..][..note_length], sample => {
      tone(call_center, sample) + direction * chirp_bend(F64(sample))
    })
  }

  for index, note in notes {
    Place { voice, start } = song.place(index)
    whistle(edit samples[start..][..note_length], sample => {
      voice.phase(sample) + tone(note * pitch_step, sample)
    })
  }

  samples
}

fn whistle(edit samples: [i16], phase: fn(Int) -> F64) {
  for sample in 0..samples.size {
    level = peak * loudness(F64(sample)) * (tau * phase(sample)).sin()
    samples[sample] =
      i16(level.round().to_int(-32_768, 32_767) else panic("a sine is from -1 to 1"))
  }
}
