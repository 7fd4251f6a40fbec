// Makes up sounds for the field trials, and gives them to a listener.

import random { Rng }
import ../../birdsong { Listener, Report }
import ../../plain_tune
import ../../song
import ../../tune

// A clue of any ASCII characters.
pub fn invent(size: Size, edit rng: Rng) -> Text {
  var clue = ""
  for _ in 0..size { clue.push_char(Char(u8(rng.below(128)))) }
  clue
}

// Each report with how many samples had been given when it came, and the same for each change of
// whether a song is under way.
pub data Run { reports: List<(Report, Int)> = [], turns: List<Int> = [] }

pub fn listen_live(samples: [i16], piece_size: Size = 160) -> Run {
  var listener = Listener.new(), run = Run {}, given = 0
  for piece in samples.chunks(piece_size) {
    given += piece.size
    run.reports.extend(listener.hear(piece).map(report => (report, given)))
    if listener.is_song_under_way() != (run.turns.size % 2 == 1) { run.turns.push(given) }
  }

  run.reports.extend(listener.finish().map(report => (report, given)))
  run
}

pub fn sung(clue: Str) -> List<i16> {
  birdsong.sing(clue) catch _ { panic("every clue here fits") }
}

// A song with the last bit of its checksum flipped. The code is linear, so that flips its notes by
// that bit's own notes.
pub fn spoiled(clue: Str) -> List<i16> {
  if clue.size > birdsong.max_clue_size { panic("every clue here fits") }
  var notes = tune.compose(clue)
  for at, note in plain_tune.to_notes(List.filled(clue.size + 3, u8(0)) + [1]) {
    notes[tune.header_size + at] ^= note
  }

  song.render(notes)
}

pub fn quiet(size: Size) -> List<i16> { List.filled(size, i16(0)) }

pub fn hiss(size: Size, loudness: Int, edit rng: Rng) -> List<i16> {
  List.filled_by(size, _ => i16(rng.between(-loudness, loudness)))
}

pub fn mix_in(edit samples: [i16], sound: [i16], start: Int, divisor: Int) {
  for at in max(start, 0)..min(start + sound.size, samples.size) {
    samples[at] = i16((Int(samples[at]) + Int(sound[at - start]) / divisor).clamp(-32_768, 32_767))
  }
}
