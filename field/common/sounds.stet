// Makes up sounds for the field trials, and gives them to a listener.

import random { Rng }
import ../../birdsong { Listener, Report }
import ../../plain_tune
import ../../song
import ../../tune

// A song ends with its last note and a breath.
pub const last_note_to_end = song.length(1) - song.place(0).start

// A clue of any ASCII characters.
pub fn invent(size: Size, edit rng: Rng) -> Text {
  var clue = ""
  for _ in 0..size { clue.push_char(Char(u8(rng.below(128)))) }
  clue
}

// Each report with how many samples had been given when it came, and the same for each change of
// whether a song is under way.
pub data Run { reports: List<(Report, Int)> = [], turns: List<Int> = [] }

// Whether a song was under way after every piece that ended between these times.
pub fn Run.is_under_way(self, from: Int, to: Int) -> Bool { @is_always(true, from, to) }

pub fn Run.is_quiet(self, from: Int, to: Int) -> Bool { @is_always(false, from, to) }

fn Run.is_always(self, is_under_way: Bool, from: Int, to: Int) -> Bool {
  changes = @turns.count(time => time <= from)
  from > to or ((changes % 2 == 1) == is_under_way and changes == @turns.count(time => time <= to))
}

pub fn listen_live(samples: [i16], piece_size: Size = 160) -> Run {
  var listener = Listener.new(), run = Run {}, given = 0
  for piece in samples.chunks(piece_size) {
    given += piece.size
    run.reports.extend(listener.hear(piece).map(report => (report, given)))
    if listener.is_song_under_way() != (run.turns.size % 2 == 1) { run.turns.push(given) }
  }

  run.reports.extend(listener.finish().map(report => (report, given)))
  run
}

pub fn sung(clue: Str) -> List<i16> {
  birdsong.sing(clue) catch _ { panic("every clue here fits") }
}

// A song with the last bit of its checksum flipped. The code is linear, so that flips its notes by
// that bit's own notes.
pub fn spoiled(clue: Str) -> List<i16> {
  if clue.size > birdsong.max_clue_size { panic("every clue here fits") }
  var notes = tune.compose(clue)
  for at, note in plain_tune.to_notes(List.filled(clue.size + 3, u8(0)) + [1]) {
    notes[tune.header_size + at] ^= note
  }

  song.render(notes)
}

pub fn quiet(size: Size) -> List<i16> { List.filled(size, i16(0)) }

pub fn hiss(size: Size, loudness: Int, edit rng: Rng) -> List<i16> {
  List.filled_by(size, _ => i16(rng.between(-loudness, loudness)))
}

// A sound at 1 / `divisor` of its level, in `size` samples of hiss with this many times its power.
pub fn hiss_over(sound: [i16], divisor: Int, times: F64, size: Size, edit rng: Rng) -> List<i16> {
  // Even hiss has a third of the power of its peak.
  power = sound.sum(level => (F64(level) / F64(divisor)).powi(2)) / F64(sound.size)
  loudness = (3.0 * times * power).sqrt().ceil().to_int() else panic("a power is finite")
  var samples = hiss(size, loudness, edit rng)
  mix_in(edit samples, sound, 0, divisor)
  samples
}

pub fn mix_in(edit samples: [i16], sound: [i16], start: Int, divisor: Int) {
  for at in max(start, 0)..min(start + sound.size, samples.size) {
    samples[at] = i16((Int(samples[at]) + Int(sound[at - start]) / divisor).clamp(-32_768, 32_767))
  }
}
