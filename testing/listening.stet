// Gives a sound to a listener, as a toy does, and records what it says.

import ../birdsong { Listener, Report }

// Each report with how many samples had been given when it came, and the same for each change of
// whether a song is under way.
pub data Run { reports: List<(Report, Int)> = [], turns: List<Int> = [] }

// Whether a song was under way after every piece that ended between these times.
pub fn Run.is_under_way(self, from: Int, to: Int) -> Bool { @is_always(true, from, to) }

pub fn Run.is_quiet(self, from: Int, to: Int) -> Bool { @is_always(false, from, to) }

fn Run.is_always(self, is_under_way: Bool, from: Int, to: Int) -> Bool {
  changes = @turns.count(time => time <= from)
  from > to or ((changes % 2 == 1) == is_under_way and changes == @turns.count(time => time <= to))
}

pub fn listen_live(samples: [i16], piece_size: Size = 160) -> Run {
  var listener = Listener.new(), run = Run {}, given = 0
  for piece in samples.chunks(piece_size) {
    given += piece.size
    run.reports.extend(listener.hear(piece).map(report => (report, given)))
    if listener.is_song_under_way() != (run.turns.size % 2 == 1) { run.turns.push(given) }
  }

  run.reports.extend(listener.finish().map(report => (report, given)))
  run
}
