// Gives a sound to a listener, as a toy does, and records what it says. Times are how many samples
// it had been given.

import ../birdsong { Heard, Listener, Report }
import ../finder
import ../song

// Ten milliseconds, as a microphone might give.
pub const usual_piece = 160

// A report, and when it came. It may have had to wait for `finish`.
pub data Timed { report: Report, at: Int, needed_finish: Bool = false }

// Whether it says this, has this start to within 8 samples, and came no later than the piece that
// has the deadline in it.
pub fn Timed.is_by(self, heard: Heard, start: Int, deadline: Int) -> Bool {
  @report.heard == heard
    and (@report.start - start).abs() <= 8
    and not @needed_finish
    and @at <= deadline.round_up(usual_piece)
}

// `turns` has the times at which a song came to be under way and ceased to be, alternately.
pub data Run { reports: List<Timed> = [], turns: List<Int> = [], given: Int = 0 }

pub fn listen_live(samples: [i16], piece_size: Size = usual_piece) -> Run {
  var listener = Listener.new(), run = Run {}
  if listener.is_song_under_way() { panic("a song is under way before any sound") }
  for piece in samples.chunks(piece_size) { run.feed(edit listener, piece) }

  run.finish(edit listener)
  run
}

// Whether a listener gives what the whole recording does, at the starts that the finder does.
pub fn agrees_with_whole(samples: [i16], piece_size: Size = usual_piece) -> Bool {
  (run, starts) = (listen_live(samples, piece_size), finder.find_songs(samples))
  run.heard_by_start() == birdsong.listen(samples)
    and run.by_start().all(report => starts.has(song.Position(report.start)))
}

pub fn Run.feed(edit self, edit listener: Listener, piece: [i16]) {
  @given += piece.size
  for report in listener.hear(piece) { @reports.push(Timed { report, at: @given }) }
  if listener.is_song_under_way() != (@turns.size % 2 == 1) { @turns.push(@given) }
}

pub fn Run.finish(edit self, edit listener: Listener) {
  for report in listener.finish() {
    @reports.push(Timed { report, at: @given, needed_finish: true })
  }

  if listener.is_song_under_way() { panic("a song is under way after the sound has ended") }
}

// What was heard, in the order that it came.
pub fn Run.heard(self) -> List<Heard> { @reports.map(timed => timed.report.heard) }

pub fn Run.clues(self) -> List<Timed> { @reports.filter(timed => timed.report.heard is :clue(_)) }

pub fn Run.by_start(self) -> List<Report> {
  @reports.map(timed => timed.report).sorted_by(report => report.start)
}

// What `listen` has to give for the whole sound.
pub fn Run.heard_by_start(self) -> List<Heard> { @by_start().map(report => report.heard) }

// Whether a song was under way after every piece that ended between these times.
pub fn Run.is_under_way(self, from: Int, to: Int) -> Bool { @is_always(true, from, to) }

pub fn Run.is_quiet(self, from: Int, to: Int) -> Bool { @is_always(false, from, to) }

fn Run.is_always(self, is_under_way: Bool, from: Int, to: Int) -> Bool {
  changes = @turns.count(time => time <= from)
  from > to or ((changes % 2 == 1) == is_under_way and changes == @turns.count(time => time <= to))
}
