// Keeps track of which songs are under way. That can't be left to their followers, since an ear
// that has misread a song's size goes on long after it, or stops too soon.

import ./clarity
import ./ear
import ./follower { Follower, News }
import ./frame { max_clue_size }
import ./notes { Notes }
import ./pace
import ./song { Position, sample_rate }
import ./tape { Tape, Time }
import ./tune
import ./watch { Call }

// One song that has been heard.
pub type Turn { start: Time, stage: Stage }

// How much is known of a song. The numbers are its clue's size.
type Stage =
  | called       // It has had no audible header.
  | clear(u8)    // It can be given up if its notes stop.
  | blurred(u8)  // Its notes never stood out, so there's no telling whether they've stopped.
  | sung(Clue)   // It gave its clue, and keeps its turn whatever follows.

type Clue = Text where it.size <= max_clue_size

// The time that a song takes up. One of unknown size may be as long as any.
type Span { start: Time, clue_size: u8 }

fn Turn.span(self) -> Span {
  clue_size: u8 = match @stage {
    :called => max_clue_size
    :clear(size) | :blurred(size) => size
    :sung(clue) => u8(clue.size)
  }

  Span { start: @start, clue_size }
}

fn Span.last_note(self) -> Int { @start + song.last_note_start(@clue_size) }

// A song is only sure to be over once it would be at a full walk away from the singer. No ear can
// say better, since one that's off the beat may run ahead.
fn Span.is_over_by(self, time: Position) -> Bool {
  length = song.last_note_start(@clue_size) + song.note_length
  F64(time - @start) >= F64(length) * (1.0 + pace.stretch(pace.fastest))
}

fn Turn.explains(self, call: Call) -> Bool {
  @stage is :sung(clue) and call.is_in_tune(clue, @start)
}

pub type Turns {
  // The songs that are under way.
  pub readonly open: List<Turn> = [],
  // Those that gave their clues and are over, while a call in their tunes may yet be found.
  pub readonly recent: List<Turn> = [],
  // The latest song that was heard out to the end that its size gives it.
  finished: Span? = none,
  // When any bird was last heard singing.
  heard_at: Position = 0,
}

pub fn Turns.new() -> Turns { Turns {} }

// Whether a call that has just been found is only part of the tune of a song that gave its clue.
pub fn Turns.explains(self, call: Call) -> Bool {
  @recent.any(turn => turn.explains(call)) or @open.any(turn => turn.explains(call))
}

pub fn Turns.hear_call(edit self, call: Call) { @put(Turn { start: call.start, stage: :called }) }

// Takes in what a follower has made of its song, after each piece.
pub fn Turns.follow(edit self, follower: Follower, news: News) {
  (first, second) = follower.tracks else return
  start = follower.call.start
  if news.is_header_new { @hear_header(start, first.notes, second.notes) }
  @hear(news.heard_at)
  match follower.reading {
    none => {}
    some(:clue(clue)) => @put(Turn { start, stage: :sung(Clue(clue)) })
    some(:damaged | :no_tune) => @lose(start, first.notes)
  }
}

// Adds a song, or says more about one.
fn Turns.put(edit self, take turn: Turn) {
  // Part of a call is enough to find it, so the bird may have stopped before its end.
  @hear(turn.start + song.call_length / 2)

  @open.retain(other => other.start != turn.start)
  @open.push(turn)
}

// Takes what two ears made of a song's header. The first read a size that's no larger.
fn Turns.hear_header(edit self, start: Time, shorter: Notes, longer: Notes) {
  // If both are audible, two birds may have started together, and the turn has to outlast both.
  size = longer.audible_size() else shorter.audible_size() else return

  is_shorter_clearer = clarity.header_fit(shorter.header) > clarity.header_fit(longer.header)
  best = if is_shorter_clearer { shorter } else { longer }
  @put(Turn {
    start,
    stage: if clarity.is_blurred(best.header) { :blurred(size) } else { :clear(size) },
  })
}

// Says that a bird was singing at this time.
fn Turns.hear(edit self, time: Position) { @heard_at = max(@heard_at, time) }

// Says that both ears have come to the end of a song, and it gave no clue. `notes` are either's.
fn Turns.lose(edit self, start: Time, notes: Notes) {
  at = @open.find_where(turn => turn.start == start) else return
  if @open[at].stage is not :called {
    // Even a blurred one can be given up now.
    span = @open[at].span()
    @open[at].stage = :clear(span.clue_size)
    @finished = span
  } else if not notes.header.has(tune.no_ratings) {
    // It was drowned. If a silent gap hid its header, it may be far from its end.
    _ = @open.remove(at)
  }
}

// Drops the songs that are over, or have broken off.
pub fn Turns.catch_up(edit self, sound: Tape) {
  now = sound.now()
  while @open.find_where(turn => turn.span().is_over_by(now)) is some(at) {
    decreases @open.size

    turn = @open.remove(at)
    if turn.stage is not :called { @finished = turn.span() }
    if turn.stage is :sung(_) { @recent.push(turn) }
  }

  // A call is found while its start is still on the tape.
  @recent.retain(turn => turn.span().last_note() >= now - tape.memory)

  if @open.any(turn => @has_stopped(turn, now)) {
    @search(sound)
    @open = @open.filter(turn => not @has_stopped(turn, now))
  }
}

// How long a song is waited for after its last sound. A gap of a second and the breaths beside it
// take well under this, which leaves time to pick its notes out of loud hiss.
const patience = 5 * sample_rate / 2

// The same once a song has finished, when a breath is the longest wait for another's next note.
const short_patience = sample_rate / 2

fn Turns.has_stopped(self, turn: Turn, now: Time) -> Bool {
  if turn.stage is :blurred(_) | :sung(_) { return false }
  now - @heard_at > if @may_have_been_kept_up(turn) { short_patience } else { patience }
}

// Whether the notes of the song that finished last may be all that has kept this one under way.
fn Turns.may_have_been_kept_up(self, turn: Turn) -> Bool {
  finished = @finished else return false

  // A note since its end shows that another bird is still singing.
  if finished.is_over_by(@heard_at) { return false }

  // This may be a call in its tune, the song itself, or one that broke off before it.
  turn.stage is :called or turn.start <= finished.start
}

// A note that's measured half this many samples off still has most of its energy.
const search_step = 16

// A song that's still going has half a second of notes in this, even around the longest gap.
const search_length = 3 * sample_rate / 2

// Looks back for the latest notes, in any voice and at any time. The ears usually hear them first,
// but a gap or noise can put an ear off the beat. It's slow, so it's only done before giving up.
fn Turns.search(edit self, sound: Tape) {
  first = max(@heard_at, sound.now() - search_length) / search_step
  for step in reverse first..sound.now() / search_step {
    time = step * search_step
    if song.Voice.all.any(voice => has_tune_at(sound, time, voice)) {
      @hear(time)
      return
    }
  }
}

// Whether a note starts at this time, with another a beat before or after it. That finds each such
// pair by trying only every other beat.
fn has_tune_at(sound: Tape, time: Time, voice: song.Voice) -> Bool {
  if time / voice.beat % 2 == 1 { return false }
  at = sound.position(time)
  heard = ear.rate_at(sound.samples, at, voice)
  clarity.clear_pitch(heard) is not none
    and [at - voice.beat, at + voice.beat].any(
      beside => clarity.are_two_notes(heard, ear.rate_at(sound.samples, beside, voice))
    )
}
