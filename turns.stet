// Keeps track of which songs are under way. That can't be left to their followers, since an ear
// that has misread a song's size goes on long after it, or stops too soon.

part of birdsong

// A song that's under way. Its clue's size is known once the clue or an audible header has given
// it. One that's held isn't given up for want of notes.
type Turn { start: Time, size: u8? = none, is_held: Bool = false }

// A song is only sure to be over once it would be at a full walk away from the singer. No ear can
// say better, since one that's off the beat may run ahead.
fn Turn.is_over_by(self, time: Position) -> Bool {
  length = last_note_start(@size else max_clue_size) + song.note_length
  F64(time - @start) >= F64(length) * (1.0 + pace.stretch(pace.fastest))
}

// `heard_at` is when any bird was last heard singing. `finished` is the latest song that was heard
// out to the end that its size gives it.
type Turns { open: List<Turn> = [], finished: Turn? = none, heard_at: Position = 0 }

// How long a song is waited for after its last sound. A gap of a second and the breaths beside it
// take well under this, which leaves time to pick its notes out of loud hiss.
const patience = 5 * sample_rate / 2

// The same once a song has finished, when a breath is the longest wait for another's next note.
const short_patience = sample_rate / 2

// Adds a song, or says more about one.
fn Turns.put(edit self, turn: Turn) {
  @open.retain(other => other.start != turn.start)
  @open.push(turn)

  // Part of a call is enough to find it, so the bird may have stopped before its end.
  @hear(turn.start + song.call_length / 2)
}

// Takes what two ears made of a song's header, if the first outranks the second.
fn Turns.hear_header(edit self, start: Time, first: Notes, second: Notes) {
  size = second.audible_size() else first.audible_size() else return

  // There's no telling whether a blurred song has broken off.
  best = if tune.header_fit(first.header) > tune.header_fit(second.header) { first } else { second }
  @put(Turn { start, size, is_held: tune.is_blurred(best.header) })
}

// Says that a bird was singing at this time.
fn Turns.hear(edit self, time: Position) { @heard_at = max(@heard_at, time) }

// Says that both ears have come to the end of a song, and it gave no clue. `notes` are either's.
fn Turns.lose(edit self, start: Time, notes: Notes) {
  at = @open.find_where(turn => turn.start == start) else return
  if @open[at].size is not none {
    @open[at].is_held = false
    @finished = @open[at]
  } else if not notes.header.has(tune.no_ratings) {
    // It was drowned. If a silent gap hid its header, it may be far from its end.
    _ = @open.remove(at)
  }
}

// Drops the songs that are over, or have broken off.
fn Turns.catch_up(edit self, sound: Tape) {
  now = sound.now()
  if @open.last_where(turn => turn.is_over_by(now) and turn.size is not none) is some(turn) {
    @finished = turn
  }

  @open.retain(turn => not turn.is_over_by(now))
  if @open.any(turn => @has_stopped(turn, now)) {
    @search(sound)
    @open = @open.filter(turn => not @has_stopped(turn, now))
  }
}

fn Turns.has_stopped(self, turn: Turn, now: Time) -> Bool {
  // A finished song's notes may be all that kept up a call in its tune, or a song that broke off
  // before it.
  is_in_doubt = @finished is some(other)
    and not other.is_over_by(@heard_at)
    and (turn.size is none or turn.start <= other.start)
  not turn.is_held and now - @heard_at > if is_in_doubt { short_patience } else { patience }
}

// A note that's measured half this many samples off still has most of its energy.
const search_step = 16

// A song that's still going has half a second of notes in this, even around the longest gap.
const search_length = 3 * sample_rate / 2

// Looks back for the latest notes, in any voice and at any time. The ears usually hear them first,
// but a gap or noise can put an ear off the beat. It's slow, so it's only done before giving up.
fn Turns.search(edit self, sound: Tape) {
  first = max(@heard_at, sound.now() - search_length) / search_step
  for step in reverse first..sound.now() / search_step {
    time = step * search_step
    if song.Voice.all.any(voice => has_tune_at(sound, time, voice)) {
      @hear(time)
      return
    }
  }
}

// Whether a note starts at this time, with another a beat before or after it. That finds each such
// pair by trying only every other beat.
fn has_tune_at(sound: Tape, time: Time, voice: song.Voice) -> Bool {
  if time / voice.beat % 2 == 1 { return false }
  at = sound.position(time)
  heard = ear.rate_at(sound.samples, at, voice)
  tune.clear_pitch(heard) is not none
    and [at - voice.beat, at + voice.beat].any(
      beside => tune.are_two_notes(heard, ear.rate_at(sound.samples, beside, voice))
    )
}
