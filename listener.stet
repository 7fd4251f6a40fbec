// Listens live, to a piece of sound at a time.

part of birdsong

// What became of one song. `start` is the sample at which its call began, counting the first that
// the listener was given as 0. It's negative if listening began during the call.
pub data Report { start: Int, heard: Heard }

// However a sound is cut into pieces, a listener's reports are what `listen` gives for the whole of
// it, once they're put in order of start.
pub type Listener {
  sound: Tape = Tape.new(),
  watch: Watch = Watch.new(),
  // The calls that haven't been reported or left out yet, in order.
  followers: List<Follower> = [],
  recent: List<Sung> = [],
  turns: Turns = Turns {},
}
  // No call waits 65 seconds to be reported or left out, and none is left once the sound has ended.
  claim every follower in @followers { not @sound.reaches(follower.call.start + 65 * sample_rate) }

  // Calls are a second apart, so that limits its memory too. A follower has under 35 KB of ratings.
  claim @followers.size <= 65
  claim are_apart(calls_of(@followers), @watch.earliest())
  claim @sound.has_ended or @watch.next <= @sound.now()

spec fn calls_of(followers: [Follower]) -> [Call] { followers.map(follower => follower.call) }

pub fn Listener.new() -> Listener { Listener {} }

// Takes the next piece of sound, of any size. Returns the reports that are ready, in order of
// start. No sample may be left out, so give as much silence in place of any that were dropped.
pub fn Listener.hear(edit self, piece: [i16]) -> List<Report> {
  claim never panics except [tape.out_of_time]
  claim terminates

  var reports = List<Report>()
  for part in piece.chunks(tape.longest_piece) { @take_in(part, edit reports) }

  reports.sort_by(report => report.start)
  reports
}

// Says that the sound has ended. Returns every remaining report, in order of start. The listener
// then starts afresh, counting from 0.
pub fn Listener.finish(edit self) -> List<Report> {
  claim never panics except [tape.out_of_time]
  claim terminates

  var reports = List<Report>()
  @take_in(none, edit reports)
  self = Listener.new()
  reports
}

// Whether another bird is singing, so that this one should wait its turn. It takes up to 2.5
// seconds to notice a song, and up to 3 to notice that one has broken off.
pub fn Listener.is_song_under_way(self) -> Bool {
  claim never panics

  not @turns.open.is_empty()
}

// `piece` is none if the sound has ended.
fn Listener.take_in(edit self, piece: [i16]?, edit reports: List<Report>) {
  require if piece is some(samples) { samples.size <= tape.longest_piece }

  if piece is some(samples) { @sound.record(samples) } else { @sound.stop() }

  spec earlier = calls_of(@followers)
  calls = @watch.catch_up(@sound)
  prove are_apart(earlier + calls, @watch.earliest())
  for at, call in calls {
    invariant identical(calls_of(@followers), earlier + calls[..at])

    is_lookalike = lookalike.is_buzz(@sound.samples, @sound.position(call.start))
      or @recent.any(sung => sung.explains(call))
    @followers.push(Follower { call, is_lookalike })
    if not is_lookalike { @turns.put(Turn { start: call.start }) }
  }

  (waiting, just_sung) = follow_all(
    replace(edit @followers, []),
    @sound,
    edit reports,
    edit @turns,
    proof_only(@watch.earliest()),
  )
  @followers = waiting
  @turns.catch_up(@sound)

  // A call is found while its start is still on the tape.
  @recent.append(just_sung)
  @recent.retain(sung => sung.last_note() >= @sound.now() - tape.memory)
}

// Reads on, and reports what's ready. Returns the followers that have to wait, and the songs that
// gave their clues.
fn follow_all(
  take followers: List<Follower>,
  sound: Tape,
  edit reports: List<Report>,
  edit turns: Turns,
  until: ProofOnly<Int>,
) -> (List<Follower>, List<Sung>) {
  spec calls = calls_of(old followers)
  proved require are_apart(calls_of(followers), until)
  claim are_apart(calls_of(result.0), until)
  claim every follower in result.0 { not sound.reaches(follower.call.start + longest_wait) }
  claim if result.0.first() is some(first) {
    first.call.start + result.0.size * echo_length <= until
  }

  var waiting = List<Follower>(), just_sung = List<Sung>()
  for at, next in take followers {
    invariant are_apart(calls_of(waiting), calls.get(at)?.start else until)
    invariant if waiting.first() is some(first) {
      first.call.start + waiting.size * echo_length <= (calls.get(at)?.start else until)
    }

    var follower = next
    start = follower.call.start
    if not follower.is_lookalike {
      follower.is_lookalike = just_sung.any(sung => sung.explains(follower.call))
    }

    had_header = follower.tracks is not none
    follower.read_on(sound)
    if follower.tracks is some((first, second)) {
      if not had_header { turns.hear_header(start, first.notes, second.notes) }
      turns.hear(follower.heard_at)
      if follower.reading is some(:damaged | :no_tune) { turns.lose(start, first.notes) }
    }

    match follower.reading {
      none => waiting.push(follower)
      some(:clue(clue)) => {
        turns.put(Turn { start, size: u8(clue.size), is_held: true })
        just_sung.push(Sung { start, clue })
        reports.push(Report { start, heard: :clue(clue) })
      }
      some(:damaged) => reports.push(Report { start, heard: :lost })
      some(:no_tune) if follower.is_lookalike => {}

      // An earlier song may yet give a clue whose tune explains this call.
      some(:no_tune) if not waiting.is_empty() => waiting.push(follower)
      some(:no_tune) => reports.push(Report { start, heard: :lost })
    }
  }

  (waiting, just_sung)
}

// A song that gave its clue.
type Sung { start: Time, clue: Text } where clue.size <= max_clue_size

fn Sung.last_note(self) -> Int { @start + last_note_start(u8(@clue.size)) }

// Whether a later call is only part of this song's tune.
fn Sung.explains(self, call: Call) -> Bool {
  call.start <= @last_note() and lookalike.tune_has(@clue, call.start - @start, call.evidence)
}
