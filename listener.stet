// Listens live, to a piece of sound at a time.

part of birdsong

// What became of one song. `start` is the sample at which its call began, counting the first that
// the listener was given as 0. It's negative if listening began during the call.
pub data Report { start: Int, heard: Heard }

// However a sound is cut into pieces, a listener's reports are what `listen` gives for the whole of
// it, once they're put in order of start.
pub type Listener {
  sound: Tape = Tape.new(),
  watch: Watch = Watch.new(),
  // The calls that haven't been reported or left out yet, in order.
  followers: List<Follower> = [],
  turns: Turns = Turns.new(),
}
  // No call waits 65 seconds to be reported or left out, and none is left once the sound has ended.
  claim every follower in @followers { not @sound.reaches(follower.call.start + 65 * sample_rate) }

  // Calls are a second apart, so that limits its memory too. A follower has under 35 KB of ratings.
  claim @followers.size <= 65
  claim are_apart(calls_of(@followers), @watch.earliest())
  claim @sound.has_ended or @watch.next <= @sound.now()

spec fn calls_of(followers: [Follower]) -> [Call] { followers.map(follower => follower.call) }

pub fn Listener.new() -> Listener { Listener {} }

// Takes the next piece of sound, of any size. Returns the reports that are ready, in order of
// start. No sample may be left out, so give as much silence in place of any that were dropped.
pub fn Listener.hear(edit self, piece: [i16]) -> List<Report> {
  claim never panics except [tape.out_of_time]
  claim terminates

  var reports = List<Report>()
  for part in piece.chunks(tape.longest_piece) { @take_in(part, edit reports) }

  reports.sort_by(report => report.start)
  reports
}

// Says that the sound has ended. Returns every remaining report, in order of start. The listener
// then starts afresh, counting from 0.
pub fn Listener.finish(edit self) -> List<Report> {
  claim never panics except [tape.out_of_time]
  claim terminates

  var reports = List<Report>()
  @take_in(none, edit reports)
  self = Listener.new()
  reports
}

// Whether another bird is singing, so that this one should wait its turn. It takes up to 2.5
// seconds to notice a song, and up to 3 to notice that one has broken off.
pub fn Listener.is_song_under_way(self) -> Bool {
  claim never panics

  not @turns.open.is_empty()
}

// `piece` is none if the sound has ended.
fn Listener.take_in(edit self, piece: [i16]?, edit reports: List<Report>) {
  require if piece is some(samples) { samples.size <= tape.longest_piece }

  if piece is some(samples) { @sound.record(samples) } else { @sound.stop() }

  spec earlier = calls_of(@followers)
  calls = @watch.catch_up(@sound)
  prove are_apart(earlier + calls, @watch.earliest())
  for at, call in calls {
    invariant identical(calls_of(@followers), earlier + calls[..at])

    is_lookalike =
      lookalike.is_buzz(@sound.samples, @sound.position(call.start)) or @turns.explains(call)
    @followers.push(Follower.new(call, is_lookalike))
    if not is_lookalike { @turns.hear_call(call) }
  }

  for edit follower in @followers {
    news = follower.read_on(@sound)
    @turns.follow(follower, news)
  }

  // Most pieces leave every follower waiting.
  if @followers.any(follower => follower.reading is not none) {
    spot_lookalikes(edit @followers)
    @followers = report_ready(
      replace(edit @followers, []),
      edit reports,
      proof_only(@sound),
      proof_only(@watch.earliest()),
    )
  }

  proof watch.each_call_takes_a_second(calls_of(@followers), @watch.earliest())
  @turns.catch_up(@sound)
}

// Marks each call that's only part of the tune of an earlier song, which has just given its clue.
fn spot_lookalikes(edit followers: [Follower]) {
  for at in 0..followers.size {
    some(:clue(clue)) = followers[at].reading else continue
    from = followers[at].call.start
    for edit later in followers[at + 1..] {
      later.is_lookalike = later.is_lookalike or later.call.is_in_tune(clue, from)
    }
  }
}

// Reports or leaves out the songs that have been read. Returns the followers that have to wait.
fn report_ready(
  take followers: List<Follower>,
  edit reports: List<Report>,
  sound: ProofOnly<Tape>,
  until: ProofOnly<Int>,
) -> List<Follower> {
  spec calls = calls_of(old followers)
  proved require are_apart(calls_of(followers), until)
  proved require every follower in followers {
    if sound.reaches(follower.call.start + longest_wait) { follower.reading is not none }
  }

  claim are_apart(calls_of(result), until)
  claim every follower in result { not sound.reaches(follower.call.start + longest_wait) }

  var waiting = List<Follower>()
  for at, follower in take followers {
    invariant are_apart(calls_of(waiting), calls.get(at)?.start else until)

    start = follower.call.start
    match follower.reading {
      none => waiting.push(follower)
      some(:clue(clue)) => reports.push(Report { start, heard: :clue(clue) })
      some(:damaged) => reports.push(Report { start, heard: :lost })
      some(:no_tune) if follower.is_lookalike => {}

      // An earlier song may yet give a clue whose tune explains this call.
      some(:no_tune) if not waiting.is_empty() => waiting.push(follower)
      some(:no_tune) => reports.push(Report { start, heard: :lost })
    }
  }

  waiting
}
