// Gives a listener more sound than a test has time for: songs of every size, crowded playgrounds,
// and hours on end.

import parallel
import random { Rng }
import ../birdsong { Heard, Listener, Report, sample_rate }
import ../demo/walk { Change, Walk }
import ../finder
import ../song
import ../testing/clues { sentence }
import ../testing/listening { Run, Timed, listen_live }
import ../testing/sounds {
  hiss, hiss_over, last_note_to_end, mix_in, silence, spoiled, sung, then_silence,
}

const minute = 60 * sample_rate

// Each of these takes one core, so they run side by side.
const long_trials: List<fn()> = [
  forty_hours_of_silence,
  three_thousand_broken_songs,
  a_hundred_songs_are_heard_as_a_whole,
  noise_is_never_under_way,
  any_part_of_a_call_gives_its_start,
  hiss_seldom_delays_a_long_clue,
  the_clue_may_come_before_the_last_note,
]

fn main() {
  _ = parallel.map(long_trials, trial => trial())
  parallel.each_index(birdsong.max_clue_size + 1, size => one_bird_is_on_time(size))
  parallel.each_index(200, seed => a_crowd_is_heard_as_a_whole(seed))
  parallel.each_index(400, seed => a_duet_is_heard_as_a_whole(seed))
  a_failed_tune_may_be_like_a_call()
}

fn forty_hours_of_silence() {
  var listener = Listener.new()
  piece = silence(minute)
  for _ in 0..40 * 60 {
    if not listener.hear(piece).is_empty() { panic("silence gave a report") }
  }

  reports = listener.hear(sung("one") + silence(sample_rate))
  if reports != [Report { start: 2_304_000_000, heard: :clue("one") }] {
    panic("after forty hours, a song gave {reports}")
  }
}

fn three_thousand_broken_songs() {
  reports = listen_live(sung("")[..17_032].repeat(3000)).reports.map(timed => timed.report)
  if reports != List.filled_by(3000, n => Report { start: n * 17_032, heard: :lost }) {
    panic("3,000 broken songs gave {reports.size} reports, or the wrong ones")
  }
}

fn a_hundred_songs_are_heard_as_a_whole() {
  heard = birdsong.listen(then_silence((sung("one") + silence(10 * sample_rate)).repeat(100)))
  if heard != List.filled(100, Heard.clue("one")) { panic("a hundred songs gave {heard}") }
}

fn noise_is_never_under_way() {
  // The buzz of seed 52 passes for a call.
  for seed in 50..55 {
    var rng = random.new(seed)
    for noise in [
      hiss(64, 4000, edit rng).repeat(10 * minute / 64),
      hiss(10 * minute, 4000, edit rng),
    ] {
      run = listen_live(noise)
      if not run.reports.is_empty() or not run.turns.is_empty() { panic("noise {seed} gave {run}") }
    }
  }
}

fn any_part_of_a_call_gives_its_start() {
  whole = sung("") + silence(sample_rate)
  for missed in 0..song.call_length by 13 {
    run = listen_live(whole[missed..])
    if run.heard() != birdsong.listen(whole[missed..])
        or run.reports.any(timed => (timed.report.start + missed).abs() > 8) {
      panic("missing {missed} samples of a call gave {run}")
    }
  }
}

// A walk that begins after the clue has come moves the song's end, and the listener can't tell.
fn the_clue_may_come_before_the_last_note() {
  clue = "x".repeat(255)
  for speed in [walk.top_speed, -walk.top_speed] {
    heard = Walk { speed: 0.0, changes: [Change { at: 47.0, speed }] }.hear(sung(clue))
    [only] = listen_live(heard, 8).reports else panic("there's one song")
    if only.at >= heard.size - last_note_to_end {
      panic("this trial no longer shows an early clue")
    }

    expect_on_time(heard, :clue(clue), 0, start_error: 8)
  }
}

fn hiss_seldom_delays_a_long_clue() {
  standing = sung(sentence)
  var rng = random.new(1)
  for samples in [standing, walk.aimless(standing.size, edit rng).hear(standing)] {
    var early = 0
    for seed in 0..100 {
      noisy = hiss_over(samples, 4, 1.0, samples.size, edit rng)
      run = listen_live(noisy + silence(sample_rate))
      [Timed { report, at, .. }] = run.reports else panic("hiss {seed} gave {run}")
      if report.heard != :clue(sentence) or at > samples.size + 8000 {
        panic("hiss {seed} gave {run}")
      }

      if at <= samples.size * 3 / 4 { early += 1 }
    }

    if early < 95 { panic("only {early} clues of 100 came early in hiss") }
  }
}

fn one_bird_is_on_time(size: Size) {
  var rng = random.new(size)
  clue = clues.invent(size, edit rng)
  samples = sung(clue)
  expect_on_time(samples, :clue(clue), rng.below(20_000), start_error: 8)
  expect_on_time(spoiled(clue), :lost, rng.below(20_000), start_error: 8)

  // Clocks 0.1% apart sound like a walk of 0.343 m/s.
  for speed in [0.343 * [1.0, -1.0][size % 2], 0.343 * (2.0 * rng.float() - 1.0)] {
    expect_on_time(Walk { speed }.hear(samples), :clue(clue), rng.below(20_000), start_error: 16)
  }

  steady = Walk { speed: [walk.top_speed, -walk.top_speed][size % 2] }
  for way in [steady, walk.aimless(samples.size, edit rng)] {
    expect_on_time(way.hear(samples), :clue(clue), rng.below(20_000), start_error: 100)
    expect_failed_song_ends(way.hear(spoiled(clue)), rng.below(20_000))
  }
}

// Such a tune's call is followed too, and no clue comes to explain it.
fn a_failed_tune_may_be_like_a_call() {
  for (clue, speed) in [
    (clues.call_like_early, 0.0),
    (clues.call_like_late, 0.0),
    (clues.call_like_late, 1.5),
  ] {
    heard = Walk { speed }.hear(spoiled(clue))
    if finder.find_songs(heard).size < 2 { panic("this tune is no longer like a call") }
    expect_failed_song_ends(heard, 0)
  }
}

// Its `:lost` may take 65 seconds, but the song is under way only as long as a good one.
fn expect_failed_song_ends(samples: [i16], start: Size) {
  run = listen_live(silence(start) + samples + silence(4 * sample_rate))
  end = start + samples.size
  if run.reports.is_empty() or not run.clues().is_empty() or not is_one_turn(run, start, end) {
    panic("a failed song from {start} to {end} gave {run}")
  }
}

fn is_one_turn(run: Run, start: Int, end: Int) -> Bool {
  run.turns is [yes, no]
    and start < yes <= start + 40_000
    and end - last_note_to_end < no <= end + 8000
}

fn expect_on_time(samples: [i16], heard: Heard, start: Size, start_error: Size) {
  run = listen_live(silence(start) + samples + silence(2 * sample_rate))
  end = start + samples.size
  due = if heard is :clue(clue) and clue.size >= 20 {
    start + samples.size * 3 / 4
  } else {
    end + 8000
  }

  is_right = run.reports is [Timed { report, at, .. }]
    and report.heard == heard
    and (report.start - start).abs() <= start_error
    and at <= due
    and is_one_turn(run, start, end)
  if not is_right {
    panic("a song from {start} to {end} gave {run}, and not {heard}")
  }
}

fn a_crowd_is_heard_as_a_whole(seed: Int) {
  var rng = random.new(seed)
  samples = crowd(rng.between(minute, 3 * minute), edit rng)
  run = listen_live(samples)
  if run.reports.any(timed => timed.at > timed.report.start + 65 * sample_rate) {
    panic("a report of crowd {seed} was late")
  }

  starts = finder.find_songs(samples)
  if run.heard_by_start() != birdsong.listen(samples)
      or not run.by_start().all(report => starts.has(song.Position(report.start))) {
    panic("a listener and the whole recording differ on crowd {seed}")
  }

  var listener = Listener.new(), cut_otherwise = Run {}
  while cut_otherwise.given < samples.size {
    piece = samples[cut_otherwise.given..].first_items(rng.below(1 << rng.below(21)))
    cut_otherwise.feed(edit listener, piece)
  }

  cut_otherwise.finish(edit listener)
  if cut_otherwise.by_start() != run.by_start() {
    panic("the pieces made a difference to crowd {seed}")
  }
}

// Each ear may follow a bird of its own, and then `listen` mustn't skip the walking ear's clue.
fn a_duet_is_heard_as_a_whole(seed: Int) {
  var rng = random.new(seed), samples = hiss(100_000, 6000 * rng.below(3), edit rng)
  walked =
    Walk { speed: walk.top_speed * (2.0 * rng.float() - 1.0) }.hear(sung("!".repeat(rng.below(8))))
  mix_in(edit samples, sung("?".repeat(rng.below(8))), 100, 6)
  mix_in(edit samples, walked, rng.between(50, 150), rng.between(4, 7))
  if listen_live(samples).heard() != birdsong.listen(samples) {
    panic("a listener and the whole recording differ on duet {seed}")
  }
}

// Songs that overlap, start together, break off, walk, echo or sound like a call, among buzzes.
fn crowd(size: Size, edit rng: Rng) -> List<i16> {
  var samples = hiss(size, [0, 300, 4000][rng.below(3)], edit rng)
  for _ in 0..rng.between(1, 16) {
    (start, divisor) = (rng.between(-song.call_length, size), rng.between(3, 20))
    clue = "?".repeat(rng.below(1 << rng.below(9)))
    var sound = match rng.below(6) {
      0 => spoiled(clue)
      1 => sung(clues.call_like_early)
      2 => sung("")[..song.note_length].first_items(64 * rng.between(1, 8)).repeat(200)
      else => sung(clue)
    }

    if rng.chance(0.3) { sound.truncate(rng.below(sound.size)) }
    if rng.chance(0.3) { sound = walk.aimless(sound.size, edit rng).hear(sound) }
    for n in 0..[1, 1, 2, 8][rng.below(4)] { mix_in(edit samples, sound, start + 640 * n, divisor) }
    if rng.chance(0.3) {
      other = Walk { speed: walk.top_speed }.hear(sung("!".repeat(rng.below(20))))
      mix_in(edit samples, other, start + rng.between(-20, 20), divisor - rng.below(2))
    }
  }

  samples
}
