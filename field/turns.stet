// Checks when a song is under way, if it breaks off, has a gap, or is sung in loud hiss. A song
// that counts for too long keeps the other birds mute, and one that stops counting is sung over.

import parallel
import random { Rng }
import ../birdsong { sample_rate }
import ../demo/playground
import ../demo/walk { Walk }
import ../song
import ../testing/clues { sentence }
import ../testing/listening { Run, listen_live }
import ../testing/sounds { hiss_over, last_note_to_end, mix_in, silence, spoiled, sung }

fn main() {
  parallel.each_index(1000, seed => {
    a_broken_song_is_given_up(seed)
    a_gap_ends_no_song(seed)
  })

  parallel.each_index(200, seed => a_broken_song_ends_with_the_next(seed))
  parallel.each_index(40, n => a_late_call_ends_with_a_failed_song(19_000 + 1000 * n))
  parallel.each_index(300, seed => a_blurred_song_lasts(seed))
  parallel.each_index(100, seed => a_drowned_song_ends_when_lost(seed))
  broken_songs_are_given_up_in_hiss()
  whole_songs_last_in_loud_hiss()
}

fn a_broken_song_is_given_up(seed: Int) {
  var rng = random.new(seed)
  heard = any_walk(sung(any_clue(edit rng)), edit rng)
  stop = rng.below([60_000, heard.size][rng.below(2)])
  run = listen_live(heard.first_items(stop) + silence(heard.size + 4 * sample_rate))
  if not is_given_up(run, stop)
      or not run.is_under_way(40_000, min(stop, heard.size - last_note_to_end)) {
    panic("song {seed}, which stops at {stop}, gave {run}")
  }
}

// Whether no song is under way from 3 seconds after `stop`, until any clue.
fn is_given_up(run: Run, stop: Int) -> Bool {
  clue_at = run.clues().first()?.at
  run.is_quiet(stop + 3 * sample_rate, (clue_at else Int.max_value()) - 1)
}

// A gap in the header can make both ears misread the size, and a turn in one puts them off the
// beat.
fn a_gap_ends_no_song(seed: Int) {
  var rng = random.new(seed)
  clue = any_clue(edit rng)
  var heard = any_walk(if rng.chance(0.5) { sung(clue) } else { spoiled(clue) }, edit rng)
  var from = song.call_length + 100 + rng.below([25_000, heard.size][rng.below(2)])
  while from < heard.size {
    to = min(from + [sample_rate, rng.below(sample_rate)][rng.below(2)], heard.size)
    heard[from..to].fill(0)
    from = to + rng.between(sample_rate / 2, 2 * heard.size)
  }

  // A gap at the very end is where the song breaks off.
  last_sound = heard.find_last_where(level => level != 0) else panic("there's a call")
  run = listen_live(heard + silence(4 * sample_rate))
  if not run.is_under_way(40_000, last_sound - song.note_length)
      or not run.is_quiet(heard.size + 3 * sample_rate, Int.max_value()) {
    panic("song {seed}, which has gaps, gave {run}")
  }
}

// The bird starts again before its first song is given up, and then it's someone else's turn.
fn a_broken_song_ends_with_the_next(seed: Int) {
  var rng = random.new(seed)
  broken =
    sung("x".repeat(255))[..rng.between(20_000, 100_000)] + silence(rng.below(3 * sample_rate))
  clue = clues.invent(rng.below(30), edit rng)
  heard = any_walk(broken + if rng.chance(0.5) { sung(clue) } else { spoiled(clue) }, edit rng)
  run = listen_live(heard + silence(4 * sample_rate))
  if not run.is_under_way(broken.size + 40_000, heard.size - last_note_to_end)
      or not run.is_quiet(heard.size + 8000, Int.max_value()) {
    panic("restart {seed} gave {run}")
  }
}

// The call stands in for a tune's last notes that sound like one. It may be found after the song
// ends.
fn a_late_call_ends_with_a_failed_song(before_end: Size) {
  failed = spoiled("Dig by the oak").map(level => level / 2)
  var samples = failed + silence(4 * sample_rate)
  mix_in(edit samples, failed[..song.call_length], failed.size - before_end, 2)
  run = listen_live(samples)
  if not run.is_under_way(40_000, failed.size - last_note_to_end)
      or not run.is_quiet(failed.size + 8000, Int.max_value()) {
    panic("a call {before_end} samples before the end gave {run}")
  }
}

fn broken_songs_are_given_up_in_hiss() {
  expect_95_in_100("the longest song is given up", (edit rng) => {
    samples = hiss_over(sung("x".repeat(255))[..48_000], 4, 1.0, 70 * sample_rate, edit rng)
    listen_live(samples).is_quiet(96_000, Int.max_value())
  })

  expect_95_in_100("any song is given up", (edit rng) => {
    heard = any_walk(sung(any_clue(edit rng)), edit rng)
    stop = rng.between(song.call_length, heard.size)
    samples = hiss_over(heard[..stop], 4, 1.0, heard.size + 4 * sample_rate, edit rng)
    is_given_up(listen_live(samples), stop)
  })
}

fn whole_songs_last_in_loud_hiss() {
  expect_95_in_100("the sentence lasts", (edit rng) => {
    whole = sung(sentence)
    listen_live(hiss_over(whole, 16, 16.0, whole.size + sample_rate, edit rng))
      .is_under_way(40_000, 200_000)
  })

  expect_95_in_100("any song lasts", (edit rng) => {
    lasts_in_loud_hiss(any_walk(sung(any_clue(edit rng)), edit rng), edit rng)
  })

  // No clue comes to keep this one under way, and the ears have the most time to lose the beat.
  expect_95_in_100("the longest song lasts with a wrong checksum", (edit rng) => {
    longest = spoiled(clues.invent(255, edit rng))
    lasts_in_loud_hiss(walk.aimless(longest.size, edit rng).hear(longest), edit rng)
  })
}

// Among echoes, or in hiss of +15 to +18 dB, hardly a note may be clear in a song that gives its
// clue.
fn a_blurred_song_lasts(seed: Int) {
  var rng = random.new(seed)
  whole = sung(clues.invent(rng.between(3, 60), edit rng))
  is_echoing = seed % 2 == 0
  loudness = if is_echoing { 8.0 * rng.float() } else { 32.0 + 32.0 * rng.float() }
  var samples = hiss_over(whole, 32, loudness, whole.size + sample_rate, edit rng)
  for _ in 0..if is_echoing { rng.between(1, 10) } else { 0 } {
    mix_in(edit samples, whole, rng.below(4000), 32)
  }

  run = listen_live(samples)
  if not run.clues().is_empty() and not run.is_under_way(48_000, whole.size - last_note_to_end) {
    panic("blurred song {seed} gave {run}")
  }
}

// Squeaks can pass for notes, and mustn't keep a drowned song under way after its `:lost`.
fn a_drowned_song_ends_when_lost(seed: Int) {
  var rng = random.new(seed)
  var samples = playground.noise(66 * sample_rate, edit rng)
    .map(level => i16((4000.0 * level).to_int_clamped(-32_768, 32_767)))
  mix_in(edit samples, sung(sentence), 0, rng.between(40, 70))
  run = listen_live(samples)
  time = run.reports.last()?.at else return
  if not run.is_quiet(max(time, sung(sentence).size) + 8000, Int.max_value()) {
    panic("drowned song {seed} gave {run}")
  }
}

fn lasts_in_loud_hiss(heard: [i16], edit rng: Rng) -> Bool {
  listen_live(hiss_over(heard, 16, 16.0, heard.size + sample_rate, edit rng))
    .is_under_way(40_000, heard.size - last_note_to_end)
}

fn expect_95_in_100(name: Str, passes: pure fn(edit Rng) -> Bool) {
  passed = parallel
    .filled_by(100, seed => {
      var rng = random.new(seed)
      passes(edit rng)
    })
    .count(has_passed => has_passed)
  if passed < 95 { panic("{name} only {passed} times in 100") }
}

fn any_clue(edit rng: Rng) -> Text { clues.invent(rng.below(1 << rng.between(3, 8)), edit rng) }

fn any_walk(sound: [i16], edit rng: Rng) -> List<i16> {
  match rng.below(3) {
    0 => copy sound
    1 => Walk { speed: [walk.top_speed, -walk.top_speed][rng.below(2)] }.hear(sound)
    else => walk.aimless(sound.size, edit rng).hear(sound)
  }
}
