// Checks when a song is under way. field/turns.stet draws breaks, gaps and hiss by the thousand.

import random
import ./birdsong { listen, sing, Report }
import ./demo/walk { Change, Walk }
import ./finder
import ./lookalike
import ./testing/clues { sentence }
import ./testing/listening { listen_live }
import ./testing/sounds { silence, then_silence, with_gap }

test "a song is under way from 2.5 seconds in until its last note, and not half a second after" {
  [from, to] = listen_live(silence(sample_rate) + sing(sentence) + silence(sample_rate)).turns
    else panic("it's one turn")
  expect 16_000 < from <= 56_000 and 216_000 < to <= 226_176
}

test "a song is under way until its last note at a walk, and when its tune is like a call" {
  set_time_limit(120s)
  (clue, way) = each(
    ("", Walk { speed: 1.5 }),
    (clues.call_like_early, Walk { speed: 0.0 }),
    (clues.call_like_late, Walk { speed: 0.0 }),

    // The child sets off after the clue has come, which makes the rest of the song late.
    ("x".repeat(255), Walk { speed: 0.0, changes: [Change { at: 47.0, speed: -1.5 }] }),
  )

  heard = way.hear(sing(clue))
  [from, to] = listen_live(heard + silence(3 * sample_rate)).turns else panic("it's one turn")
  expect from <= 40_000 and heard.size - 1700 < to <= heard.size + 8000
}

test "no song is under way in silence, hiss or a buzz that passes for a call" {
  var rng = random.new(52)
  buzz = sounds.hiss(64, 4000, edit rng).repeat(1300)
  samples = each(silence(4 * sample_rate), sounds.hiss(60_000, 4000, edit rng), buzz)
  expect listen_live(samples).turns.is_empty()
}

test "a song whose echoes make a buzz of its call is under way once its header is heard" {
  var rng = random.new(1), samples = sounds.hiss(100_000, 15_000, edit rng)
  for n in 0..6 { sounds.mix_in(edit samples, sing("Dig"), 1000 + n * 640, 12) }

  expect finder.find_songs(samples).all(start => lookalike.is_buzz(samples, start))
  [from, to] = listen_live(samples).turns else panic("it's one turn")
  expect from < 48_000 and to > sing("Dig").size
}

test "a song that breaks off just before its end is under way until it's lost" {
  samples = sing("Dig")[..45_000] + silence(3 * sample_rate)
  run = listen_live(samples)
  [lost] = run.reports else panic("there's one song")
  expect run.turns is [_, to] and to == lost.at
}

test "at a walk, a song with a wrong checksum is under way no longer than a good one" {
  set_time_limit(120s)
  (speed, until, over) = each((-1.5, 201_000, 211_200), (1.5, 199_000, 209_440))
  samples = then_silence(Walk { speed }.hear(sounds.spoiled(sentence)))
  run = listen_live(samples)
  [from, to] = run.turns else panic("it's one turn")
  expect from <= 40_000 and until < to <= over

  [only] = run.reports else panic("there's one song")
  expect only.is_by(:lost, 0, 1_040_000)
}

test "a song that breaks off is given up within 3 seconds, and the next has its turn" {
  set_time_limit(120s)
  samples = then_silence(sing("x".repeat(255))[..48_000] + silence(7 * sample_rate) + sing("two"))
  run = listen_live(samples)
  [from, to, next, last] = run.turns else panic("it's two turns")
  expect from <= 40_000 and 48_000 < to <= 96_000
  expect 160_000 < next <= 200_000 and 226_000 < last <= 236_064

  [first, second] = run.reports else panic("there are two songs")
  expect first.is_by(:clue("two"), 160_000, 236_064) and second.is_by(:lost, 0, 1_040_000)
}

test "a song that breaks off at a walk is given up within 3 seconds" {
  set_time_limit(120s)
  samples = then_silence(Walk { speed: -1.5 }.hear(sing(sentence))[..96_000])
  run = listen_live(samples)
  [from, to] = run.turns else panic("it's one turn")
  expect from <= 40_000 and 96_000 < to <= 144_000

  [only] = run.reports else panic("there's one song")
  expect only.is_by(:lost, 0, 1_040_000)
}

test "a song that's given up in a long gap is under way again once it gives its clue" {
  set_time_limit(120s)
  clue = "x".repeat(255)
  samples = then_silence(with_gap(sing(clue), 100_000, 164_000))
  run = listen_live(samples)
  [only] = run.reports else panic("there's one song")
  expect only.report.heard == :clue(clue) and only.at == 668_000
  expect run.is_under_way(40_000, 139_000) and run.is_quiet(140_000, 667_000)
  expect run.is_under_way(668_000, 931_000) and run.is_quiet(932_000, samples.size)
  expect listen(samples) == [:clue(clue)]
}

test "a song whose header falls in a gap stays under way after it's lost, until it stops" {
  set_time_limit(120s)
  samples = then_silence(with_gap(sing(sentence), 18_000, 42_000))
  run = listen_live(samples)
  [only] = run.reports else panic("there's one song")
  expect only.report == Report { start: 0, heard: :lost } and only.at == 54_720
  expect run.is_under_way(40_000, 240_000) and run.is_quiet(241_000, samples.size)
  expect listen(samples) == [:lost]
}

test "a second of silence ends neither a song nor its clue" {
  set_time_limit(120s)
  expect gives_sentence_in_one_turn(then_silence(with_gap(sing(sentence), 64_000, 80_000)))
}

test "silence in place of every tenth piece does no harm" {
  set_time_limit(120s)
  var samples = then_silence(sing(sentence))
  for start in 0..samples.size - 160 by 1600 { samples[start..start + 160].fill(0) }
  expect gives_sentence_in_one_turn(samples)
}

fn gives_sentence_in_one_turn(samples: [i16]) -> Bool {
  run = listen_live(samples)
  run.heard() == [:clue(sentence)] and run.turns is [from, to] and from <= 40_000 and to > 200_000
}
