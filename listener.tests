// Listens live, as a toy does. field/live.stet has the cases that take minutes or hours of sound.

import random
import ./demo/walk { Change, Walk }
import ./testing/clues { sentence }
import ./testing/listening { Run, listen_live, usual_piece }
import ./testing/sounds { silence, then_silence, with_gap }

// Whether a listener gives what the whole recording does, at the starts that the finder does.
fn agrees_with_whole(samples: [i16], piece_size: Size) -> Bool {
  (run, starts) = (listen_live(samples, piece_size), finder.find_songs(samples))
  run.heard_by_start() == listen(samples) and run.by_start().all(report => starts.has(report.start))
}

test "a long clue comes once, by three quarters of its song, however the sound is cut" {
  set_time_limit(120s)
  samples = silence(sample_rate) + sing(sentence) + silence(sample_rate)
  [only] = listen_live(samples).reports else panic("there's one song")
  expect only.is_by(:clue(sentence), 16_000, 167_632)

  var listener = Listener.new(), run = Run {}
  for piece in samples.chunks(each(1, 7001, samples.size)) {
    run.feed(edit listener, piece)
    expect listener.hear([]).is_empty()
  }

  expect run.by_start() == [only.report] and listener.finish().is_empty()
}

test "so do the shortest and the longest of the long clues" {
  set_time_limit(120s)
  (clue, deadline) = each(("Look under the slide", 95_328), ("x".repeat(255), 696_816))
  [only] = listen_live(sing(clue) + silence(sample_rate)).reports else panic("there's one song")
  expect only.is_by(:clue(clue), 0, deadline)
}

test "songs with no pause between them each meet their own deadline" {
  set_time_limit(120s)
  longer = "Dig ten steps from the mossy oak tree for the map."
  samples = sing(sentence) + sing(longer) + sing("one") + silence(sample_rate)
  [first, second, third] = listen_live(samples).reports else panic("there are three songs")
  expect first.is_by(:clue(sentence), 0, 151_632)
  expect second.is_by(:clue(longer), 202_176, 374_592)
  expect third.is_by(:clue("one"), 432_064, 508_128)
}

test "a long clue with a wrong checksum isn't given early" {
  samples = sounds.spoiled(sentence) + silence(sample_rate)
  [only] = listen_live(samples).reports else panic("there's one song")
  expect only.is_by(:lost, 0, 210_176)
}

test "an early clue stands whatever follows it, in the whole recording too" {
  set_time_limit(120s)
  samples = sing("Look under the slide")[..95_328] + sing("Hop over the sandpit")[95_328..]
  expect rate_song(samples, 0, each(Gait.all)).clue() is none
  expect listen(samples) == [:clue("Look under the slide")] and agrees_with_whole(samples, 160)
}

test "a long clue whose early try fails still comes at the end" {
  set_time_limit(120s)
  samples = with_gap(sing(sentence), 60_000, 100_000) + silence(sample_rate)
  [only] = listen_live(samples).reports else panic("there's one song")
  expect only.is_by(:clue(sentence), 0, 210_176) and not only.is_by(:clue(sentence), 0, 151_632)
  expect agrees_with_whole(samples, 160)
}

test "a song with a wrong checksum is lost as soon as it ends" {
  spoiled = sounds.spoiled("Dig by the oak")
  samples = sing("one")
    + silence(2 * sample_rate)
    + spoiled
    + silence(2 * sample_rate)
    + sing("two")
    + silence(sample_rate)
  [first, second, third] = listen_live(samples).reports else panic("there are three songs")
  expect first.is_by(:clue("one"), 0, 76_064)
  expect second.is_by(:lost, 100_064, 212_384)
  expect third.is_by(:clue("two"), 236_384, 312_448)
}

test "a clue doesn't wait for a song that broke off, but one piece's reports are in order" {
  set_time_limit(120s)
  samples = then_silence(sing("x".repeat(255))[..80_000] + sing("two"))
  [first, second] = listen_live(samples).reports else panic("there are two songs")
  expect first.is_by(:clue("two"), 80_000, 156_064)
  expect second.is_by(:lost, 0, 1_040_000)
  expect listen_live(samples, samples.size).reports.map(timed => timed.report)
    == [second.report, first.report]
}

test "ending the sound gives what's left, and starts the count again" {
  var listener = Listener.new()
  expect listener.hear(sing(sentence)[..96_000]).is_empty()
  expect listener.finish() == [Report { start: 0, heard: :lost }]
  expect listener.hear(sing(sentence)[8000..]) + listener.finish()
    == [Report { start: -8000, heard: :clue(sentence) }]
  expect listener.finish().is_empty()
}

test "a start is right to within 16 samples, with clocks 0.1% apart" {
  set_time_limit(120s)
  heard = Walk { speed: each(-0.343, 0.343) }.hear(sing(sentence))
  [only] = listen_live(then_silence(silence(16_001) + heard)).reports else panic("there's one song")
  expect only.report.heard == :clue(sentence) and 15_985 <= only.report.start <= 16_017
}

test "a long clue comes early at a walk too" {
  set_time_limit(120s)
  (clue, speed, deadline) = each((sentence, 1.5, 151_000), ("x".repeat(255), -1.5, 700_000))
  heard = Walk { speed }.hear(sing(clue))
  [only] = listen_live(heard + silence(sample_rate)).reports else panic("there's one song")
  expect only.report.heard == :clue(clue)
  expect not only.needed_finish and only.at <= deadline
}

test "a faint, standing echo doesn't cost a walking child the clue, or mend a wrong checksum" {
  set_time_limit(120s)
  (sung, heard, deadline) = each(
    (sing(sentence), Heard.clue(sentence), 210_516),
    (sounds.spoiled(sentence), Heard.lost, 1_040_000),
  )

  samples = then_silence(sounds.beside_wall(Walk { speed: 1.5 }.hear(sung), sung, 340, 10))
  [only] = listen_live(samples).reports else panic("there's one song")
  expect only.is_by(heard, 0, deadline) and listen(samples) == [heard]
}

test "a tune that's like a call isn't a lost song, and a real call in it is" {
  set_time_limit(120s)
  clue = each(clues.call_like_early, clues.call_like_late)

  var samples = sing(clue).map(level => level / 2) + silence(3 * sample_rate)
  [_, place] = finder.find_songs(samples) else panic("the tune is like a call in one place")
  expect listen_live(samples).heard() == [:clue(clue)]

  sounds.mix_in(edit samples, song.render([0]), place, 4)
  expect listen(samples) == [:clue(clue), :lost] and agrees_with_whole(samples, 160)
}

test "a buzz is left out, and a song that's cut off in it isn't" {
  var rng = random.new(52)
  var samples = sounds.hiss(64, 4000, edit rng).repeat(1300)
  expect listen_live(samples).reports.is_empty()

  sounds.mix_in(edit samples, song.render([0]), 22_001, 8)
  expect listen(samples) == [:lost] and agrees_with_whole(samples, 160)
}

test "where each ear reads a clue of its own, it gives the one that the whole recording does" {
  (standing, walking) = each(("Dig here", "Hop"), ("Hop", "Dig here"), ("Dig", "Hop"))
  expect agrees_with_whole(sounds.duet(sing(standing), sing(walking)), 160)
}

test "an early clue waits for a shorter song that started with it" {
  set_time_limit(120s)
  (short, long) = ("Hop over the puddle", "Look under the slide")
  (standing, walking) = each((short, long), (long, short))
  samples = sounds.duet(sing(standing), sing(walking))
  [start] = finder.find_songs(samples) else panic("the calls are taken for one")
  expect Gait.all.any(gait => rate_song(samples, start, gait).clue_at(:first_early) == long)
  expect listen(samples) == [:clue(short)] and agrees_with_whole(samples, 160)
  expect plain_birdsong.listen(samples) == [:clue(short)]
}

test "however songs overlap, stop or are cut into pieces, it agrees with the whole recording" (
  seed: u32,
) {
  set_time_limit(120s)
  var rng = random.new(seed), samples = sounds.scene(rng.between(0, 70_000), edit rng)
  sounds.mix_in(edit samples, sing("a"), rng.between(-15_000, 20_000), rng.between(1, 20))
  expect agrees_with_whole(samples, [160, 4999, 100_000][rng.below(3)])
}

test "a song is under way from 2.5 seconds in until its last note, and not half a second after" {
  [from, to] = listen_live(silence(sample_rate) + sing(sentence) + silence(sample_rate)).turns
    else panic("it's one turn")
  expect 16_000 < from <= 56_000 and 216_000 < to <= 226_176
}

test "that's so at a walk, and when a tune is like a call" {
  set_time_limit(120s)
  (clue, way) = each(
    ("", Walk { speed: 1.5 }),
    (clues.call_like_early, Walk { speed: 0.0 }),
    (clues.call_like_late, Walk { speed: 0.0 }),

    // The child sets off after the clue has come, which makes the rest of the song late.
    ("x".repeat(255), Walk { speed: 0.0, changes: [Change { at: 47.0, speed: -1.5 }] }),
  )

  heard = way.hear(sing(clue))
  [from, to] = listen_live(heard + silence(3 * sample_rate)).turns else panic("it's one turn")
  expect from <= 40_000 and heard.size - 1700 < to <= heard.size + 8000
}

test "no song is under way in silence, hiss or a buzz that passes for a call" {
  var rng = random.new(52)
  buzz = sounds.hiss(64, 4000, edit rng).repeat(1300)
  samples = each(silence(4 * sample_rate), sounds.hiss(60_000, 4000, edit rng), buzz)
  expect listen_live(samples).turns.is_empty()
}

test "a song whose echoes make a buzz of its call is under way once its header is heard" {
  var rng = random.new(1), samples = sounds.hiss(100_000, 15_000, edit rng)
  for n in 0..6 { sounds.mix_in(edit samples, sing("Dig"), 1000 + n * 640, 12) }

  expect finder.find_songs(samples).all(start => lookalike.is_buzz(samples, start))
  [from, to] = listen_live(samples).turns else panic("it's one turn")
  expect from < 48_000 and to > sing("Dig").size
}

test "a song that breaks off just before its end is under way until it's lost" {
  samples = sing("Dig")[..45_000] + silence(3 * sample_rate)
  run = listen_live(samples)
  [lost] = run.reports else panic("there's one song")
  expect run.turns is [_, to] and to == lost.at
}

test "at a walk, a song with a wrong checksum is under way no longer than a good one" {
  set_time_limit(120s)
  (speed, until, over) = each((-1.5, 201_000, 211_200), (1.5, 199_000, 209_440))
  samples = then_silence(Walk { speed }.hear(sounds.spoiled(sentence)))
  run = listen_live(samples)
  [from, to] = run.turns else panic("it's one turn")
  expect from <= 40_000 and until < to <= over

  [only] = run.reports else panic("there's one song")
  expect only.is_by(:lost, 0, 1_040_000)
}

test "a song that breaks off is given up within 3 seconds, and the next has its turn" {
  set_time_limit(120s)
  samples = then_silence(sing("x".repeat(255))[..48_000] + silence(7 * sample_rate) + sing("two"))
  run = listen_live(samples)
  [from, to, next, last] = run.turns else panic("it's two turns")
  expect from <= 40_000 and 48_000 < to <= 96_000
  expect 160_000 < next <= 200_000 and 226_000 < last <= 236_064

  [first, second] = run.reports else panic("there are two songs")
  expect first.is_by(:clue("two"), 160_000, 236_064) and second.is_by(:lost, 0, 1_040_000)
}

test "so is one that breaks off at a walk" {
  set_time_limit(120s)
  samples = then_silence(Walk { speed: -1.5 }.hear(sing(sentence))[..96_000])
  run = listen_live(samples)
  [from, to] = run.turns else panic("it's one turn")
  expect from <= 40_000 and 96_000 < to <= 144_000

  [only] = run.reports else panic("there's one song")
  expect only.is_by(:lost, 0, 1_040_000)
}

test "a second of silence ends neither a song nor its clue" {
  set_time_limit(120s)
  expect gives_sentence_in_one_turn(then_silence(with_gap(sing(sentence), 64_000, 80_000)))
}

test "silence in place of every tenth piece does no harm" {
  set_time_limit(120s)
  var samples = then_silence(sing(sentence))
  for start in 0..samples.size - 160 by 1600 { samples[start..start + 160].fill(0) }
  expect gives_sentence_in_one_turn(samples)
}

fn gives_sentence_in_one_turn(samples: [i16]) -> Bool {
  run = listen_live(samples)
  run.heard() == [:clue(sentence)] and run.turns is [from, to] and from <= 40_000 and to > 200_000
}

test "a tune's call that can't be read waits for the clue that explains it, and isn't lost" {
  set_time_limit(120s)
  clue = clues.call_like_early
  samples = then_silence(with_gap(sing(clue), 94_000, 118_000))
  expect finder.find_songs(samples) == [0, 77_032]
  expect listen_live(samples).by_start() == [Report { start: 0, heard: :clue(clue) }]
  expect listen(samples) == [:clue(clue)]
}

test "a listener keeps no clue ten seconds after its song, however many it hears" {
  set_time_limit(120s)
  round = sing("one") + silence(10 * sample_rate)
  samples = then_silence(round.repeat(100))
  var listener = Listener.new(), run = Run {}
  for piece in samples.chunks(usual_piece) {
    run.feed(edit listener, piece)
    if run.given % round.size < usual_piece { expect listener.recent.is_empty() }
  }

  run.finish(edit listener)
  expect run.by_start()
    == List.filled_by(100, n => Report { start: n * 228_064, heard: :clue("one") })
  expect listen(samples) == run.heard()
}

test "of two songs that start within a second, the one that's reported may be the fainter" {
  set_time_limit(120s)
  var samples = then_silence(silence(20_046 + sing(sentence).size))
  sounds.mix_in(edit samples, sing("Dig by the oak"), 4544, 6)
  sounds.mix_in(edit samples, sing(sentence), 20_046, 2)
  expect listen_live(samples).by_start() == [Report { start: 4544, heard: :clue("Dig by the oak") }]
  expect listen(samples) == [:clue("Dig by the oak")]
}

test "a loud echo that's over a second late gives the clue twice" {
  set_time_limit(120s)
  samples = then_silence(sounds.beside_wall(sing(sentence), sing(sentence), 17_000, 2))
  expect listen_live(samples).by_start()
    == [0, 17_000].map(start => Report { start, heard: :clue(sentence) })
  expect listen(samples) == [:clue(sentence), :clue(sentence)]
}

test "leaving out two pieces loses the clue, and silence in their place doesn't" {
  set_time_limit(120s)
  whole = sing(sentence)
  (sound, heard) = each(
    (whole[..64_000] + whole[64_320..], Heard.lost),
    (with_gap(whole, 64_000, 64_320), Heard.clue(sentence)),
  )

  samples = then_silence(sound)
  expect listen_live(samples).by_start() == [Report { start: 0, heard }]
  expect listen(samples) == [heard]
}

test "a song that's given up in a long gap is under way again once it gives its clue" {
  set_time_limit(120s)
  clue = "x".repeat(255)
  samples = then_silence(with_gap(sing(clue), 100_000, 164_000))
  run = listen_live(samples)
  [only] = run.reports else panic("there's one song")
  expect only.report.heard == :clue(clue) and only.at == 668_000
  expect run.is_under_way(40_000, 139_000) and run.is_quiet(140_000, 667_000)
  expect run.is_under_way(668_000, 931_000) and run.is_quiet(932_000, samples.size)
  expect listen(samples) == [:clue(clue)]
}

test "a song whose header falls in a gap stays under way after it's lost, until it stops" {
  set_time_limit(120s)
  samples = then_silence(with_gap(sing(sentence), 18_000, 42_000))
  run = listen_live(samples)
  [only] = run.reports else panic("there's one song")
  expect only.report == Report { start: 0, heard: :lost } and only.at == 54_720
  expect run.is_under_way(40_000, 240_000) and run.is_quiet(241_000, samples.size)
  expect listen(samples) == [:lost]
}
