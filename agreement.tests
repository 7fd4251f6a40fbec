// Checks that a listener gives what `listen` does for the whole recording, where that's hardest.
// field/live.stet compares them on crowded playgrounds.

import random
import ./birdsong { Report, listen, sample_rate, sing }
import ./ear { Gait }
import ./finder
import ./plain_birdsong
import ./song
import ./testing/clues { sentence }
import ./testing/listening { agrees_with_whole, listen_live }
import ./testing/sounds { silence, then_silence, with_gap }
import ./track { rate_song }

test "however songs overlap, stop or are cut into pieces, a listener agrees with `listen`" (
  seed: u32,
) {
  set_time_limit(120s)
  var rng = random.new(seed), samples = sounds.scene(rng.between(0, 70_000), edit rng)
  sounds.mix_in(edit samples, sing("a"), rng.between(-15_000, 20_000), rng.between(1, 20))
  expect agrees_with_whole(samples, [160, 4999, 100_000][rng.below(3)])
}

test "a listener takes no tune for a lost song, and reports a real call in one" {
  set_time_limit(120s)
  clue = each(clues.call_like_early, clues.call_like_late)

  var samples = sing(clue).map(level => level / 2) + silence(3 * sample_rate)
  [_, place] = finder.find_songs(samples) else panic("the tune is like a call in one place")
  expect listen_live(samples).heard() == [:clue(clue)]

  sounds.mix_in(edit samples, song.render([0]), place, 4)
  expect listen(samples) == [:clue(clue), :lost] and agrees_with_whole(samples)
}

test "a tune's call that can't be read waits for the clue that explains it, and isn't lost" {
  set_time_limit(120s)
  clue = clues.call_like_early
  samples = then_silence(with_gap(sing(clue), 94_000, 118_000))
  expect finder.find_songs(samples) == [0, 77_032]
  expect listen_live(samples).by_start() == [Report { start: 0, heard: :clue(clue) }]
  expect listen(samples) == [:clue(clue)]
}

test "a listener leaves out a buzz, and reports a song that's cut off in one" {
  var rng = random.new(52)
  var samples = sounds.hiss(64, 4000, edit rng).repeat(1300)
  expect listen_live(samples).reports.is_empty()

  sounds.mix_in(edit samples, song.render([0]), 22_001, 8)
  expect listen(samples) == [:lost] and agrees_with_whole(samples)
}

test "where each ear reads a clue of its own, a listener gives the one that `listen` does" {
  (standing, walking) = each(("Dig here", "Hop"), ("Hop", "Dig here"), ("Dig", "Hop"))
  expect agrees_with_whole(sounds.duet(sing(standing), sing(walking)))
}

test "of two songs that start within a second, the one that's reported may be the fainter" {
  set_time_limit(120s)
  var samples = then_silence(silence(20_046 + sing(sentence).size))
  sounds.mix_in(edit samples, sing("Dig by the oak"), 4544, 6)
  sounds.mix_in(edit samples, sing(sentence), 20_046, 2)
  expect listen_live(samples).by_start() == [Report { start: 4544, heard: :clue("Dig by the oak") }]
  expect listen(samples) == [:clue("Dig by the oak")]
}

test "a loud echo that's over a second late gives the clue twice" {
  set_time_limit(120s)
  samples = then_silence(sounds.beside_wall(sing(sentence), sing(sentence), 17_000, 2))
  expect listen_live(samples).by_start()
    == [0, 17_000].map(start => Report { start, heard: :clue(sentence) })
  expect listen(samples) == [:clue(sentence), :clue(sentence)]
}

test "an early clue stands whatever follows it, in the whole recording too" {
  set_time_limit(120s)
  samples = sing("Look under the slide")[..95_328] + sing("Hop over the sandpit")[95_328..]
  expect rate_song(samples, 0, each(Gait.all)).clue() is none
  expect listen(samples) == [:clue("Look under the slide")] and agrees_with_whole(samples)
}

test "an early clue waits for a shorter song that started with it" {
  set_time_limit(120s)
  (short, long) = ("Hop over the puddle", "Look under the slide")
  (standing, walking) = each((short, long), (long, short))
  samples = sounds.duet(sing(standing), sing(walking))
  [start] = finder.find_songs(samples) else panic("the calls are taken for one")
  expect Gait.all.any(gait => rate_song(samples, start, gait).early()?.clue() == long)
  expect listen(samples) == [:clue(short)] and agrees_with_whole(samples)
  expect plain_birdsong.listen(samples) == [:clue(short)]
}
