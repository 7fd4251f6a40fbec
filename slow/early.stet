// Tries long clues where an early one could go wrong: on many walks, with wrong checksums, and
// where the rest of the sound disagrees with it. Run what `stet build` makes of it.

import parallel
import random { Rng }
import ../birdsong { Listener }
import ../demo/walk { Walk }
import ../plain_birdsong
import ../song
import ../testing/clues
import ../testing/listening { listen_live }
import ../testing/sounds { any_buzz, hiss, mix_in, silence, spoiled, sung }
import ../tune

fn main() {
  parallel.each_index(12_000, seed => every_walk_is_early(seed))
  parallel.each_index(12_000, seed => a_wrong_checksum_is_lost(seed))
  parallel.each_index(3000, seed => two_songs_are_heard_alike(seed))
  Console.print("All the early clues are right.")
}

// Half of the clues are near 20 bytes, where the deadline is nearest to the header.
fn every_walk_is_early(seed: Int) {
  var rng = random.new(seed)
  clue = clues.invent(20 + seed / 2 % [236, 8][seed % 2], edit rng)
  samples = sung(clue)
  way = match rng.below(3) {
    0 => walk.aimless(samples.size, edit rng)
    1 => walk.with_one_change(samples.size, edit rng)

    // A change during the header can make the standing ear misread the size.
    else => walk.with_one_change(song.place(tune.header_size).start, edit rng)
  }

  heard = way.hear(samples)
  var listener = Listener.new()
  _ = listener.hear(silence(rng.below(1000)))
  due = heard.size * 3 / 4
  if listener.hear(heard[..due]).map(report => report.heard) != [:clue(clue)]
      or not (listener.hear(heard[due..]) + listener.finish()).is_empty() {
    panic("a clue of {clue.size} bytes wasn't given once and early, on {way}")
  }
}

// With fewer notes, noise has less to change for the decoder to mend a checksum that was sung
// wrong. The echoes, the buzz and the hiss go from none to more than a song survives.
fn a_wrong_checksum_is_lost(seed: Int) {
  var rng = random.new(seed)
  clue = clues.invent(rng.between(20, 40), edit rng)
  flipped = u32(rng.between(1, 15)) << rng.below(29)
  heard = birdsong.listen(among_noise(spoiled(clue, flipped), seed))
  is_right = if heard.is_empty() {
    not birdsong.listen(among_noise(sung(clue), seed)).has(:clue(clue))
  } else {
    heard.all(entry => entry is :lost)
  }

  if not is_right { panic("wrong checksum {seed} gave {heard}") }
}

fn among_noise(sound: [i16], seed: Int) -> List<i16> {
  var rng = random.stream(seed, 1)
  var samples = hiss(sound.size + 20_000, [0, 300, rng.below(20_000)][rng.below(3)], edit rng)
  gap = [1, 32, 64][rng.below(3)] * rng.between(1, 25)
  for n in 0..rng.between(1, 10) { mix_in(edit samples, sound, n * gap, 8) }
  mix_in(edit samples, any_buzz(samples.size, edit rng), 0, 1)
  samples
}

// Two birds start together with clues of about one size, or one takes over from the other.
fn two_songs_are_heard_alike(seed: Int) {
  var rng = random.new(seed)
  size = rng.between(12, 34)
  first = sung(clues.invent(size, edit rng))
  second = sung(clues.invent(size + rng.below(2) * rng.between(-12, 12), edit rng))
  var samples = hiss(220_000, 6000 * rng.below(3), edit rng)
  if seed % 3 == 0 {
    cut = rng.between(first.size / 2, first.size)
    mix_in(edit samples, first[..cut] + second[min(cut, second.size)..], 100, 6)
  } else {
    walked = Walk { speed: walk.top_speed * (2.0 * rng.float() - 1.0) }.hear(second)
    mix_in(edit samples, first, 100, 6)
    mix_in(edit samples, walked, rng.between(50, 150), rng.between(4, 7))
  }

  run = listen_live(samples, [160, 7001, 100_000][rng.below(3)])
  whole = birdsong.listen(samples)
  if run.heard_by_start() != whole or plain_birdsong.listen(samples) != whole {
    panic("a listener, the whole recording and the plain code differ on pair {seed}")
  }
}
