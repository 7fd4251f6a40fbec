import random
import ./birdsong { sing }
import ./reading { read_song }
import ./tape { Time }
import ./testing/sounds

// Follows the song at the very start of a sound, and says how much of it that took.
fn follow(samples: [i16], piece_size: Size) -> (Reading?, Time) {
  var follower = Follower.new(Call { start: 0, evidence: 100.0 }, is_lookalike: false)
  var sound = Tape.new()
  for piece in samples.chunks(piece_size) {
    sound.record(piece)
    _ = follower.read_on(sound)
    if follower.reading is some(reading) { return (reading, sound.now()) }
  }

  sound.stop()
  _ = follower.read_on(sound)
  (follower.reading, sound.now())
}

test "a follower reads what read_song does, however faint the song is and wherever it stops" (
  seed: u32,
) {
  set_time_limit(120s)
  var rng = random.new(seed), samples = sounds.hiss(rng.between(30_000, 70_000), 3000, edit rng)
  sounds.mix_in(edit samples, sing("a"), rng.between(-30, 30), rng.between(5, 50))
  expect follow(samples, rng.between(1, 5000)).0 == read_song(samples, 0)
}

test "a follower has a clue as soon as its last note ends, though the other ear goes on" {
  short = sing("Hop")
  samples = each(short, sounds.duet(sing("Dig by the oak"), short))
  (reading, time) = follow(samples, 160)
  expect reading == :clue("Hop") and time < short.size
}
