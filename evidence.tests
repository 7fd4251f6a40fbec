import random
import ./plain_finder
import ./recordings

const call_blocks = song.call_length / block_length

test "every chirp of the call starts on a block, and the last where the window expects" {
  expect song.call.all(chirp => chirp.start % block_length == 0)
  expect song.call.map(chirp => chirp.start).max() == last_chirp * block_length
}

fn plain_candidates(samples: [i16]) -> List<Candidate> {
  var found = List<Candidate>()
  for at, total in plain_finder.evidence_in(samples) {
    if total >= 38.0 {
      found.push(Candidate { tick: at - call_blocks * block, evidence: total })
    }
  }

  found
}

test "the evidence is the plain finder's to the last bit, wherever a stretch ends" (seed: u32) {
  set_time_limit(120s)
  var rng = random.new(seed)
  samples = recordings.scene(rng.between(0, 40_000), edit rng)
  end = chirps.audible_end(samples.size)
  cut = rng.between(-call_blocks, end)
  found = measure(samples, -call_blocks, cut) + measure(samples, cut, end)
  expect found == plain_candidates(samples)
}

test "a call is measured alike on either side of where the window slides" {
  var rng = random.new(1), samples = recordings.hiss(20_000, 3000, edit rng)
  recordings.mix_in(edit samples, song.render([0]), 10 * block_length, 4)
  expected = measure(samples, 9, 12)
  expect not expected.is_empty()
  found = measure(samples, each(9..13) - stride, 12)
  expect found.filter(candidate => candidate.tick >= 9 * block) == expected
}
