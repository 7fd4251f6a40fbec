import random
import ./plain_finder
import ./recordings

const call_blocks = song.call_length / block_length

test "every chirp of the call starts on a block, and the last where the window expects" {
  expect song.call.all(chirp => chirp.start % block_length == 0)
  expect song.call.map(chirp => chirp.start).max() == last_chirp * block_length
}

fn plain_candidates(samples: [i16]) -> List<Candidate> {
  var found = List<Candidate>()
  for at, total in plain_finder.evidence_in(samples) {
    if total >= 38.0 {
      found.push(Candidate { tick: at - call_blocks * block, least: total, most: total })
    }
  }

  found
}

test "the evidence is the plain finder's to the last bit, wherever a stretch ends" (seed: u32) {
  set_time_limit(120s)
  var rng = random.new(seed)
  samples = recordings.scene(rng.between(0, 40_000), edit rng)
  end = chirps.audible_end(samples.size)
  cut = rng.between(-call_blocks, end)
  found = measure(samples, -call_blocks, cut) + measure(samples, cut, end)
  expect found == plain_candidates(samples)
}

test "a call is measured alike on either side of where the window slides" {
  var rng = random.new(1), samples = recordings.hiss(20_000, 3000, edit rng)
  recordings.mix_in(edit samples, song.render([0]), 10 * block_length, 4)
  expected = measure(samples, 9, 12)
  expect not expected.is_empty()
  found = measure(samples, each(9..13) - stride, 12)
  expect found.filter(candidate => candidate.tick >= 9 * block) == expected
}

// Whether the estimate has every tick that has enough evidence, and its bounds are all true.
fn bounds_hold(samples: [i16], estimated: [Candidate]) -> Bool {
  totals = plain_finder.evidence_in(samples)
  ticks = Set.of(estimated.map(candidate => candidate.tick))
  plain_candidates(samples).all(candidate => ticks.has(candidate.tick))
    and estimated.all(found => found.least < totals[found.tick + call_blocks * block] < found.most)
}

fn estimate_all(samples: [i16]) -> List<Candidate>? {
  estimate(samples, -call_blocks, chirps.audible_end(samples.size))
}

test "an estimate misses no tick, and its bounds are true" (seed: u32) {
  set_time_limit(120s)
  var rng = random.new(seed)
  samples = recordings.scene(rng.between(0, 40_000), edit rng)
  expect estimate_all(samples).map(estimated => bounds_hold(samples, estimated)) else true
}

test "a call in hiss is estimated closely, however loud they are" {
  divisor = each(3, 3000)
  var rng = random.new(1), samples = recordings.hiss(40_000, 30_000 / divisor, edit rng)
  recordings.mix_in(edit samples, song.render([0]), 15_000, divisor)
  estimated = estimate_all(samples) else panic("hiss is never silent")
  expect not estimated.is_empty() and bounds_hold(samples, estimated)
  expect estimated.all(candidate => candidate.most - candidate.least < 0.5)
}

test "a call in dead silence isn't estimated" { expect estimate_all(song.render([0])) is none }

test "the evidence's slope is as gentle as the doubts count on" {
  for step in 0..20_000 {
    r = F32(step) / 1000.0
    slope = 2.0 * r / (1.0 + r * r / most_evidence).powi(2)
    expect slope * (1.0 + r) < 6.7
  }
}
