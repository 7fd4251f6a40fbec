import random
import ./plain_finder
import ./testing/sounds

const call_blocks = song.call_length / block_length

test "every chirp of the call starts on a block, and the last where the window expects" {
  expect song.call.all(chirp => chirp.start % block_length == 0)
  expect song.call.map(chirp => chirp.start).max() == (last_chirp - sway) * block_length
}

fn plain_candidates(samples: [i16]) -> List<Candidate> {
  var found = List<Candidate>()
  for at, total in plain_finder.evidence_in(samples) {
    if total >= 38.0 {
      found.push(Candidate { tick: at - call_blocks * block, least: total, most: total })
    }
  }

  found
}

test "the evidence is the plain finder's to the last bit, wherever a stretch ends" (seed: u32) {
  set_time_limit(120s)
  var rng = random.new(seed)
  samples = sounds.scene(rng.between(0, 40_000), edit rng)
  end = chirps.audible_end(samples.size)
  cut = rng.between(-call_blocks, end)
  found = measure(samples, -call_blocks, cut) + measure(samples, cut, end)
  expect found == plain_candidates(samples)
}

test "a call is measured alike on either side of where the window slides" {
  var rng = random.new(1), samples = sounds.hiss(20_000, 3000, edit rng)
  sounds.mix_in(edit samples, song.render([0]), 10 * block_length, 4)
  expected = measure(samples, 9, 12)
  expect not expected.is_empty()
  found = measure(samples, each(9..13) - stride, 12)
  expect found.filter(candidate => candidate.tick >= 9 * block) == expected
}

test "a meter that's given no more than its reach measures as if it had the whole sound" {
  var rng = random.new(1), meter = Meter.new()
  samples = sounds.hiss(30_000, 3000, edit rng)
  for first in -call_blocks - meter_blocks..100 by meter_blocks {
    end = first + meter_blocks
    whole = measure(samples, first, end, bar: 0.0).map(candidate => candidate.least)
    expect meter.measure_next(samples.first_items(end * block_length + reach), first)[..] == whole
  }
}

// Whether the estimate has every tick that has enough evidence, and its bounds are all true.
fn bounds_hold(samples: [i16], estimated: [Candidate]) -> Bool {
  totals = plain_finder.evidence_in(samples)
  ticks = Set.of(estimated.map(candidate => candidate.tick))
  plain_candidates(samples).all(candidate => ticks.has(candidate.tick))
    and estimated.all(found => found.least < totals[found.tick + call_blocks * block] < found.most)
}

fn estimate_all(samples: [i16]) -> List<Candidate>? {
  estimate(samples, -call_blocks, chirps.audible_end(samples.size))
}

test "an estimate misses no tick, and its bounds are true" (seed: u32) {
  set_time_limit(120s)
  var rng = random.new(seed)
  samples = sounds.scene(rng.between(0, 40_000), edit rng)
  expect estimate_all(samples).map(estimated => bounds_hold(samples, estimated)) else true
}

test "a call in hiss is estimated closely, however loud they are" {
  divisor = each(3, 3000)
  var rng = random.new(1), samples = sounds.hiss(40_000, 30_000 / divisor, edit rng)
  sounds.mix_in(edit samples, song.render([0]), 15_000, divisor)
  estimated = estimate_all(samples) else panic("hiss is never silent")
  expect not estimated.is_empty() and bounds_hold(samples, estimated)
  expect estimated.all(candidate => candidate.most - candidate.least < 0.5)
}

test "a call in dead silence isn't estimated" { expect estimate_all(song.render([0])) is none }

test "the evidence's slope is as gentle as the doubts count on" {
  for step in 0..20_000 {
    r = F32(step) / 1000.0
    slope = 2.0 * r / (1.0 + r * r / most_evidence).powi(2)
    expect slope * (1.0 + r) < 6.7
  }
}

// Real estimates are far better than their bounds, so they would pass with no doubts at all. These
// tests make up estimates that are as wrong as their errors allow.

// A window in which one call can start. `root` gives the square root of each fit from its block,
// its chirp's direction, and whether it's part of the call.
fn window_of(root: fn(Size, Bool, Bool) -> F32) -> Window {
  var window = Window { first: -neighbors, size: overlap + 1 }
  for at in 0..window.size {
    window.rising.ticks.chunk(at, block).fill(root(at, true, false).powi(2))
    window.falling.ticks.chunk(at, block).fill(root(at, false, false).powi(2))
  }

  for chirp in song.call {
    at = neighbors + chirp.start / block_length
    edit fits = if chirp.is_rising { window.rising } else { window.falling }
    fits.ticks[at * block] = root(at, chirp.is_rising, true).powi(2)
  }

  window
}

// How much of its doubt a call's estimate needs, if its chirps are `height` times the sound around
// them. They're estimated too high and that sound too low if `skew` is 1, and the other way if -1.
fn share_of_doubt(height: F32, skew: F32, errors: [F32]) -> F32 {
  var exact = window_of((_, is_rising, is_call) => true_root(height, is_rising, is_call))
  exact.rising.weigh(0, exact.size)
  exact.falling.weigh(0, exact.size)

  var skewed = window_of((at, is_rising, is_call) => {
    true_root(height, is_rising, is_call) + errors[at] * if is_call { skew } else { -skew }
  })

  skewed.errors[..errors.size].copy_from(errors)
  expect skewed.weigh_estimates(0)

  (measured, estimated) = (only_call(exact), only_call(skewed))
  middle = (estimated.least + estimated.most) / 2.0
  (measured.least - middle).abs() / (estimated.most - middle)
}

fn true_root(height: F32, is_rising: Bool, is_call: Bool) -> F32 {
  usual: F32 = if is_rising { 1000.0 } else { 3000.0 }
  if is_call { height * usual } else { usual }
}

fn only_call(window: Window) -> Candidate {
  var found = List<Candidate>()
  window.add_up_calls(enough, usual_walking_share, edit found)
  found.first_where(candidate => candidate.tick == 0) else panic("the call has enough evidence")
}

test "the doubts cover the worst estimates that the errors allow" {
  errors = List.filled(overlap + 1, F32(each(0.1, 10.0, 110.0)))
  expect share_of_doubt(F32(each(1.9, 2.3, 3.0, 10.0)), F32(each(-1.0, 1.0)), errors) < 1.0
}

test "the worst estimates need nearly all of the doubts, so a smaller doubt wouldn't pass" {
  expect share_of_doubt(2.3, F32(each(-1.0, 1.0)), List.filled(overlap + 1, F32(10))) > 0.85
}

test "the doubts cover errors that differ from block to block" (seed: u32, is_too_high: Bool) {
  var rng = random.new(seed)
  errors = List.filled_by(overlap + 1, _ => F32(0.01 + 100.0 * rng.float().powi(8)))
  expect share_of_doubt(2.3, if is_too_high { 1.0 } else { -1.0 }, errors) < 1.0
}

test "a chirp's doubt counts its neighbors' errors, however small its own is" {
  var errors = List.filled(overlap + 1, F32(50))
  for chirp in song.call { errors[neighbors + chirp.start / block_length] = 0.01 }
  expect share_of_doubt(2.3, F32(each(-1.0, 1.0)), errors) < 1.0
}

test "a call's doubt covers each block that a walk can move a chirp to" {
  (n, speed) = (each(0..song.call.size), each(0..pace.count))
  var window = window_of((_, _, _) => 2.0)
  chirp = song.call[n]
  edit fits = if chirp.is_rising { window.rising } else { window.falling }
  at = neighbors * block + chirp.start / band.tick + lags[n][speed] + each(0, block - 1)
  fits.doubts[at / block] = 1.0
  call = only_call(window)
  expect call.most - call.least == 2.0
}

test "a call's ceiling counts each tick that a walk can move a chirp to" {
  (n, speed) = (each(0..song.call.size), each(0..pace.count))
  var window = Window { first: -neighbors, size: overlap + 1 }
  chirp = song.call[n]
  edit fits = if chirp.is_rising { window.rising } else { window.falling }
  fits.ticks[neighbors * block + chirp.start / band.tick + lags[n][speed] + each(0, block - 1)] =
    7.0
  expect window.ceilings()[neighbors] >= 7.0
}

test "each block keeps its own piece's error and its own doubts, as the window slides" {
  var rng = random.new(1), window = Window { first: 0 }, workspace = fft.Workspace.new()
  samples = sounds.hiss(capacity * block_length, 3000, edit rng)
  window.fill(samples, capacity, :estimated, edit workspace)
  expect window.weigh_estimates(0)

  var piece = band.silence
  var rising = [F32(0); fit_blocks * block], falling = [F32(0); fit_blocks * block]
  for first in 0..capacity by fit_blocks {
    band.shift_down(samples, first, edit piece)
    error = chirps.estimate(piece, edit workspace, edit rising, edit falling)
    expect window.errors[first..min(first + fit_blocks, capacity)].all(kept => kept == error)
  }

  before = copy window
  window.slide()
  expect window.errors[..overlap] == before.errors[stride..capacity]
  expect window.rising.doubts[..overlap] == before.rising.doubts[stride..capacity]
  expect window.falling.doubts[..overlap] == before.falling.doubts[stride..capacity]
}
