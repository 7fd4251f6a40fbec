// Adds up the evidence that a call starts at each tick. A call is where its 16 chirps together
// stand out from the sound around them, spaced as they would be at some pace of a walk.
//
// The work goes through a window that slides along the recording, so it stays in the cache, and
// takes the same memory however long the recording is.

import masks
import math
import cpu/simd512
import ./band { Block, BlockNumber, Tick, block, block_length, block_limit }
import ./chirps { fit_blocks }
import ./fft
import ./pace
import ./rows
import ./song

// A chirp is compared with this many blocks on each side of its own.
const neighbors = 4
const neighborhood = 2 * neighbors + 1

// The most evidence that one chirp can give, so that a clap or a clang can't pass for a call.
const most_evidence: F32 = 10.0

// Noise gives a call about 14, give or take 3, and a clear call gets about 135.
pub const enough: F32 = 38.0

// Each pace that's tried gives noise another chance to pass for a call. So a call that fits a walk
// counts for only this share of its evidence.
const usual_walking_share: F32 = 0.8

// A tick that may have enough evidence, and the bounds on what it has.
pub data Candidate { tick: Tick, least: F32, most: F32 }

pub fn Candidate.is_exact(self) -> Bool { @least == @most }

// Returns the ticks that have enough evidence, in the blocks from `first` up to `end`, in order.
// They're all exact. `bar` says how much is enough.
pub fn measure(
  samples: [i16],
  first: BlockNumber,
  end: BlockNumber,
  bar: F32 = enough,
  walking_share: F32 = usual_walking_share,
) -> List<Candidate> {
  search(samples, first, end, bar, walking_share, :measured) else never
}

// Returns those same ticks in a third of the time, but with bounds on their evidence, and with a
// few more that can't be ruled out. It's none where the bounds would be too wide to be of use, as
// they are for dead silence beside a loud sound.
pub fn estimate(samples: [i16], first: BlockNumber, end: BlockNumber) -> List<Candidate>? {
  search(samples, first, end, enough, usual_walking_share, :estimated)
}

type Method = measured | estimated

fn search(
  samples: [i16],
  first: BlockNumber,
  end: BlockNumber,
  bar: F32,
  walking_share: F32,
  method: Method,
) -> List<Candidate>? {
  claim if method is :measured { result is not none }

  var window = Window { first: first - neighbors }, workspace = fft.Workspace.new()
  var found = List<Candidate>()
  for from in first..end by stride {
    invariant if from == first {
      window.first == first - neighbors and window.size == 0
    } else {
      window.first == from - stride - neighbors and window.size == capacity
    }

    if from > first { window.slide() }
    fresh = window.size
    window.fill(samples, min(stride, end - from) + overlap, method, edit workspace)
    match method {
      :measured => {
        window.rising.weigh(fresh, window.size)
        window.falling.weigh(fresh, window.size)
      }
      :estimated => if not window.weigh_estimates(fresh) { return none }
    }

    window.add_up_calls(bar, walking_share, edit found)
  }

  found
}

// In ticks. Between two paces, a chirp may be this far from where the nearer one puts it.
const slack = 3

// The power of the call at `start`, which its evidence doesn't say. It's the fit of the middling
// chirp, at whichever pace makes that the most, so a few that fall on other sounds don't count.
pub fn call_power(samples: [i16], start: song.Position) -> F32 {
  var by_pace = List.filled(pace.count, List<F32>()), piece = band.silence
  var rising = [F32(0); (2 * sway + 1) * block], falling = [F32(0); (2 * sway + 1) * block]
  on_time = sway * block + start.floor_mod(block_length) / band.tick
  for n, chirp in song.call {
    band.shift_down(samples, (start + chirp.start).floor_div(block_length) - sway, edit piece)
    chirps.measure(piece, edit rising, edit falling)
    fits = if chirp.is_rising { rising[..] } else { falling[..] }
    for row, edit heard in by_pace {
      heard.push(fits[on_time + lags[n][row] - slack..][..2 * slack + 1].max() else never)
    }
  }

  by_pace.map(heard => heard.sorted()[song.call.size / 2]).max() else never
}

// Measures a sound as it comes, a few blocks at a time. It keeps the fits that later calls need, so
// it gives what `measure` does without working any out twice.
pub type Meter { window: Window } where window.size == overlap

pub const meter_blocks = fit_blocks

// The evidence in some blocks depends on this many samples past their end.
pub const reach = (last_chirp + neighbors + chirps.chirp_blocks) * block_length + band.reach

// It starts as if it had heard only silence, up to `reach` samples past its first block's start.
pub fn Meter.new() -> Meter { Meter { window: Window { first: 0, size: overlap } } }

// Returns the evidence at each tick of the blocks that follow those it measured last. They begin at
// block `first` of `samples`, which may have lost some of their start since then.
pub simd fn Meter.measure_next(
  edit self,
  samples: [i16],
  first: BlockNumber,
) -> [F32; meter_blocks * block] {
  simd512.enable()
  var workspace = fft.Workspace.new(), totals = [F32(0); meter_blocks * block]
  @window.first = first - neighbors
  @window.fill(samples, overlap + meter_blocks, :measured, edit workspace)
  @window.rising.weigh(overlap, @window.size)
  @window.falling.weigh(overlap, @window.size)
  for at in 0..meter_blocks {
    totals.chunk(at, block)
      .copy_from(@window.best_totals<pace.count>(neighbors + at, usual_walking_share))
  }

  @window.slide()
  totals
}

// The most blocks by which a walk moves a chirp, either way.
const sway = 2

// How many blocks after its start a call's last chirp may start. Without a walk, every chirp starts
// on a block. An array's size can't be worked out from a list, so a test checks both.
const last_chirp = 255 + sway

// For each chirp, how many ticks late it is at each pace.
const lags: List<List<Lag>> = song.call.map(chirp => {
  pace.all.map(speed => {
    (pace.lag(chirp, speed) / F64(band.tick)).round().to_int(-sway * block, sway * block)
      else panic("a walk moves no chirp further")
  })
})

// For each chirp, the most blocks by which a walk moves it.
const sways: List<Size> = lags.map(late => late.map(lag => lag.abs().ceil_div(block)).max() else 0)

type Lag = Int where -sway * block <= it <= sway * block

// The evidence for one block of ticks depends on the fits in this many blocks besides its own.
const overlap = neighbors + last_chirp + neighbors

// The window moves on by this many blocks at a time.
const stride = 8 * fit_blocks
const capacity = stride + overlap

// Blocks are estimated a whole piece at a time, so there's room for one to run over the end. It's
// rounded up so that each array starts on a cache line.
const room = (capacity + fit_blocks + block - 1) / block * block

type WindowStart = Int where -2 * block_limit <= it <= 2 * block_limit
type WindowSize = Int where 0 <= it <= capacity

// A number for each block of the window.
type ByBlock = [F32; room]

// Holds `size` blocks, from block `first` on. A block's error is the most by which the square root
// of any of its fits can be wrong.
type Window {
  rising: Fits = Fits {},
  falling: Fits = Fits {},
  errors: ByBlock = [0.0; room],
  first: WindowStart,
  size: WindowSize = 0,
}

// How well one of the chirps fits at each tick, until that's turned into evidence. The sum of each
// block's fits is kept for its neighbors. Its doubt is the most by which its evidence can be wrong.
type Fits {
  ticks: [F32; room * block] = [0.0; room * block],
  sums: ByBlock = [0.0; room],
  doubts: ByBlock = [0.0; room],
}

inline fn Fits.block_from(self, first: Size) -> Block {
  require first + block <= room * block

  var fits: Block = [0.0; block]
  fits.copy_from(@ticks[first..][..block])
  fits
}

// Adds the fits of further blocks, until it holds `size`.
fn Window.fill(
  edit self,
  samples: [i16],
  size: WindowSize,
  method: Method,
  edit workspace: fft.Workspace,
) {
  require @size <= size
  claim @size == size

  from = (chirps.first_audible - @first).clamp(@size, size)
  to = (chirps.audible_end(samples.size) - @first).clamp(from, size)
  @silence(@size, from)

  var piece = band.silence
  for at in from..to by fit_blocks {
    band.shift_down(samples, @first + at, edit piece)
    end = if method is :measured { min(at + fit_blocks, to) } else { at + fit_blocks }
    edit rising = @rising.ticks[at * block..end * block]
    edit falling = @falling.ticks[at * block..end * block]
    match method {
      :measured => chirps.measure(piece, edit rising, edit falling)
      :estimated => {
        error = chirps.estimate(piece, edit workspace, edit rising, edit falling)
        @errors[at..end].fill(error)
      }
    }
  }

  @silence(to, size)
  @size = size
}

fn Window.silence(edit self, from: WindowSize, to: WindowSize) {
  require from <= to

  @rising.ticks[from * block..to * block].fill(0.0)
  @falling.ticks[from * block..to * block].fill(0.0)
  @errors[from..to].fill(0.0)
}

// Turns each fit into evidence of a chirp, by how far it stands above the fits around it. A loud
// shout raises them all, and so counts for nothing. The blocks from `fresh` on are new, and the
// last few have to wait for their neighbors.
simd fn Fits.weigh(edit self, fresh: WindowSize, size: WindowSize) {
  simd512.enable()
  for at in fresh..size { @sums[at] = math.sum(@ticks.chunk(at, block)) }
  for at in max(fresh - neighbors, neighbors)..size - neighbors {
    // The 1 is far below the faintest sound, and keeps silence from dividing zero by zero.
    usual = math.sum(@sums[at - neighbors..][..neighborhood]) / F32(neighborhood * block) + 1.0
    for edit fit in @ticks.chunk(at, block) { fit = fit / (usual + fit / most_evidence) }
  }
}

// Does what `weigh` does for both chirps, in whatever order is fastest, and works out the doubts.
// Returns false if one would be too large.
simd fn Window.weigh_estimates(edit self, fresh: WindowSize) -> Bool {
  require @size >= overlap

  simd512.enable()
  (from, to) = (max(fresh - neighbors, neighbors), @size - neighbors)
  fold_blocks(@rising.ticks, fresh, @size, edit @rising.sums, (a, b) => a + b)
  fold_blocks(@falling.ticks, fresh, @size, edit @falling.sums, (a, b) => a + b)

  var up: ByBlock = [0.0; room], down: ByBlock = [0.0; room]
  if not @rising.find_usual(@errors, from, to, edit up) { return false }
  if not @falling.find_usual(@errors, from, to, edit down) { return false }

  for at in from..to {
    var rising = @rising.block_from(at * block), falling = @falling.block_from(at * block)
    for k in 0..block {
      // Dividing is slow, so the two chirps share one division.
      a = rising[k].mul_add(1.0 / most_evidence, up[at])
      b = falling[k].mul_add(1.0 / most_evidence, down[at])
      inverse = 1.0 / (a * b)
      (rising[k], falling[k]) = (rising[k] * b * inverse, falling[k] * a * inverse)
    }

    @rising.ticks.chunk(at, block).copy_from(rising)
    @falling.ticks.chunk(at, block).copy_from(falling)
  }

  true
}

// Joins each block's ticks into one number. It does 16 blocks at a time, halving their number until
// each has become one lane.
inline fn fold_blocks(
  all_ticks: [F32; room * block],
  from: WindowSize,
  to: WindowSize,
  edit folded: ByBlock,
  join: pure fn(F32, F32) -> F32,
) {
  for first in from..to by block {
    ticks = all_ticks[first * block..][..block * block]
    var parts = [[F32(0); block]; block]
    for at in 0..block { parts[at].copy_from(ticks.chunk(at, block)) }
    for level in 1..=4 {
      for at in 0..block >> level {
        even = rows.every_other(parts[2 * at], parts[2 * at + 1], 0)
        odd = rows.every_other(parts[2 * at], parts[2 * at + 1], 1)
        for k in 0..block { parts[at][k] = join(even[k], odd[k]) }
      }
    }

    folded[first..][..block].copy_from(parts[0])
  }
}

// Works out the usual fit around each block, and the block's doubt.
//
// Let r be the square root of a fit over the usual, so that the evidence is r^2 / (1 + r^2 / 10).
// The square root of the usual is a root mean square, so it's off by no more than the worst error
// among its fits. If that error is a small share s of it, r is off by at most (1 + r) * s. The
// evidence's slope times 1 + r is never above 6.7, so the evidence is off by less than 7 * s.
inline fn Fits.find_usual(
  edit self,
  errors: ByBlock,
  from: Size,
  to: Size,
  edit usual: ByBlock,
) -> Bool {
  require neighbors <= from, to <= capacity

  var too_doubtful = false
  for at in from..to {
    var sum = F32(0), error = F32(0)
    for offset in 0..neighborhood {
      sum += @sums[at + offset - neighbors]
      error = max(error, errors[at + offset - neighbors])
    }

    usual[at] = sum.mul_add(1.0 / F32(neighborhood * block), 1.0)
    root = usual[at].sqrt()

    // A block with no error is silent, and has no evidence whatever its neighbors have.
    is_silent = errors[at] == 0.0
    too_doubtful |= (not is_silent) & (root < 8.0 * error)
    @doubts[at] = if is_silent { 0.0 } else { 7.0 * error / (root - error) + rounding }
  }

  not too_doubtful
}

// This is over ten times what weighing a chirp's fit and adding it to a call can lose to rounding.
const rounding: F32 = 0.001

// Adds the candidates whose calls lie wholly in the window.
simd fn Window.add_up_calls(self, bar: F32, walking_share: F32, edit found: List<Candidate>) {
  require -block_limit <= @first + neighbors, @first + @size - neighbors - last_chirp <= block_limit

  simd512.enable()
  end = @size - neighbors - last_chirp
  var doubts: ByBlock = [0.0; room]
  for chirp in song.call {
    near = if chirp.is_rising { @rising.doubts[..] } else { @falling.doubts[..] }
    for at in neighbors..end {
      // This covers the chirp at every pace.
      var doubt = F32(0)
      for offset in 0..2 * sway + 1 {
        doubt = max(doubt, near[at + chirp.start / block_length + offset - sway])
      }

      doubts[at] += doubt
    }
  }

  ceilings = @ceilings()
  for at in neighbors..end {
    // In noise, no walk can reach the bar in most blocks, and then it's enough to try standing
    // still.
    doubt = doubts[at]
    totals = if walking_share * ceilings[at] + doubt < bar {
      @best_totals<1>(at, walking_share)
    } else {
      @best_totals<pace.count>(at, walking_share)
    }

    var lanes = u64(masks.bitmask_x16(k => totals[k] + doubt >= bar))
    while lanes != 0 {
      k = masks.first_set_bit(lanes)
      tick = (@first + at) * block + k
      found.push(Candidate { tick, least: totals[k] - doubt, most: totals[k] + doubt })
      lanes = masks.clear_first_set_bit(lanes)
    }
  }
}

// For each block, the evidence that a call would have if each chirp had the best fit of the blocks
// that a walk can move it to. It's added up in the order that a call's is, so however that rounds,
// no pace gives more.
inline fn Window.ceilings(self) -> ByBlock {
  var up: ByBlock = [0.0; room], down: ByBlock = [0.0; room], ceilings: ByBlock = [0.0; room]
  fold_blocks(@rising.ticks, 0, @size, edit up, (a, b) => max(a, b))
  fold_blocks(@falling.ticks, 0, @size, edit down, (a, b) => max(a, b))
  for n, chirp in song.call {
    peaks = if chirp.is_rising { up[..] } else { down[..] }
    (place, farthest) = (chirp.start / block_length, sways[n])
    for at in neighbors..@size - neighbors - last_chirp {
      var peak = F32(0)
      for offset in 0..2 * sway + 1 {
        peak = max(peak, peaks[at + place + (offset - sway).clamp(-farthest, farthest)])
      }

      ceilings[at] += peak
    }
  }

  ceilings
}

// The evidence for a call at each tick of a block, at whichever of the first few paces gives it the
// most.
inline fn Window.best_totals<paces>(self, at: Size, walking_share: F32) -> Block {
  require neighbors <= at < capacity - last_chirp

  var by_pace = [[F32(0); block]; paces]
  for n, chirp in song.call {
    ticks = if chirp.is_rising { @rising.ticks[..] } else { @falling.ticks[..] }
    for row in 0..paces {
      fits = ticks[at * block + chirp.start / band.tick + lags[n][row]..][..block]
      for k in 0..block { by_pace[row][k] += fits[k] }
    }
  }

  // The first pace is standing still.
  var best = copy by_pace[0]
  for row in 1..paces {
    for k in 0..block { best[k] = max(best[k], walking_share * by_pace[row][k]) }
  }

  best
}

// Drops the blocks that no later call needs.
fn Window.slide(edit self) {
  require @size >= overlap, @first <= block_limit
  claim @first == old @first + old @size - overlap and @size == overlap

  dropped = @size - overlap
  @rising.drop_first(dropped)
  @falling.drop_first(dropped)
  @errors.copy_items(dropped, 0, overlap)
  @first += dropped
  @size = overlap
}

fn Fits.drop_first(edit self, count: Size) {
  require count <= stride

  @ticks.copy_items(count * block, 0, overlap * block)
  @sums.copy_items(count, 0, overlap)
  @doubts.copy_items(count, 0, overlap)
}
