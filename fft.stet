// Slides two patterns along a piece of the band at once, by the fast Fourier transform.
//
// The piece is 64 rows of 16 lanes. Six of the transform's ten stages pair whole rows, and are done
// three at a time, in registers. The other four pair lanes, and zip two rows together first. The
// spectrum is left in whatever order that gives, since the way back undoes it.

import math { tau }
import cpu/simd512
import ./band { Piece, block, piece_blocks, piece_size }
import ./rows { Row, butterfly, zeros }

const stage_count = 10
const lane_stages = 4

// A pattern has at most this many taps, so it fits in the piece from any tick of the first blocks.
pub const max_taps = 128
pub const result_size = piece_size - max_taps
const result_blocks = result_size / block

// What a piece's spectrum is multiplied by, to correlate it with some taps.
pub type Pattern { spectrum: List<Row> } where spectrum.size == piece_blocks

// Each tap is a real and an imaginary part. This is slow, and is meant for constants.
pub fn Pattern.new(taps: [(F64, F64)]) -> Pattern {
  require taps.size <= max_taps

  roots = List.filled_by(piece_size, steps => root(-steps))
  spectrum = tabulate(piece_blocks, (row, lane) => {
    frequency = reverse_bits(before_zips(row * block + lane, lane_stages), stage_count)
    var real = 0.0, imaginary = 0.0
    for lag, (a, b) in taps {
      (cos, sin) = roots[frequency * lag % piece_size]
      real += a * cos - b * sin
      imaginary += a * sin + b * cos
    }

    (real / F64(piece_size), imaginary / F64(piece_size))
  })

  Pattern { spectrum }
}

type Rows = [Row; piece_blocks]

// Room to work in, which is kept from one piece to the next so that it's only cleared once.
pub type Workspace { first: Rows, second: Rows }

pub fn Workspace.new() -> Workspace {
  Workspace { first: [zeros; piece_blocks], second: [zeros; piece_blocks] }
}

// For each tick of the piece's first blocks, works out the energy of the sum of
// `piece[tick + lag] * taps[lag]`, with each of the two patterns.
pub fn Workspace.correlate(
  edit self,
  piece: Piece,
  patterns: (Pattern, Pattern),
  edit first_energies: [F32],
  edit second_energies: [F32],
) {
  require first_energies.size == result_size, second_energies.size == result_size

  start(piece, edit @first)
  multiply(edit @first, edit @second, patterns.0.spectrum, patterns.1.spectrum)
  finish(edit @first, edit first_energies)
  finish(edit @second, edit second_energies)
}

// Does the forward stages that pair rows. This and the next two take slices, since over arrays
// their loops would be unrolled until the code no longer fit in the cache.
simd fn start(piece: Piece, edit all: [Row]) {
  require all.size <= piece_blocks
  proved require all.size == piece_blocks

  simd512.enable()
  for first in 0..all.size / 8 {
    var eight = [zeros; 8]
    for r in 0..8 { eight[r] = rows.of_piece(piece, first + 8 * r) }
    split_rows(edit eight, 0)
    for r in 0..8 { all[first + 8 * r] = eight[r] }
  }

  for run in 0..all.size / 8 {
    var eight = [zeros; 8]
    for r in 0..8 { eight[r] = all[8 * run + r] }
    split_rows(edit eight, run)
    for r in 0..8 { all[8 * run + r] = eight[r] }
  }
}

// Finishes the spectrum that `first` has begun, and multiplies it by each pattern's. Then it starts
// the way back, with one product in `first` and the other in `second`.
simd fn multiply(edit first: [Row], edit second: [Row], one: [Row], other: [Row]) {
  require first.size <= piece_blocks, second.size == first.size
  require one.size == first.size, other.size == first.size

  simd512.enable()
  for pair in 0..first.size / 2 {
    at = 2 * pair
    (a, b) = split_lanes(first[at], first[at + 1], pair)
    (first[at], first[at + 1]) = join_lanes(rows.times(a, one[at]), rows.times(b, one[at + 1]))
    (second[at], second[at + 1]) =
      join_lanes(rows.times(a, other[at]), rows.times(b, other[at + 1]))
  }
}

// Does three forward stages on eight rows, which are spread evenly over this run of numbers.
inline fn split_rows(edit eight: [Row; 8], run: Size) {
  for stage in 0..3 {
    half = 4 >> stage
    for pair in 0..4 {
      low = pair / half * 2 * half + pair % half
      (cos, sin) = row_splits[(run << stage) + pair / half]
      turn = Row { real: [cos; block], imaginary: [sin; block] }
      (a, b) = butterfly(eight[low], eight[low + half], turn)
      eight[low] = a
      eight[low + half] = b
    }
  }
}

inline fn split_lanes(low: Row, high: Row, pair: Size) -> (Row, Row) {
  var a = low, b = high
  for stage in 0..lane_stages {
    (a, b) = rows.zip(a, b)
    (a, b) = butterfly(a, b, lane_splits[pair * lane_stages + stage])
  }

  (a, b)
}

inline fn join_lanes(low: Row, high: Row) -> (Row, Row) {
  var a = low, b = high
  for stage in 0..lane_stages {
    (a, b) = if stage == 0 { rows.plus_minus(a, b) } else { butterfly(a, b, lane_joins[stage]) }
    (a, b) = rows.unzip(a, b)
  }

  (a, b)
}

// Undoes the stages that pair rows, and keeps the energies.
simd fn finish(edit all: [Row], edit energies: [F32]) {
  require all.size <= piece_blocks, energies.size == result_size
  proved require all.size == piece_blocks

  simd512.enable()
  for run in 0..all.size / 8 {
    first = 8 * run
    eight = join_rows(all, first, 1)
    for r in 0..8 { all[first + r] = eight[r] }
  }

  for first in 0..all.size / 8 {
    eight = join_rows(all, first, 8)
    for r in 0..result_blocks / 8 {
      energies.chunk(first + 8 * r, block).copy_from(rows.energies(eight[r]))
    }
  }
}

// Undoes three stages on eight rows that are `stride` apart.
inline fn join_rows(all: [Row], first: Size, stride: Size) -> [Row; 8] {
  var eight = [zeros; 8]
  for r in 0..8 { eight[r] = all[first + r * stride] }
  for stage in 0..3 {
    half = 1 << stage
    for pair in 0..4 {
      low = pair / half * 2 * half + pair % half
      turn = row_joins[(half + pair % half) * stride + first % stride]
      (a, b) = butterfly(eight[low], eight[low + half], turn)
      eight[low] = a
      eight[low + half] = b
    }
  }

  eight
}

// A forward stage splits each run of numbers in two, with one turn for the whole run.
fn split_turn(run: Size) -> (F64, F64) { root(reverse_bits(run, stage_count - 1)) }

const row_splits: List<(F32, F32)> = List.filled_by(piece_blocks / 2, run => {
  (cos, sin) = split_turn(run)
  (F32(cos), F32(sin))
})

// For each pair of rows, the turns of each stage.
const lane_splits = tabulate(piece_blocks / 2 * lane_stages, (at, lane) => {
  (pair, stage) = (at / lane_stages, at % lane_stages)
  split_turn(before_zips(pair * 2 * block + lane, stage + 1) >> (lane_stages - stage))
})

// A stage of the way back joins two runs of `half` numbers, with this turn for the kth of each.
fn join_turn(half: Int, k: Int) -> (F64, F64) {
  require 0 < half <= 4 * piece_size, -4 * piece_size <= k <= 4 * piece_size

  root(-k * piece_size / (2 * half))
}

// The turns for runs of n rows are in rows n up to 2n.
const row_joins = tabulate(piece_blocks, (row, lane) => {
  half = 1 << max(u8(row).bit_width() - 1, 0)
  join_turn(half * block, (row - half) * block + lane)
})

const lane_joins = tabulate(lane_stages, (stage, lane) => {
  join_turn(1 << stage, before_zips(lane, lane_stages - stage) % (1 << stage))
})

// Where the number that's now at `at` was, before its pair of rows was zipped `count` times.
fn before_zips(at: Size, count: Size) -> Size {
  require at < 1 << 32, count <= lane_stages

  within = at % (2 * block)
  at - within + ((within >> count) | (within << (lane_stages + 1 - count))) % (2 * block)
}

fn reverse_bits(number: Size, width: Size) -> Size {
  require width <= stage_count
  claim result < piece_size

  var reversed = 0
  for bit in 0..width {
    invariant 0 <= reversed < 1 << bit

    reversed = 2 * reversed + (number >> bit) % 2
  }

  reversed
}

// The point on the unit circle after this many steps, of which a whole turn has `piece_size`.
fn root(steps: Int) -> (F64, F64) {
  angle = tau * F64(steps) / F64(piece_size)
  (angle.cos(), angle.sin())
}

fn tabulate(count: Size, value: fn(Int, Int) -> (F64, F64)) -> List<Row> {
  claim result.size == count

  var table = List.filled(count, zeros)
  for at in 0..count {
    for lane in 0..block {
      (real, imaginary) = value(at, lane)
      (table[at].real[lane], table[at].imaginary[lane]) = (F32(real), F32(imaginary))
    }
  }

  table
}
