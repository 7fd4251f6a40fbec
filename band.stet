// Moves the call's band down to zero hertz, where a quarter as many samples describe it.

import math { pi, tau }
import cpu/simd512
import ./song

// The band has a value for each tick of this many samples. The call's center makes one whole cycle
// in a tick.
pub const tick = song.sample_rate / song.call_center

// Ticks are worked on side by side, a block at a time. Blocks are numbered from the recording's
// start, and those outside it are silent.
pub const block = 16
pub const block_length = block * tick
pub type Block = [F32; block]

// No recording that fits in memory has this many blocks.
pub const block_limit = 1 << 50
pub type BlockNumber = Int where -block_limit <= it <= block_limit
pub type Tick = Int where -block_limit * block <= it < block_limit * block

// A piece of the band. Its numbers are complex, with their two parts apart so that each fills
// vectors.
pub const piece_size = 1024
pub const piece_blocks = piece_size / block
pub data Piece { real: [F32; piece_size], imaginary: [F32; piece_size] }

pub const silence = Piece { real: [0.0; piece_size], imaginary: [0.0; piece_size] }

// A windowed sinc that keeps 2 kHz on each side of the call's center, and so drops the wind and
// most of a voice. Its even taps are real and its odd ones imaginary, so each is one number.
const filter_size = 32

const filter: List<F32> = List.filled_by(filter_size, at => {
  angle = tau * -song.tone(song.call_center, at)
  F32(low_pass(at) * if at % 2 == 0 { angle.cos() } else { angle.sin() })
})

fn low_pass(at: Int) -> F64 {
  offset = F64(at) + 0.5 - F64(filter_size / 2)
  angle = pi * offset / F64(tick)
  (pi * offset / F64(filter_size)).cos().powi(2) * angle.sin() / angle
}

// The filter is centered on its tick, so it reaches this many samples beyond it on each side.
pub const reach = (filter_size - tick) / 2

// The filter needs the samples of one block more than it makes.
const window_size = (piece_blocks + 1) * block_length

// Fills `piece` with the band from block `first` on.
pub fn shift_down(samples: [i16], first: Int, edit piece: Piece) {
  require -4 * block_limit <= first <= 4 * block_limit

  start = first * block_length - reach
  if 0 <= start <= samples.size - window_size {
    filter_window(samples[start..start + window_size], edit piece)
  } else {
    var window = [i16(0); window_size]
    (from, to) = (max(start, 0), min(start + window_size, samples.size))
    if from < to {
      window[from - start..to - start].copy_from(samples[from..to])
    }

    filter_window(window, edit piece)
  }
}

// A short run of ticks at a time leaves the rest of the cache to the piece's readers.
const run = 16 * block

// A run's samples, in one row for each position in a tick.
type Dealt = [[F32; run + block]; tick]

fn filter_window(window: [i16], edit piece: Piece) {
  require window.size == window_size

  var rows: Dealt = [[0.0; run + block]; tick]
  for at in 0..piece_size by run {
    deal_run(window[at * tick..][..(run + block) * tick], edit rows)
    filter_run(rows, edit piece.real[at..at + run], edit piece.imaginary[at..at + run])
  }
}

simd fn deal_run(samples: [i16], edit rows: Dealt) {
  require samples.size <= (run + block) * tick

  simd512.enable()
  for n in 0..samples.size / block_length {
    // These are the next piece's samples, which are usually still in main memory.
    samples.prefetch(window_size + n * block_length)
    samples.prefetch(window_size + n * block_length + block_length / 2)

    dealt = deal(samples[n * block_length..][..block_length])
    for row in 0..tick { rows[row][n * block..][..block].copy_from(dealt[row]) }
  }
}

simd fn filter_run(rows: Dealt, edit real: [F32], edit imaginary: [F32]) {
  require real.size <= run, imaginary.size == real.size

  simd512.enable()
  for n in 0..real.size / block {
    first = n * block
    var along: Block = [0.0; block], across: Block = [0.0; block]
    for tap in 0..filter_size by 2 {
      for k in 0..block {
        along[k] += filter[tap] * rows[tap % tick][first + k + tap / tick]
        across[k] += filter[tap + 1] * rows[tap % tick + 1][first + k + tap / tick]
      }
    }

    real[first..first + block].copy_from(along)
    imaginary[first..first + block].copy_from(across)
  }
}

// Deals a block's samples into one row for each position in a tick.
inline fn deal(samples: [i16]) -> [Block; tick] {
  require samples.size == block_length

  // Two samples at a time are moved as one 32-bit number.
  var pairs = [u32(0); 2 * block]
  for k in 0..2 * block {
    pairs[k] = u32(u16.wrap(samples[2 * k])) | (u32(u16.wrap(samples[2 * k + 1])) << 16)
  }

  var rows = [[F32(0); block]; tick]
  for half in 0..2 {
    var picked = [u32(0); block]
    for k in 0..block { picked[k] = pairs[2 * k + half] }
    for k in 0..block { rows[2 * half][k] = F32(i32.wrap(picked[k] <<% 16) >> 16) }
    for k in 0..block { rows[2 * half + 1][k] = F32(i32.wrap(picked[k]) >> 16) }
  }

  rows
}
