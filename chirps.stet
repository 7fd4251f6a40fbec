// Slides a rising and a falling chirp along a piece of the band.

import math { tau }
import cpu/simd512
import ./band { Block, Piece, block, block_length, piece_blocks, tick }
import ./song

const chirp_ticks = song.note_length / tick
pub const chirp_blocks = chirp_ticks / block

// The blocks of a piece in which a whole chirp can start.
pub const fit_blocks = piece_blocks - chirp_blocks

// The first half of a rising chirp, as a real and an imaginary part for each tick. The second half
// is its mirror image, and a falling chirp is its conjugate.
const half_chirp: List<(F32, F32)> = List.filled_by(chirp_ticks / 2, at => {
  middle = F64(at * tick) + F64(tick - 1) / 2.0
  (amplitude, angle) = (song.loudness(middle), tau * song.chirp_bend(middle))
  (F32(amplitude * angle.cos()), F32(amplitude * angle.sin()))
})

// The blocks from which a chirp would hear some of a recording. Nothing fits at all in the others.
pub const first_audible = -chirp_blocks - 1

pub fn audible_end(sample_count: Size) -> Int { (sample_count + band.reach).ceil_div(block_length) }

// Works out how well each chirp fits, if it starts at each tick of the piece's first blocks.
pub simd fn measure(piece: Piece, edit rising: [Block], edit falling: [Block]) {
  require rising.size == falling.size, rising.size <= fit_blocks

  simd512.enable()
  for at in 0..rising.size {
    real = piece.real[at * block..][..chirp_ticks + block]
    imaginary = piece.imaginary[at * block..][..chirp_ticks + block]

    // The same four sums give the fit of both chirps.
    var real_cos: Block = [0.0; block], real_sin: Block = [0.0; block]
    var imaginary_cos: Block = [0.0; block], imaginary_sin: Block = [0.0; block]
    for tap in 0..chirp_ticks / 2 {
      (cos, sin) = half_chirp[tap]
      mirror = chirp_ticks - 1 - tap
      for k in 0..block {
        x = real[tap + k] + real[mirror + k]
        y = imaginary[tap + k] + imaginary[mirror + k]
        real_cos[k] += x * cos
        real_sin[k] += x * sin
        imaginary_cos[k] += y * cos
        imaginary_sin[k] += y * sin
      }
    }

    var up: Block = [0.0; block], down: Block = [0.0; block]
    for k in 0..block {
      up[k] = energy(real_cos[k] + imaginary_sin[k], imaginary_cos[k] - real_sin[k])
      down[k] = energy(real_cos[k] - imaginary_sin[k], imaginary_cos[k] + real_sin[k])
    }

    (rising[at], falling[at]) = (up, down)
  }
}

inline fn energy(real: F32, imaginary: F32) -> F32 { real * real + imaginary * imaginary }
