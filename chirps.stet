// Slides a rising and a falling chirp along a piece of the band.

import math { tau }
import cpu/simd512
import ./band { Block, Piece, block, block_length, piece_blocks, piece_size, tick }
import ./fft
import ./song

const chirp_ticks = song.note_length / tick
pub const chirp_blocks = chirp_ticks / block

// The blocks of a piece in which a whole chirp can start.
pub const fit_blocks = piece_blocks - chirp_blocks

// The first half of a rising chirp, as a real and an imaginary part for each tick. The second half
// is its mirror image, and a falling chirp is its conjugate.
const half_chirp: List<(F32, F32)> = List.filled_by(chirp_ticks / 2, at => {
  middle = F64(at * tick) + F64(tick - 1) / 2.0
  (amplitude, angle) = (song.swell(middle), tau * song.chirp_bend(middle))
  (F32(amplitude * angle.cos()), F32(amplitude * angle.sin()))
})

// The blocks from which a chirp would hear some of a recording. Nothing fits at all in the others.
pub const first_audible = -chirp_blocks - 1

pub fn audible_end(sample_count: Size) -> Int { (sample_count + band.reach).ceil_div(block_length) }

// Works out how well each chirp fits, if it starts at each tick of the piece's first blocks.
pub simd fn measure(piece: Piece, edit rising: [F32], edit falling: [F32]) {
  require rising.size == falling.size, rising.size <= fit_blocks * block

  simd512.enable()
  for at in 0..rising.size / block {
    real = piece.real[at * block..][..chirp_ticks + block]
    imaginary = piece.imaginary[at * block..][..chirp_ticks + block]

    // The same four sums give the fit of both chirps.
    var real_cos: Block = [0.0; block], real_sin: Block = [0.0; block]
    var imaginary_cos: Block = [0.0; block], imaginary_sin: Block = [0.0; block]
    for tap in 0..chirp_ticks / 2 {
      (cos, sin) = half_chirp[tap]
      mirror = chirp_ticks - 1 - tap
      for k in 0..block {
        x = real[tap + k] + real[mirror + k]
        y = imaginary[tap + k] + imaginary[mirror + k]
        real_cos[k] += x * cos
        real_sin[k] += x * sin
        imaginary_cos[k] += y * cos
        imaginary_sin[k] += y * sin
      }
    }

    var up: Block = [0.0; block], down: Block = [0.0; block]
    for k in 0..block {
      up[k] = energy(real_cos[k] + imaginary_sin[k], imaginary_cos[k] - real_sin[k])
      down[k] = energy(real_cos[k] - imaginary_sin[k], imaginary_cos[k] + real_sin[k])
    }

    rising.chunk(at, block).copy_from(up)
    falling.chunk(at, block).copy_from(down)
  }
}

inline fn energy(real: F32, imaginary: F32) -> F32 { real * real + imaginary * imaginary }

// To match a chirp is to correlate with its conjugate.
const patterns = (pattern(-1.0), pattern(1.0))

fn pattern(direction: F64) -> fft.Pattern {
  taps = (half_chirp + half_chirp.reversed()).map(((cos, sin)) => (F64(cos), direction * F64(sin)))
  fft.Pattern.new(taps)
}

// Like `measure`, in a quarter of the time, but it rounds differently. Returns the most by which
// the square root of any fit can differ from the one that `measure` gives.
pub fn estimate(
  piece: Piece,
  edit workspace: fft.Workspace,
  edit rising: [F32],
  edit falling: [F32],
) -> F32 {
  require rising.size == fit_blocks * block, falling.size == rising.size

  workspace.correlate(piece, patterns, edit rising, edit falling)
  error_per_norm * norm(piece)
}

// This is a bound for every sound, and not a typical error. Count in units of
// u * |chirp| * |piece|, where u = 2^-24 is the most that one rounding can cost, and |chirp| = 8 is
// the norm of the taps.
// By the Cauchy-Schwarz inequality:
// - `measure` rounds each term at most 66 times, in two parts, which costs 66 * sqrt(2) < 94.
// - Each of the FFT's ten stages costs at most 5 on the way there and 4 on the way back, and
//   multiplying by the pattern costs 4, which makes 94 again.
// That's 188 * 8 u in all, and this is 2,048 u.
const error_per_norm: F32 = 1.0 / 8192.0

// The square root of the piece's energy.
simd fn norm(piece: Piece) -> F32 {
  simd512.enable()

  // Several sums keep the additions from waiting for each other.
  var sums = [F32(0); 4 * block]
  for at in 0..piece_size by sums.size {
    for k in 0..sums.size {
      (x, y) = (piece.real[at + k], piece.imaginary[at + k])
      sums[k] += x.mul_add(x, y * y)
    }
  }

  math.sum(sums).sqrt()
}
