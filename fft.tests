import random

fn any_taps(count: Size, seed: Int) -> List<(F64, F64)> {
  var rng = random.new(seed)
  List.filled_by(count, _ => (rng.float() - 0.5, rng.float() - 0.5))
}

const long_taps = any_taps(max_taps, 1)
const short_taps = any_taps(5, 2)
const two_patterns = (Pattern.new(long_taps), Pattern.new(short_taps))

fn plain_amplitude(piece: Piece, taps: [(F64, F64)], at: Size) -> F64 {
  var real = 0.0, imaginary = 0.0
  for lag, (a, b) in taps {
    (x, y) = (F64(piece.real[at + lag]), F64(piece.imaginary[at + lag]))
    real += a * x - b * y
    imaginary += a * y + b * x
  }

  real.hypot(imaginary)
}

test "both correlations are what plain sums give, in a workspace that's been used" (seed: u32) {
  var rng = random.new(seed), piece = band.silence, workspace = Workspace.new()
  var first = [F32(0); result_size], second = [F32(0); result_size]
  for _ in 0..2 {
    for at in 0..piece_size { (piece.real[at], piece.imaginary[at]) = rng.float32_pair() }
    workspace.correlate(piece, two_patterns, edit first, edit second)
  }

  for at in 0..result_size {
    expect F64(first[at]).sqrt().is_near(plain_amplitude(piece, long_taps, at), 1e-5)
    expect F64(second[at]).sqrt().is_near(plain_amplitude(piece, short_taps, at), 1e-5)
  }
}
