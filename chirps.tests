import random
import ./testing/sounds

test "a chirp's taps have the norm that the bound on the error counts on" {
  energy = 2.0 * half_chirp.sum(((cos, sin)) => F64(cos * cos + sin * sin))
  expect energy.sqrt().is_near(8.0, 0.001)
}

const no_fits = [F32(0); fit_blocks * block]

// Returns the widest gap between an estimate and a measurement, as a share of the bound on it.
fn share_of_bound(samples: [i16]) -> F32 {
  var piece = band.silence, workspace = fft.Workspace.new()
  band.shift_down(samples, 0, edit piece)
  var rising = no_fits, falling = no_fits, near_rising = no_fits, near_falling = no_fits
  measure(piece, edit rising, edit falling)
  bound = estimate(piece, edit workspace, edit near_rising, edit near_falling)

  var widest = F32(0)
  for at in 0..no_fits.size {
    widest = max(widest, (rising[at].sqrt() - near_rising[at].sqrt()).abs())
    widest = max(widest, (falling[at].sqrt() - near_falling[at].sqrt()).abs())
  }

  if widest == 0.0 { 0.0 } else { widest / bound }
}

test "estimates of any scene are well within their bound" (seed: u32) {
  var rng = random.new(seed)
  expect share_of_bound(sounds.scene(piece_size * tick, edit rng)) < 0.05
}

test "estimates of the harshest sounds are well within their bound" {
  period = each(1, 2, 3, 400, 100_000)
  square = List.filled_by(5000, at => if at / period % 2 == 0 { i16(-32_768) } else { i16(32_767) })
  expect share_of_bound(square) < 0.05
}

test "estimates of a lone click or chirp, or of silence, are well within their bound" {
  var samples = List.filled(5000, i16(0))
  sounds.mix_in(edit samples, song.render([0])[100..100 + each(0, 1, 400)], 2000, 1)
  expect share_of_bound(samples) < 0.05
}

test "an estimate's bound is no less than the argument for it needs" (seed: u32) {
  var rng = random.new(seed), piece = band.silence, workspace = fft.Workspace.new()
  var rising = no_fits, falling = no_fits
  band.shift_down(sounds.scene(piece_size * tick, edit rng), 0, edit piece)
  energy = piece.real.sum(x => F64(x).powi(2)) + piece.imaginary.sum(y => F64(y).powi(2))
  bound = estimate(piece, edit workspace, edit rising, edit falling)
  expect F64(bound) >= 188.0 * 8.0 * energy.sqrt() / F64(1 << 24)
}

test "no chirp outside the audible blocks hears any of a recording" {
  samples = List.filled(each(1, 49, 50, 51, 64), i16(32_767))
  var piece = band.silence, rising = [F32(1); block], falling = [F32(1); block]
  band.shift_down(samples, each(first_audible - 1, audible_end(samples.size)), edit piece)
  measure(piece, edit rising, edit falling)
  expect rising.all(fit => fit == 0.0) and falling.all(fit => fit == 0.0)
}
