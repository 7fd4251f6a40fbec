// Made-up playground noise: shouts, wind and squeaking swings.

import birdsong { sample_rate }
import math { pi, tau }
import random { Rng }

const rate = F64(sample_rate)

// Returns all three together, with equal power, and scaled so that the whole has a power of 1.
pub fn noise(size: Size, edit rng: Rng) -> List<F32> {
  a = normalized(shouts(size, edit rng))
  b = normalized(wind(size, edit rng))
  c = normalized(swings(size, edit rng))
  normalized(List.filled_by(size, at => a[at] + b[at] + c[at]))
}

// Scales a sound to a power of 1, unless it's silent.
pub fn normalized(take sound: List<F32>) -> List<F32> {
  energy = math.dot(sound, sound)
  if energy == 0.0 { return sound }
  gain = (F32(sound.size) / energy).sqrt()
  for edit level in sound { level *= gain }
  sound
}

// Children yell vowels, about once a second, some from much nearer than others.
fn shouts(size: Size, edit rng: Rng) -> List<F32> {
  var sound = List.filled(size, F32(0)), start = rng.below(sample_rate)
  while start < size {
    length = rng.between(sample_rate / 5, sample_rate)
    shout(edit sound[start..min(start + length, size)], edit rng)
    start += rng.between(sample_rate / 4, 2 * sample_rate)
  }

  sound
}

// A buzz whose pitch rises and falls, with some breath in it, through a mouth's three resonances.
fn shout(edit sound: [F32], edit rng: Rng) {
  pitch = uniform(edit rng, 300.0, 600.0)
  gain = uniform(edit rng, 0.2, 1.0).powi(2)
  var formants = [
    Resonance.new(uniform(edit rng, 600.0, 1100.0), 200.0),
    Resonance.new(uniform(edit rng, 1500.0, 3000.0), 300.0),
    Resonance.new(uniform(edit rng, 3300.0, 4300.0), 400.0),
  ]

  var phase = 0.0
  for at in 0..sound.size {
    progress = F64(at) / F64(sound.size)
    swell = 4.0 * progress * (1.0 - progress)
    phase += pitch * (0.8 + 0.3 * swell) / rate
    phase -= phase.floor()

    // One short puff in each cycle has harmonics all the way up.
    source = max(1.0 - (phase - 0.1).abs() * 20.0, 0.0) + 0.1 * (rng.float() - 0.5)
    var level = 0.0
    for edit formant in formants { level += formant.ring(source) }
    sound[at] += F32(gain * swell * level)
  }
}

// Gusts rumble in the microphone, and hiss in the leaves.
fn wind(size: Size, edit rng: Rng) -> List<F32> {
  var sound = List.filled(size, F32(0)), rumble = 0.0, strength = 0.5, target = 0.5
  for at in 0..size {
    if at % sample_rate == 0 { target = uniform(edit rng, 0.2, 1.0) }
    strength += (target - strength) * 3.0 / rate
    hiss = rng.float() - 0.5
    rumble += (hiss - rumble) * 0.05
    sound[at] = F32(strength * (rumble + 0.06 * hiss))
  }

  sound
}

// Two swings each squeak at every pass, in the very range that the bird sings in.
fn swings(size: Size, edit rng: Rng) -> List<F32> {
  var sound = List.filled(size, F32(0))
  for _ in 0..2 {
    pitch = uniform(edit rng, 2000.0, 5000.0)
    pass = rng.between(sample_rate, 3 * sample_rate / 2)
    length = rng.between(sample_rate / 5, sample_rate / 2)
    var start = rng.below(pass)
    while start < size {
      squeak(edit sound[start..min(start + length, size)], pitch * uniform(edit rng, 0.95, 1.05))
      start += pass
    }
  }

  sound
}

// A thin tone that slides upward as the chain turns, and rasps.
fn squeak(edit sound: [F32], pitch: F64) {
  var phase = 0.0
  for at in 0..sound.size {
    progress = F64(at) / F64(sound.size)
    phase += pitch * (0.95 + 0.1 * progress) / rate
    phase -= phase.floor()
    rasp = 0.7 + 0.3 * F64(at % 200) / 200.0
    sound[at] += F32(4.0 * progress * (1.0 - progress) * rasp * (tau * phase).sin())
  }
}

// A filter that rings at one frequency.
type Resonance { gain: F64, feedback: F64, damping: F64, last: F64 = 0.0, before_last: F64 = 0.0 }

fn Resonance.new(hertz: F64, bandwidth: F64) -> Resonance {
  radius = (-pi * bandwidth / rate).exp()
  angle = tau * hertz / rate
  Resonance { gain: angle.sin(), feedback: 2.0 * radius * angle.cos(), damping: radius * radius }
}

fn Resonance.ring(edit self, input: F64) -> F64 {
  output = @gain * input + @feedback * @last - @damping * @before_last
  (@last, @before_last) = (output, @last)
  output
}

fn uniform(edit rng: Rng, low: F64, high: F64) -> F64 { low + (high - low) * rng.float() }
