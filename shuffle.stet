// Says where each coded bit is sung, and why no two share a slot. Nothing here is ever run.

// The first stride, from `step` on, that shares no factor with `count`.
pub spec fn stride_from(count: Size, step: Size) -> Size {
  decreases count - step
  claim result >= step
  claim if result < count { result.gcd(count) == 1 }

  if step >= count or step.gcd(count) == 1 { step } else { stride_from(count, step + 1) }
}

pub spec fn stride(count: Size) -> Size { stride_from(count, count * 618 / 1000) }

// The slot of the coded bit that has this index, among `count`.
pub spec fn slot(count: Size, at: Int) -> Int {
  opaque

  claim if count > 0 and at >= 0 { 0 <= result < count }

  if count == 0 { 0 } else { at * stride(count) % count }
}

pub proof fn stride_is_found(count: Size, step: Size) {
  require step < count
  claim stride_from(count, step) < count
  decreases count - step

  // count - 1 shares no factor with count.
  if step < count - 1 { stride_is_found(count, step + 1) }
}

pub proof fn next_slot(count: Size, at: Int) {
  require count > 0, at >= 0

  spec sum = slot(count, at) + stride(count)
  claim slot(count, at + 1) == if sum >= count { sum - count } else { sum }

  stride_is_found(count, count * 618 / 1000)
  laps = at * stride(count) / count
  if sum >= count {
    remainder((at + 1) * stride(count), count, laps + 1, sum - count)
  }
}

proof fn remainder(number: Int, divisor: Int, quotient: Int, rest: Int) {
  require number >= 0, 0 <= rest < divisor, number == quotient * divisor + rest
  claim number % divisor == rest
}

pub proof fn slots_differ(count: Size, a: Int, b: Int) {
  require 0 <= a < b < count
  claim slot(count, a) != slot(count, b)

  stride_is_found(count, count * 618 / 1000)
  step = stride(count)
  never_comes_round(count, step, b - a, b * step / count - a * step / count)
}

// Fewer than `count` strides never make a whole number of laps. If they did, so would the
// remainder of `count` by their number, as in Euclid's algorithm.
proof fn never_comes_round(count: Size, step: Size, strides: Int, laps: Int) {
  require 0 < strides < count, step.gcd(count) == 1
  claim strides * step != laps * count
  decreases strides

  (times, rest) = (count / strides, count % strides)
  if strides * step == laps * count {
    if rest > 0 {
      never_comes_round(count, step, rest, step - times * laps)
    } else {
      remainder(step, times, laps, 0)
    }
  }
}
