// The convolutional code: rate 1/2 and constraint length 7, with the generators 171 and 133 (octal)
// that Voyager and Wi-Fi use.

// The encoder remembers this many bits. As many zeros follow a message, so that it ends in state 0.
pub const memory = 6
pub const state_count = 64

// The last six bits of input, with the newest lowest.
pub type State = Int where 0 <= it < state_count

// What a listener believes about one coded bit. Above zero means 1 and below zero means 0, the more
// surely the further from zero.
pub type Rating = i8

// The generators are written backward here, because the newest bit is the lowest.
const first_taps = 0b100_1111
const second_taps = 0b110_1101

// The two coded bits that the encoder sends when it's given `bit` in `state`.
pub fn outputs(state: State, bit: Bool) -> (Bool, Bool) {
  register = u8(state * 2 + Int(bit))
  (is_odd(register & first_taps), is_odd(register & second_taps))
}

fn is_odd(bits: u8) -> Bool { bits.count_ones() % 2 == 1 }

// How many coded bits a message of `size` bytes becomes.
pub fn coded_size(size: Size) -> Int { 2 * (8 * size + memory) }

// Whether some message becomes exactly `count` coded bits.
pub fn is_coded_size(count: Size) -> Bool { count % 16 == 2 * memory }

// Encodes a message, taking each byte's highest bit first.
pub fn encode(message: [u8]) -> List<Bool> {
  claim result.size == coded_size(message.size)
  claim is_encoding(message, result)

  var coded = List<Bool>(), state: State = 0
  for step in 0..8 * message.size + memory {
    invariant coded.size == 2 * step and state == state_after(message, step)

    bit = step < 8 * message.size and ((message[step / 8] >> (7 - step % 8)) & 1) == 1
    (first, second) = outputs(state, bit)
    coded.push(first)
    coded.push(second)
    state = (state * 2 + Int(bit)) % state_count
  }

  coded
}

pub spec fn is_encoding(message: [u8], coded: [Bool]) -> Bool {
  coded.size == 16 * message.size + 2 * memory and every step in 0..coded.size / 2 {
    (coded[2 * step], coded[2 * step + 1]) == sent(message, step)
  }
}

// The two coded bits of a step.
pub spec fn sent(message: [u8], step: Int) -> (Bool, Bool) {
  outputs(state_after(message, step), bit_at(message, step))
}

pub spec fn state_after(message: [u8], steps: Int) -> State {
  decreases steps

  if steps <= 0 { return 0 }
  state_after(message, steps - 1) % 32 * 2 + Int(bit_at(message, steps - 1))
}

pub proof fn ends_in_zero(message: [u8]) {
  claim state_after(message, 8 * message.size + memory) == 0
}

// Both generators tap the newest bit.
pub proof fn other_bit_flips_both(state: State) {
  claim outputs(state, true).0 != outputs(state, false).0
  claim outputs(state, true).1 != outputs(state, false).1
}

// Bits are counted from each byte's highest, and those outside the message are zeros.
pub spec fn bit_at(message: [u8], at: Int) -> Bool {
  0 <= at < 8 * message.size and is_set(message[at / 8], at % 8)
}

pub spec fn is_set(byte: u8, bit: Int) -> Bool { 0 <= bit < 8 and (byte >> (7 - bit)) & 1 == 1 }

pub proof fn same_bits(a: [u8], b: [u8]) {
  require a.size == b.size, every at in 0..8 * a.size { bit_at(a, at) == bit_at(b, at) }
  claim a == b

  prove every at in 0..a.size { a[at] == b[at] } by {
    prove every bit in 0..8 { is_set(a[at], bit) == is_set(b[at], bit) }
  }
}
