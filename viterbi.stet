// The Viterbi decoder, which adds, compares and selects its 64 path scores in vector lanes.
//
// Scores are 16 bits wide, and are meant to wrap, like the hands of a clock. Only the difference
// between two scores decides anything, and that stays small. A step changes a score by at most
// `max_gain`, and every state can be reached from the best one in six steps, so no two scores drift
// far apart. A wrapped difference is therefore the true one, however long the message is, and no
// time goes on rescaling. trellis.stet has the exact scores that these are proved to stand for.

part proofs/viterbi

import masks
import ./convolution { Rating, State, bit_at, is_coded_size, is_set, memory, outputs, state_count }
import ./plain_viterbi
import ./trellis { handicap, max_gain, path }

const half = state_count / 2

// The widest difference that's ever compared fits in 16 bits.
claim handicap > 2 * memory * max_gain and handicap + 2 * (memory + 1) * max_gain <= i16.max_value()

// Whether a 0 in each state of the lower half sends a 1 (+1) or a 0 (-1), as each coded bit. Both
// generators tap the newest and the oldest bit, so changing either of those flips both signs.
const first_signs = signs(pair => pair.0)
const second_signs = signs(pair => pair.1)

fn signs(pick: fn((Bool, Bool)) -> Bool) -> [i16; half] {
  var row = [i16(0); half]
  for state in 0..half {
    row[state] = if pick(outputs(state, false)) { 1 } else { -1 }
  }

  row
}

// Returns the message whose coded bits agree best with the ratings. Where two paths into a state
// tie, the one whose oldest bit is 0 survives.
pub fn decode(ratings: [Rating]) -> List<u8> {
  require is_coded_size(ratings.size)
  claim trellis.is_decoding(ratings, result)
  claim same as plain_viterbi.decode

  var choices = List.filled(ratings.size / 2, u64(0))
  choose_paths(ratings, edit choices)
  message = trace_back(choices, proof_only(ratings))
  proof trellis.one_decoding(ratings, message, plain_viterbi.decode(ratings))
  message
}

// Records, for each step, which states were best reached from the upper half. State 2k has bit k of
// the step's word, and state 2k + 1 has bit 32 + k.
simd fn choose_paths(ratings: [Rating], edit choices: [u64]) {
  require ratings.size == 2 * choices.size
  claim every step in 0..choices.size { has_choices(ratings, step, choices[step]) }

  var scores = [i16(-handicap); state_count]
  scores[0] = 0
  for step in 0..choices.size {
    invariant has_scores(ratings, step, scores)
    invariant every done in 0..step { has_choices(ratings, done, choices[done]) }

    first = i16(ratings[2 * step])
    second = i16(ratings[2 * step + 1])

    // States k and k + 32 both lead to states 2k and 2k + 1, and lane k does all four branches.
    var even = [i16(0); half], odd = [i16(0); half]
    var even_lead = [i16(0); half], odd_lead = [i16(0); half]
    for k in 0..half {
      invariant every lane in 0..k {
        is_chosen(ratings, step, 2 * lane, even[lane], even_lead[lane])
      }

      invariant every lane in 0..k {
        is_chosen(ratings, step, 2 * lane + 1, odd[lane], odd_lead[lane])
      }

      gain = first_signs[k] *% first +% second_signs[k] *% second
      (lower, upper) = (scores[k], scores[k + half])
      even_lead[k] = (lower +% gain) -% (upper -% gain)
      odd_lead[k] = (lower -% gain) -% (upper +% gain)
      even[k] = upper -% gain +% max(even_lead[k], 0)
      odd[k] = upper +% gain +% max(odd_lead[k], 0)
      proof lane_gain(ratings, step, k, first, second, gain)
      proof lane_chooses(ratings, step, k, lower, upper, gain)
    }

    for k in 0..half {
      invariant every state in 0..2 * k {
        wraps(scores[state], trellis.score(ratings, step + 1, state))
      }

      scores[2 * k] = even[k]
      scores[2 * k + 1] = odd[k]
    }

    evens = masks.bitmask_x32(k => even_lead[k] < 0)
    odds = masks.bitmask_x32(k => odd_lead[k] < 0)
    choices[step] = u64(evens) | (u64(odds) << 32)
  }
}

// Follows the choices back from state 0, where the encoder ends. A step's choice is the bit that
// left the encoder's memory then, so it's the message's bit from six steps earlier.
fn trace_back(choices: [u64], ratings: ProofOnly<[Rating]>) -> List<u8> {
  require choices.size >= memory
  proved require ratings.size == 2 * choices.size and ratings.size % 16 == 2 * memory
  proved require every step in 0..choices.size { has_choices(ratings, step, choices[step]) }
  claim trellis.is_decoding(ratings, result)

  var message = List.filled((choices.size - memory) / 8, u8(0))

  // The state is kept as its position in a word of choices, which saves a shuffle at each step.
  var position: u64 = 0
  for at in reverse 0..message.size {
    invariant position == position_of(path(ratings, memory + 8 * at))

    var byte: u64 = 0
    for bit in 0..8 {
      invariant position == position_of(path(ratings, memory + 8 * at + 8 - bit))
      invariant every done in 0..bit {
        has_bit(byte, done) == (path(ratings, 8 * at + 8 - done) % 2 == 1)
      }

      chosen = (choices[memory + 8 * at + 7 - bit] >> position) & 1
      proof step_back(
        ratings,
        memory + 8 * at + 7 - bit,
        choices[memory + 8 * at + 7 - bit],
        position,
        chosen,
      )
      proof adding_a_bit(byte, bit, chosen)
      byte |= chosen << bit
      position = ((position & 1) << 5) | ((position & 31) >> 1) | (chosen << 4)
    }

    message[at] = u8(byte)
  }

  message
}
