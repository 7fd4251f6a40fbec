// A Viterbi decoder that updates one score at a time. It says which bits the SIMD decoder has to
// choose, so it's slow and obvious, and shares none of that one's tricks. No toy runs it.

import ./convolution { Rating, State, bit_at, is_coded_size, memory, outputs, state_count }
import ./trellis { is_reached, path }

// Returns the message whose coded bits agree best with the ratings. Where two paths into a state
// tie, the one whose oldest bit is 0 survives.
pub fn decode(ratings: [Rating]) -> List<u8> {
  require is_coded_size(ratings.size)
  claim trellis.is_decoding(ratings, result)
  claim never panics
  claim terminates

  steps = ratings.size / 2

  // A state that no path has reached yet has no score.
  var scores: List<Int?> = List.filled_by(state_count, state => if state == 0 { 0 } else { none })
  var came_from = List<[State; state_count]>()
  for step in 0..steps {
    invariant has_scores(ratings, step, scores, state_count)
    invariant came_from.size == step
    invariant every at in 0..step { has_sources(ratings, at, came_from[at], state_count) }

    var next: List<Int?> = List.filled(state_count, none)
    var sources: [State; state_count] = [0; state_count]
    for state in 0..state_count {
      invariant has_scores(ratings, step + 1, next, state)
      invariant every later in state..state_count { next[later] is none }
      invariant has_sources(ratings, step, sources, state)

      proof trellis.best_step(ratings, step, state)
      proof if is_reached(step + 1, state) { trellis.source_is_reached(ratings, step, state) }
      prove is_reached(step, state / 2) == is_reached(step + 1, state)
      prove if is_reached(step, state / 2 + 32) { is_reached(step, state / 2) }
      for source in [state / 2, state / 2 + state_count / 2] {
        before = scores[source] else continue
        (first, second) = outputs(source, state % 2 == 1)
        score =
          before + agreement(first, ratings[2 * step]) + agreement(second, ratings[2 * step + 1])
        prove score == trellis.score_via(ratings, step, source, state % 2 == 1)
        if next[state] is some(best) and best >= score { continue }
        next[state] = score
        sources[state] = source
      }
    }

    scores = next
    came_from.push(sources)
  }

  var message = List.filled((steps - memory) / 8, u8(0)), state: State = 0
  for step in reverse 0..steps {
    invariant state == path(ratings, step)
    invariant message.size == (steps - memory) / 8
    invariant every at in 0..8 * message.size {
      bit_at(message, at) == (at >= step and path(ratings, at + 1) % 2 == 1)
    }

    proof trellis.path_is_reached(ratings, step + 1)
    proof if step < steps - memory { setting_a_bit(message, step) }
    if step < steps - memory and state % 2 == 1 { message[step / 8] |= u8(0x80) >> (step % 8) }
    state = came_from[step][state]
  }

  message
}

fn agreement(bit: Bool, rating: Rating) -> Int {
  if bit { Int(rating) } else { -Int(rating) }
}

// The first `count` states have their scores after this many steps, if a path has reached them.
spec fn has_scores(ratings: [Rating], steps: Int, scores: [Int?], count: Int) -> Bool {
  scores.size == state_count and 0 <= count <= state_count and every state in 0..count {
    if is_reached(steps, state) {
      scores[state] is some(score) and score == trellis.score(ratings, steps, state)
    } else {
      scores[state] is none
    }
  }
}

spec fn has_sources(
  ratings: [Rating],
  step: Int,
  sources: [State; state_count],
  count: Int,
) -> Bool {
  0 <= count <= state_count and every state in 0..count {
    if is_reached(step + 1, state) { sources[state] == trellis.source(ratings, step, state) }
  }
}

proof fn setting_a_bit(message: [u8], step: Int) {
  require 0 <= step < 8 * message.size
  claim every bit in 0..8 {
    convolution.is_set(message[step / 8] | (u8(0x80) >> (step % 8)), bit)
      == (bit == step % 8 or convolution.is_set(message[step / 8], bit))
  }
}
