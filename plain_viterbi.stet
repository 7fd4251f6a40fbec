// A Viterbi decoder that updates one score at a time. It says which bits the SIMD decoder has to
// choose, so it's slow and obvious, and shares none of that one's tricks. No toy runs it.

import ./convolution { Rating, State, is_coded_size, memory, outputs, state_count }

// Returns the message whose coded bits agree best with the ratings. Where two paths into a state
// tie, the one whose oldest bit is 0 survives.
pub fn decode(ratings: [Rating]) -> List<u8> {
  require is_coded_size(ratings.size)

  steps = ratings.size / 2

  // A state that no path has reached yet has no score.
  var scores: List<Int?> = List.filled_by(state_count, state => if state == 0 { 0 } else { none })
  var came_from = List<[State; state_count]>()
  for step in 0..steps {
    var next: List<Int?> = List.filled(state_count, none)
    var sources: [State; state_count] = [0; state_count]
    for state in 0..state_count {
      for source in [state / 2, state / 2 + state_count / 2] {
        before = scores[source] else continue
        (first, second) = outputs(source, state % 2 == 1)
        score =
          before + agreement(first, ratings[2 * step]) + agreement(second, ratings[2 * step + 1])
        if next[state] is some(best) and best >= score { continue }
        next[state] = score
        sources[state] = source
      }
    }

    scores = next
    came_from.push(sources)
  }

  var message = List.filled((steps - memory) / 8, u8(0)), state: State = 0
  for step in reverse 0..steps {
    if step < steps - memory and state % 2 == 1 { message[step / 8] |= u8(0x80) >> (step % 8) }
    state = came_from[step][state]
  }

  message
}

fn agreement(bit: Bool, rating: Rating) -> Int {
  if bit { Int(rating) } else { -Int(rating) }
}
