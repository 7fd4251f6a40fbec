// Times the SIMD decoder beside the plain one, on messages as long as the longest clue.

import random
import extra/timing
import ../convolution
import ../plain_viterbi
import ../viterbi

const size = convolution.coded_size(259)

type Ratings = List<i8> where it.size == size

fn any_ratings(edit rng: random.Rng) -> Ratings { List.filled_by(size, _ => i8.wrap(rng.next())) }

fn main() {
  var rng = random.new(1)
  inputs = timing.inputs(List.filled_by(16, _ => any_ratings(edit rng)))
  report = timing.run((edit bench) => {
    bench.time("plain", inputs, ratings => plain_viterbi.decode(ratings))
    bench.time("simd", inputs, ratings => viterbi.decode(ratings))
  })

  Console.print("Each call takes {size / 2} steps.")
  Console.print(report.comparison_text("plain"))
}
