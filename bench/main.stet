// Times the SIMD decoder beside the plain one, on messages as long as the longest clue.

import random
import extra/timing
import ../convolution
import ../plain_viterbi
import ../viterbi

fn main() {
  var rng = random.new(1)
  size = convolution.coded_size(259)
  inputs = timing.inputs(List.filled_by(16, _ => List.filled_by(size, _ => i8.wrap(rng.next()))))
  report = timing.run((edit bench) => {
    bench.time("plain", inputs, ratings => plain_viterbi.decode(ratings))
    bench.time("simd", inputs, ratings => viterbi.decode(ratings))
  })

  Console.print("Each call takes {size / 2} steps.")
  Console.print(report.comparison_text("plain"))
}
