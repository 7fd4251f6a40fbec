// Stops a bird partway through a song, and has it sing another at once, as when a child presses its
// button twice. There's no noise, so the second clue always has to come back.

import parallel
import ../birdsong
import ../song

fn main() {
  (first, second) = (birdsong.sing("one"), birdsong.sing("two"))
  parallel.each_index(first.size, cut => {
    // A call is timed to a few samples, so every stop near it is tried, and some of the later ones.
    if cut > song.call_length + 1000 and cut % 37 != 0 { return }
    heard = birdsong.listen(first[..cut] + second)
    if heard is not ([:clue("two")] | [:lost, :clue("two")] | [:clue("one"), :clue("two")]) {
      panic("stopping after {cut} samples gave {heard}")
    }
  })
}
