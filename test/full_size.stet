// Tries the package at full size: both decoders on long messages, a clue of every size, and the
// longest song beside the plain code.

import random { Rng }
import ../birdsong
import ../convolution
import ../demo/walk
import ../plain_birdsong
import ../plain_viterbi
import ../testing/clues
import ../testing/sounds { silence }
import ../viterbi

fn main() {
  var rng = random.new(1)
  decoders_agree(edit rng)
  every_size_comes_back(edit rng)
  listeners_agree(edit rng)
}

// Small ratings make ties, and large ones make the scores wrap.
fn decoders_agree(edit rng: Rng) {
  for (low, high) in [(0, 1), (-1, 1), (-8, 8), (-128, 127), (-128, -127), (126, 127)] {
    for size in [0, 1, 2, 259, 5000] {
      ratings = List.filled_by(convolution.coded_size(size), _ => i8(rng.between(low, high)))
      if viterbi.decode(ratings) != plain_viterbi.decode(ratings) {
        panic("the decoders differ on {size} bytes with ratings from {low} to {high}")
      }
    }
  }
}

fn every_size_comes_back(edit rng: Rng) {
  for size in 0..=birdsong.max_clue_size {
    clue = clues.invent(size, edit rng)
    recording = silence(rng.below(1000)) + birdsong.sing(clue)
    if birdsong.listen(recording) != [:clue(clue)] { panic("a clue of {size} bytes didn't return") }
  }
}

// This song takes too many steps for a test to compare it by `listen`'s claim. The listener's clock
// is 0.1% off, with and without hiss, and then the child walks.
fn listeners_agree(edit rng: Rng) {
  sung = birdsong.sing(clues.longest)
  for (rate, hiss) in [(999, 0), (1001, 0), (999, 6000), (1001, 12_000)] {
    recording = List.filled_by(sung.size * rate / 1000, at => {
      sung[at * 1000 / rate] / 8 + i16(rng.between(-hiss, hiss))
    })

    if birdsong.listen(recording) != plain_birdsong.listen(recording) {
      panic("the listeners differ on the longest song, with hiss of {hiss}")
    }
  }

  walked = walk.aimless(sung.size, edit rng).hear(sung)
  if birdsong.listen(walked) != plain_birdsong.listen(walked) {
    panic("the listeners differ on the longest song, at a walk")
  }
}
