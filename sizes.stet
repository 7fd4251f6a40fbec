// Tells quickly that a walking ear can't have a shorter clue, so that `listen` can skip that ear.

import ./ear { Ear }
import ./pace
import ./song { Position }
import ./tune

// Whether the walking ear may read a smaller size than this. It tells in a quarter of the time that
// track.stet takes to choose a pace, by giving up on a pace once no smaller size can fit as well as
// the header that the first pace heard.
pub fn may_be_shorter(samples: [i16], start: Position, size: u8) -> Bool {
  var first = Ear.walking(pace.all[0])
  header = first.rate_notes(samples, start, tune.header_size)
  if tune.read_size(header) < size { return true }

  bar = tune.header_fit(header)
  pace.all[1..].any(guess => {
    var ear = Ear.walking(guess), smaller = tune.Sizes.below(size)
    for at in 0..tune.header_size {
      if smaller.best_possible_fit() < bar { return false }
      smaller.hear(ear.rate_notes(samples, start, 1)[0], at)
    }

    smaller.best_possible_fit() >= bar
  })
}
