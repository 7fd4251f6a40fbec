// Tells quickly that a walking ear can't have a shorter clue, so that `listen` can skip that ear.

import ./clarity { odds }
import ./ear { Ear }
import ./frame
import ./pace
import ./song { Position }
import ./tune { Note, NoteRatings, header_size, pitch_count, size_notes, to_notes, vary }

// Whether the walking ear may read a smaller size than this. It tells in a quarter of the time that
// track.stet takes to choose a pace, by giving up on a pace once no smaller size can fit as well as
// the header that the first pace heard.
pub fn may_be_shorter(samples: [i16], start: Position, size: u8) -> Bool {
  var first = Ear.walking(pace.all[0])
  header = first.rate_notes(samples, start, header_size)
  if tune.read_size(header) < size { return true }

  bar = clarity.header_fit(header)
  pace.all[1..].any(guess => {
    var ear = Ear.walking(guess), smaller = Sizes.below(size)
    for at in 0..header_size {
      if smaller.best_possible_fit() < bar { return false }
      smaller.hear(ear.rate_notes(samples, start, 1)[0], at)
    }

    smaller.best_possible_fit() >= bar
  })
}

// The smallest few sizes, while a header is heard a note at a time. For each, it has the odds that
// its header would end with, if every note that's still to come fit perfectly.
type Sizes { best_odds: List<F64> } where best_odds.size <= frame.max_clue_size

fn Sizes.below(size: u8) -> Sizes {
  Sizes { best_odds: List.filled(size, odds(1.0).powi(header_size)) }
}

// For each note of a header's first copy, its pitch in each size's.
const size_pitches: List<List<Note>> = List.filled_by(size_notes, at => {
  List.filled_by(frame.max_clue_size, size => to_notes([u8(size)])[at])
})

fn Sizes.hear(edit self, heard: NoteRatings, place: Size) {
  total = heard.sum(likelihood => F64(likelihood).powi(3))
  var kept = [1.0 / odds(1.0); pitch_count]
  if total > 0.0 {
    for note in 0..pitch_count {
      kept[note] *= odds(F64(heard[vary(note, place)]).powi(3) / total)
    }
  }

  pitches = size_pitches[place % size_notes]
  for size, edit best in @best_odds { best *= kept[pitches[size]] }
}

// No `header_fit` is over this if the header's likeliest size is one of these. The thousandth of a
// bit is far more than rounding can cost.
fn Sizes.best_possible_fit(self) -> F64 {
  var best = 0.0
  for each_odds in @best_odds { best = max(best, each_odds) }
  best.log2() + 0.001
}
