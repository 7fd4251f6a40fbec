import random
import ./frame
import ./testing/ratings { heard_clearly, sure_of }
import ./tune { body_size, no_ratings }

fn has_tune(ratings: [NoteRatings]) -> Bool {
  is_audible(ratings[..header_size], ratings[header_size..])
}

test "the first 14 notes of any tune are audible, and the first 8 aren't" {
  for size in 0..=frame.max_clue_size {
    var ratings = heard_clearly("?".repeat(size))
    ratings[14..].fill(no_ratings)
    expect has_tune(ratings)
    ratings[8..].fill(no_ratings)
    expect not has_tune(ratings)
  }
}

test "a header is audible though a buzz drowns the end of it" {
  var ratings = heard_clearly("Dig by the oak")
  ratings[20..].fill(sure_of(3))
  expect has_tune(ratings)
}

test "a drone is no tune, though its pitches fit the start of the empty clue's" {
  // The header's first two phrases have 6 notes and 14, and a buzz may sound different in each.
  var ratings = List.filled(header_size + body_size(0), sure_of(each(0..pitch_count)))
  ratings[..6].fill(sure_of(each(0..pitch_count)))
  expect not has_tune(ratings)
}

test "a body is audible though its header is drowned" {
  var ratings = heard_clearly("?".repeat(each(0, 1, 14, 69, 255)))
  ratings[..header_size].fill(sure_of(3))
  expect has_tune(ratings)
}

test "notes of random pitches are no tune" (seed: u32, size: u8) {
  var rng = random.new(seed)
  count = header_size + body_size(size % 8)
  expect not has_tune(List.filled_by(count, _ => sure_of(rng.below(pitch_count))))
}
