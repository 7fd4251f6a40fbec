// Why the tuned code reads a tune as tune_model.stet says.

part of tune

pub spec fn has_means(header: [NoteRatings], means: [NoteRatings], count: Int) -> Bool {
  header.size == header_size
    and means.size == size_notes
    and count <= size_notes
    and every at in 0..count {
      every note in 0..pitch_count { means[at][note] == mean_rating(header, at, note) }
    }
}

pub proof fn only_likeliest(sung: [Rating], bytes: [u8]) {
  require is_likeliest(sung, bytes)
  claim every other: List<u8> {
    if is_likeliest(sung, other) { other == bytes }
  } by {
    trellis.one_decoding(unshuffled(sung), bytes, other)
  }
}

proof fn best_is_a_limit(ratings: [Likelihood], flipped: Note, bit: Int, note: Note, count: Int) {
  require ratings.size == pitch_count, note < count <= pitch_count
  claim ratings[note ^ flipped] <= best(ratings, flipped, bit, is_high(note, bit), count)
  decreases count

  if note < count - 1 { best_is_a_limit(ratings, flipped, bit, note, count - 1) }
}

proof fn best_is_the_least_limit(
  ratings: [Likelihood],
  flipped: Note,
  bit: Int,
  is_set: Bool,
  count: Int,
  limit: Int,
) {
  require ratings.size == pitch_count, count <= pitch_count, limit >= 0
  require every note in 0..pitch_count {
    if is_high(note, bit) == is_set { ratings[note ^ flipped] <= limit }
  }

  claim best(ratings, flipped, bit, is_set, count) <= limit
  decreases count

  if count > 0 {
    best_is_the_least_limit(ratings, flipped, bit, is_set, count - 1, limit)
  }
}

proof fn flipping(note: Note, flipped: Note, bit: Int) {
  require 0 <= bit < bits_per_note
  claim 0 <= note ^ flipped < pitch_count and (note ^ flipped) ^ flipped == note by bits
  claim is_high(note ^ flipped, bit) == (is_high(note, bit) != is_high(flipped, bit)) by bits
}

proof fn flipped_best(ratings: [Likelihood], flipped: Note, bit: Int, is_set: Bool) {
  require ratings.size == pitch_count, 0 <= bit < bits_per_note

  spec side = is_set != is_high(flipped, bit)
  spec (ours, theirs) =
    (best(ratings, flipped, bit, is_set, pitch_count), best(ratings, 0, bit, side, pitch_count))
  claim ours == theirs

  prove every note in 0..pitch_count {
    if is_high(note, bit) == is_set { ratings[note ^ flipped] <= theirs }
  } by {
    flipping(note, flipped, bit)
    best_is_a_limit(ratings, 0, bit, note ^ flipped, pitch_count)
  }

  prove every note in 0..pitch_count {
    if is_high(note, bit) == side { ratings[note ^ 0] <= ours }
  } by {
    flipping(note, flipped, bit)
    best_is_a_limit(ratings, flipped, bit, note ^ flipped, pitch_count)
  }

  best_is_the_least_limit(ratings, 0, bit, side, pitch_count, ours)
}

// Flipping a bit makes its two sides change places.
proof fn flipped_lead(ratings: [Likelihood], flipped: Note, bit: Int) {
  require ratings.size == pitch_count, 0 <= bit < bits_per_note
  claim lead(ratings, flipped, bit)
    == if is_high(flipped, bit) { -lead(ratings, 0, bit) } else { lead(ratings, 0, bit) }

  flipped_best(ratings, flipped, bit, true)
}

pub spec fn is_flipped(a: NoteRatings, b: NoteRatings, flipped: Note) -> Bool {
  every note in 0..pitch_count { a[note] == b[note ^ flipped] }
}

pub proof fn same_lead(a: NoteRatings, b: NoteRatings, flipped: Note, bit: Int) {
  require is_flipped(a, b, flipped)
  claim lead(a, 0, bit) == lead(b, flipped, bit)
}
