// Why a tune that's heard clearly gives back its size and its frame.

part of tune

// The first `count` coded bits are in their slots, and the other slots are still clear.
spec fn has_bits(notes: [Note], coded: [Bool], count: Int) -> Bool {
  coded.size == 4 * notes.size <= 1 << 48
    and every at in 0..coded.size { carried_bit(notes, at) == (at < count and coded[at]) }
}

proof fn setting_a_bit(note: Note, bit: Int, is_set: Bool) {
  require 0 <= bit < bits_per_note

  spec changed = note | (Int(is_set) << bit)
  claim 0 <= changed < pitch_count by bits
  claim every other in 0..4 {
    is_high(changed, other) == (is_high(note, other) or (is_set and other == bit))
  } by bits
}

proof fn adding_a_bit(notes: [Note], coded: [Bool], at: Int, slot: Int) {
  require has_bits(notes, coded, at), 0 <= at < coded.size, slot == shuffle.slot(coded.size, at)

  spec changed = notes[slot / 4] | (Int(coded[at]) << (slot % 4))
  claim 0 <= changed < pitch_count
  claim has_bits(notes.with_item_at(slot / 4, changed), coded, at + 1)

  setting_a_bit(notes[slot / 4], slot % 4, coded[at])
  prove every other in 0..coded.size {
    carried_bit(notes.with_item_at(slot / 4, changed), other) == (other <= at and coded[other])
  } by {
    if other != at {
      shuffle.slots_differ(coded.size, min(at, other), max(at, other))
    }
  }
}

proof fn varied_tune(
  sung: [Note],
  notes: [Note],
  header: [Note],
  body: [Note],
  size: u8,
  bytes: [u8],
) {
  require carries(header, [size]), carries(body, bytes)
  require sung.size == notes.size == header_size + body.size, notes[header_size..] == body
  require every place in 0..header_size { notes[place] == header[place % size_notes] }
  require every place in 0..sung.size { sung[place] == notes[place] ^ flips(place) }
  claim is_tune(sung, size, bytes)

  prove every place in 0..sung.size { sung[place] ^ flips(place) == notes[place] }

  prove unvaried(sung, 0, size_notes) == header
}

proof fn clear_lead(ratings: [Likelihood], flipped: Note, note: Note, bit: Int) {
  require 0 <= bit < bits_per_note, is_clear(ratings, note ^ flipped)
  claim trellis.agreement(is_high(note, bit), lead(ratings, flipped, bit)) > 0

  top = Int(ratings[note ^ flipped])
  prove every other in 0..pitch_count { other == note or ratings[other ^ flipped] < top }

  best_is_a_limit(ratings, flipped, bit, note, pitch_count)
  best_is_the_least_limit(ratings, flipped, bit, not is_high(note, bit), pitch_count, top - 1)
}

// If each sung bit leans the right way, the message is the likeliest.
proof fn clear_bits(sung: [Rating], notes: [Note], message: [u8]) {
  require carries(notes, message), sung.size == 4 * notes.size
  require every slot in 0..sung.size {
    trellis.agreement(is_high(notes[slot / 4], slot % 4), sung[slot]) > 0
  }

  claim is_likeliest(sung, message)

  trellis.clear_ratings_decode(unshuffled(sung), message, carried_bits(notes))
}

proof fn clear_copy(ratings: [NoteRatings], sung: [Note], place: Int, note: Note, other: Note) {
  require is_heard_clearly(ratings, sung), 0 <= place < header_size <= sung.size
  require sung[place] ^ flips(place) == note, other != note
  claim copy_rating(ratings[..header_size], place, other)
    < copy_rating(ratings[..header_size], place, note)

  flipping(sung[place], flips(place), 0)
}

// A note that leads in all four copies leads by at least 4 in their sum, and so in their mean.
proof fn clear_mean(ratings: [NoteRatings], sung: [Note], size: u8, bytes: [u8], at: Int) {
  require is_heard_clearly(ratings, sung), is_tune(sung, size, bytes), 0 <= at < size_notes

  spec (header, note) = (ratings[..header_size], unvaried(sung, 0, size_notes)[at])
  claim is_clear(mean_ratings(header, at), note)

  prove every other in 0..pitch_count {
    if other != note {
      mean_rating(header, at, other) < mean_rating(header, at, note)
    }
  } by {
    clear_copy(ratings, sung, at, note, other)
    clear_copy(ratings, sung, at + size_notes, note, other)
    clear_copy(ratings, sung, at + 2 * size_notes, note, other)
    clear_copy(ratings, sung, at + 3 * size_notes, note, other)
  }
}

pub proof fn clear_header(ratings: [NoteRatings], sung: [Note], size: u8, bytes: [u8]) {
  require is_heard_clearly(ratings, sung), is_tune(sung, size, bytes)
  claim is_likeliest(header_bits(ratings[..header_size]), [size])

  (header, notes) = (ratings[..header_size], unvaried(sung, 0, size_notes))
  prove every slot in 0..4 * size_notes {
    trellis.agreement(is_high(notes[slot / 4], slot % 4), header_bits(header)[slot]) > 0
  } by {
    clear_mean(ratings, sung, size, bytes, slot / 4)
    clear_lead(mean_ratings(header, slot / 4), 0, notes[slot / 4], slot % 4)
  }

  clear_bits(header_bits(header), notes, [size])
}

pub proof fn clear_body(ratings: [NoteRatings], sung: [Note], size: u8, bytes: [u8]) {
  require is_heard_clearly(ratings, sung), is_tune(sung, size, bytes)
  claim is_likeliest(body_bits(ratings[header_size..]), bytes)

  (body, notes) = (ratings[header_size..], unvaried(sung, header_size, sung.size))
  prove every slot in 0..4 * body.size {
    trellis.agreement(is_high(notes[slot / 4], slot % 4), body_bits(body)[slot]) > 0
  } by {
    place = header_size + slot / 4
    clear_lead(body[slot / 4], flips(place), notes[slot / 4], slot % 4)
  }

  clear_bits(body_bits(body), notes, bytes)
}
