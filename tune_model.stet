// Says what the ratings of a tune's notes mean. The tuned and the plain code are both proved to
// read them so. Nothing here is ever run.

part of tune

// The bits of a note that `vary` flips at this place in a tune.
pub spec fn flips(place: Int) -> Note {
  opaque

  mixed = u32((place + 1).floor_mod(1 << 32)) *% 0x9e37_79b1
  Int((mixed *% mixed) >> 28)
}

pub spec fn is_high(note: Note, bit: Int) -> Bool {
  0 <= bit < bits_per_note and (note >> bit) & 1 == 1
}

// The best rating among the first `count` notes that have `bit` set, or that don't. Each note is
// sung with the bits in `flipped` flipped.
pub spec fn best(ratings: [Likelihood], flipped: Note, bit: Int, is_set: Bool, count: Int) -> Int {
  require ratings.size == pitch_count, count <= pitch_count
  claim 0 <= result <= 127
  decreases count

  if count <= 0 { return 0 }
  (note, earlier) = (count - 1, best(ratings, flipped, bit, is_set, count - 1))
  if is_high(note, bit) == is_set { max(earlier, Int(ratings[note ^ flipped])) } else { earlier }
}

// A bit is rated by the likeliest note that has it set, less the likeliest that doesn't.
pub spec fn lead(ratings: [Likelihood], flipped: Note, bit: Int) -> Rating {
  opaque

  require ratings.size == pitch_count

  i8(
    best(ratings, flipped, bit, true, pitch_count) - best(ratings, flipped, bit, false, pitch_count)
  )
}

// The mean rating of a note, over the header's four copies.
pub spec fn mean_rating(header: [NoteRatings], at: Int, note: Note) -> Likelihood {
  require header.size == header_size, 0 <= at < size_notes

  total = copy_rating(header, at, note)
    + copy_rating(header, at + size_notes, note)
    + copy_rating(header, at + 2 * size_notes, note)
    + copy_rating(header, at + 3 * size_notes, note)
  u8(total / header_repeats)
}

spec fn copy_rating(header: [NoteRatings], place: Int, note: Note) -> Int {
  require 0 <= place < header.size

  Int(header[place][note ^ flips(place)])
}

pub spec fn mean_ratings(header: [NoteRatings], at: Int) -> [Likelihood] {
  require header.size == header_size, 0 <= at < size_notes

  range_list(0, pitch_count).map(note => mean_rating(header, at, note))
}

// The ratings of a header's and of a body's coded bits, in the order they're sung in.
pub spec fn header_bits(header: [NoteRatings]) -> [Rating] {
  require header.size == header_size

  range_list(0, 4 * size_notes).map(slot => lead(mean_ratings(header, slot / 4), 0, slot % 4))
}

pub spec fn body_bits(body: [NoteRatings]) -> [Rating] {
  range_list(0, 4 * body.size)
    .map(slot => lead(body[slot / 4], flips(header_size + slot / 4), slot % 4))
}

pub spec fn unshuffled(sung: [Rating]) -> [Rating] {
  range_list(0, sung.size).map(at => sung[shuffle.slot(sung.size, at)])
}

// Whether these are the bytes that a Viterbi decoder has to make of the bits that were sung.
pub spec fn is_likeliest(sung: [Rating], bytes: [u8]) -> Bool {
  is_decoding(unshuffled(sung), bytes)
}

// A body gives the clue in its likeliest frame, or none if that frame is damaged.
pub spec fn gives_clue(body: [NoteRatings], clue: Text?) -> Bool {
  any bytes: List<u8> {
    is_likeliest(body_bits(body), bytes) and frame.unpack(bytes) == clue
  }
}

pub spec fn carried_bit(notes: [Note], at: Int) -> Bool {
  require 0 <= at < 4 * notes.size <= 1 << 50

  slot = shuffle.slot(4 * notes.size, at)
  is_high(notes[slot / 4], slot % 4)
}

pub spec fn carried_bits(notes: [Note]) -> [Bool] {
  require notes.size <= 1 << 48

  range_list(0, 4 * notes.size).map(at => carried_bit(notes, at))
}

// Whether these notes, before they're varied, hold a message's coded bits.
pub spec fn carries(notes: [Note], message: [u8]) -> Bool {
  4 * notes.size <= 1 << 48 and convolution.is_encoding(message, carried_bits(notes))
}

pub spec fn unvaried(sung: [Note], from: Int, to: Int) -> [Note] {
  require 0 <= from <= to <= sung.size

  range_list(from, to).map(place => sung[place] ^ flips(place))
}

// Whether these notes are four copies of a size, and then a frame.
pub spec fn is_tune(sung: [Note], size: u8, bytes: [u8]) -> Bool {
  sung.size >= header_size
    and carries(unvaried(sung, 0, size_notes), [size])
    and (every place in 0..header_size {
      sung[place] ^ flips(place) == unvaried(sung, 0, size_notes)[place % size_notes]
    })
    and carries(unvaried(sung, header_size, sung.size), bytes)
}

// Whether a pitch is rated above every other, however slightly.
pub spec fn is_clear(ratings: [Likelihood], sung: Note) -> Bool {
  ratings.size == pitch_count
    and every pitch in 0..pitch_count { pitch == sung or ratings[pitch] < ratings[sung] }
}

pub spec fn is_heard_clearly(ratings: [NoteRatings], sung: [Note]) -> Bool {
  ratings.size == sung.size
    and every place in 0..sung.size { is_clear(ratings[place], sung[place]) }
}
