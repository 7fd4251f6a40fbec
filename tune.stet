// Turns a clue into a list of notes, and ratings of those notes back into the clue.
//
// A tune is a header, which gives the clue's size, and then a body, which is its frame. Each is
// encoded and shuffled by itself, and sung four bits to a note.

part tune_model, proofs/tune, proofs/round_trip

import ./convolution { Rating, coded_size }
import ./frame
import ./plain_tune
import ./shuffle
import ./trellis { is_decoding }
import ./viterbi

pub const bits_per_note = 4
pub const pitch_count = 16

// A note is one of 16 pitches, counted from the lowest.
pub type Note = Int where 0 <= it < pitch_count

// How likely a note is to have been each pitch. Only the differences matter, so equal numbers say
// that nothing was heard.
pub type Likelihood = u8 where it <= 127
pub type NoteRatings = [Likelihood; pitch_count]
pub const no_ratings: NoteRatings = [0; pitch_count]

// One byte is only seven notes, which a single shout could cover, so they're repeated.
pub const size_notes = note_count(1)
pub const header_repeats = 4
pub const header_size = header_repeats * size_notes

fn note_count(bytes: frame.FrameSize) -> Size { coded_size(bytes) / bits_per_note }

// How many notes follow the header.
pub fn body_size(clue_size: u8) -> Size { note_count(Int(clue_size) + frame.checksum_size) }

pub const max_body_size = body_size(frame.max_clue_size)
pub const max_notes = header_size + max_body_size

pub fn compose(clue: Str) -> List<Note> {
  require clue.size <= frame.max_clue_size
  claim result.size == header_size + body_size(u8(clue.size))
  claim is_tune(result, u8(clue.size), frame.pack(clue))
  claim same as plain_tune.compose

  var notes = List<Note>()
  size = to_notes([u8(clue.size)])
  for _ in 0..header_repeats { notes.extend(size) }
  body = to_notes(frame.pack(clue))
  spec frame_notes = body
  notes.append(body)
  sung = List.filled_by(notes.size, at => vary(notes[at], at))
  proof varied_tune(sung, notes, size, frame_notes, u8(clue.size), frame.pack(clue))
  sung
}

// Returns the likeliest size. A wrong one is caught later, by the frame's checksum.
pub fn read_size(header: [NoteRatings]) -> u8 {
  require header.size == header_size
  claim every bytes: List<u8> {
    if is_likeliest(header_bits(header), bytes) { bytes == [result] }
  }

  claim same as plain_tune.read_size

  var means = List.filled(size_notes, no_ratings)
  for at in 0..size_notes {
    for note in 0..pitch_count {
      invariant every done in 0..note { means[at][done] == mean_rating(header, at, done) }

      var total = 0
      for place in at..header_size by size_notes { total += header[place][vary(note, place)] }
      means[at][note] = u8(total / header_repeats)
    }
  }

  var ratings = List<Rating>.filled(size_notes * bits_per_note, 0)
  for at, mean in means {
    invariant every slot in 0..at * bits_per_note { ratings[slot] == header_bits(header)[slot] }

    ratings.chunk(at, bits_per_note).copy_from(rate_bits(mean, 0))
  }

  bytes = decode(ratings)
  proof only_likeliest(ratings, bytes)
  bytes[0]
}

// Returns the clue, or none if the likeliest frame fails its checksum.
pub fn read_clue(body: [NoteRatings]) -> Text? {
  require body.size <= max_body_size, convolution.is_coded_size(body.size * bits_per_note)
  claim gives_clue(body, result)
  claim same as plain_tune.read_clue

  bytes = read_frame(body)
  proof only_likeliest(body_bits(body), bytes)
  copy try frame.unpack(bytes)
}

// Returns the likeliest frame, whatever its checksum.
pub fn read_frame(body: [NoteRatings]) -> List<u8> {
  require body.size <= max_body_size, convolution.is_coded_size(body.size * bits_per_note)
  claim is_likeliest(body_bits(body), result)

  var ratings = List<Rating>.filled(body.size * bits_per_note, 0)
  for at, note in body {
    invariant every slot in 0..at * bits_per_note { ratings[slot] == body_bits(body)[slot] }

    ratings.chunk(at, bits_per_note).copy_from(rate_bits(note, vary(0, header_size + at)))
  }

  decode(ratings)
}

// Swaps pitches in a way that depends on the place in the tune, and undoes itself. A repeated note
// then doesn't drone, and one squeak can't spoil every copy of the header in the same way.
pub fn vary(note: Note, place: Size) -> Note {
  claim result == note ^ flips(place)

  mixed = u32.wrap(place + 1) *% 0x9e37_79b1
  note ^ Int((mixed *% mixed) >> 28)
}

// A message's notes, before they're varied.
pub fn to_notes(message: [u8]) -> List<Note> {
  require message.size <= frame.max_size
  claim carries(result, message)
  claim same as plain_tune.to_notes

  coded = convolution.encode(message)
  var notes = List<Note>.filled(note_count(message.size), 0)
  for at, slot in slots(coded.size) {
    proof adding_a_bit(notes, coded, at, slot)
    notes[slot / bits_per_note] |= Int(coded[at]) << (slot % bits_per_note)
  }

  notes
}

// Decodes ratings that are in the order they were sung in.
fn decode(ratings: [Rating]) -> List<u8> {
  require ratings.size <= max_body_size * bits_per_note, convolution.is_coded_size(ratings.size)
  claim is_likeliest(ratings, result)

  in_order = slots(ratings.size).map(slot => ratings[slot])
  viterbi.decode(in_order)
}

// For each bit, compares the likeliest pitch that has it set with the likeliest that doesn't.
// `flipped` has the bits that `vary` flipped, whose two sides have changed places.
inline fn rate_bits(ratings: NoteRatings, flipped: Note) -> [Rating; bits_per_note] {
  claim every bit in 0..bits_per_note { result[bit] == lead(ratings, flipped, bit) }

  // With the pitches in a square, the column gives a pitch's low two bits and the row its high two.
  var columns = [0; 4], rows = [0; 4]
  for row in 0..4 {
    for column in 0..4 {
      columns[column] = max(columns[column], ratings[4 * row + column])
      rows[row] = max(rows[row], ratings[4 * row + column])
    }
  }

  leads = [
    max(columns[1], columns[3]) - max(columns[0], columns[2]),
    max(columns[2], columns[3]) - max(columns[0], columns[1]),
    max(rows[1], rows[3]) - max(rows[0], rows[2]),
    max(rows[2], rows[3]) - max(rows[0], rows[1]),
  ]

  prove every bit in 0..bits_per_note { leads[bit] == lead(ratings, 0, bit) }
  prove every bit in 0..bits_per_note {
    lead(ratings, flipped, bit) == leads[bit] * (1 - 2 * ((flipped >> bit) & 1))
  } by {
    flipped_lead(ratings, flipped, bit)
  }

  var bits = [i8(0); bits_per_note]
  for bit in 0..bits_per_note {
    bits[bit] = i8(leads[bit] * (1 - 2 * ((flipped >> bit) & 1)))
  }

  bits
}

// Where each coded bit is sung. The decoder mends scattered errors but not runs of them, so
// neighbors go far apart. A stride of the golden ratio spreads any run of bits evenly over the
// tune.
fn slots(count: Size) -> List<Size> {
  require 0 < count <= max_body_size * bits_per_note
  claim result.size == count
  claim every at in 0..count { result[at] == shuffle.slot(count, at) }
  claim same as plain_tune.slots

  step = stride(count)
  var order = List<Size>.filled(count, 0), next = 0
  for at, edit slot in order {
    invariant next == shuffle.slot(count, at)

    proof shuffle.next_slot(count, at)
    slot = next
    next = if next >= count - step { next + step - count } else { next + step }
  }

  order
}

fn stride(count: Size) -> Size {
  require 0 < count <= max_body_size * bits_per_note
  claim result == shuffle.stride(count) and result < count

  for step in count * 618 / 1000..count {
    if step.gcd(count) == 1 { return step }
  }

  // The last step tried is count - 1, which shares no factor with count.
  proof shuffle.stride_is_found(count, count * 618 / 1000)
  never
}
