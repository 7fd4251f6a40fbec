// Composes and reads tunes a bit at a time. It says what tune.stet has to give, so it's slow and
// obvious. No toy runs it.

import ./convolution { Rating, coded_size }
import ./frame
import ./shuffle
import ./tune {
  Note, NoteRatings, header_size, is_likeliest, lead, max_body_size, no_ratings, pitch_count,
}
import ./viterbi

const bits_per_note = 4
const size_notes = note_count(1)
const header_repeats = 4

fn note_count(bytes: frame.FrameSize) -> Size { coded_size(bytes) / bits_per_note }

pub fn compose(clue: Str) -> List<Note> {
  require clue.size <= frame.max_clue_size

  var notes = List<Note>()
  size = to_notes([u8(clue.size)])
  for _ in 0..header_repeats { notes.extend(size) }
  notes.append(to_notes(frame.pack(clue)))
  List.filled_by(notes.size, at => vary(notes[at], at))
}

// Returns the likeliest size. A wrong one is caught later, by the frame's checksum.
pub fn read_size(header: [NoteRatings]) -> u8 {
  require header.size == header_size
  claim every bytes: List<u8> {
    if is_likeliest(tune.header_bits(header), bytes) { bytes == [result] }
  }

  var means = List.filled(size_notes, no_ratings)
  for at in 0..size_notes {
    for note in 0..pitch_count {
      invariant every done in 0..note { means[at][done] == tune.mean_rating(header, at, done) }

      var total = 0
      for place in at..header_size by size_notes { total += header[place][vary(note, place)] }
      means[at][note] = u8(total / header_repeats)
    }
  }

  prove every at in 0..size_notes { means[at] == tune.mean_ratings(header, at) }
  bytes = from_ratings(means)
  proof tune.only_likeliest(bits_of(means), bytes)
  bytes[0]
}

// Returns the clue, or none if the likeliest frame fails its checksum.
pub fn read_clue(body: [NoteRatings]) -> Text? {
  require body.size <= max_body_size, convolution.is_coded_size(body.size * bits_per_note)
  claim tune.gives_clue(body, result)

  var ratings = List.filled(body.size, no_ratings)
  for at in 0..body.size {
    for note in 0..pitch_count {
      invariant every done in 0..note {
        ratings[at][done] == body[at][done ^ tune.flips(header_size + at)]
      }

      ratings[at][note] = body[at][vary(note, header_size + at)]
    }
  }

  prove every slot in 0..4 * body.size { bits_of(ratings)[slot] == tune.body_bits(body)[slot] } by {
    tune.same_lead(ratings[slot / 4], body[slot / 4], tune.flips(header_size + slot / 4), slot % 4)
  }

  bytes = from_ratings(ratings)
  copy try frame.unpack(bytes)
}

// Whether the likeliest header and frame fit their notes with 6 bits to spare between them. A frame
// needs as many bits as it has. A header needs 25, and one for each note that repeats a pitch.
pub fn is_audible(header: [NoteRatings], body: [NoteRatings]) -> Bool {
  require header.size == header_size
  require body.size <= max_body_size, convolution.is_coded_size(body.size * bits_per_note)

  ratings = unvary(body, header_size)
  bytes = from_ratings(ratings)
  body_lead = fit(ratings, to_notes(bytes)) - 8.0 * F64(bytes.size)
  max(header_lead(header), 0.0) + max(body_lead, 0.0) >= 6.0
}

// Whether the header has those 6 bits to spare by itself.
pub fn is_audible_header(header: [NoteRatings]) -> Bool {
  require header.size == header_size

  header_lead(header) >= 6.0
}

fn header_lead(header: [NoteRatings]) -> F64 {
  require header.size == header_size

  size = to_notes([read_size(header)])
  sung = List.filled_by(header_size, at => vary(size[at % size_notes], at))
  held = List.filled_by(header_size - 1, at => sung[at] == sung[at + 1]).count(is_held => is_held)
  header_fit(header) - 25.0 - F64(held)
}

pub fn header_fit(header: [NoteRatings]) -> F64 {
  require header.size == header_size

  size = to_notes([read_size(header)])
  fit(unvary(header, 0), List.filled_by(header_size, at => size[at % size_notes]))
}

fn fit(ratings: [NoteRatings], notes: [Note]) -> F64 {
  require ratings.size == notes.size

  var bits = 0.0
  for at, note in notes {
    cubes = ratings[at].map(likelihood => F64(likelihood).powi(3))
    if cubes.sum() > 0.0 {
      bits += (0.9 * 16.0 * (cubes[note] / cubes.sum()) + 0.1).log2()
    }
  }

  bits
}

// Puts each pitch's rating where it was before `vary`, for notes that are sung from `place` on.
fn unvary(heard: [NoteRatings], place: Size) -> List<NoteRatings> {
  require heard.size <= max_body_size, place <= header_size
  claim result.size == heard.size

  var ratings = List.filled(heard.size, no_ratings)
  for at in 0..heard.size {
    for note in 0..pitch_count { ratings[at][note] = heard[at][vary(note, place + at)] }
  }

  ratings
}

// Swaps pitches in a way that depends on the place in the tune, and undoes itself. A repeated note
// then doesn't drone, and one squeak can't spoil every copy of the header in the same way.
fn vary(note: Note, place: Size) -> Note {
  claim result == note ^ tune.flips(place)

  mixed = u32.wrap(place + 1) *% 0x9e37_79b1
  note ^ Int((mixed *% mixed) >> 28)
}

pub fn to_notes(message: [u8]) -> List<Note> {
  require message.size <= frame.max_size
  claim result.size == note_count(message.size)

  coded = convolution.encode(message)
  var notes = List<Note>.filled(note_count(message.size), 0)
  for at, slot in slots(coded.size) {
    notes[slot / bits_per_note] |= Int(coded[at]) << (slot % bits_per_note)
  }

  notes
}

fn from_ratings(notes: [NoteRatings]) -> List<u8> {
  require notes.size <= max_body_size, convolution.is_coded_size(notes.size * bits_per_note)
  claim is_likeliest(bits_of(notes), result)

  order = slots(notes.size * bits_per_note)
  ratings = order.map(slot => rate_bit(notes[slot / bits_per_note], slot % bits_per_note))
  viterbi.decode(ratings)
}

spec fn bits_of(notes: [NoteRatings]) -> [Rating] {
  range_list(0, 4 * notes.size).map(slot => lead(notes[slot / 4], 0, slot % 4))
}

// Compares the likeliest pitch that has this bit set with the likeliest that doesn't.
fn rate_bit(ratings: NoteRatings, bit: Int) -> Rating {
  require 0 <= bit < bits_per_note
  claim result == lead(ratings, 0, bit)

  var best = [0, 0]
  for note, likelihood in ratings {
    invariant best[0] == tune.best(ratings, 0, bit, false, note)
    invariant best[1] == tune.best(ratings, 0, bit, true, note)

    side = (note >> bit) & 1
    best[side] = max(best[side], likelihood)
  }

  i8(best[1] - best[0])
}

// Where each coded bit is sung. The decoder mends scattered errors but not runs of them, so
// neighbors go far apart. A stride of the golden ratio spreads any run of bits evenly over the
// tune.
pub fn slots(count: Size) -> List<Size> {
  require 0 < count <= max_body_size * bits_per_note
  claim result.size == count
  claim every at in 0..count { result[at] == shuffle.slot(count, at) }

  for stride in count * 618 / 1000..count {
    invariant shuffle.stride_from(count, stride) == shuffle.stride(count)

    if stride.gcd(count) == 1 { return List.filled_by(count, at => at * stride % count) }
  }

  never
}
