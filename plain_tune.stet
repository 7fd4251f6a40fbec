// Composes and reads tunes a bit at a time. It says what tune.stet has to give, so it's slow and
// obvious. No toy runs it.

import ./convolution { Rating, coded_size }
import ./frame
import ./shuffle
import ./tune { Note, NoteRatings, header_size, no_ratings, pitch_count }
import ./viterbi

const bits_per_note = 4
const size_notes = note_count(1)
const header_repeats = 4

fn note_count(bytes: Size) -> Size { coded_size(bytes) / bits_per_note }

pub fn compose(clue: Str) -> List<Note> {
  require clue.size <= frame.max_clue_size

  var notes = List<Note>()
  size = to_notes([u8(clue.size)])
  for _ in 0..header_repeats { notes.extend(size) }
  notes.append(to_notes(frame.pack(clue)))
  List.filled_by(notes.size, at => vary(notes[at], at))
}

// Returns the likeliest size. A wrong one is caught later, by the frame's checksum.
pub fn read_size(header: [NoteRatings]) -> u8 {
  require header.size == header_size

  var means = List.filled(size_notes, no_ratings)
  for at in 0..size_notes {
    for note in 0..pitch_count {
      var total = 0
      for place in at..header_size by size_notes { total += header[place][vary(note, place)] }
      means[at][note] = u8(total / header_repeats)
    }
  }

  from_ratings(means)[0]
}

// Returns the clue, or none if the likeliest frame fails its checksum.
pub fn read_clue(body: [NoteRatings]) -> Text? {
  require convolution.is_coded_size(body.size * bits_per_note)

  var ratings = List.filled(body.size, no_ratings)
  for at in 0..body.size {
    for note in 0..pitch_count { ratings[at][note] = body[at][vary(note, header_size + at)] }
  }

  bytes = from_ratings(ratings)
  copy try frame.unpack(bytes)
}

// Swaps pitches in a way that depends on the place in the tune, and undoes itself. A repeated note
// then doesn't drone, and one squeak can't spoil every copy of the header in the same way.
fn vary(note: Note, place: Size) -> Note {
  mixed = u32.wrap(place + 1) *% 0x9e37_79b1
  note ^ Int((mixed *% mixed) >> 28)
}

pub fn to_notes(message: [u8]) -> List<Note> {
  coded = convolution.encode(message)
  var notes = List<Note>.filled(note_count(message.size), 0)
  for at, slot in slots(coded.size) {
    notes[slot / bits_per_note] |= Int(coded[at]) << (slot % bits_per_note)
  }

  notes
}

fn from_ratings(notes: [NoteRatings]) -> List<u8> {
  require convolution.is_coded_size(notes.size * bits_per_note)

  order = slots(notes.size * bits_per_note)
  viterbi.decode(order.map(slot => rate_bit(notes[slot / bits_per_note], slot % bits_per_note)))
}

// Compares the likeliest pitch that has this bit set with the likeliest that doesn't.
fn rate_bit(ratings: NoteRatings, bit: Int) -> Rating {
  require 0 <= bit < bits_per_note

  var best = [0, 0]
  for note, likelihood in ratings {
    side = (note >> bit) & 1
    best[side] = max(best[side], likelihood)
  }

  i8(best[1] - best[0])
}

// Where each coded bit is sung. The decoder mends scattered errors but not runs of them, so
// neighbors go far apart. A stride of the golden ratio spreads any run of bits evenly over the
// tune.
pub fn slots(count: Size) -> List<Size> {
  require count > 0
  claim result.size == count
  claim every at in 0..count { result[at] == shuffle.slot(count, at) }

  for stride in count * 618 / 1000..count {
    invariant shuffle.stride_from(count, stride) == shuffle.stride(count)

    if stride.gcd(count) == 1 { return List.filled_by(count, at => at * stride % count) }
  }

  proof shuffle.stride_is_found(count, count * 618 / 1000)
  never
}
