// Judges how much of a tune can be heard in an ear's ratings, whatever its checksum.

import ./convolution
import ./tune {
  Likelihood, Note, NoteRatings, bits_per_note, header_size, pitch_count, to_notes, vary,
}

// Whether there's a tune in these notes, whatever its checksum.
pub fn is_audible(header: [NoteRatings], body: [NoteRatings]) -> Bool {
  require header.size == header_size
  require body.size <= tune.max_body_size, convolution.is_coded_size(body.size * bits_per_note)

  // The decoder picks the best of all frames, so any sound may fit by as many bits as a frame has.
  bytes = tune.read_frame(body)
  body_lead = fit(body, to_notes(bytes), header_size) - F64(8 * bytes.size)

  // Either part may be cut off or drowned, which isn't held against the other.
  max(header_lead(header), 0.0) + max(body_lead, 0.0) >= audible_lead
}

// Whether this header makes its tune audible, whatever its body turns out to be.
pub fn is_audible_header(header: [NoteRatings]) -> Bool {
  require header.size == header_size

  header_lead(header) >= audible_lead
}

fn header_lead(header: [NoteRatings]) -> F64 {
  require header.size == header_size

  // A buzz has one pitch for note after note, and so do a few sizes' headers. That's no sign of a
  // tune.
  notes = header_notes(header)
  var held = 0
  for at in 1..header_size {
    if vary(notes[at], at) == vary(notes[at - 1], at - 1) { held += 1 }
  }

  fit(header, notes, 0) - chance_fit - F64(held)
}

// In bits. Of 600,000 readings of buzzes, none fit a header better than this, apart from its held
// notes, and none had a lead of over 2.
const chance_fit = 25.0
const audible_lead = 6.0

// How well a header's notes fit those of its likeliest size, in bits.
pub fn header_fit(header: [NoteRatings]) -> F64 {
  require header.size == header_size

  fit(header, header_notes(header), 0)
}

fn header_notes(header: [NoteRatings]) -> List<Note> {
  require header.size == header_size
  claim result.size == header_size

  to_notes([tune.read_size(header)]).repeat(tune.header_repeats)
}

// How many bits better than a guess the ratings foretell these notes, which are sung from `place`
// on. A clear note gives nearly 4, silence gives none, and noise takes some away.
fn fit(ratings: [NoteRatings], notes: [Note], place: Size) -> F64 {
  require ratings.size == notes.size, place <= header_size

  var bits = 0.0
  for at, heard in ratings {
    total = heard.sum(likelihood => F64(likelihood).powi(3))
    if total == 0.0 { continue }
    bits += odds(F64(heard[vary(notes[at], place + at)]).powi(3) / total).log2()
  }

  bits
}

// How many times better than a guess a pitch is foretold, if it has this share of a note. One note
// in ten is allowed to be any pitch, so that a few drowned ones can't outweigh the rest.
pub fn odds(share: F64) -> F64 { 0.9 * F64(pitch_count) * share + 0.1 }

// An ear rates a pitch as 127 times the square root of its share of the sound, so half is 89.8.
const half_of_sound: Likelihood = 90

// The pitch that has half of a note's sound, if one does. Hiss gives one to 1 note in 2,000.
pub fn clear_pitch(heard: NoteRatings) -> Note? {
  heard.find_where(likelihood => likelihood >= half_of_sound)
}

// Whether over a third of a header's fit has to come from notes that have no clear pitch, as it
// does among echoes or in loud noise.
pub fn is_blurred(header: [NoteRatings]) -> Bool {
  require header.size == header_size

  // No note can give more than the bits that it carries.
  most_from_clear = bits_per_note * header.count(heard => clear_pitch(heard) is not none)
  2.0 * header_fit(header) > 3.0 * F64(most_from_clear)
}

// Whether two sounds, a beat apart, seem to be notes of a tune. A squeak or a buzz may have a clear
// pitch too, but it doesn't leap.
pub fn are_two_notes(first: NoteRatings, second: NoteRatings) -> Bool {
  clear_pitch(first) is some(from) and clear_pitch(second) is some(to) and (to - from).abs() > 1
}
