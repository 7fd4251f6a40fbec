// One ear's ratings of a song's notes, and what can be told from them.

import ./clarity
import ./early
import ./frame
import ./reading_model { first_try_gives, whole_try_gives }
import ./tune

pub data Notes { header: List<tune.NoteRatings>, body: List<tune.NoteRatings> }
  where header.size == tune.header_size and body.size <= tune.max_body_size and body.size % 4 == 3

// The clue that these notes decode to, if it passes its checksum.
pub fn Notes.clue(self) -> Text? {
  claim if result is some(clue) { whole_try_gives(self, clue) }
  claim every clue: Text {
    if whole_try_gives(self, clue) { result == clue }
  } by {
    if whole_try_gives(self, clue) {
      tune.only_likeliest(tune.body_bits(@body), frame.pack(clue))

      // That frame is the one decoded, and it passes its checksum.
      frame.a_whole_frame_gives_its_clue(clue)
    }
  }

  tune.read_clue(@body)
}

// What an ear has for its early try, with the later notes unheard. It's none for a short clue.
pub fn Notes.early(self) -> Notes? {
  claim (result is none) == (early.note_count(@body.size) is none)
  claim if result is some(notes) and early.note_count(@body.size) is some(count) {
    notes.header == @header and notes.body.size == @body.size and every at in 0..@body.size {
      notes.body[at] == if tune.header_size + at < count { @body[at] } else { tune.no_ratings }
    }
  }

  count = try early.note_count(@body.size)
  var body = List.filled(@body.size, tune.no_ratings)
  for at, heard in @body.first_items(count - tune.header_size) { body[at] = heard }
  Notes { header: @header, body }
}

// The clue of this ear's first try, unless an ear that it outranks could overtake that.
pub fn Notes.soonest_clue(self) -> Text? {
  claim if result is some(clue) {
    every other: Text { first_try_gives(self, other) == (other == clue) }
  }

  if @early() is some(notes) { return notes.clue() }
  if @has_audible_header() { @clue() } else { none }
}

// Two birds that start together can give each ear a clue of its own. The shorter one wins, since a
// toy that listens live has to give it out before the longer one has been sung.
pub fn Notes.outranks(self, other: Notes) -> Bool { @body.size < other.body.size }

// Whether this ear's early try goes before the other's last. An ear that has lost track of a walk
// may read any size, so only an audible header is taken for a shorter song that's worth the wait.
// Of 67,000 sizes misread at a walk with no noise, none fit half as well as that takes.
pub fn Notes.overtakes(self, other: Notes) -> Bool {
  count = early.note_count(@body.size) else return false
  count < tune.header_size + other.body.size
    and not (other.outranks(self) and other.has_audible_header())
}

pub fn Notes.has_audible_header(self) -> Bool { clarity.is_audible_header(@header) }

pub fn Notes.audible_size(self) -> u8? {
  if @has_audible_header() { tune.read_size(@header) } else { none }
}

pub fn Notes.are_audible(self) -> Bool { clarity.is_audible(@header, @body) }
