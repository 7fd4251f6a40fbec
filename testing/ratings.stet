// Makes up an ear's ratings, for the tests that need no sound.

import ../frame
import ../tune { Note, NoteRatings, compose, no_ratings }

pub fn sure_of(note: Note) -> NoteRatings {
  var ratings = no_ratings
  ratings[note] = 127
  ratings
}

pub fn heard_clearly(clue: Str) -> List<NoteRatings> {
  require clue.size <= frame.max_clue_size

  compose(clue).map(sure_of)
}
