// Says how much of a song is enough to try for its clue. The code sends two bits for each of a
// frame's, and scatters them over the whole body, so the decoder can do without the last notes.

import ./song
import ./tune

// A shorter clue's song is mostly its call and its header.
const least_clue_size = 20

// This leaves time for an ear that runs late to be done by three quarters of the song.
const percent = 72

// How many notes an early try needs, counting the header's, if a song's body has this many. It's
// none for a short clue. A song gets just one such try, since each is another chance for a damaged
// frame to pass its checksum.
pub fn note_count(body_size: Size) -> Size? {
  require body_size <= tune.max_body_size
  claim (result is none) == (body_size < tune.body_size(least_clue_size))
  claim if result is some(count) { tune.header_size <= count <= tune.header_size + body_size }

  if body_size < tune.body_size(least_clue_size) { return none }
  song.notes_ended_by(song.length(tune.header_size + body_size) * percent / 100)
}
