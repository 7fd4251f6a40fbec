// Listens with the plain finder, ear and tune, one song after another. It says what `listen` has to
// hear. No toy runs it.

import ./birdsong { Heard }
import ./plain_ear { Ear }
import ./plain_finder
import ./plain_tune
import ./song
import ./tune

pub fn listen(samples: [i16]) -> List<Heard> {
  var heard = List<Heard>(), explained_until = Int.min_value()
  for start in plain_finder.find_songs(samples) {
    if read_song(samples, start) is some(clue) {
      last_note = tune.header_size + tune.body_size(u8(clue.size)) - 1
      explained_until = max(explained_until, start + song.place(last_note).start)
      heard.push(:clue(clue))
    } else if start > explained_until {
      heard.push(:lost)
    }
  }

  heard
}

fn read_song(samples: [i16], start: song.Position) -> Text? {
  claim if result is some(clue) { clue.size <= 255 }

  var ear = Ear.new(samples, start)
  size = plain_tune.read_size(ear.rate_notes(tune.header_size))
  plain_tune.read_clue(ear.rate_notes(tune.body_size(size)))
}
