// Says which songs `listen` has to report. Nothing here is ever run.

part of birdsong

// Whether `heard` has an entry for each of the songs, in order. Only a call that has no tune
// after it, and that a buzz or an earlier song explains, is left out.
spec fn is_report(samples: [i16], heard: [Heard], songs: [Song]) -> Bool {
  decreases songs.size

  (start, reading) = songs.last() else return heard.is_empty()
  earlier = songs[..songs.size - 1]
  if reading is :no_tune
      and (lookalike.is_buzz(samples, start) or is_explained(samples, earlier, start)) {
    return is_report(samples, heard, earlier)
  }

  entry = heard.last() else return false
  is_right = match entry {
    :clue(clue) => reading == :clue(clue)
    :lost => reading is not :clue(_)
  }

  is_right and is_report(samples, heard[..heard.size - 1], earlier)
}

// Whether a song that gave its clue hadn't got past its last note's start at this time, and its
// tune sounds like the call that was found then.
spec fn is_explained(samples: [i16], songs: [Song], time: Position) -> Bool {
  any (start, reading) in songs {
    reading is :clue(clue)
      and clue.size <= max_clue_size
      and time <= start + last_note_start(u8(clue.size))
      and lookalike.is_in_tune(samples, time, clue, start)
  }
}
