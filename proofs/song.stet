// Why a song that grows from its tables is the one that plain_song.stet works out.

part of song

// A song's sounds are numbered from the call's first chirp to the tune's last note.
spec fn start_of(number: Int) -> Int {
  require 0 <= number <= call.size + max_notes

  if number < call.size { call[number].start } else { place(number - call.size).start }
}

pub spec fn sound_of(notes: [Note], number: Int) -> Sound {
  require 0 <= number < call.size + notes.size, notes.size <= max_notes

  if number < call.size {
    return if call[number].is_rising { rising_chirp } else { falling_chirp }
  }

  note_sounds[Int(place(number - call.size).voice)][notes[number - call.size]]
}

// A song, up to the end of this many sounds.
spec fn first_sounds(notes: [Note], count: Int) -> [i16] {
  require 0 <= count <= call.size + notes.size, notes.size <= max_notes
  decreases count

  if count == 0 { return [] }
  earlier = first_sounds(notes, count - 1)
  earlier
    + range_list(earlier.size, start_of(count - 1)).map(_ => i16(0))
    + sound_of(notes, count - 1)
}

// Whether these samples are a song's first sounds, and then silence.
pub spec fn has_sounds(samples: [i16], notes: [Note], count: Int) -> Bool {
  require 0 <= count <= call.size + notes.size, notes.size <= max_notes

  sounds = first_sounds(notes, count)
  sounds.size <= samples.size
    and samples[..sounds.size] == sounds
    and every at in sounds.size..samples.size { samples[at] == 0 }
}

proof fn in_order(earlier: Int, later: Int) {
  require 0 <= earlier < later <= call.size + max_notes
  claim start_of(earlier) + note_length <= start_of(later)
  decreases later

  prove start_of(later - 1) + note_length <= start_of(later)

  if earlier < later - 1 { in_order(earlier, later - 1) }
}

proof fn sounds_are_apart(notes: [Note], number: Int) {
  require 0 <= number < call.size + notes.size, notes.size <= max_notes
  claim first_sounds(notes, number).size <= start_of(number)
  claim first_sounds(notes, number + 1).size == start_of(number) + note_length
  decreases number

  if number > 0 {
    sounds_are_apart(notes, number - 1)
    in_order(number - 1, number)
  }
}

pub proof fn writing_a_sound(samples: [i16], notes: [Note], number: Int) {
  require 0 <= number < call.size + notes.size, 0 < notes.size <= max_notes
  require has_sounds(samples, notes, number), samples.size == length(notes.size)

  spec start = start_of(number)
  claim 0 <= start and start + note_length <= samples.size
  claim has_sounds(
    samples[..start] + sound_of(notes, number) + samples[start + note_length..],
    notes,
    number + 1,
  )

  sounds_are_apart(notes, number)
  if number < call.size + notes.size - 1 { in_order(number, call.size + notes.size - 1) }
  end = first_sounds(notes, number).size
  prove samples[end..start] == range_list(end, start).map(_ => i16(0))
  prove samples[..start] == samples[..end] + samples[end..start]
}

pub proof fn same_sounds() {
  claim plain_song.rising_chirp == rising_chirp and plain_song.falling_chirp == falling_chirp
  claim plain_song.note_sounds == note_sounds
}
