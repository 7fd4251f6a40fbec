test "no two sounds of the longest song overlap" {
  count = tune.header_size + tune.body_size(255)
  starts = call.map(chirp => chirp.start) + List.filled_by(count, index => place(index).start)
  for at in 1..starts.size { expect starts[at] - starts[at - 1] >= note_length }
  expect starts[starts.size - 1] + note_length <= length(count)
}

test "every note stays between 1.5 and 6 kHz, above the wind and within a small speaker's range" {
  voice = each(Voice.all)
  for sample in 1..note_length {
    lowest = (voice.phase(sample) - voice.phase(sample - 1)) * F64(sample_rate)
    expect lowest > 1500.0 and lowest + F64(15 * pitch_step) < 6000.0
  }
}

test "a note sounds at its pitch" {
  // A trill wavers evenly about its frequency, and 32 ms of a tone has 0.064 crossings per hertz.
  note = each(0, 15)
  samples = render(List<Note>.filled(7, note))
  trill = samples[place(6).start..][..note_length]
  crossings = List.filled_by(note_length - 1, at => (trill[at] < 0) != (trill[at + 1] < 0))
  expect (crossings.count(is_crossing => is_crossing) - (3400 + 125 * note) * 64 / 1000).abs() <= 1
}

test "a note starts and ends without a click" {
  samples = render([each(0..16)])
  start = place(0).start
  expect samples[start].abs() < 100 and samples[start + note_length - 1].abs() < 100
}

test "every pitch in every voice has the samples that its sine gives" {
  notes = List<Note>.filled(verse.places.size + 1, each(0..pitch_count))
  expect render(notes) == plain_song.render(notes)
}

test "a note has ended with its last sample" {
  for index in 0..max_notes {
    end = place(index).start + note_length
    expect notes_ended_by(end - 1) == index and notes_ended_by(end) == index + 1
  }
}
