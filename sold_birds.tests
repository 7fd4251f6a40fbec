// Pins the song, from the frame's bytes to the last sample. Birds that are already sold have to
// understand new ones, so if one of these fails, mend the code and leave the numbers alone.

import codec
import crc
import ./birdsong
import ./frame
import ./song { Voice, note_length }
import ./tune { Note, pitch_count }

fn longest_clue() -> Text { "Under the slide. ".repeat(15) }

fn fingerprint(samples: [i16]) -> Text {
  var bytes = List<u8>()
  bytes.put_le16s(samples, level => u16.wrap(level))
  crc.crc32c(0, bytes).hex(8)
}

test "a frame has the bytes that sold birds expect" {
  expect codec.hex(frame.pack("")) == "b12d5096"
  expect codec.hex(frame.pack("Dig")) == "446967f78a071e"
}

test "a tune has the notes that sold birds expect" {
  expect tune.compose("Dig").map(note => note.hex(1)).join("")
    == "7e4fe957e4fe846f5ecb75d7cad123483f7c11c0cd7f409ccb344578929"
}

test "a tune of any size has the notes that sold birds expect, in its own shuffle" {
  var notes = List<u8>()
  for size in 0..=255 {
    notes.append(tune.compose(longest_clue().first_bytes(size)).map(note => u8(note)))
  }

  expect crc.crc32c(0, notes).hex(8) == "1367e4e1"
}

test "the call has the samples that sold birds expect" {
  expect birdsong.sample_rate == 16_000
  expect fingerprint(song.render([0])[..song.call_length]) == "085fce2b"
}

// The fingerprint of all of a voice's pitches. `index` is a place in a tune that has that voice.
fn voice_fingerprint(index: Size) -> (Voice, Text) {
  song.Place { voice, start } = song.place(index)
  sounds = List.filled_by(pitch_count, note => {
    copy song.render(List<Note>.filled(index + 1, note))[start..][..note_length]
  })

  (voice, fingerprint(sounds.flatten()))
}

test voice_fingerprint {
  0  => (:fall, "3de93699")
  6  => (:trill, "664df7e6")
  20 => (:arch, "ae0bbccd")
  24 => (:rise, "e9bb79fe")
}

fn song_fingerprint(clue: Str) -> (Size, Text) {
  samples = birdsong.sing(clue)
  (samples.size, fingerprint(samples))
}

test song_fingerprint {
  ""              => (55_872, "89df4884")
  "Dig"           => (68_064, "aa8189a4")
  "宝は木の下 🐦" => (127_104, "377cc02a")
  longest_clue()  => (929_088, "85f7a969")
}
