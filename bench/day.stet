// Times a day of treasure hunts, as an ordinary caller would make it: one call after another. Only
// the package's calls are timed. Two builds that give the same answers print the same checksums.

import birdsong { Heard, sample_rate }
import crc
import random { Rng }
import ../demo/playground

const clue_count = 1000
const hour_count = 3
const minute = 60 * sample_rate

fn main() {
  var rng = random.new(1), singing = Tally {}, short = Tally {}, long = Tally {}
  for index in 0..clue_count {
    clue = invent_clue(index, edit rng)
    started = Clock.monotonic()
    song = birdsong.sing(clue)
    singing.time += Clock.monotonic() - started
    singing.add_song(song)

    size = song.size + rng.between(sample_rate, 2 * sample_rate)
    short.listen(record(song, size, edit rng))
  }

  for _ in 0..hour_count {
    var hour = List<i16>()
    hour.reserve_exact(60 * minute)
    for index in 0..60 {
      hour.append(record(birdsong.sing(invent_clue(index, edit rng)), minute, edit rng))
    }

    long.listen(hour)
  }

  singing.print("sing {clue_count} clues")
  short.print("listen to each")
  long.print("listen to {hour_count} hours")
  Console.print("the whole day: {(singing.time + short.time + long.time).ms()} ms")
}

type Tally { time: Duration = 0s, songs: Int = 0, lost: Int = 0, checksum: u32 = 0 }

fn Tally.add_song(edit self, song: [i16]) {
  var bytes = List<u8>()
  bytes.put_le16s(song, level => u16.wrap(level))
  @songs += 1
  @checksum = crc.crc32c(@checksum, bytes)
}

fn Tally.listen(edit self, recording: [i16]) {
  started = Clock.monotonic()
  heard: List<Heard> = birdsong.listen(recording)
  @time += Clock.monotonic() - started
  @songs += heard.size
  @lost += heard.count(song => song is :lost)
  @checksum = crc.crc32c(@checksum, "{heard}")
}

fn Tally.print(self, job: Str) {
  Console.print("{job}: {@time.ms()} ms, {@songs} songs, {@lost} lost, checksum {@checksum.hex(8)}")
}

// A sentence of 30 to 90 bytes, which its number sets apart from the others.
fn invent_clue(number: Int, edit rng: Rng) -> Text {
  words = ["look", "under", "behind", "the", "red", "mossy", "slide", "bench", "oak", "and", "dig"]
  size = rng.between(30, 90)
  var clue = "Clue {number}:"
  while clue.size < size { clue.add(" {words[rng.below(words.size)]}") }
  "{clue.first_bytes(size - 1)}."
}

// Puts a song anywhere in `size` samples of noise that's 0 to 21 dB louder than it.
fn record(song: [i16], size: Size, edit rng: Rng) -> List<i16> {
  noise_gain = F32(10).pow(F32(21.0 * rng.float()) / 20.0)
  var sound = playground.noise(size, edit rng).map(level => noise_gain * level)
  start = rng.below(size - song.size)
  for at, level in playground.normalized(song.map(level => F32(level))) {
    sound[start + at] += level
  }

  gain = 4000.0 / F32(1).hypot(noise_gain)
  sound.map(level => i16((gain * level).to_int_clamped(-32_768, 32_767)))
}
