// Times a day of treasure hunts, as an ordinary caller would make it: one call after another. Only
// the package's calls are timed. Two builds that give the same answers print the same checksums.

import birdsong { Heard, sample_rate }
import crc
import random
import ./recording { invent_clue, record }

const clue_count = 1000
const hour_count = 3

fn main() {
  var rng = random.new(1), singing = Tally {}, short = Tally {}, long = Tally {}
  for index in 0..clue_count {
    clue = invent_clue(index, edit rng)
    started = Clock.monotonic()
    song = birdsong.sing(clue)
    singing.time += Clock.monotonic() - started
    singing.add_song(song)

    size = song.size + rng.between(sample_rate, 2 * sample_rate)
    short.listen(record(song, size, edit rng))
  }

  for _ in 0..hour_count { long.listen(recording.hour(edit rng)) }

  singing.print("sing {clue_count} clues")
  short.print("listen to each")
  long.print("listen to {hour_count} hours")
  Console.print("the whole day: {(singing.time + short.time + long.time).ms()} ms")
}

type Tally { time: Duration = 0s, songs: Int = 0, lost: Int = 0, checksum: u32 = 0 }

fn Tally.add_song(edit self, song: [i16]) {
  var bytes = List<u8>()
  bytes.put_le16s(song, level => u16.wrap(level))
  @songs += 1
  @checksum = crc.crc32c(@checksum, bytes)
}

fn Tally.listen(edit self, samples: [i16]) {
  started = Clock.monotonic()
  heard: List<Heard> = birdsong.listen(samples)
  @time += Clock.monotonic() - started
  @songs += heard.size
  @lost += heard.count(song => song is :lost)
  @checksum = crc.crc32c(@checksum, "{heard}")
}

fn Tally.print(self, job: Str) {
  Console.print("{job}: {@time.ms()} ms, {@songs} songs, {@lost} lost, checksum {@checksum.hex(8)}")
}
