import random
import ./testing/clues { sentence }
import ./testing/sounds { silence }

test "a sentence takes about twelve seconds to sing" {
  expect sing(sentence).size / sample_rate == 12
}

test "a clue that doesn't fit is refused, and its size is counted in bytes" {
  expect sing("a".repeat(256)) fails ClueTooLong { size: 256 }
  expect sing("é".repeat(128)) fails ClueTooLong { size: 256 }
}

test "without noise, a clue comes back exactly" (text: Text, delay: u8) {
  clue = text.first_bytes(max_clue_size)
  expect listen(silence(delay) + sing(clue)) == [:clue(clue)]
}

test "odd clues come back exactly" {
  clue = each("", " ", "\0\0\0\0", "a\r\nb ", "宝は木の下 🐦", "~".repeat(max_clue_size))
  expect listen(sing(clue)) == [:clue(clue)]
}

test "songs that follow each other with no pause are heard in order" {
  expect listen(sing("one") + sing("two") + sing("")) == [:clue("one"), :clue("two"), :clue("")]
}

test "a faint, a clipped or an upside-down song is heard" {
  gain = each(0.001, 20.0, -1.0)
  samples = sing("Dig").map(level => i16((F64(level) * gain).to_int_clamped(-32_768, 32_767)))
  expect listen(samples) == [:clue("Dig")]
}

test "a song that's cut short is lost, and doesn't spoil the next" {
  whole = sing(sentence)
  cut = whole[..each(song.call_length, whole.size / 3)] + silence(song.call_length)
  expect listen(cut) == [:lost]
  expect listen(cut + sing("Dig")) == [:lost, :clue("Dig")]
}

test "a bird that starts again during its call's last chirp is heard" {
  cut = each(16_320, 16_650)
  expect listen(sing("one")[..cut] + sing("two")) == [:lost, :clue("two")]
}

test "a song that switches to another clue halfway is lost" {
  // Every note is clear, so only the checksum can tell.
  first = sing("Go to the north gate and turn left")
  second = sing("Hop past the sandpit, then look up")
  expect listen(first[..first.size * 3 / 5] + second[first.size * 3 / 5..]) == [:lost]
}

test "however much of a song is drowned, it's heard right or lost" (
  seed: u32,
  from: u16,
  size: u16,
) {
  var rng = random.new(seed), samples = sing("Dig by the oak")
  start = song.call_length + from
  for at in start..min(start + size, samples.size) { samples[at] = i16.wrap(rng.next()) }

  heard = listen(samples)
  expect heard == [:clue("Dig by the oak")] or heard == [:lost]
}

test "sound with no song in it gives nothing" (samples: List<i16>) {
  expect listen(samples).is_empty()
}

test "the harshest sounds give nothing" {
  period = each(1, 2, 3, 400, 100_000)
  square =
    List.filled_by(40_000, at => if at / period % 2 == 0 { i16(-32_768) } else { i16(32_767) })
  expect listen(square).is_empty()
}

test "a steady buzz of 250 Hz gives nothing" {
  var rng = random.new(52)
  expect listen(sounds.hiss(64, 4000, edit rng).repeat(750)).is_empty()
}

test "no sound that repeats itself is a song, and a song beside it is heard just once" (seed: u32) {
  set_time_limit(120s)
  var rng = random.new(seed)

  // Half of the periods are in step with the call's chirps, as the sounds most like a call are.
  period = if rng.below(2) == 0 { 32 * rng.between(1, 6) } else { rng.between(1, 1000) }
  buzz = sounds.hiss(period, 4000, edit rng).repeat(rng.between(1000, 50_000) / period)
  var samples = sounds.hiss(70_000, 300 * rng.below(2), edit rng)
  sounds.mix_in(edit samples, buzz, rng.between(-1000, 20_000), 1)
  expect listen(samples).is_empty()

  expect listen(samples + sing("")) == [:clue("")]
}

// The song as it's recorded by a bird whose clock runs this many parts in a million fast.
fn drifted(samples: [i16], parts_per_million: Int) -> List<i16> {
  rate = 1_000_000 + parts_per_million
  List.filled_by(samples.size * rate / 1_000_000, at => samples[at * 1_000_000 / rate])
}

test "the longest clue is heard though the two birds' clocks differ by 0.1%" {
  clue = clues.longest
  expect listen(drifted(sing(clue), each(-1000, 1000))) == [:clue(clue)]
}

test "notes that happen to sound like a call aren't reported as a lost song" {
  clue = clues.call_like_late
  samples = sing(clue)
  expect finder.find_songs(samples).size > 1
  expect listen(samples) == [:clue(clue)]
}

test "a lost song is reported even straight after a good one" {
  expect listen(sing("one") + sing("two")[..song.call_length]) == [:clue("one"), :lost]
}

test "a lost song is reported after one that was cut short and still gave its clue" {
  whole = sing(sentence)
  cut = whole[..whole.size * 3 / 4] + silence(8000)
  expect listen(cut + sing("Dig")[..30_000]) == [:clue(sentence), :lost]
}

test "a far bird's song is reported as lost when a near one drowns it" {
  var samples = sing("Dig by the oak")
  sounds.mix_in(edit samples, sing("Hop"), 30_000, 10)
  expect listen(samples) == [:clue("Dig by the oak"), :lost]
}

test "each of two songs is reported, however they overlap and wherever they stop" (seed: u32) {
  set_time_limit(120s)
  var rng = random.new(seed), samples = sounds.hiss(120_000, 30 * rng.below(2), edit rng)
  first_start = rng.below(1000)
  second_start = first_start + rng.between(song.call_length + 100, 70_000)
  clues = ["{rng.below(1000)}", "go"]
  for at, start in [first_start, second_start] {
    sung = sing(clues[at])
    sung_size = rng.between(song.call_length, 2 * sung.size)
    sounds.mix_in(edit samples, sung.first_items(sung_size), start, rng.between(2, 4))
  }

  heard = listen(samples)
  expect heard.size == 2
  for at, entry in heard { expect entry == :lost or entry == :clue(clues[at]) }
}

test "a song that starts before another has ended is heard too" {
  first = sing("one")
  expect listen(first[..first.size - 6000] + sing("two")) == [:clue("one"), :clue("two")]
}

test "a song is heard over its echo from a wall" {
  delay = each(40, 512, 800, 4000)
  direct = sing("Dig by the oak") + silence(delay)
  echo = silence(delay) + direct
  both = List.filled_by(direct.size, at => direct[at] / 2 + echo[at] / 4)
  expect listen(both) == [:clue("Dig by the oak")]
}

test "between two hard walls, a song gives its clue, and is lost if its checksum is wrong" {
  (copies, gap) = each((6, 640), (8, 320))
  (good, spoiled) = (sing("Dig by the oak"), sounds.spoiled("Dig by the oak"))
  expect listen(sounds.echoing(good, copies, gap)) == [:clue("Dig by the oak")]
  expect listen(sounds.echoing(spoiled, copies, gap)) == [:lost]
}

test "between two hard walls, half of a song is lost" {
  whole = sing("Dig by the oak")
  expect listen(sounds.echoing(whole[..whole.size / 2], 6, 640)) == [:lost]
}

// Makes a song faint, and adds echoes, a buzz and some hiss, or only some of those. The gaps are
// often in step with the call's chirps, where they're most like a call.
fn among_echoes_and_buzz(sung: [i16], seed: u32) -> List<i16> {
  var rng = random.new(seed)
  (copies, gap) = (rng.between(1, 10), [1, 32, 64][rng.below(3)] * rng.between(1, 25))
  var samples = sounds.hiss(sung.size + 2000 + copies * gap, 300 * rng.below(2), edit rng)
  echoes = sounds.echoing(sung, copies, gap)
  sounds.mix_in(edit samples, echoes, rng.below(2000), rng.between(1, 4))
  sounds.mix_in(edit samples, sounds.any_buzz(samples.size, edit rng), 0, 1)
  samples
}

test "wherever a song gives its clue, it's lost if its checksum is wrong" (
  seed: u32,
  flipped: u32,
) {
  set_time_limit(120s)
  clue = "Hop".first_bytes(seed % 4)
  heard = listen(among_echoes_and_buzz(sounds.spoiled(clue, max(flipped, 1)), seed))
  expect heard.all(entry => entry is :lost)
  expect not heard.is_empty()
    or not listen(among_echoes_and_buzz(sing(clue), seed)).has(:clue(clue))
}

test "songs on the edge of being lost are heard as the plain code hears them" (seed: u32) {
  set_time_limit(120s)
  var rng = random.new(seed), samples = sounds.hiss(90_000, 10_000, edit rng)
  for clue in ["a", "Dig"] {
    start = rng.between(-10_000, 40_000)
    sounds.mix_in(edit samples, sing(clue), start, rng.between(6, 20))
  }

  expect listen(samples) == plain_birdsong.listen(samples)
}
