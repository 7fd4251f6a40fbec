import random
import ./demo/walk { Walk }
import ./testing/sounds { silence }

fn short_song() -> List<i16> { song.render([3, 14, 15, 9]) }

test "a song is found to within two samples, wherever it starts" {
  start = each(0, 1, 2, 3, 61, 20_000)
  [found] = find_songs(silence(start) + short_song()) else panic("there's one song")
  expect (found - start).abs() <= 2
}

test "a song is found at a walk, to within a few ticks" {
  speed = F64(each(-15..=15)) / 10.0
  [found] =
    find_songs(Walk { speed }.hear(silence(300) + short_song())) else panic("there's one song")
  expect (found - 300).abs() <= 4 * tick
}

test "a song is found though the recording missed half of its call" {
  expect find_songs(short_song()[10_000..]) == [-10_000]
}

test "a song and its echo are found once" {
  direct = short_song() + silence(3000)
  echo = silence(3000) + short_song()
  expect find_songs(List.filled_by(direct.size, at => direct[at] / 2 + echo[at] / 4)).size == 1
}

test "a call gives way to a clearer one that's about as loud, and not to a faint one" {
  (divisor, start) = each((1, 5000), (2, 0), (20, 0))
  walked = Walk { speed: 0.75 }.hear(short_song())
  [found] = find_songs(sounds.beside_wall(walked, short_song(), 5000, divisor))
    else panic("the calls are taken for one")
  expect (found - start).abs() <= 4 * tick
}

test "a song is found under hiss that's louder than it" {
  var rng = random.new(1)
  quiet = silence(8000) + short_song()
  [found] = find_songs(quiet.map(level => level / 30 + i16(rng.between(-3000, 3000))))
    else panic("there's one song")
  expect (found - 8000).abs() <= 4
}

test "one chirp, however loud, isn't a call" {
  expect find_songs(short_song()[..song.note_length]).is_empty()
}

test "silence has no song" { expect find_songs(silence(each(0, 1, 5000))).is_empty() }

test "the finder finds what the plain finder does" (seed: u32) {
  set_time_limit(120s)
  var rng = random.new(seed)
  samples = sounds.scene(rng.between(0, 50_000), edit rng)
  expect find_songs(samples) == plain_finder.find_songs(samples)
}

test "a song is found once where two stretches meet" {
  start = shortest_stretch * block_length + each(-4, 0)
  expect find_songs(silence(start) + short_song()) == [start]
}

test "the stretches cover a recording with no gap" (size: u32) {
  var covered = -song.call_length / block_length
  for (first, end) in stretches(size) {
    expect first == covered and end > first
    covered = end
  }

  expect covered * block_length >= size
}

test "however wide the candidates' bounds are, the same songs are chosen" (seed: u32) {
  set_time_limit(120s)
  var rng = random.new(seed)
  samples = sounds.scene(rng.between(0, 40_000), edit rng)
  expect chosen_in_doubt(samples, edit rng) == plain_finder.find_songs(samples)
}

test "among echoes, the finder agrees with the plain one, however wide the bounds" (seed: u32) {
  set_time_limit(120s)
  var rng = random.new(seed)
  samples = sounds.echoed_call(edit rng)
  starts = plain_finder.find_songs(samples)
  expect find_songs(samples) == starts and chosen_in_doubt(samples, edit rng) == starts
}

fn chosen_in_doubt(samples: [i16], edit rng: random.Rng) -> List<Position> {
  var candidates = List<Candidate>()
  doubt = F32([0.1, 3.0, 30.0][rng.below(3)])
  for at, total in plain_finder.evidence_in(samples) {
    (below, above) = rng.float32_pair()
    (least, most) = (total - doubt * below - 0.001, total + doubt * above + 0.001)
    if most >= enough {
      candidates.push(Candidate { tick: at - song.call_length / tick, least, most })
    }
  }

  choose_starts(samples, edit candidates)
}

fn chosen_ticks(exact: [(Int, F32)]) -> List<Int> {
  var candidates = exact.map(((at, total)) => Candidate { tick: at, least: total, most: total })
  choose_starts([], edit candidates).map(start => start / tick)
}

test "a call gives way to a better one within a second, and not to an equal or a later one" {
  expect chosen_ticks([(0, 50.0), (echo_ticks - 1, 51.0)]) == [echo_ticks - 1]
  expect chosen_ticks([(0, 50.0), (echo_ticks - 1, 50.0)]) == [0]
  expect chosen_ticks([(0, 50.0), (echo_ticks, 51.0)]) == [0, echo_ticks]
  expect chosen_ticks([(0, 50.0), (3000, 51.0), (6000, 52.0), (9000, 40.0)]) == [6000]
  expect chosen_ticks([(0, 50.0), (3000, 49.0), (6000, 38.0)]) == [0, 6000]
}

test "a buzz that ties at every block is searched as the plain finder does" {
  // A chirp starts at every block.
  var buzz = silence(40_000)
  chirp = copy short_song()[..song.note_length]
  for start in 0..buzz.size by block_length { sounds.mix_in(edit buzz, chirp, start, 8) }

  expect evidence.measure(buzz, 100, 200).size >= 100
  expect find_songs(buzz) == plain_finder.find_songs(buzz)
}

test "a call that's best in its own stretch is read, and dropped for a better one in the next" {
  edge = shortest_stretch * block_length
  var rng = random.new(1), samples = sounds.hiss(edge + 25_000, 3000, edit rng)
  sounds.mix_in(edit samples, short_song(), edge - 3000, 12)
  expect find_songs(samples) == [edge - 3000]
  sounds.mix_in(edit samples, short_song(), edge + 3000, 3)
  expect read_songs(samples, start => "{start}") == [(edge + 3000, "{edge + 3000}")]
}

test "a call that's chosen only once the stretches are joined is read too" {
  // The second call hides the third from its own stretch, but is itself taken for the first's echo.
  edge = shortest_stretch * block_length
  var rng = random.new(1), samples = sounds.hiss(edge + 35_000, 3000, edit rng)
  starts = [edge - 9000, edge + 1000, edge + 12_000]
  for at, divisor in [3, 6, 12] {
    sounds.mix_in(edit samples, short_song(), starts[at], divisor)
  }

  found = read_songs(samples, start => start + 1)
  expect found == [(starts[0], starts[0] + 1), (starts[2], starts[2] + 1)]
}
