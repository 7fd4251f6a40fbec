import random
import ./recordings

fn short_song() -> List<i16> { song.render([3, 14, 15, 9]) }

fn silence(size: Size) -> List<i16> { List.filled(size, i16(0)) }

test "a song is found to within two samples, wherever it starts" {
  start = each(0, 1, 2, 3, 61, 20_000)
  [found] = find_songs(silence(start) + short_song()) else panic("there's one song")
  expect (found - start).abs() <= 2
}

test "a song is found though the recording missed half of its call" {
  expect find_songs(short_song()[10_000..]) == [-10_000]
}

test "a song and its echo are found once" {
  direct = short_song() + silence(3000)
  echo = silence(3000) + short_song()
  expect find_songs(List.filled_by(direct.size, at => direct[at] / 2 + echo[at] / 4)).size == 1
}

test "a song is found under hiss that's louder than it" {
  var rng = random.new(1)
  quiet = silence(8000) + short_song()
  [found] = find_songs(quiet.map(level => level / 30 + i16(rng.between(-3000, 3000))))
    else panic("there's one song")
  expect (found - 8000).abs() <= 4
}

test "one chirp, however loud, isn't a call" {
  expect find_songs(short_song()[..song.note_length]).is_empty()
}

test "silence has no song" { expect find_songs(silence(each(0, 1, 5000))).is_empty() }

test "it finds what the plain finder does" (seed: u32) {
  set_time_limit(120s)
  var rng = random.new(seed)
  samples = recordings.scene(rng.between(0, 50_000), edit rng)
  expect find_songs(samples) == plain_finder.find_songs(samples)
}

test "a song is found once where two stretches meet" {
  start = shortest_stretch * block_length + each(-4, 0)
  expect find_songs(silence(start) + short_song()) == [start]
}

test "the stretches cover a recording with no gap" (size: u32) {
  var covered = -song.call_length / block_length
  for (first, end) in stretches(size) {
    expect first == covered and end > first
    covered = end
  }

  expect covered * block_length >= size
}
