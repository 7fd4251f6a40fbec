import random
import ./birdsong
import ./finder
import ./plain_birdsong
import ./recordings

// A search for the worst case found this.
const call_like_clue = "zucdaimnplorgtdbkamrnyndghbyoozutopvssqkvy"

fn call_like_place() -> Position {
  [0, place] = finder.find_songs(birdsong.sing(call_like_clue) catch _ { panic("it fits") })
    else panic("the tune is like a call in one place")
  place
}

test "a tune that's like a call isn't a lost song, wherever it starts and whatever joins it" {
  (start, hiss, echo_divisor) = each((1, 0, 1000), (34, 0, 3), (20_003, 2000, 1000))
  sung = birdsong.sing(call_like_clue)
  var rng = random.new(1), samples = recordings.hiss(start + sung.size, hiss, edit rng)
  recordings.mix_in(edit samples, sung, start, 2)
  recordings.mix_in(edit samples, sung, start + 300, 2 * echo_divisor)
  expect finder.find_songs(samples).size == 2
  expect birdsong.listen(samples) == [:clue(call_like_clue)]
  expect plain_birdsong.listen(samples) == [:clue(call_like_clue)]
}

test "a real call is reported even at the very place where a tune is like one" {
  var samples = birdsong.sing(call_like_clue).map(level => level / 2)
  recordings.mix_in(edit samples, song.render([0]), call_like_place(), 4)
  expect birdsong.listen(samples) == [:clue(call_like_clue), :lost]
  expect plain_birdsong.listen(samples) == [:clue(call_like_clue), :lost]
}

test "a tune explains a call only near the place where it's like one" {
  (sung, place) = (birdsong.sing(call_like_clue), call_like_place())
  for sign in [-1, 1] {
    expect is_in_tune(sung, place, call_like_clue, sign * (song.call_length - 1000))
    expect not is_in_tune(sung, place, call_like_clue, sign * (song.call_length + 1000))
  }
}
