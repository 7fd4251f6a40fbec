import ./birdsong { listen, max_clue_size, sing }
import ./finder
import ./plain_birdsong
import ./testing/clues { sentence }
import ./testing/sounds
import ./tune

test "where each ear reads a clue of its own, the shorter wins, or else the standing ear's" {
  (standing, walking, winner) =
    each(("Dig here", "Hop", "Hop"), ("Hop", "Dig here", "Hop"), ("Dig", "Hop", "Dig"))
  samples = sounds.duet(sing(standing), sing(walking))
  [start] = finder.find_songs(samples) else panic("the calls are taken for one")
  expect rate_song(samples, start, :standing).clue() == standing
  expect rate_song(samples, start, :walking).clue() == walking
  expect listen(samples) == [:clue(winner)]
  expect plain_birdsong.listen(samples) == [:clue(winner)]
}

// An ear's ratings of a clue's tune, in which only the sung pitches have any.
fn clear_notes(clue: Str) -> Notes {
  all = tune.compose(clue).map(note => {
    var ratings = tune.no_ratings
    ratings[note] = 100
    ratings
  })

  Notes { header: copy all[..tune.header_size], body: copy all[tune.header_size..] }
}

test "an early clue doesn't wait for an ear that has misread the size" {
  (short, long) = (clear_notes("Hop over the puddle"), clear_notes("Look under the slide"))
  unheard = Notes { ..short, header: List.filled(tune.header_size, tune.no_ratings) }
  expect judge(short, long) == :clue("Hop over the puddle")
  expect judge(unheard, long) == :clue("Look under the slide")

  // Nor does a short clue wait for an early one that's due after it.
  expect judge(unheard, clear_notes(sentence)) == :clue("Hop over the puddle")
}

test "between clues of one size, an early one wins, and then the standing ear's" {
  var standing = clear_notes("Hop over the sandpit")
  walking = clear_notes("Look under the slide")
  expect judge(standing, walking) == :clue("Hop over the sandpit")

  standing.body[..25].fill(tune.no_ratings)
  expect standing.clue() == "Hop over the sandpit"
  expect judge(standing, walking) == :clue("Look under the slide")
}

test "15 notes are enough to hear that a tune follows a call" {
  sung = sing("?".repeat(each(0, 1, 14, 69, max_clue_size)))
  expect read_song(sung[..song.place(15).start], 0) == :damaged
  expect read_song(sung[..song.call_length], 0) == :no_tune
}
