// Checks a listener's starts, its `finish` and what it keeps. Its other tests are in
// deadlines.tests, agreement.tests and turns.tests, and field/live.stet has those that take hours
// of sound.

import ./demo/walk { Walk }
import ./testing/clues { sentence }
import ./testing/listening { Run, listen_live, usual_piece }
import ./testing/sounds { silence, then_silence, with_gap }

test "ending the sound gives what's left, and starts the count again" {
  var listener = Listener.new()
  expect listener.hear(sing(sentence)[..96_000]).is_empty()
  expect listener.finish() == [Report { start: 0, heard: :lost }]
  expect listener.hear(sing(sentence)[8000..]) + listener.finish()
    == [Report { start: -8000, heard: :clue(sentence) }]
  expect listener.finish().is_empty()
}

test "a start is right to within 16 samples, with clocks 0.1% apart" {
  set_time_limit(120s)
  heard = Walk { speed: each(-0.343, 0.343) }.hear(sing(sentence))
  [only] = listen_live(then_silence(silence(16_001) + heard)).reports else panic("there's one song")
  expect only.report.heard == :clue(sentence) and 15_985 <= only.report.start <= 16_017
}

// field/live.stet gives the same sound to `listen`.
test "a listener keeps no clue ten seconds after its song, however many it hears" {
  set_time_limit(120s)
  round = sing("one") + silence(10 * sample_rate)
  samples = then_silence(round.repeat(100))
  var listener = Listener.new(), run = Run {}
  for piece in samples.chunks(usual_piece) {
    run.feed(edit listener, piece)
    if run.given % round.size < usual_piece {
      expect listener.turns.open.is_empty() and listener.turns.recent.is_empty()
    }
  }

  run.finish(edit listener)
  expect run.by_start()
    == List.filled_by(100, n => Report { start: n * 228_064, heard: :clue("one") })
}

test "leaving out two pieces loses the clue, and silence in their place doesn't" {
  set_time_limit(120s)
  whole = sing(sentence)
  (sound, heard) = each(
    (whole[..64_000] + whole[64_320..], Heard.lost),
    (with_gap(whole, 64_000, 64_320), Heard.clue(sentence)),
  )

  samples = then_silence(sound)
  expect listen_live(samples).by_start() == [Report { start: 0, heard }]
  expect listen(samples) == [heard]
}
