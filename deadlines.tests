// Checks how soon a listener reports. field/live.stet tries the deadlines at every size.

import ./birdsong { Heard, Listener, listen, sample_rate, sing }
import ./demo/walk { Walk }
import ./testing/clues { sentence }
import ./testing/listening { Run, agrees_with_whole, listen_live }
import ./testing/sounds { silence, then_silence, with_gap }

test "a long clue comes once, by three quarters of its song, however the sound is cut" {
  set_time_limit(120s)
  samples = silence(sample_rate) + sing(sentence) + silence(sample_rate)
  [only] = listen_live(samples).reports else panic("there's one song")
  expect only.is_by(:clue(sentence), 16_000, 167_632)

  var listener = Listener.new(), run = Run {}
  for piece in samples.chunks(each(1, 7001, samples.size)) {
    run.feed(edit listener, piece)
    expect listener.hear([]).is_empty()
  }

  expect run.by_start() == [only.report] and listener.finish().is_empty()
}

test "the shortest and the longest of the long clues come by three quarters of their songs" {
  set_time_limit(120s)
  (clue, deadline) = each(("Look under the slide", 95_328), ("x".repeat(255), 696_816))
  [only] = listen_live(sing(clue) + silence(sample_rate)).reports else panic("there's one song")
  expect only.is_by(:clue(clue), 0, deadline)
}

test "a long clue comes early at a walk" {
  set_time_limit(120s)
  (clue, speed, deadline) = each((sentence, 1.5, 151_000), ("x".repeat(255), -1.5, 700_000))
  heard = Walk { speed }.hear(sing(clue))
  [only] = listen_live(heard + silence(sample_rate)).reports else panic("there's one song")
  expect only.report.heard == :clue(clue)
  expect not only.needed_finish and only.at <= deadline
}

test "songs with no pause between them each meet their own deadline" {
  set_time_limit(120s)
  longer = "Dig ten steps from the mossy oak tree for the map."
  samples = sing(sentence) + sing(longer) + sing("one") + silence(sample_rate)
  [first, second, third] = listen_live(samples).reports else panic("there are three songs")
  expect first.is_by(:clue(sentence), 0, 151_632)
  expect second.is_by(:clue(longer), 202_176, 374_592)
  expect third.is_by(:clue("one"), 432_064, 508_128)
}

test "a long clue with a wrong checksum isn't given early" {
  samples = sounds.spoiled(sentence) + silence(sample_rate)
  [only] = listen_live(samples).reports else panic("there's one song")
  expect only.is_by(:lost, 0, 210_176)
}

test "a long clue whose early try fails still comes at the end" {
  set_time_limit(120s)
  samples = with_gap(sing(sentence), 60_000, 100_000) + silence(sample_rate)
  [only] = listen_live(samples).reports else panic("there's one song")
  expect only.is_by(:clue(sentence), 0, 210_176) and not only.is_by(:clue(sentence), 0, 151_632)
  expect agrees_with_whole(samples)
}

test "a song with a wrong checksum is lost as soon as it ends" {
  spoiled = sounds.spoiled("Dig by the oak")
  samples = sing("one")
    + silence(2 * sample_rate)
    + spoiled
    + silence(2 * sample_rate)
    + sing("two")
    + silence(sample_rate)
  [first, second, third] = listen_live(samples).reports else panic("there are three songs")
  expect first.is_by(:clue("one"), 0, 76_064)
  expect second.is_by(:lost, 100_064, 212_384)
  expect third.is_by(:clue("two"), 236_384, 312_448)
}

test "a clue doesn't wait for a song that broke off, but one piece's reports are in order" {
  set_time_limit(120s)
  samples = then_silence(sing("x".repeat(255))[..80_000] + sing("two"))
  [first, second] = listen_live(samples).reports else panic("there are two songs")
  expect first.is_by(:clue("two"), 80_000, 156_064)
  expect second.is_by(:lost, 0, 1_040_000)
  expect listen_live(samples, samples.size).reports.map(timed => timed.report)
    == [second.report, first.report]
}

test "a faint, standing echo doesn't cost a walking child the clue, or mend a wrong checksum" {
  set_time_limit(120s)
  (sung, heard, deadline) = each(
    (sing(sentence), Heard.clue(sentence), 210_516),
    (sounds.spoiled(sentence), Heard.lost, 1_040_000),
  )

  samples = then_silence(sounds.beside_wall(Walk { speed: 1.5 }.hear(sung), sung, 340, 10))
  [only] = listen_live(samples).reports else panic("there's one song")
  expect only.is_by(heard, 0, deadline) and listen(samples) == [heard]
}
