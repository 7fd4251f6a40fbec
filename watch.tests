import random
import ./finder
import ./testing/sounds { silence }

// Each call, with how many samples had been given when it was found.
fn watch_in_pieces(samples: [i16], piece_size: Size) -> List<(Call, Time)> {
  var watch = Watch.new(), sound = Tape.new(), found = List<(Call, Time)>()
  for piece in samples.chunks(piece_size) {
    sound.record(piece)
    found.extend(watch.catch_up(sound).map(call => (call, sound.now())))
  }

  sound.stop()
  found + watch.catch_up(sound).map(call => (call, sound.now()))
}

test "a watch finds the calls that the finder does, with their evidence to the last bit" (
  seed: u32,
) {
  set_time_limit(120s)
  var rng = random.new(seed)
  samples = sounds.scene(rng.between(0, 50_000), edit rng)
  calls = watch_in_pieces(samples, rng.between(100, tape.longest_piece)).map(found => found.0)
  expect calls.map(call => call.start) == finder.find_songs(samples)
  for call in calls {
    expect call.evidence == lookalike.evidence_at(samples, call.start)
  }
}

test "a watch tells a call from its echoes as the finder does" (seed: u32) {
  set_time_limit(120s)
  var rng = random.new(seed)
  samples = sounds.echoed_call(edit rng)
  expect watch_in_pieces(samples, rng.between(100, tape.longest_piece)).map(found => found.0.start)
    == finder.find_songs(samples)
}

test "a watch finds calls in a buzz that ties at every block, and after the tape has moved on" {
  var samples = silence(200_000)
  call = song.render([0])
  for start in 0..40_000 by block_length {
    sounds.mix_in(edit samples, call[..song.note_length], start, 8)
  }

  for start in [110_001, 150_002, 190_003] { sounds.mix_in(edit samples, call, start, 2) }
  expect watch_in_pieces(samples, each(160, tape.longest_piece)).map(found => found.0.start)
    == finder.find_songs(samples)
}

test "a call is found within 2.4 seconds, but not before it can be told from a buzz" {
  // These are the last and the first ticks of a step, once the call's echoes have been searched.
  start = (first_time - echo_length).floor_mod(step) + each(-tick, 0)
  samples = silence(start) + song.render([0]) + silence(30_000)
  [(call, time)] = watch_in_pieces(samples, 2) else panic("there's one call")
  expect call.start == start
  expect lookalike.reach <= time - start <= 38_400
}
