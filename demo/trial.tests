test "a clue survives with no noise, and with noise that's louder than the song" {
  set_time_limit(120s)
  trial = Trial.new(1, each(0..3))
  expect birdsong.listen(trial.recording(each(none, 6, 15))) == [:clue(trial.clue)]
}

test "a clue survives a walk in noise that's louder than the song" {
  set_time_limit(120s)
  trial = Trial.new(1, each(0..2), each(Motion.steady_walk, :change_of_pace))
  expect birdsong.listen(trial.recording(6)) == [:clue(trial.clue)]
}

test "noise alone gives nothing" {
  expect birdsong.listen(Trial.new(1, each(0..3)).recording(100)).is_empty()
}

test outcome {
  "a", [:lost, :clue("a")]      => :survived
  "a", [:clue("a"), :clue("b")] => :garbled
  "a", [:lost]                  => :lost
  "a", []                       => :missed
}
