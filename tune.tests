import random

fn sure_of(note: Note) -> NoteRatings {
  var ratings = no_ratings
  ratings[note] = 127
  ratings
}

fn heard_clearly(clue: Str) -> List<NoteRatings> { compose(clue).map(sure_of) }

test "a tune of any size gives back its size and its clue" {
  longest = "Under the slide. ".repeat(15)
  for size in 0..=frame.max_clue_size {
    clue = longest.first_bytes(size)
    ratings = heard_clearly(clue)
    expect ratings.size == header_size + body_size(u8(size))
    expect read_size(ratings[..header_size]) == size
    expect read_clue(ratings[header_size..]) == clue
  }
}

test "every coded bit has a slot of its own, at every size" {
  for bytes in 1..=frame.max_clue_size + frame.checksum_size {
    count = coded_size(bytes)
    var is_taken = List.filled(count, false)
    for slot in slots(count) { is_taken[slot] = true }
    expect not is_taken.has(false)
  }
}

test "a clue survives the loss of any quarter of its body in one piece" {
  clue = "Look behind the third tyre swing"
  body = copy heard_clearly(clue)[header_size..]
  gap = body.size / 4
  for start in 0..=body.size - gap {
    var damaged = copy body
    damaged[start..start + gap].fill(no_ratings)
    expect read_clue(damaged) == clue
  }
}

test "one copy of the header is enough" {
  kept = each(0..header_repeats)
  var header = copy heard_clearly("By the gate")[..header_size]
  for at in 0..header_size {
    if at / size_notes != kept { header[at] = no_ratings }
  }

  expect read_size(header) == 11
}

test "a few sure notes outweigh many doubtful wrong ones" {
  var body = copy heard_clearly("By the gate")[header_size..]
  for at in 0..body.size by 3 {
    note = body[at].find(127) else panic("one pitch is sure")
    body[at] = no_ratings
    body[at][note ^ 15] = 10
  }

  expect read_clue(body) == "By the gate"
}

test "ratings of no tune give no clue" (body: [NoteRatings; 23]) { expect read_clue(body) is none }

test "a clue of one repeated byte still uses every pitch" {
  expect Set.of(compose("\0".repeat(30))).size == pitch_count
}

test "a tune that's barely heard is read as the plain code reads it" (seed: u32, size: u8) {
  // The right pitch has about the lead that a clue needs, so a slip in any rating tends to show.
  var rng = random.new(seed), ratings = List<NoteRatings>()
  for note in compose("?".repeat(size % 40)) {
    var heard = no_ratings
    for edit likelihood in heard { likelihood = u8(rng.below(64)) }
    heard[note] = u8(rng.between(47, 75))
    ratings.push(heard)
  }

  expect read_size(ratings[..header_size]) == plain_tune.read_size(ratings[..header_size])
  expect read_clue(ratings[header_size..]) == plain_tune.read_clue(ratings[header_size..])
  expect has_tune(ratings) == plain_tune.is_audible(ratings[..header_size], ratings[header_size..])
}

fn has_tune(ratings: [NoteRatings]) -> Bool {
  is_audible(ratings[..header_size], ratings[header_size..])
}

test "the first 14 notes of any tune are audible, and the first 8 aren't" {
  for size in 0..=frame.max_clue_size {
    var ratings = heard_clearly("?".repeat(size))
    ratings[14..].fill(no_ratings)
    expect has_tune(ratings)
    ratings[8..].fill(no_ratings)
    expect not has_tune(ratings)
  }
}

test "a header is audible though a buzz drowns the end of it" {
  var ratings = heard_clearly("Dig by the oak")
  ratings[20..].fill(sure_of(3))
  expect has_tune(ratings)
}

test "a drone is no tune, though its pitches fit the start of the empty clue's" {
  // The header's first two phrases have 6 notes and 14, and a buzz may sound different in each.
  var ratings = List.filled(header_size + body_size(0), sure_of(each(0..pitch_count)))
  ratings[..6].fill(sure_of(each(0..pitch_count)))
  expect not has_tune(ratings)
}

test "a body is audible though its header is drowned" {
  var ratings = heard_clearly("?".repeat(each(0, 1, 14, 69, 255)))
  ratings[..header_size].fill(sure_of(3))
  expect has_tune(ratings)
}

test "notes of random pitches are no tune" (seed: u32, size: u8) {
  var rng = random.new(seed)
  count = header_size + body_size(size % 8)
  expect not has_tune(List.filled_by(count, _ => sure_of(rng.below(pitch_count))))
}

test "a header's fit is never over the best possible for its size, and ends at it" (
  seed: u32,
  size: u8,
) {
  var rng = random.new(seed), header = copy heard_clearly("?".repeat(size))[..header_size]
  for edit heard in header {
    if rng.chance(0.1) { heard = no_ratings }
    if rng.chance(0.5) { heard[rng.below(pitch_count)] = u8(rng.below(100)) }
  }

  (likeliest, bits) = (read_size(header), header_fit(header))
  if likeliest == frame.max_clue_size { return }
  var with_it = Sizes.below(likeliest + 1), without_it = Sizes.below(likeliest)
  for at, heard in header {
    expect with_it.best_possible_fit() > bits
    with_it.hear(heard, at)
    without_it.hear(heard, at)
  }

  expect bits < with_it.best_possible_fit() < bits + 0.01
  expect without_it.best_possible_fit() < bits
}

test "a bit is rated by the likeliest pitch on each side" (ratings: NoteRatings, flipped: Note) {
  for bit, rating in rate_bits(ratings, flipped) {
    var best = [0, 0]
    for pitch, likelihood in ratings {
      side = ((pitch ^ flipped) >> bit) & 1
      best[side] = max(best[side], likelihood)
    }

    expect rating == best[1] - best[0]
  }
}
