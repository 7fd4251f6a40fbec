import random
import ./clarity
import ./testing/ratings { heard_clearly }

test "a tune of any size gives back its size and its clue" {
  longest = "Under the slide. ".repeat(15)
  for size in 0..=frame.max_clue_size {
    clue = longest.first_bytes(size)
    ratings = heard_clearly(clue)
    expect ratings.size == header_size + body_size(u8(size))
    expect read_size(ratings[..header_size]) == size
    expect read_clue(ratings[header_size..]) == clue
  }
}

test "every coded bit has a slot of its own, at every size" {
  for bytes in 1..=frame.max_clue_size + frame.checksum_size {
    count = coded_size(bytes)
    var is_taken = List.filled(count, false)
    for slot in slots(count) { is_taken[slot] = true }
    expect not is_taken.has(false)
  }
}

test "a clue survives the loss of any quarter of its body in one piece" {
  clue = "Look behind the third tyre swing"
  body = copy heard_clearly(clue)[header_size..]
  gap = body.size / 4
  for start in 0..=body.size - gap {
    var damaged = copy body
    damaged[start..start + gap].fill(no_ratings)
    expect read_clue(damaged) == clue
  }
}

test "one copy of the header is enough" {
  kept = each(0..header_repeats)
  var header = copy heard_clearly("By the gate")[..header_size]
  for at in 0..header_size {
    if at / size_notes != kept { header[at] = no_ratings }
  }

  expect read_size(header) == 11
}

test "a few sure notes outweigh many doubtful wrong ones" {
  var body = copy heard_clearly("By the gate")[header_size..]
  for at in 0..body.size by 3 {
    note = body[at].find(127) else panic("one pitch is sure")
    body[at] = no_ratings
    body[at][note ^ 15] = 10
  }

  expect read_clue(body) == "By the gate"
}

test "ratings of no tune give no clue" (body: [NoteRatings; 23]) { expect read_clue(body) is none }

test "a clue of one repeated byte still uses every pitch" {
  expect Set.of(compose("\0".repeat(30))).size == pitch_count
}

test "a tune that's barely heard is read as the plain code reads it" (seed: u32, size: u8) {
  // The right pitch has about the lead that a clue needs, so a slip in any rating tends to show.
  var rng = random.new(seed), ratings = List<NoteRatings>()
  for note in compose("?".repeat(size % 40)) {
    var heard = no_ratings
    for edit likelihood in heard { likelihood = u8(rng.below(64)) }
    heard[note] = u8(rng.between(47, 75))
    ratings.push(heard)
  }

  (header, body) = (ratings[..header_size], ratings[header_size..])
  expect read_size(header) == plain_tune.read_size(header)
  expect read_clue(body) == plain_tune.read_clue(body)
  expect clarity.is_audible(header, body) == plain_tune.is_audible(header, body)
}

test "a bit is rated by the likeliest pitch on each side" (ratings: NoteRatings, flipped: Note) {
  for bit, rating in rate_bits(ratings, flipped) {
    var best = [0, 0]
    for pitch, likelihood in ratings {
      side = ((pitch ^ flipped) >> bit) & 1
      best[side] = max(best[side], likelihood)
    }

    expect rating == best[1] - best[0]
  }
}
