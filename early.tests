import ./convolution { state_count }
import ./ear
import ./pace
import ./plain_tune

fn count_for(clue_size: Int) -> Size {
  note_count(tune.body_size(u8(clue_size))) else panic("this clue is long enough")
}

test "a clue of under 20 bytes has no early try" {
  for size in 0..20 { expect note_count(tune.body_size(u8(size))) is none }
}

test "no ear needs over three quarters of a song for an early try, though the child approaches" {
  for size in 20..=255 {
    length = song.length(tune.header_size + tune.body_size(u8(size)))
    shortest = F64(length) * (1.0 - pace.stretch(pace.fastest))

    // At a walk, a call's start may be found 100 samples late.
    expect F64(100 + ear.furthest_reach(count_for(size) - 1)) <= 0.75 * shortest
  }
}

// The fewest coded bits in which two frames can differ, among those that are heard. The code is
// linear, so that's the fewest ones on a path that leaves state 0 and comes back.
fn least_distance(is_heard: [Bool]) -> Int {
  var ones = [is_heard.size; state_count], least = is_heard.size
  for pair in is_heard.chunks(2) {
    var next = [is_heard.size; state_count]
    ones[0] = 0
    for register in 1..2 * state_count {
      (from, to) = (register / 2, register % state_count)
      (first, second) = convolution.outputs(from, register % 2 == 1)
      next[to] = min(next[to], ones[from] + Int(first and pair[0]) + Int(second and pair[1]))
    }

    least = min(least, next[0])
    ones = copy next
  }

  least
}

test "the whole code's distance is 10, and half of a body has none" {
  slots = plain_tune.slots(4 * tune.body_size(20))
  expect least_distance(slots.map(_ => true)) == 10
  expect least_distance(slots.map(slot => slot < slots.size / 2 - 8)) == 0
}

// So where those notes are clear, the frame that was sung is the only one that fits them, even if
// its checksum is wrong.
test "the early notes tell any two frames apart, at every size" {
  set_time_limit(120s)
  for size in 20..=255 {
    heard = 4 * (count_for(size) - tune.header_size)
    slots = plain_tune.slots(4 * tune.body_size(u8(size)))
    expect least_distance(slots.map(slot => slot < heard)) >= 2
  }
}
