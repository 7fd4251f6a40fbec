// The clues that the tests and the trials send.

import random { Rng }

pub const sentence = "Look under the bench beside the red slide."

// It has 255 bytes.
pub const longest: Text = "Follow the fence. ".repeat(14) + "Dig"

// Each of these tunes sounds like a call in one place. Searches for the worst case found them. A
// listener finds the first one's call before its clue has come, and the second's only after.
pub const call_like_early = "zucdaimnplorgtdbkamrnyndghbyoozutopvssqkvy"
pub const call_like_late = "ezmqrdkjfjevnrpxqaprfjpycrqwtrcwlhgxvvrmsxzqdkno"
pub const call_like_at_a_walk = "ptdntskncxvgiuzvhbomtmkjxactqvjgxvkyaosoyhtbzffi"

// A clue of any ASCII characters.
pub fn invent(size: Size, edit rng: Rng) -> Text {
  var clue = ""
  for _ in 0..size { clue.push_char(Char(u8(rng.below(128)))) }
  clue
}
