// What happens to a song when a child carries one bird toward the other, or away. The song is
// squeezed or stretched in time, and its pitches rise or fall by the same share.

import ./song { Chirp }

// In meters a second.
pub const speed_of_sound = 343.0
pub const step = 0.5

// How fast the birds are parting, in steps. It's negative if they're coming together.
pub const fastest = 3
pub type Pace = Int where -fastest <= it <= fastest

pub const count = 2 * fastest + 1
pub const all: List<Pace> = [0, -1, 1, -2, 2, -3, 3]

// The share by which a song gets longer.
pub fn stretch(pace: Pace) -> F64 { F64(pace) * step / speed_of_sound }

// How many samples late a chirp seems, beside the call's first. A lower pitch makes a rising chirp
// seem late and a falling one early, and the first is a rising one.
pub fn lag(chirp: Chirp, pace: Pace) -> F64 {
  stretch(pace)
    * (F64(chirp.start) - if chirp.is_rising { 0.0 } else { 2.0 * song.chirp_rise_time })
}
