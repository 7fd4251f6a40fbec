// Keeps the last few seconds of a sound that comes a piece at a time.

import ./band { BlockNumber, block_length }
import ./song { Position }

// Counts samples from the first that was recorded. A song may start before that.
pub type Time = Int where -(1 << 55) <= it <= 1 << 55

// A tape always has at least this many samples from before its latest piece, if there were so many.
pub const memory = 4 * song.sample_rate

pub const longest_piece = 2 * song.sample_rate
const capacity = 2 * memory

// Only whole blocks are dropped, so a tape's blocks line up with those of the whole sound.
type BlockCount = Int where 0 <= it <= 1 << 48

pub type Tape {
  pub readonly samples: List<i16> = [],
  dropped: BlockCount = 0,
  pub readonly has_ended: Bool = false,
} where samples.size <= capacity

pub fn Tape.new() -> Tape { Tape {} }

pub fn Tape.record(edit self, piece: [i16]) {
  require piece.size <= longest_piece

  if @samples.size + piece.size > capacity {
    blocks = (@samples.size - memory) / block_length
    @dropped = BlockCount.of(@dropped + blocks) else out_of_time()
    @samples.remove_range(0, blocks * block_length)
  }

  @samples.extend(piece)
}

pub fn out_of_time() -> never { panic("the sound has gone on for 35,000 years") }

// Says that there's no more sound to come.
pub fn Tape.stop(edit self) { @has_ended = true }

// How many samples have been recorded in all.
pub fn Tape.now(self) -> Time { @dropped * block_length + @samples.size }

// Whether there's nothing more to wait for, up to this time.
pub fn Tape.reaches(self, time: Int) -> Bool { @has_ended or time <= @now() }

// Where a time lies in `samples`.
pub fn Tape.position(self, time: Time) -> Position { time - @dropped * block_length }

// The block of `samples` in which a time lies.
pub fn Tape.block(self, time: Time) -> BlockNumber { @position(time).floor_div(block_length) }
