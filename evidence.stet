// Adds up the evidence that a call starts at each tick. A call is where its 16 chirps together
// stand out from the sound around them.
//
// The work goes through a window that slides along the recording, so it stays in the cache, and
// takes the same memory however long the recording is.

import masks
import math
import cpu/simd512
import ./band { Block, block, block_length }
import ./chirps { fit_blocks }
import ./song

// A chirp is compared with this many blocks on each side of its own.
const neighbors = 4
const neighborhood = 2 * neighbors + 1

// The most evidence that one chirp can give, so that a clap or a clang can't pass for a call.
const most_evidence: F32 = 10.0

// Noise gives a call about 14, give or take 3, and a clear call gets about 135.
pub const enough: F32 = 38.0

// A tick that has enough evidence.
pub data Candidate { tick: Int, evidence: F32 }

// Returns the candidates in the blocks from `first` up to `end`, in order.
pub fn measure(samples: [i16], first: Int, end: Int) -> List<Candidate> {
  var window = Window { first: first - neighbors }, found = List<Candidate>()
  for from in first..end by stride {
    fresh = window.size
    window.fill(samples, min(stride, end - from) + overlap)
    window.rising.weigh(fresh, window.size)
    window.falling.weigh(fresh, window.size)
    window.add_up_calls(edit found)
    window.slide()
  }

  found
}

// How many blocks after its start a call's last chirp starts. Every chirp starts on a block. An
// array's size can't be worked out from a list, so a test checks both.
const last_chirp = 255

// The evidence for one block of ticks depends on the fits in this many blocks besides its own.
const overlap = neighbors + last_chirp + neighbors

// The window moves on by this many blocks at a time.
const stride = 8 * fit_blocks
const capacity = stride + overlap

// Holds `size` blocks, from block `first` on.
type Window { first: Int, size: Size = 0, rising: Fits = Fits {}, falling: Fits = Fits {} }

// How well one of the chirps fits at each tick, until that's turned into evidence. The sum of each
// block's fits is kept for its neighbors.
type Fits {
  blocks: [Block; capacity] = [[0.0; block]; capacity],
  sums: [F32; capacity] = [0.0; capacity],
}

// Adds the fits of further blocks, until it holds `size`.
fn Window.fill(edit self, samples: [i16], size: Size) {
  from = (chirps.first_audible - @first).clamp(@size, size)
  to = (chirps.audible_end(samples.size) - @first).clamp(from, size)
  @silence(@size, from)

  var piece = band.silence
  for at in from..to by fit_blocks {
    stop = min(at + fit_blocks, to)
    band.shift_down(samples, @first + at, edit piece)
    chirps.measure(piece, edit @rising.blocks[at..stop], edit @falling.blocks[at..stop])
  }

  @silence(to, size)
  @size = size
}

fn Window.silence(edit self, from: Size, to: Size) {
  @rising.blocks[from..to].fill([0.0; block])
  @falling.blocks[from..to].fill([0.0; block])
}

// Turns each fit into evidence of a chirp, by how far it stands above the fits around it. A loud
// shout raises them all, and so counts for nothing. The blocks from `fresh` on are new, and the
// last few have to wait for their neighbors.
simd fn Fits.weigh(edit self, fresh: Size, size: Size) {
  simd512.enable()
  for at in fresh..size { @sums[at] = math.sum(@blocks[at]) }
  for at in max(fresh - neighbors, neighbors)..size - neighbors {
    // The 1 is far below the faintest sound, and keeps silence from dividing zero by zero.
    usual = math.sum(@sums[at - neighbors..][..neighborhood]) / F32(neighborhood * block) + 1.0
    for edit fit in @blocks[at] { fit = fit / (usual + fit / most_evidence) }
  }
}

// Adds the candidates whose calls lie wholly in the window.
simd fn Window.add_up_calls(self, edit found: List<Candidate>) {
  simd512.enable()
  for at in neighbors..@size - neighbors - last_chirp {
    var totals: Block = [0.0; block]
    for chirp in song.call {
      later = at + chirp.start / block_length
      fits = if chirp.is_rising { @rising.blocks[later] } else { @falling.blocks[later] }
      for k in 0..block { totals[k] += fits[k] }
    }

    var lanes = u64(masks.bitmask_x16(k => totals[k] >= enough))
    while lanes != 0 {
      k = masks.first_set_bit(lanes)
      found.push(Candidate { tick: (@first + at) * block + k, evidence: totals[k] })
      lanes = masks.clear_first_set_bit(lanes)
    }
  }
}

// Drops the blocks that no later call needs.
fn Window.slide(edit self) {
  dropped = @size - overlap
  @rising.drop_first(dropped)
  @falling.drop_first(dropped)
  @first += dropped
  @size = overlap
}

fn Fits.drop_first(edit self, count: Size) {
  @blocks.copy_items(count, 0, overlap)
  @sums.copy_items(count, 0, overlap)
}
