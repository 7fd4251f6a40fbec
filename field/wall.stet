// Walks a listening bird past a wall, which returns the song at a pace of its own. There's no
// noise, so the clue always has to come.

import parallel
import random { Rng }
import ../birdsong
import ../demo/walk { Walk }
import ../testing/clues { sentence }
import ../testing/listening { Timed, listen_live }
import ../testing/sounds { beside_wall, silence, sung }

fn main() {
  a_standing_echo_at_each_delay(speed: 0.75)
  a_standing_echo_at_each_delay(speed: -1.5)
  parallel.each_index(2 * (birdsong.max_clue_size + 1), seed => any_echo(seed, size: seed / 2))
  parallel.each_index(1000, seed => any_echo(1000 + seed, size: seed % 8))
  parallel.each_index(60, seed => an_echo_stays_right_behind(seed))
}

fn a_standing_echo_at_each_delay(speed: F64) {
  echo = sung(sentence)
  direct = Walk { speed }.hear(echo)
  parallel.each_index(600, n => expect_clue(sentence, direct, echo, 200 + n, 4, "at {speed} m/s"))
}

fn any_echo(seed: Int, size: Size) {
  var rng = random.new(seed)
  clue = clues.invent(size, edit rng)
  direct = Walk { speed: any_speed(edit rng) }.hear(sung(clue))
  echo = Walk { speed: any_speed(edit rng) }.hear(sung(clue))
  for latest in [60, 1000, 15_000] {
    divisor = [2, rng.between(2, 50)][rng.below(2)]
    expect_clue(clue, direct, echo, rng.between(1, latest), divisor, "of seed {seed}")
  }
}

// Standing and a full walk are the likeliest, and so are the speeds between two of the paces that a
// listener tries.
fn any_speed(edit rng: Rng) -> F64 {
  walk.top_speed * [0.0, F64(rng.between(-6, 6)) / 6.0, 2.0 * rng.float() - 1.0][rng.below(3)]
}

// Such an echo makes each note seem early or late, depending on its pitch, for the whole song.
fn an_echo_stays_right_behind(seed: Int) {
  var rng = random.new(seed)
  clue = clues.invent(birdsong.max_clue_size, edit rng)
  heard = Walk { speed: walk.top_speed * (2.0 * rng.float() - 1.0) }.hear(sung(clue))
  for _ in 0..10 {
    expect_clue(clue, heard, heard, rng.between(1, 60), 2, "of walk {seed}")
  }
}

// The echo has 1 / `divisor` of the song's amplitude. A stray `:lost` may come beside the clue.
fn expect_clue(clue: Str, direct: [i16], echo: [i16], delay: Size, divisor: Int, name: Str) {
  end = max(direct.size, delay + echo.size)
  samples = beside_wall(direct, echo, delay, divisor) + silence(birdsong.sample_rate)
  run = listen_live(samples)
  is_right = run.clues() is [Timed { report, at, .. }]
    and report.heard == :clue(clue)
    and min(report.start.abs(), (report.start - delay).abs()) <= 100
    and at <= end + 8000
  if not is_right { panic("the echo {name}, {delay} samples late, gave {run}") }

  if run.heard_by_start() != birdsong.listen(samples) {
    panic("a listener and the whole recording differ on the echo {name}, {delay} samples late")
  }
}
