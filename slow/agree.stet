// Compares `listen`, a listener and the finder with the plain code on playground recordings, from
// noise that every song survives to noise in which most are missed, standing and walking. Run what
// `stet build` makes of it.

import parallel
import ../birdsong
import ../demo/trial { Motion, Trial }
import ../finder
import ../plain_birdsong
import ../plain_finder
import ../testing/listening { listen_live }

const trial_count = 1000
const levels: List<Int?> = [none, 0, 9, 15, 17, 19, 21, 24, 27, 30]

fn main() {
  parallel.each_index(trial_count, index => {
    sent = Trial.new(2, index, Motion.all[index % Motion.all.size])
    for level in levels { compare(sent.recording(level), "trial {index}") }
  })

  hour = parallel.filled_by(250, index => Trial.new(3, index).recording(12 + index % 19)).flatten()
  compare(hour, "the long recording")
  Console.print("All {trial_count * levels.size + 1} recordings agree.")
}

fn compare(samples: [i16], name: Str) {
  if finder.find_songs(samples) != plain_finder.find_songs(samples) {
    panic("the finders differ on {name}")
  }

  heard = birdsong.listen(samples)
  if heard != plain_birdsong.listen(samples) { panic("what's heard differs on {name}") }
  if listen_live(samples).heard_by_start() != heard { panic("a listener differs on {name}") }
}
