# Reviews

## 2027-01-07, at f97b63a
One bug, a small one. No clue was garbled, and nothing panicked or hung.

Below, pieces have 160 samples, walks are demo/walk.stet's, and "the sentence" is "Look under the bench beside the red slide."

### Bug: at a walk, a song with a wrong checksum stays under way long after it ends
- **Input.** The sentence, with the last bit of its checksum flipped before it's encoded (`spoiled` in field/live.stet). It's heard through `Walk { speed: -1.5 }` with no noise, which makes it 203,065 samples long, and 70 seconds of silence follow.
- **Right answer.** `is_song_under_way()` is false from sample 211,065 on. README.md says that a song is no longer under way half a second after it ends, "for one bird with no noise, standing or walking". It excepts only a song that breaks off or is drowned, and this one is sung whole and heard clearly. The `:lost` itself may take 65 seconds, so that isn't late.
- **What it did.** It stayed true until the `:lost` came at sample 664,960, so a toy that waits its turn keeps quiet through 29 seconds of silence. With `speed: 1.5` the song ends at 201,296, and it stayed true until 495,040. Standing, it's right: false from 200,960.
- **How often.** 637 of 1,000 clues of mixed sizes at a steady 1.5 m/s, and none of 8,000 standing.
- A real toy meets the same wait when noise spoils a song at a walk. With the good sentence at `speed: -1.5`, and loud hiss in place of samples 80,000 to 130,000 and 150,000 to 200,000, it also lasted until 664,960. README.md allows that for a drowned song.

### Gaps for the owner to decide
README.md names each of these, so they aren't counted as bugs.
1. **A bird that starts again can lose its whole second song, if the child changes pace.** The first 15,500 samples of "Look under the slide" are followed at once by all of it, with no noise. The child sets off away at the 1-second mark: `Walk { speed: 0.0, changes: [Change { at: 1.0, speed: -1.5 }] }`. That gives no clue, only a `:lost` after 58 seconds, and a song is under way until then. Standing, or at a steady walk, the clue came every time.
2. **A song that breaks off can hush the other birds for a minute.** The first 3 seconds of the song of 255 letters x, and then silence, are under way for 55 seconds more.
3. **Some songs give nothing at all, not even `:lost`,** so nobody is asked to sing again. That was so for the sentence at a run of 3, 4 or 5 m/s, for the sentence without its first second, and for "Dig by the oak" begun half a second into the sentence and as loud.
4. **A late echo gives the clue twice.** One at half the amplitude and 17,000 samples late did.

### What else was tried, with nothing found
- 170,000 clues at a walk with no noise: one change of pace, smooth changes, zigzags, a partly missed call, and tunes that sound like a call. Each came exactly and on time.
- Empty, repeated and multi-byte text, NULs and newlines, up to 255 bytes. Songs as faint as 1 in 32,767, clipped ones, and clocks 0.1% apart. A song of amplitude 3 or less on an offset of 20,000 can be missed, which is fair.
- Hiss as loud as the song, 100 times at each size from 20 to 255, standing and on two kinds of walk. At least 99 were early each time.
- Four songs back to back, two that overlap, restarts, single echoes, and wrong checksums.
- 38,000 hums and buzzes and 5,000 sirens. None gave a report or was under way.
- Pieces from 0 samples to the whole sound, `finish` twice, and reuse after it, compared with `listen` and the plain code.
- The demo on three cores and with bad arguments, its WAV file, bench/odd.stet and bench/live.stet. Memory wasn't measured.

## 2027-01-07, a second look, at be7dcc9
Two more bugs, and the first can cost a child a clue. No clue was garbled, and nothing panicked or hung. The code hasn't changed, so the bug above still stands. Pieces, walks and the sentence are as above.

### Bug 1: at a walk, one faint echo from a wall can lose the clue
- **Input.** The child walks toward the singer past a wall, so the song is heard at a walk and its echo isn't. With `mix_in` from field/live.stet, `song` the sentence's, and no noise:
  ```stet
  var samples = quiet(240_000)
  mix_in(edit samples, Walk { speed: 1.5 }.hear(song), 0, 2)
  mix_in(edit samples, song, 340, 20)  // a tenth of the amplitude, and 21 ms late
  ```
- **Right answer.** The sentence, from about sample 0. README.md says that either bird may be carried at a walk, and that songs are heard through echo. This echo has a hundredth of the song's power, and the same walk gave its clue 100 times of 100 in hiss over 10 dB louder than the song.
- **What it did.** `listen` gave `[:lost]`. A listener gave `:lost` with start 340, which is the echo's. The clue comes without the echo, or if the child stands, or if the echo has the walk's pace too.
- **How often.** Of the 600 delays from 200 to 799 samples, 46 failed, all from 320 to 382. With an echo of a quarter of the amplitude, 241 did, and at 0.75 m/s, 382. Light hiss doesn't cure it, though hiss about as loud as the song does.
- **It happens with a real layout.** I worked out both paths for a singer, one flat wall 2 to 20 m from it, and a straight, steady walk of 0.5 to 1.5 m/s in any direction. Of 2,364 walks, 44 failed if the wall gave back 0.3 of the amplitude, and 61 if it gave back 0.8. None of 594 standing did, and none of 235 walks with no wall. The demo's tables have no echo, so they don't show it.

### Bug 2, a very small one: with clocks 0.1% apart, a start is off by more than 8 samples
- **Input.** 16,001 samples of silence, and then the sentence through `Walk { speed: -0.343 }`, which is just what a standing bird hears if its clock is 0.1% fast.
- **Right answer.** A start from 15,993 to 16,009. README.md says that it's "right to within 8 samples for a standing bird with no noise", and that standing birds' clocks may differ by 0.1%.
- **What it did.** The clue came on time, with start 16,012. Of 1,024 songs at 0.1% either way, 750 were off by 9 to 11. None was off by over 8 at 0.07% or less.

### Gaps for the owner to decide
1. **One dropped piece of sound usually loses the clue, and README.md doesn't warn of it.** The sentence without samples 64,000 to 64,159 gives `:lost`, as did 325 of 400 clues with such a cut in their first half. Cutting 32 samples there is enough. Zeros in place of a tenth of all the pieces lost none of 400, so a toy whose microphone overruns should fill the hole with zeros.
2. **Heavy clipping now and then loses a clue at a change of pace.** The sentence through `Walk { speed: -1.5, changes: [Change { at: 2.895, speed: 1.5 }] }`, times 10 and clipped, gives `:lost`. That was 2 of 7,200 such walks, and about 1 in 1,000 aimless ones at 4 times or more. Unclipped, none was lost.
3. **A far bird can silence a near one.** "Dig by the oak" at a third of the amplitude, from sample 4,544, and the sentence from 20,046 give only "Dig by the oak". README.md says that only one of two such songs is reported, but not that it may be the fainter.
4. **Another bird's trill can give a `:lost`.** A sweep from 2,800 to 5,200 Hz in 512 samples, sung 30 times 528 samples apart, does. README.md allows that for the call's own chirps. But in light hiss, so did 2 of 40,000 trills of other sweeps, such as 2,500 to 5,800 Hz in 717 samples, sung 35 times 1,539 apart.

### What else was tried, with nothing found
- Memory: each of 50 listeners added 2.2 MB at the worst, as README.md says. One listener didn't grow in 3.6 hours of calls or of a buzz, or in 11 of silence. The slowest piece took 19 ms, with a call every second during the longest song.
- A search of 144,000 steps for the worst allowed walk, with no noise. The call always kept twice the evidence that it needs, and the notes stayed clear.
- Clocks 0.01% to 0.1% apart at every size: clues, wrong checksums, deadlines and when a song is under way. A bird that starts again near the 1-second mark, with such clocks or in hiss.
- Single echoes of up to a second, standing or at the song's own pace. In 1,800 made-up halls, a song gave its clue or `:lost`, and one with a wrong checksum always gave `:lost`.
- Coarse samples, distortion, a ringing speaker, wrapped and unsigned samples, and a loudness that swings. Each gave the clue or `:lost`, and a listener agreed with `listen`.
- 48,000 tunes of beeps and bells, buzzes that go on and off, clicks and held voices. None gave a report.
- `stet add` into a new project, and README.md's first example there.
