# Reviews

## 2027-01-07, at f97b63a
One bug, a small one. No clue was garbled, and nothing panicked or hung.

Below, pieces have 160 samples, walks are demo/walk.stet's, and "the sentence" is "Look under the bench beside the red slide."

### Bug: at a walk, a song with a wrong checksum stays under way long after it ends
- **Input.** The sentence, with the last bit of its checksum flipped before it's encoded (`spoiled` in field/live.stet). It's heard through `Walk { speed: -1.5 }` with no noise, which makes it 203,065 samples long, and 70 seconds of silence follow.
- **Right answer.** `is_song_under_way()` is false from sample 211,065 on. README.md says that a song is no longer under way half a second after it ends, "for one bird with no noise, standing or walking". It excepts only a song that breaks off or is drowned, and this one is sung whole and heard clearly. The `:lost` itself may take 65 seconds, so that isn't late.
- **What it did.** It stayed true until the `:lost` came at sample 664,960, so a toy that waits its turn keeps quiet through 29 seconds of silence. With `speed: 1.5` the song ends at 201,296, and it stayed true until 495,040. Standing, it's right: false from 200,960.
- **How often.** 637 of 1,000 clues of mixed sizes at a steady 1.5 m/s, and none of 8,000 standing.
- A real toy meets the same wait when noise spoils a song at a walk. With the good sentence at `speed: -1.5`, and loud hiss in place of samples 80,000 to 130,000 and 150,000 to 200,000, it also lasted until 664,960. README.md allows that for a drowned song.

### Gaps for the owner to decide
README.md names each of these, so they aren't counted as bugs.
1. **A bird that starts again can lose its whole second song, if the child changes pace.** The first 15,500 samples of "Look under the slide" are followed at once by all of it, with no noise. The child sets off away at the 1-second mark: `Walk { speed: 0.0, changes: [Change { at: 1.0, speed: -1.5 }] }`. That gives no clue, only a `:lost` after 58 seconds, and a song is under way until then. Standing, or at a steady walk, the clue came every time.
2. **A song that breaks off can hush the other birds for a minute.** The first 3 seconds of the song of 255 letters x, and then silence, are under way for 55 seconds more.
3. **Some songs give nothing at all, not even `:lost`,** so nobody is asked to sing again. That was so for the sentence at a run of 3, 4 or 5 m/s, for the sentence without its first second, and for "Dig by the oak" begun half a second into the sentence and as loud.
4. **A late echo gives the clue twice.** One at half the amplitude and 17,000 samples late did.

### What else was tried, with nothing found
- 170,000 clues at a walk with no noise: one change of pace, smooth changes, zigzags, a partly missed call, and tunes that sound like a call. Each came exactly and on time.
- Empty, repeated and multi-byte text, NULs and newlines, up to 255 bytes. Songs as faint as 1 in 32,767, clipped ones, and clocks 0.1% apart. A song of amplitude 3 or less on an offset of 20,000 can be missed, which is fair.
- Hiss as loud as the song, 100 times at each size from 20 to 255, standing and on two kinds of walk. At least 99 were early each time.
- Four songs back to back, two that overlap, restarts, single echoes, and wrong checksums.
- 38,000 hums and buzzes and 5,000 sirens. None gave a report or was under way.
- Pieces from 0 samples to the whole sound, `finish` twice, and reuse after it, compared with `listen` and the plain code.
- The demo on three cores and with bad arguments, its WAV file, bench/odd.stet and bench/live.stet. Memory wasn't measured.
