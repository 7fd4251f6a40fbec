# Notes

## Rules that must always hold
1. Without noise, every clue comes back exactly as it was sent, standing or walking. A walk is any speed up to 1.5 m/s with matching clocks, and may set off, stop or turn back at any moment. At a steady walk, that holds beside one echo too, if the echo has up to half the song's amplitude, is 1 to 15,000 samples late, and has any steady pace up to a full walk.
2. With one bird and no noise, a listener gives a clue of 20 bytes or more by three quarters of its song as it's heard, standing or walking.
3. At any speed, a child is never given a garbled clue: a message that fails its checksum is reported as lost. With one singer, where a song gives its clue, the same song with a wrong checksum gives `lost`, whatever echoes or buzz come with it, unless too few of its notes are audible to tell.
4. Sound with no song in it gives nothing.
5. No sound, however long, crashes or hangs the listening bird, or makes a listener keep over 4 MB between pieces.
6. However the sound is cut into pieces, a listener's reports have the same starts, and in order of start they're exactly what `listen` gives for the whole recording.
7. The tuned code sings and hears exactly what the plain code does, on any number of cores. So the SIMD decoder chooses the same bits as a plain one that updates one score at a time, even on ties, and its 16-bit scores never overflow into a wrong choice, however long or noisy the song is. An estimate may rule a call out only where its bound on the error allows.
8. A clue's song never changes, by a single sample. Birds that are already sold have to understand new ones.

## Other rules

### Which calls count
- Of two calls that start within a second of each other, only the clearer is followed. But a very clear call doesn't give way to one that's at least 128 samples later and has under half its power. A call that fits a walk counts for four fifths of its evidence, there and in being noticed at all.
- A call with no audible tune after it isn't reported if another sound, within about a second of it, has three quarters of its evidence. Such a call counts as under way only once an audible header has followed it. The other sound is one of these two:
  - A steady buzz, which has that much at five other moments (14 if it's a clear call) that are a multiple of 64 samples away, or of what a walk stretches that to.
  - The notes, at any pace, of a song that the call starts inside and whose clue was heard. If that song has a wrong checksum, the call gives a second `lost`, which has the usual 65 seconds.

### Which clue is given
- Each ear tries a clue of 20 bytes or more once early, from the notes that end in the first 72% of its song, and again from all of them.
- If the standing and the walking ear pass the checksum with different clues of the same size, an early one wins, and then the standing ear's.

### When a song ends
- A song ends where its header says that it does. So the clue of a song that breaks off, and can still be mended, is due half a second after the whole song would have ended.
- A song is under way from about 2.3 seconds after its start, and at most until its last note would have ended if the child had walked away throughout. If neither its clue nor an audible header has given its size, that's the longest song's last note.
- A song whose header is audible but blurred, with over about a third of its notes unclear, stays under way until that end or its `lost`. Any other song that hasn't given its clue is given up 2.5 seconds after any bird's notes were last heard. Notes are heard where two sounds, a beat apart, each have one clear pitch, and the two pitches aren't alike or neighbors.
- Once a song has come to the end that its size gives it, half a second without notes is enough to give up on that song, on any earlier one, and on any call with no audible header. That lasts until a later note is heard.
- If a silent gap hides a song's header, its `lost` may come while it's still being sung. It then stays under way while notes are heard.
