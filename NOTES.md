# Notes

## Open questions
- Should a start be within 16 samples even if listening began in the last third of the call? With clocks a full 0.1% apart, it can then be off by 18, and README.md says so.

## Rules that must always hold
1. Without noise, every clue comes back exactly as it was sent, standing or walking. A walk is any speed up to 1.5 m/s with matching clocks, and may set off, stop or turn back at any moment.
2. At any speed, a child is never given a garbled clue: a message that fails its checksum is reported as lost. With one singer, where a song gives its clue, the same song with a wrong checksum gives `lost`, whatever echoes or buzz come with it, unless too few of its notes are audible to tell.
3. The SIMD decoder chooses the same bits as a plain one that updates one score at a time, even on ties.
4. However long or noisy the song is, the decoder's 16-bit scores never overflow into a wrong choice.
5. No sound crashes the listening bird, and sound with no song in it gives nothing.
6. The tuned code sings and hears exactly what the plain code does, on any number of cores. An estimate may rule a call out only where its bound on the error allows.
7. A clue's song never changes, by a single sample. Birds that are already sold have to understand new ones.
8. However the sound is cut into pieces, a listener's reports have the same starts, and in order of start they're exactly what `listen` gives for the whole recording.
9. No sound, however long, crashes a listener, hangs it, or makes it keep over 4 MB between pieces.
10. With one bird and no noise, a listener gives a clue of 20 bytes or more, exactly as it was sent, by three quarters of its song as it's heard, standing or walking.
11. With no noise, one echo never costs a child the clue at a steady walk, if it has up to half the song's amplitude, is 1 to 15,000 samples late, and has any steady pace up to a full walk.

## Other rules
- A few tunes sound like a call in places. A call with no audible tune after it isn't reported if it starts inside a song whose clue was heard, and that song's own notes have three quarters of its evidence at some pace, within about a second of there.
- A steady buzz can pass for a call. A call with no audible tune after it isn't reported if five other moments (14 if it's a clear call), within about a second and a multiple of 64 samples away (or of what a walk stretches that to), have three quarters of its evidence.
- Of two calls that start within a second of each other, only the clearer is followed. The other is taken for its echo. But a very clear call doesn't give way to one that's at least 128 samples later and has under half its power. A call that fits a walk counts for four fifths of its evidence, there and in being noticed at all.
- Each ear tries a clue of 20 bytes or more once early, from the notes that end in the first 72% of its song, and again from all of them. An early clue that passes its checksum stands, whatever is sung after it. By rule 8, that goes for `listen` too.
- If the standing and the walking ear pass the checksum with different clues, the shorter clue wins, since a listener can't wait for the longer one. But an early clue only waits for a shorter song whose header is audible. Between clues of the same size, an early one wins, and then the standing ear's.
- A song ends where its header says that it does. So the clue of a song that breaks off, and can still be mended, is due half a second after the whole song would have ended.
- A song is under way from about 2.3 seconds after its start. A call that's taken for a buzz or for part of a tune counts only once an audible header has followed it.
- A song whose size is known, from its clue or an audible header, is under way at most until its last note would have ended if the child had walked away throughout. One that gave its clue stays until then, even if it breaks off. One whose header is audible but blurred, with over about a third of its notes unclear, counts as drowned, and stays until then or until its `lost`.
- Any other song is given up 2.5 seconds after any bird's notes were last heard. It doesn't count again unless it gives its clue. Notes are heard where two sounds, a beat apart, each have one clear pitch, and the two pitches aren't alike or neighbors.
- Once a song has come to the end that its size gives it, half a second without notes is enough to give up on that song, on any earlier one, and on any call with no audible header. That lasts until a later note is heard.
- If a silent gap hides a song's header, its `lost` may come while it's still being sung. It then stays under way while notes are heard, for no longer than the longest song.
- If a song with a wrong checksum has a tune that sounds like a call, that call gives a second `lost`, as in a whole recording. Only the song's own is due half a second after its end. The other has the usual 65 seconds.
