# Notes

## Open questions
- How long is "a short message"? The framing gives a clue's size one byte, so a clue is at most 255 bytes of UTF-8. A longer one is refused, and never cut.
- The spec names no audio format. Both birds use 16-bit mono samples, 16,000 a second.
- Does a bird have to be understood while a child walks with it? The spec doesn't say, and at 1.4 m/s its song is lost. Following that would take a new ear, but no change to the song.
- May two birds start singing within a second of each other? The spec has one singer, so the less clear call is taken for an echo, and its song isn't even reported as lost. Both clues could usually be read. That would take decoding every echo too, and dropping the clues that repeat.
- Should a song be reported if the recording missed its call? One that began more than about 0.85 seconds before the recording gives nothing. Noticing it would take a search for the notes themselves.
- Is a stray `lost` beside a good clue better than saying nothing of a second bird that was drowned? It's taken to be, since the spec has failed messages reported. So an echo that's over a second late counts as a song, and so, rarely, does a mix of a song's notes with an echo or a buzz. The other way is to report no lost song during a good one.

## Rules that must always hold
1. Without noise, every clue comes back exactly as it was sent.
2. A child is never given a garbled clue: a message that fails its checksum is reported as lost. With one singer, where a song gives its clue, the same song with a wrong checksum gives `lost`, whatever echoes or buzz come with it, unless too few of its notes are audible to tell.
3. The SIMD decoder chooses the same bits as a plain one that updates one score at a time, even on ties.
4. However long or noisy the song is, the decoder's 16-bit scores never overflow into a wrong choice.
5. No sound crashes the listening bird, and sound with no song in it gives no clue.
6. The tuned code sings and hears exactly what the plain code does, on any number of cores. An estimate may rule a call out only where its bound on the error allows.
7. A clue's song never changes, by a single sample. Birds that are already sold have to understand new ones.

## Other rules
- A few tunes sound like a call in places. A call with no audible tune after it isn't reported if it starts inside a song whose clue was heard, and that song's own notes have three quarters of its evidence at some pace, within about a second of there.
- A steady buzz can pass for a call. A call with no audible tune after it isn't reported if five other moments (14 if it's a clear call), within about a second and a multiple of 64 samples away (or of what a walk stretches that to), have three quarters of its evidence.
- Of two calls that start within a second of each other, only the clearer is followed. The other is taken for its echo.
