# birdsong

This Stet package lets one toy bird sing a treasure-hunt clue to another across a playground. It turns a clue into chirps and trills, and turns noisy sound back into the clue, live or from a recording. A checksum catches a damaged song, so that the bird can ask to hear it again.

The package touches no device, so you play and record the sound yourself. It has only been tried with made-up noise, and never with a real speaker and microphone.

## Send and hear a clue
Add the package to your project with `stet add PATH/TO/THIS/FOLDER toys/birdsong`.

```stet
import toys/birdsong

fn main() {
  samples = birdsong.sing("Look under the bench beside the red slide.")

  // One bird plays the samples, and the other records them.
  for heard in birdsong.listen(samples) {
    match heard {
      :clue(clue) => Console.print(clue)
      :lost => Console.print("Please sing that again!")
    }
  }
}
```
```text
Look under the bench beside the red slide.
```
`sing` returns a clue's song. This one takes 12 seconds, and the longest takes 58. `listen` returns a clue or `:lost` for each song in a recording, in order, and an empty list if it finds none. A song may start anywhere in the recording and be of any loudness.

## Listen live
A toy keeps a `Listener`, and gives it each piece of sound as it comes.

```stet
import toys/birdsong

fn main() {
  // This stands in for a microphone, which gives 10 ms of sound at a time.
  second = List.filled(birdsong.sample_rate, i16(0))
  sound = second + birdsong.sing("Look under the bench beside the red slide.") + second

  var listener = birdsong.Listener.new(), is_waiting = false
  for piece in sound.chunks(160) {
    for report in listener.hear(piece) { show(report) }

    if listener.is_song_under_way() != is_waiting {
      is_waiting = not is_waiting
      Console.print(if is_waiting { "Hush, a bird is singing." } else { "It's my turn." })
    }
  }

  // The toy is switched off.
  for report in listener.finish() { show(report) }
}

fn show(report: birdsong.Report) {
  match report.heard {
    :clue(clue) => Console.print("From sample {report.start}: {clue}")
    :lost => Console.print("Please sing that again!")
  }
}
```
```text
Hush, a bird is singing.
From sample 16000: Look under the bench beside the red slide.
It's my turn.
```
- `hear` takes a piece of any size, which you needn't keep. It returns the reports that are ready, in order of start.
- `is_song_under_way` says whether another bird is singing. Asking changes nothing.
- `finish` says that the sound has ended, and returns the remaining reports. The listener then starts afresh, counting from 0.

A report's `start` is the sample at which its song began, counting the first one given as 0. However the sound is cut, the reports are what `listen` gives for the whole of it, once they're put in order of start.

## What your toy has to do
- **Use 16-bit mono sound,** at 16,000 samples a second.
- **Keep a clue to 255 bytes** of UTF-8. Above that, `sing` fails with `ClueTooLong`.
- **Never leave out a sample.** One missing piece of 160 can lose the clue. If the microphone drops any samples, put as much silence in their place.
- **Listen from the start.** A song is found by the call in its first second, so it gives nothing if the call was missed.
- **Have the birds take turns.** Don't sing while a song is under way.
- **Have the children walk, and not run.** The birds may near or part at up to 1.5 m/s, and you needn't say how fast.

## What you can count on
These promises are for one singing bird with no noise, standing or walking, unless they say otherwise. Time means sound given, and never a clock.

- **Every clue comes back exactly** as it was sent.
- **Any clue that's heard comes within half a second of its song's end,** in any sound. It waits for no other song, so it may come before an earlier song's `:lost`.
- **A clue of 20 bytes or more comes by three quarters of its song,** as that's heard, and isn't given again at the end. In steady hiss as loud as the song, at least 95 in 100 are that early.
- **`:lost` comes within 65 seconds of its start,** in any sound. If the bird stands and only the checksum is wrong, it comes within half a second of the song's end.
- **One wall does no harm at a steady walk.** Its echo may have up to half the song's amplitude, be 1 to 15,000 samples late, and have any steady pace up to a full walk either way. The clue comes once, within half a second of the end of both, with the start of either.
- **A song is under way** from 2.5 seconds after its start until its last note begins, and no longer half a second after it ends. That holds even if its clue came early or its checksum is wrong. Silence, hiss and a steady buzz aren't songs.
- **A silent gap of up to a second doesn't end a song,** if it comes after the call. In steady hiss up to 12 dB louder than the song, at least 95 whole songs in 100 stay under way until their last note begins.
- **A song that breaks off isn't under way from 3 seconds after it stops,** until it gives its clue. In steady hiss as loud as the song, that's so at least 95 times in 100. Its `:lost` may come much later.

## What's proved
A song is an opening call and then a tune. An ear rates how likely each of the tune's notes is to be each pitch, and the proofs about clues start from those ratings.

- **No clue is given without its checksum.** `listen` gives a clue only if an ear's ratings decode to exactly that clue and its checksum, from all of the notes or the early ones. A listener reads a song by the same rule.
- **`listen` reports each song that it finds,** unless no tune is audible after the call, and it takes the call for a buzz or for part of a song that gave its clue.
- **A whole, clear tune gives back its size and its clue.** Clear means that each note's own pitch is rated above the others.
- **The SIMD decoder chooses the same bits as the plain one,** ties included, however long or noisy the song is. No message fits the ratings better, so its wrapping scores never lead to a wrong choice.
- **`sing` refuses a clue exactly when it's over 255 bytes.**
- **No clue or sound causes a panic or a hang,** unless memory or stack runs out, or a listener hears 35,000 years of sound without `finish`.
- **A listener is done with each song that it finds within 65 seconds of its start,** or when the sound ends. It keeps at most 8 seconds of sound, and the ratings of at most 65 songs, besides a few recent clues and which songs are under way.
- **The tuned code sings exactly what the plain code does,** and decodes a tune's ratings to the same size and clue. The two share the checksum, the encoder, the voices and the notes' timing, so only tests pin those.

## What's only tested
Finding a song in the sound and rating its notes well are only tested. So even "every clue comes back exactly" rests on tests, as do the other promises under "What you can count on", apart from the 65 seconds. These are only tested too:

- The checksum catches damage, and running garbles nothing.
- The early notes of a long clue are enough, which is how such a clue usually comes.
- A listener turns what it read into the right reports and starts, and agrees with `listen`. Its memory in bytes is only measured.
- Sound with no song gives nothing, and that includes steady buzzes. Telling a call from a buzz or a tune, and whether a tune is audible, are judgments that aren't proved.
- Where a song gives its clue, the same song with a wrong checksum gives `:lost`, among echoes and buzzes.
- Two songs that overlap are both reported if they start over a second apart, unless one's call is drowned. A standing bird that breaks off and starts again is heard.
- Songs are heard through noise, echo, clipping and clock drift.
- `listen` finds and hears what the plain code does. Its shortcuts count on bounds that are argued in comments, and aren't proved.
- The song is the one that sold birds know.

## Limits
These apply to `listen` and a listener alike.

**Wrong clues**
- About one damaged song in a billion passes its 32-bit checksum, and gives a wrong clue. For a clue of under 20 bytes, which gets half as many tries, it's one in two billion.
- A clue that passes its checksum early stands, whatever is sung after it.

**Walking and clocks**
- A child may set off, stop or turn back at any moment, even during the call, taking at least half a second to set off or stop and a second to turn. Any faster, and a song may be heard, lost or missed, but it isn't garbled.
- Walking birds need matching clocks. Those that stand still may have clocks 0.1% apart.
- For a standing bird with no noise, `start` is right to within 8 samples if the clocks match, and 16 if they don't. With such clocks, missing over two thirds of the call can make that 18. It's negative if listening began during the call.

**Songs that start together**
- Of two songs that start within a second of each other, only one is reported. It may be the fainter, or one that broke off. So a bird that starts again while the child changes pace can give only `:lost`.
- If two start together and both can be read, the shorter clue wins, unless the longer comes early and the shorter's header, which gives its size, can hardly be heard.
- Two birds that both wait for quiet can still start within 2.5 seconds of each other.

**Too many reports, or too few**
- A stray `:lost` can come beside a good clue, since that's better than silence about a drowned bird. An echo over a second late counts as a song, so a loud one gives the clue twice.
- Another bird's trill can give `:lost`, and so, rarely, can a sound that's made of the call's own chirps. Hiss could too: it once came within 2% of passing for a call, though 1,000 more hours gave nothing.
- A call with too few audible notes after it may be taken for a buzz, and give nothing. The first 15 notes, or three quarters of a second, are enough if they're clear. Echoes and noise make it take more, and 4 of 25,000 very harsh recordings with a wrong checksum gave nothing.
- A song of amplitude 3 or less can be missed if the samples have a large offset.

**Whether a song is under way**
- Squeaks and other birds can pass for a song's notes. So one that's drowned, or breaks off among them, may count until its `:lost`. So may one that's too blurred for its notes to stand out.
- A clear song that can't be heard for 2.5 seconds stops counting, until any clue comes. A song that gave its clue counts until it would have ended.

## How much noise it survives
```sh
stet build demo/main.stet -o tmp/demo
tmp/demo                 # sends 300 clues through shouts, wind and squeaking swings, standing and walking
tmp/demo --wav bird.wav  # saves one song to listen to, alone and then in noise
```
```text
noise over song  survived    lost  missed garbled
       no noise       300       0       0       0  #########################
          +0 dB       300       0       0       0  #########################
          +6 dB       300       0       0       0  #########################
          +9 dB       300       0       0       0  #########################
         +12 dB       300       0       0       0  #########################
         +15 dB       299       1       0       0  ########################
         +18 dB       230      70       0       0  ###################
         +21 dB       107     192       1       0  ########
         +24 dB        24     258      18       0  ##
         +27 dB         2     233      65       0
         +30 dB         0     139     161       0

A lost song failed its checksum. A missed one was never noticed.

At a steady walk of 1.5 m/s, toward the singer or away:
noise over song  survived    lost  missed garbled
       no noise       300       0       0       0  #########################
          +0 dB       300       0       0       0  #########################
          +6 dB       300       0       0       0  #########################
          +9 dB       300       0       0       0  #########################
         +12 dB       300       0       0       0  #########################
         +15 dB       298       2       0       0  ########################
         +18 dB       218      79       3       0  ##################
         +21 dB        79     207      14       0  ######
         +24 dB        14     233      53       0  #
         +27 dB         2     157     141       0
         +30 dB         0      76     224       0

Setting off, stopping or turning back once during the song:
noise over song  survived    lost  missed garbled
       no noise       300       0       0       0  #########################
          +0 dB       300       0       0       0  #########################
          +6 dB       300       0       0       0  #########################
          +9 dB       300       0       0       0  #########################
         +12 dB       290      10       0       0  ########################
         +15 dB       270      30       0       0  ######################
         +18 dB       207      93       0       0  #################
         +21 dB        74     219       7       0  ######
         +24 dB        15     246      39       0  #
         +27 dB         0     194     106       0
         +30 dB         0      85     215       0
```
The decibels compare the average power of all the noise, including the wind's rumble, with the song's.

## Speed and memory
Each time is the median of five runs on a shared Xeon with AVX-512, whose speed varies by up to twice. The programs are in bench/.

| | One core | Four cores |
|-|-|-|
| Sing 1,000 clues | 170 ms | 200 ms |
| Listen to each in its own noisy recording | 1,400 ms | 1,000 ms |
| Listen to three hours with 180 songs | 560 ms | 140 ms |
| Listen to one hour with 60 songs | 150 ms | |
| Listen to that hour live, in pieces of 160 samples | 470 ms | |
| The slowest of those pieces | 0.7 ms | |
| The piece in which a song that broke off is given up | 1.0 ms | |

`listen` uses every core, unless `STET_CORES` limits the program, and takes about 150 KB of stack on each. A listener starts no threads. Dead silence beside a loud sound is slower to search. The worst sound found is a buzz made of the call's chirps, which takes 130 ms a minute on one core. The decoder takes 11 ns a step, and is about 75 times as fast as the plain one.

Between pieces, a listener keeps up to 0.4 MB in the playground, and **3.0 MB at the worst** that was found. That's with a call and the longest clue's header every second, in pieces of nearly two seconds. In pieces of 160 samples, the same sound takes 2.8 MB. Each figure is what one of a hundred listeners added to a process. During a piece, checking a call against an earlier song's tune borrows up to 2 MB more, and many such calls can make the piece take 20 ms.

## Where things are
Each file begins by saying what it does, and NOTES.md has the rules that must always hold.

| Job | Files |
|-|-|
| The package's calls | birdsong.stet, listener.stet |
| From a clue to a song | frame.stet, convolution.stet, tune.stet, song.stet |
| Finding calls | finder.stet, evidence.stet, echo.stet, lookalike.stet, chirps.stet, band.stet, fft.stet, rows.stet |
| Rating notes | ear.stet, track.stet, pace.stet |
| From ratings to a clue | reading.stet, notes.stet, early.stet, clarity.stet, sizes.stet, viterbi.stet |
| Listening live | tape.stet, watch.stet, follower.stet, turns.stet |
| What the tuned code has to give | plain_*.stet, which no toy runs |
| Models and proofs | *_model.stet, trellis.stet, shuffle.stet, proved.stet, proofs/ |
| Tests, and the sounds that they share | *.tests, testing/ |
| Trials with hours of sound | field/, which the scripts in test/ run, and slow/, which you build and run by hand |
