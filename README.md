# birdsong

A Stet package that lets one toy bird sing a treasure-hunt clue to another across a playground. It turns a clue into chirps and trills, and turns noisy sound back into the clue, live or from a recording.

## Using it
Add it to your project with `stet add PATH/TO/THIS/FOLDER toys/birdsong`, and then:

```stet
import toys/birdsong

fn main() {
  samples = birdsong.sing("Look under the bench beside the red slide.")

  // One bird plays the samples, and the other records them.
  for heard in birdsong.listen(samples) {
    match heard {
      :clue(clue) => Console.print(clue)
      :lost => Console.print("Please sing that again!")
    }
  }
}
```

| Call | What it does |
|-|-|
| `sing(clue)` | Returns the song. It fails with `ClueTooLong` above 255 bytes of UTF-8. The clue above takes 12 seconds to sing, and the longest 58. |
| `listen(samples)` | Returns `:clue(text)` or `:lost` for each song in a recording, in order, and an empty list if it finds none. |
| `Listener.new()` | Returns a listener, which a toy keeps and feeds. |
| `listener.hear(piece)` | Takes the next piece of sound, of any size, and returns the reports that are ready, in order of start. You needn't keep the piece. Never leave out a sample: give as much silence in place of any that were dropped. |
| `listener.finish()` | Says that the sound has ended, and returns every remaining report. The listener then starts afresh, counting from 0. |
| `listener.is_song_under_way()` | Says whether another bird is singing. Asking changes nothing. |

The package touches no device: you play and record. A song may start anywhere in a recording and be of any loudness. Either bird may be carried at a walk, and you needn't say how fast.

### Listening live
```stet
import toys/birdsong

fn main() {
  // This stands in for a microphone, which gives 10 ms of sound at a time.
  second = List.filled(birdsong.sample_rate, i16(0))
  sound = second + birdsong.sing("Look under the bench beside the red slide.") + second

  var listener = birdsong.Listener.new(), is_waiting = false
  for piece in sound.chunks(160) {
    for report in listener.hear(piece) { show(report) }

    if listener.is_song_under_way() != is_waiting {
      is_waiting = not is_waiting
      Console.print(if is_waiting { "Hush, a bird is singing." } else { "It's my turn." })
    }
  }

  // The toy is switched off.
  for report in listener.finish() { show(report) }
}

fn show(report: birdsong.Report) {
  match report.heard {
    :clue(clue) => Console.print("From sample {report.start}: {clue}")
    :lost => Console.print("Please sing that again!")
  }
}
```
```text
Hush, a bird is singing.
From sample 16000: Look under the bench beside the red slide.
It's my turn.
```
A report's `start` is the sample at which the song's call began, counting the first sample given as 0. It's negative if listening began during the call, and for a standing bird with no noise it's right to within 8 samples if the clocks match, and 16 if they're up to 0.1% apart. With such clocks, missing over two thirds of the call can make that 18. However the sound is cut, the reports are what `listen` gives for the whole of it, once they're put in order of start.

Time here means sound given, and never a clock.
- **A clue of 20 bytes or more comes by three quarters of its song,** as that's heard from its start to its end. That's for one bird with no noise, standing or walking. In steady hiss as loud as the song, at least 95 in 100 are that early. An early report is an ordinary one, and isn't given again when the song ends.
- **Any clue comes within half a second of its song's end,** standing or walking. It waits for no other song, so it may come before an earlier song's `:lost`.
- **`:lost` comes within 65 seconds of its start.** For one standing bird with no noise, whose song has only a wrong checksum, it comes within half a second of the song's end.
- **A song is under way** from 2.5 seconds after its start until its last note begins, and no longer half a second after it ends, even if its clue came early or its checksum is wrong. That's for one bird with no noise, standing or walking. Silence, hiss and a steady buzz aren't songs.
- **After the call, a silent gap of up to a second doesn't end a song.** In steady hiss up to 12 dB louder than the song, at least 95 whole songs in 100 stay under way until their last note begins. Both are for one bird, standing or walking.
- **A song that breaks off isn't under way from 3 seconds after it stops,** until it gives its clue. For one bird, standing or walking, that's always so with no noise, and at least 95 times in 100 in steady hiss as loud as the song. Its `:lost` may come much later.

### Limits
These all apply to a listener too.
- **A clue has at most 255 bytes,** and sound is 16-bit mono at 16,000 samples a second.
- **No sample may be left out.** Notes are read by their timing, so leaving out even one piece of 160 samples can lose the clue. If a microphone drops any samples, put as much silence in their place.
- **Walk, don't run.** The birds may near or part at up to 1.5 m/s, if their clocks match. The child may set off, stop or turn back at any moment, even during the call, taking at least half a second to set off or stop and a second to turn. Any faster, and a song may be heard, lost or missed, but it isn't garbled. Birds that stand still may have clocks that differ by 0.1%.
- **One wall does no harm at a steady walk.** With no noise, every clue comes with one echo of up to half its amplitude, 1 to 15,000 samples late, at any steady pace from standing to a full walk either way. It comes once, within half a second of the end of the song and its echo. Its start may be the song's or the echo's.
- **Have birds take turns.** Of two songs that start within a second of each other, only one is reported, even if it's one bird that starts again. If they start together and both can be read, the shorter clue wins, unless the longer comes early and the shorter's header can hardly be heard.
- **Noise can blur whether a song is under way.** Squeaks and other birds can pass for its notes, so one that's drowned, or breaks off among them, may count until its `:lost`, which is up to 65 seconds after its start. So may one that's too blurred for its notes to stand out. A clear one that can't be heard for 2.5 seconds stops counting, until any clue comes. If a song gave its clue, it stays until it would have ended. And a song isn't noticed at once, so two birds that both wait for quiet can still start within 2.5 seconds of each other.
- **Give `listen` the whole song.** It's found by the call in its first second, so a recording that missed the call gives nothing for that song.
- **A stray `:lost` can come beside a good clue,** since that's better than silence about a drowned bird. An echo over a second late counts as a song, so a loud one gives the clue twice.
- **A call with too few audible notes after it may be taken for a buzz,** and then gives nothing. 15 clear notes are enough to tell, which is the first three quarters of a second after the call. It takes more of them the more that echoes or noise blur them.
- **A clue that passes its checksum early stands, whatever is sung after it.** That's so for `listen` too.
- **About one damaged song in a billion passes its checksum,** and gives a wrong clue. The checksum has 32 bits, and a song that fails it is read a second time, as if at a walk. Both readings are also tried early. A clue of under 20 bytes has no early tries, so for it that's one in two billion.

## The demo
```sh
stet build demo/main.stet -o tmp/demo
tmp/demo                 # sends 300 clues through shouts, wind and squeaking swings, standing and walking
tmp/demo --wav bird.wav  # saves one song to listen to, alone and then in noise
```
```text
noise over song  survived    lost  missed garbled
       no noise       300       0       0       0  #########################
          +0 dB       300       0       0       0  #########################
          +6 dB       300       0       0       0  #########################
          +9 dB       300       0       0       0  #########################
         +12 dB       300       0       0       0  #########################
         +15 dB       299       1       0       0  ########################
         +18 dB       230      70       0       0  ###################
         +21 dB       107     192       1       0  ########
         +24 dB        24     258      18       0  ##
         +27 dB         2     233      65       0
         +30 dB         0     139     161       0

A lost song failed its checksum. A missed one was never noticed.

At a steady walk of 1.5 m/s, toward the singer or away:
noise over song  survived    lost  missed garbled
       no noise       300       0       0       0  #########################
          +0 dB       300       0       0       0  #########################
          +6 dB       300       0       0       0  #########################
          +9 dB       300       0       0       0  #########################
         +12 dB       300       0       0       0  #########################
         +15 dB       298       2       0       0  ########################
         +18 dB       218      79       3       0  ##################
         +21 dB        79     207      14       0  ######
         +24 dB        14     233      53       0  #
         +27 dB         2     157     141       0
         +30 dB         0      76     224       0

Setting off, stopping or turning back once during the song:
noise over song  survived    lost  missed garbled
       no noise       300       0       0       0  #########################
          +0 dB       300       0       0       0  #########################
          +6 dB       300       0       0       0  #########################
          +9 dB       300       0       0       0  #########################
         +12 dB       290      10       0       0  ########################
         +15 dB       270      30       0       0  ######################
         +18 dB       207      93       0       0  #################
         +21 dB        74     219       7       0  ######
         +24 dB        15     246      39       0  #
         +27 dB         0     194     106       0
         +30 dB         0      85     215       0
```
The decibels compare the average power of all the noise, including the wind's rumble, with the song's. The noise is made up, and nothing here has been tried with a real speaker and microphone.

## How it works
| File | Its job |
|-|-|
| frame.stet | Follows the clue with a CRC-32C. |
| convolution.stet | Encodes with the rate 1/2 code of constraint length 7, which has 64 states. |
| tune.stet | Scatters the coded bits over notes of 16 pitches, behind a header that gives the clue's size. Also tells whether a tune is audible, whatever its checksum. |
| song.stet | Sings an opening call, and then the notes, as phrases in four voices between 1.5 and 6 kHz. |
| pace.stet | Says how a walk stretches a song and moves its pitches. |
| band.stet | Moves the call's band down to zero hertz. |
| chirps.stet | Fits the call's chirps to that band: exactly, or by an FFT (fft.stet, rows.stet) with a bound on its error. |
| evidence.stet | Adds up the evidence for a call at each moment and each of seven paces, in a window that slides along the recording. |
| finder.stet | Searches stretches of a recording on every core, and chooses the calls, by their evidence and, against an echo, by their loudness. Where the FFT's bounds leave a choice open, it measures exactly. |
| lookalike.stet | Tells a call from other sounds that pass for one, so that those aren't reported as lost songs. |
| ear.stet | Keeps time with the singer, and rates how likely each pitch is for each note. A standing ear tries first, and then a walking one, which also follows the speed. |
| early.stet | Says which notes are enough for a first try at a long clue: those that end in the first 72% of its song. The rest count as unheard. |
| listener.stet | Listens live. tape.stet keeps the last few seconds, watch.stet finds the calls in them, and follower.stet rates a song's notes as they come, with both ears. |
| turns.stet | Says which songs are under way. A song's turn ends where its header says, or once no notes have been heard for a while. |
| viterbi.stet | Adds, compares and selects 64 scores in SIMD lanes. The 16-bit scores wrap, and only their differences, which stay small, are compared. |
| plain_*.stet | The slow and obvious versions, which say what the tuned code has to give. No toy runs them. |

## Speed
bench/day.stet times a day of treasure hunts, one call after another. These are its times on a shared Xeon with AVX-512.

| | Before tuning | One core | Four cores |
|-|-|-|-|
| Sing 1,000 clues | 2,830 ms | 70 ms | 70 ms |
| Listen to each in its own noisy recording | 2,100 ms | 1,250 ms | 720 ms |
| Listen to three hours with 180 songs | 1,320 ms | 420 ms | 135 ms |

The first column is from before `listen` followed a walk, and all three are from before it tried long clues early. On another machine, that left these times about the same, except that listening to each clue on four cores took 5 to 15% longer. A song whose early try passes is read a little sooner. One that only passes at the end takes about 0.1 ms more, since the walking ear may have had an early clue.

`listen` uses every core, unless `STET_CORES` limits the program. Its search takes about 150 KB of stack on each, however long the recording is. It gains less where there's dead silence beside a loud sound, as in a song with no noise, since that's measured exactly. The worst sound found is a buzz made of the call's chirps, which on one core takes 80 ms a minute, about as long as with the plain code. bench/odd.stet times those.

bench/live.stet times an hour of the playground with a song each minute, on one core. A listener starts no threads.

| | |
|-|-|
| That hour as a whole recording | 140 ms |
| That hour in pieces of 160 samples | 430 ms |
| Its slowest piece | 0.8 ms |
| The piece in which a song that broke off is given up | 0.9 ms |
| Memory kept between pieces, in the playground | 0.3 MB |
| The same at the worst, with a call and the longest clue's header every second | 2.2 MB |

The memory is what each of a hundred listeners added to a process. During a piece, checking a call against an earlier song's tune borrows up to 2 MB more.

The decoder takes 7 to 10 ns a step, and is 60 to 100 times as fast as plain_viterbi.stet, which bench/main.stet shows. To run a benchmark, run what `stet build bench/NAME.stet` makes.

## What's proved
A song is an opening call and then a tune, and an ear rates how likely each of the tune's notes is to be each pitch. The rules about clues start from those ratings. Finding a song in the sound, and rating its notes well, are only tested.

- **No clue is given without its checksum.** `listen` gives a clue only if an ear's ratings decode to exactly that clue and its checksum, from all of the notes or the early ones. A listener reads a song by the same rule, but turning what it read into reports is only tested.
- **`listen` reports each song that it finds,** as its clue or as lost. It leaves one out only if no tune is audible after the call, and it takes the call for a steady buzz or for part of a song that gave its clue. Those judgments are only tested.
- **A whole, clear tune gives back its size and its clue.** Clear means that each note's own pitch is rated above the others. That's only part of the way from `sing` to `listen`, so "without noise, every clue comes back" is only tested. So is the early try, which is how a clue of 20 bytes or more usually comes.
- **The SIMD decoder chooses the same bits as the plain one,** ties included, however long or noisy the song is. No message agrees with the ratings better than the one that it chooses, so its wrapping scores never lead to a wrong choice.
- **`sing` refuses a clue exactly when it's over 255 bytes.**
- **No clue or sound makes `sing`, `listen` or a listener panic or hang,** unless memory or stack runs out, or a listener hears 35,000 years of sound without `finish`.
- **A listener is done with each song that it finds within 65 seconds of its start,** or when the sound ends. That it gives the right report, and its shorter deadlines, are only tested.
- **A listener keeps at most 8 seconds of sound, and the ratings of at most 65 songs.** It also keeps a few recent clues, and which songs are under way. What it all comes to in bytes is only measured.
- **The tuned code sings exactly what the plain code does, and decodes a tune's ratings to the same size and clue.** The two share the checksum, the encoder, the voices and the notes' timing, so those are only pinned by tests.

trellis.stet, shuffle.stet and tune_model.stet are the models that the claims name. proved.stet has the rules that take several calls to state, and proofs/ has the longer lemmas.

## What's only tested
- Without noise, a song is found and its notes are rated clearly: at every size, with every pitch in every voice, and for generated text.
- Without noise, a walk gives just the clue: at every size, steadily, with a turn during the call, and with many changes of pace. field/moving_bird.stet tries those, and that running garbles nothing.
- One echo doesn't cost the clue at a steady walk. field/wall.stet tries 6,000 of them, live and whole, at every size.
- The checksum catches damage.
- Where a song gives its clue, the same song with a wrong checksum gives `:lost`, among generated echoes and buzzes. Of 25,000 harsher recordings, with up to 14 copies, a buzz that drowns part of the song or a walk besides, 4 gave nothing.
- `listen` finds and hears what the plain code does. The tests compare them on generated recordings, and slow/agree.stet on 10,000 from the playground. The search counts on bounds on the FFT's rounding. chirps.stet and evidence.stet argue why they hold for every sound, but those arguments aren't proved. The tests try the doubts on the worst estimates that the bounds allow.
- A listener's reports are the whole recording's, however the sound is cut. field/live.stet compares them on 200 crowded playgrounds and 400 duets, and slow/agree.stet on its 10,000 recordings.
- A listener's starts, its deadlines of three quarters and of half a second, and when a song is under way. field/live.stet tries those at every size: standing, with clocks apart, and walking. It also tries the early deadline in 200 hisses, and gives a listener forty hours of silence. test/readme_loop.sh runs the loop above.
- A song that breaks off is given up, and a gap or loud hiss doesn't end one. field/turns.stet tries 1,000 breaks, 1,000 songs with gaps, 200 restarts and 500 hisses, standing and walking, and 400 blurred or drowned songs.
- The early notes are enough. For every size from 20 to 255, early.tests works out that they tell any two frames apart, and that no ear can need over three quarters of the song to rate them. slow/early.stet tries 12,000 walks, 12,000 wrong checksums among echoes and buzzes, and 3,000 pairs of songs that start together or take over from each other.
- When both ears pass the checksum, `listen` gives the shorter clue, within the limit above. It skips the walking ear by a bound on how well a smaller size could fit, and that bound isn't proved.
- The song is the one that sold birds know: sold_birds.tests pins its frame, its notes at every size, and all 66 of its sounds.
- Songs are heard through noise, echo, clipping and clock drift. test/demo_table.sh checks the demo's tables above.
- Two songs that start over a second apart are both reported when they overlap, unless one's call is drowned. A standing bird that breaks off and starts again is heard, which field/restart.stet tries at every sample of the call.
- Sound with no song gives nothing, and that includes steady buzzes, standing or walking. field/long_noise.stet listens to 30 hours of hiss and 2 of the playground. That's a matter of odds: hiss once came within 2% of a call's threshold, though 1,000 more hours of it gave nothing. Noise that passed would be reported as a lost song. So, rarely, is a sound that's made of the call's own chirps.
