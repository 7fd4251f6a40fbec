import random
import ./demo/walk { Walk }
import ./plain_ear

// One verse has every voice.
const verse_size = 61

test "every pitch is rated far above the rest, in every voice, loud or faint" {
  note = each(0..pitch_count)
  divisor = each(1, 1000)
  samples = song.render(List<Note>.filled(verse_size, note)).map(level => level / i16(divisor))
  var ear = Ear.standing()
  for ratings in ear.rate_notes(samples, 0, verse_size) {
    for pitch, likelihood in ratings {
      expect if pitch == note { likelihood > 120 } else { likelihood < 20 }
    }
  }
}

// Correlates with one pitch at a time, straight from the song's own description.
fn plain_energy(samples: [i16], voice: Voice, note: Note) -> F64 {
  var along = 0.0, across = 0.0
  for at, level in samples {
    angle = tau * (voice.phase(at) + F64(125 * note * at) / 16_000.0)
    along += F64(level) * song.swell(F64(at)) * angle.cos()
    across += F64(level) * song.swell(F64(at)) * angle.sin()
  }

  along * along + across * across
}

test "the spectrum of any sound is what plain correlation gives" (seed: u32, voice: Voice) {
  var rng = random.new(seed)
  samples = List.filled_by(note_length, _ => i16.wrap(rng.next()))
  for note, energy in spectrum_at(samples, 0, voice, 0) {
    expect (F64(energy).sqrt() - plain_energy(samples, voice, note).sqrt()).abs() < 2.0
  }
}

test "silence, and notes outside the recording, are rated as unheard" {
  silence = List.filled(song.length(1), i16(0))
  var ear = Ear.standing()
  expect ear.rate_notes(silence, each(-100_000, 0, 100_000), 1) == [tune.no_ratings]
}

test "an ear that starts off the beat finds it within a verse" {
  error = each(-20, 20)
  samples = song.render(List<Note>.filled_by(verse_size, index => index * 7 % pitch_count))
  var ear = Ear.standing()
  _ = ear.rate_notes(samples, error, verse_size)
  expect ear.delay.is_near(F32(-error), 1.0)
}

fn agrees_with_plain(samples: [i16], start: Int, count: Size) -> Bool {
  var ear = Ear.standing(), plain = plain_ear.Ear.new(samples, start)
  ear.rate_notes(samples, start, count) == plain.rate_notes(count) and ear.delay == plain.delay
}

test "a noisy verse gets the plain ear's ratings, and its delay to the last bit" (
  seed: u32,
  loudness: u8,
  error: i8,
) {
  var rng = random.new(seed)
  notes = List<Note>.filled_by(verse_size, _ => rng.below(pitch_count))
  hiss = 100 * Int(loudness)
  samples = song.render(notes).map(level => level / 8 + i16(rng.between(-hiss, hiss)))
  expect agrees_with_plain(samples, error, verse_size)
}

test "a walking ear learns a steady speed from a guess that's a step off, and hears every note" {
  (speed, guess) = each((1.5, -2), (0.7, -2), (0.0, 1), (-1.2, 3), (-1.5, 2))
  notes = List<Note>.filled_by(verse_size, index => index * 7 % pitch_count)
  samples = Walk { speed }.hear(song.render(notes))
  var ear = Ear.walking(guess)
  for at, ratings in ear.rate_notes(samples, 0, verse_size) {
    if at >= 14 { expect ratings[notes[at]] > 120 }
  }

  expect F64(ear.speed).is_near(-speed, 0.25)
}

test "a noisy walk gets the plain ear's ratings, and its delay to the last bit" (
  seed: u32,
  loudness: u8,
  guess: Pace,
) {
  var rng = random.new(seed)
  sung = song.render(List<Note>.filled_by(verse_size / 2, _ => rng.below(pitch_count)))
  hiss = 100 * Int(loudness)
  samples = walk.aimless(sung.size, edit rng)
    .hear(sung)
    .map(level => level / 8 + i16(rng.between(-hiss, hiss)))
  var ear = Ear.walking(guess), plain = plain_ear.Ear.walking(samples, 0, guess)
  expect ear.rate_notes(samples, 0, verse_size) == plain.rate_notes(verse_size)
    and ear.delay == plain.delay
}

test "an ear that's given no more sound than it asks for hears the same" (seed: u32, guess: Pace) {
  var rng = random.new(seed), whole = Ear.walking(guess), waiting = Ear.walking(guess)
  samples = List.filled_by(song.length(5), _ => i16.wrap(rng.next()))
  for ratings in whole.rate_notes(samples, 0, 5) {
    expect waiting.rate_notes(samples[..waiting.reach()], 0, 1) == [ratings]
  }

  expect waiting == whole
}

test "a note at either end of the recording gets the plain ear's ratings" {
  var rng = random.new(1)
  samples = List.filled_by(note_length + each(0, 20, 40), _ => i16.wrap(rng.next()))
  for at in -2 * probe..4 * probe {
    expect agrees_with_plain(samples, at - song.place(0).start, 1)
  }
}

test "the lowest of equally loud pitches is the loudest" {
  var spectrum: Spectrum = [0.0; pitch_count]
  expect loudest(spectrum) == 0
  (spectrum[5], spectrum[9], spectrum[12]) = (1.5, 2.5, 2.5)
  expect loudest(spectrum) == 9
}

test "a spectrum's total is the plain ear's, to the last bit" (seed: u32) {
  var rng = random.new(seed), spectrum: Spectrum = [0.0; pitch_count]
  for edit energy in spectrum { energy = F32(1e6 * rng.float()) }
  expect total_energy(spectrum) == math.sum(spectrum)
}
