test "the noise has a power of 1, and a seed repeats it" {
  var rng = random.new(7), again = random.new(7)
  sound = noise(3 * sample_rate, edit rng)
  expect (math.dot(sound, sound) / F32(sound.size)).is_near(1.0, 0.001)
  expect sound == noise(3 * sample_rate, edit again)
}
