// Writes sound as a WAV file, which any player can play.

import birdsong { sample_rate }

pub fn encode(samples: [i16]) -> List<u8> {
  data_size = u32(2 * samples.size)
  var file = copy "RIFF".bytes
  file.put_le32(36 + data_size)
  file.extend("WAVEfmt ")
  file.put_le32(16)  // the size of this section
  file.put_le16(1)   // plain samples
  file.put_le16(1)   // one channel
  file.put_le32(sample_rate)
  file.put_le32(2 * sample_rate)  // bytes a second
  file.put_le16(2)                // bytes a sample
  file.put_le16(16)               // bits a sample
  file.extend("data")
  file.put_le32(data_size)
  for level in samples { file.put_le16(u16.wrap(level)) }
  file
}
