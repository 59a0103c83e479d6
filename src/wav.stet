// Sound as a list of samples, and as a WAV file.
import math { tau }

pub const samples_per_second = 44_100

// When a sample comes, in seconds.
pub fn time_of(sample: Int) -> F64 { F64(sample) / F64(samples_per_second) }

// A pure tone, this many cycles in.
pub fn tone(cycles: F64) -> F64 { (cycles * tau).sin() }

// Mono and 16-bit.
pub fn encode(samples: [i16]) -> List<u8> {
  var bytes = copy "RIFF".bytes
  bytes.put_le32(u32(36 + 2 * samples.size))
  bytes.extend("WAVEfmt ")
  bytes.put_le32(16)  // The size of the format, which follows.
  bytes.put_le16(1)   // Plain samples.
  bytes.put_le16(1)   // One channel.
  bytes.put_le32(samples_per_second)
  bytes.put_le32(2 * samples_per_second)
  bytes.put_le16(2)   // Bytes in a sample.
  bytes.put_le16(16)  // Bits in a sample.
  bytes.extend("data")
  bytes.put_le32(u32(2 * samples.size))
  for sample in samples { bytes.put_le16(u16.wrap(sample)) }
  bytes
}

expect encode([1, -2]) == concat([
  "RIFF",
  [40, 0, 0, 0],
  "WAVEfmt ",
  [16, 0, 0, 0, 1, 0, 1, 0],
  [0x44, 0xac, 0, 0, 0x88, 0x58, 1, 0, 2, 0, 16, 0],
  "data",
  [4, 0, 0, 0, 1, 0, 0xfe, 0xff],
])
