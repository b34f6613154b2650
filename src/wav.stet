// The WAV format: 16-bit stereo PCM.

pub const sample_rate = 48_000

const header_bytes = 44
const frame_bytes = 4

// A frame is one sample for each ear. The format counts a file's bytes in 32 bits.
pub const most_frames = (0xffff_ffff - header_bytes) / frame_bytes
pub type FrameCount = Int where 0 <= it <= most_frames

// A sample that fits in 16 bits, either way up. Any larger one would clip.
pub const max_sample = 32_767
pub type Sample = Int where -max_sample <= it <= max_sample

pub fn header(frames: FrameCount) -> List<u8> {
  // It gives the sizes of all that follows it, so a player won't stop early.
  claim result.size == header_bytes
  claim result.le32(4) is some(size) and size == 36 + 4 * frames
  claim result.le32(40) is some(size) and size == 4 * frames

  var bytes = List<u8>()
  bytes.extend("RIFF")
  bytes.put_le32(u32(header_bytes - 8 + frames * frame_bytes))
  bytes.extend("WAVEfmt ")
  bytes.put_le32(16)  // The size of the fields from here to "data".
  bytes.put_le16(1)   // PCM
  bytes.put_le16(2)   // Channels
  bytes.put_le32(sample_rate)
  bytes.put_le32(sample_rate * frame_bytes)
  bytes.put_le16(frame_bytes)
  bytes.put_le16(16)  // Bits in a sample
  bytes.extend("data")
  bytes.put_le32(u32(frames * frame_bytes))
  bytes
}

// What a player makes of the two bytes at this position.
spec fn sample_in(bytes: [u8], at: Int) -> Int {
  if not 0 <= at < bytes.size - 1 { return 0 }
  high = Int(bytes[at + 1])
  Int(bytes[at]) + 256 * if high < 128 { high } else { high - 256 }
}

// The left and right samples of one of the frames in these bytes.
pub spec fn frame_in(bytes: [u8], frame: Int) -> (Int, Int) {
  (sample_in(bytes, 4 * frame), sample_in(bytes, 4 * frame + 2))
}

pub fn add_frame(edit bytes: List<u8>, left: Sample, right: Sample) {
  claim bytes.size == old bytes.size + 4 and bytes[..old bytes.size] == old bytes
  claim sample_in(bytes, old bytes.size) == left and sample_in(bytes, old bytes.size + 2) == right

  // Wrapping is how a negative sample gets its two's complement form.
  bytes.put_le16(u16.wrap(left))
  bytes.put_le16(u16.wrap(right))
}
