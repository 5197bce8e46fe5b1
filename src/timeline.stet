// What a cue's time depends on: how fast the sound's frames go by, and how many there are.
import ./riff { Damaged }
import ./timecode { FrameRate }

// This format has its real code at byte 24.
const extensible = 0xfffe

// PCM, floats, A-law and µ-law have one block for each frame. An extensible format that doesn't say
// what it holds is taken for PCM.
const uncompressed_formats: List<u16> = [1, 3, 6, 7, extensible]

// `frame_count` is unknown for a compressed sound.
pub data Timeline { rate: FrameRate, frame_count: Size? }

// Reads the sound's format. `read(offset, size)` returns that part of the file.
pub fn load<E>(layout: riff.Layout, read: fn(Size, Size) -> List<u8> fails E) -> Timeline {
  format_chunk = layout.find(:format) else fail Damaged.missing("fmt ")
  sound = layout.find(:sound) else fail Damaged.missing("data")
  if format_chunk.payload_size < 14 { fail Damaged.malformed("fmt ") }
  format = read(format_chunk.offset + riff.header_size, min(format_chunk.payload_size, 26))
  rate = FrameRate.of(format.load_le32(4)) else fail Damaged.malformed("fmt ")
  block_size = format.load_le16(12)
  var code = format.load_le16(0)
  if code == extensible and format.le16(24) is some(real_code) { code = real_code }
  has_plain_frames = uncompressed_formats.has(code) and block_size > 0
  Timeline {
    rate,
    frame_count: if has_plain_frames { sound.payload_size / block_size } else { none },
  }
}
