// The tag in an ID3 chunk, in version 2.3 or 2.4.
//
//   tag    "ID3", the version, its revision, flags, the size of the rest, frames, and then zeros
//   frame  a four-byte id, the size of the body, status flags, format flags, and the body
//   body   for a text, a byte that names its encoding, and then the text
//
// A size is four bytes, big-endian. Each byte holds only seven bits, except in a frame of 2.3.
import ./entries { Id }

const header_size = 10          // of the tag, and of a frame
const max_size = (1 << 28) - 1  // the most that four times seven bits can say

// The title, the artist and the album. Other frames are never looked into.
const text_ids: List<Id> = ["TIT2", "TPE1", "TALB"]

table Version | number: u8 {
  v2_3        | 3
  v2_4        | 4
}

// `bytes` has the header too. A frame that's removed has none, and so keeps its place in case it's
// set again.
data Frame { id: Id, bytes: List<u8> }

pub type Tag {
  version: Version,
  revision: u8,
  size: Size,  // as it was read
  frames: List<Frame>,
  behind: List<u8>,  // the rest of the chunk
}

pub table Flaw | message: Str {
  too_short    | "is too short for its tag"
  no_tag       | "doesn't begin with an ID3 tag"
  version      | "has a tag whose version isn't 2.3 or 2.4"
  header_flags | "has a tag with a header flag"
  not_frames   | "has a tag that isn't whole frames and then zeros"
  format_flags | "has a title, artist or album with format flags"
  undecodable  | "has a title, artist or album that can't be decoded"
}

pub fn parse(payload: [u8]) -> Tag fails Flaw {
  claim never panics

  if payload.size < header_size { fail :too_short }
  if not payload.starts_with("ID3") { fail :no_tag }
  version = Version.all.first_where(known => known.number == payload[3]) else fail :version
  if payload[5] != 0 { fail :header_flags }
  size = from_seven_bits(payload.load_be32(6)) else fail :no_tag
  var rest = payload.slice(header_size, header_size + size) else fail :too_short
  var frames = List<Frame>()
  while rest.first() is some(byte) and byte != 0 {
    frame = first_frame(rest, version) else fail :not_frames
    rest = rest[frame.bytes.size..]
    if text_ids.has(frame.id) {
      if frame.bytes[9] != 0 { fail :format_flags }
      if decode(frame.bytes[header_size..]) is none { fail :undecodable }
    }

    frames.push(frame)
  }

  if rest.any(byte => byte != 0) { fail :not_frames }
  Tag { version, revision: payload[4], size, frames, behind: payload[header_size + size..] }
}

fn first_frame(bytes: [u8], version: Version) -> Frame? {
  if bytes.size < header_size { return none }
  if not bytes[..4].all(byte => byte is 'A'..='Z' | '0'..='9') { return none }
  stored = bytes.load_be32(4)
  size = if version == :v2_3 { Size(stored) } else { try from_seven_bits(stored) }
  Frame {
    id: [bytes[0], bytes[1], bytes[2], bytes[3]],
    bytes: try bytes.slice(0, header_size + size),
  }
}

fn from_seven_bits(stored: u32) -> Size? {
  [a, b, c, d] = stored.be_bytes()
  if a > 127 or b > 127 or c > 127 or d > 127 { return none }
  ((Int(a) * 128 + b) * 128 + c) * 128 + d
}

pub data TooLarge {}

fn to_seven_bits(size: Size) -> [u8; 4] {
  if size > max_size { fail TooLarge {} }
  [u8(size >> 21), u8((size >> 14) & 127), u8((size >> 7) & 127), u8(size & 127)]
}

// Of repeats, this is the first one's. It's empty if there's no such frame.
pub fn Tag.text(self, id: Id) -> Text {
  require text_ids.has(id)

  frame = @frames.first_where(each_one => each_one.id == id) else return ""
  if frame.bytes.is_empty() { return "" }
  decode(frame.bytes[header_size..]) else panic("the text was decoded when it was read")
}

// A text of none removes the frame. Either way, its repeats go.
pub fn Tag.set(edit self, id: Id, text: Str?) {
  // The other frames keep their bytes and their order, and the rest of the chunk is left alone.
  claim @frames.filter(frame => frame.id != id) == (old @frames).filter(frame => frame.id != id)
  claim identical(self, Tag { ..old self, frames: @frames })
  claim if succeeds { @frames.count(frame => frame.id == id) <= 1 }

  bytes: List<u8> = if text is some(new) { text_frame(id, new, @version) } else { [] }
  place = @frames.find_where(frame => frame.id == id)
  if place is none and text is none { return }
  @frames.retain(frame => frame.id != id)
  @frames.insert(place else @frames.size, Frame { id, bytes })
}

fn text_frame(id: Id, text: Str, version: Version) -> List<u8> {
  body = encode_text(text, version)
  if body.size > max_size { fail TooLarge {} }
  size = if version == :v2_3 { u32(body.size).be_bytes() } else { to_seven_bits(body.size) }
  concat([id, size, [0, 0], body])
}

// Returns the chunk's payload. The tag keeps its size while its frames fit.
pub fn Tag.encode(self) -> List<u8> {
  claim if succeeds {
    result.size == header_size + max(@size, @frames.sum(frame => frame.bytes.size)) + @behind.size
      and result.ends_with(@behind)
  }

  size = max(@size, @frames.sum(frame => frame.bytes.size))
  var payload = concat(["ID3", [@version.number, @revision, 0], to_seven_bits(size)])
  for frame in @frames { payload.extend(frame.bytes) }
  payload.grow_to(header_size + size, 0)
  payload.extend(@behind)
  payload
}

// In the order of the bytes that name them.
type Encoding = latin_1 | marked_utf16 | big_endian_utf16 | utf8

fn encode_text(text: Str, version: Version) -> List<u8> {
  if version == :v2_4 { return concat([[u8(Int(Encoding.utf8))], text]) }
  units = utf16_of(text)
  if units.all(unit => unit <= 0xff) {
    return concat([[u8(Int(Encoding.latin_1))], units.map(unit => u8(unit))])
  }

  var body: List<u8> = [u8(Int(Encoding.marked_utf16)), 0xff, 0xfe]
  for unit in units { body.put_le16(unit) }
  body
}

fn decode(body: [u8]) -> Text? {
  encoding = try Encoding.all.get(try body.first())
  bytes = body[1..]
  match encoding {
    :latin_1 => Text.from_latin1(bytes.cut(0).0)
    :marked_utf16 => match bytes {
      [] | [0, 0, ..] => ""
      [0xff, 0xfe, ..] => decode_utf16(bytes[2..], is_big_endian: false)
      [0xfe, 0xff, ..] => decode_utf16(bytes[2..], is_big_endian: true)
      else => none
    }
    :big_endian_utf16 => decode_utf16(bytes, is_big_endian: true)
    :utf8 => try bytes.cut(0).0.utf8()
  }
}

fn decode_utf16(bytes: [u8], is_big_endian: Bool) -> Text? {
  var units = List<u16>()
  for pair in bytes.chunks(2) {
    unit = try if is_big_endian { pair.be16(0) } else { pair.le16(0) }
    if unit == 0 { break }
    units.push(unit)
  }

  // Half a surrogate pair is decoded as U+FFFD, and so doesn't come back.
  text = Text.from_utf16(units)
  if utf16_of(text) == units { text } else { none }
}

fn utf16_of(text: Str) -> List<u16> {
  var units = List<u16>()
  units.extend_utf16(text)
  units
}
