// Builds WAVE files for the tests, with none of the program's code.

pub fn le32(number: Int) -> List<u8> { copy u32(number).le_bytes()[..] }

pub fn chunk(id: Text, payload: List<u8>) -> List<u8> {
  concat([id, le32(payload.size), payload, List.filled(payload.size % 2, u8(0))])
}

// Bytes that differ from their neighbors, so that a copy to the wrong place shows.
pub fn noise(size: Size) -> List<u8> { List.filled_by(size, i => u8(1 + (i * 7 + size) % 251)) }

// Reads a file that's in memory, as the program reads one on the disk.
pub fn part_of(file: [u8], at: Size, size: Size) -> List<u8> { copy file[at..at + size] }

// `size` includes the header.
pub fn filler(size: Size) -> List<u8> { chunk("JUNK", List.filled(size - 8, u8(0))) }

// Mono 8-bit PCM. At the default rate, a byte of sound is a millisecond.
pub fn format(rate: Int = 1000) -> List<u8> {
  chunk("fmt ", concat([[1, 0, 1, 0], le32(rate), le32(rate), [1, 0, 8, 0]]))
}

pub fn sound(size: Size) -> List<u8> { chunk("data", noise(size)) }

pub fn wave(chunks: List<List<u8>>) -> List<u8> { chunk("RIFF", concat(["WAVE", chunks.join([])])) }

// An RF64 file that has a format, a sound and then the other chunks.
pub fn rf64(sound_size: Size, others: List<List<u8>>) -> List<u8> {
  long_wave("RF64", [format(), sound(sound_size)] + others)
}

// An RF64 or BW64 file that has these chunks behind its ds64.
pub fn long_wave(id: Text, take chunks: List<List<u8>>) -> List<u8> {
  unknown = le32(0xffff_ffff)
  at = chunks.find_where(bytes => bytes.starts_with("data")) else panic("no sound")
  sound_size = Int(chunks[at].load_le32(4))
  chunks[at][4..8].copy_from(unknown)
  rest = chunks.join([])
  sizes = [40 + rest.size, 0, sound_size, 0, sound_size, 0, 0].flat_map(half => le32(half))
  concat([id, unknown, "WAVE", chunk("ds64", sizes), rest])
}

pub fn tags(entries: List<(Text, Text)>) -> List<u8> {
  body = entries.map(((id, text)) => chunk(id, concat([text, [0]])))
  chunk("LIST", concat(["INFO", body.join([])]))
}

// Each cue is its number and its frame.
pub fn cue_points(cues: List<(Int, Int)>) -> List<u8> {
  body =
    cues.map(((number, frame)) => concat([le32(number), le32(frame), "data", [0; 8], le32(frame)]))
  chunk("cue ", concat([le32(cues.size), body.join([])]))
}

// Each entry is its id, the number of its cue and its text.
pub fn cue_texts(entries: List<(Text, Int, Text)>) -> List<u8> {
  body = entries.map(((id, number, text)) => chunk(id, concat([le32(number), text, [0]])))
  chunk("LIST", concat(["adtl", body.join([])]))
}

// A text in a field of that size.
pub fn field(text: [u8], size: Size) -> List<u8> {
  concat([text, List.filled(size - text.size, u8(0))])
}

// These two have their usual sizes, and no zero in their other fields.
pub fn bext(description: [u8]) -> List<u8> { chunk("bext", field(description, 256) + noise(346)) }

pub fn cart(title: [u8], artist: [u8]) -> List<u8> {
  chunk("cart", concat(["0101", field(title, 64), field(artist, 64), noise(1916)]))
}

// Four digits in that base, from the highest down.
fn digits(number: Int, base: Int) -> List<u8> {
  List.filled_by(4, i => u8(number / base.pow(3 - i) % base))
}

// `version` is 3 or 4, as in 2.3 and 2.4.
pub fn frame(version: u8, id: Text, body: List<u8>, flags: [u8; 2] = [0, 0]) -> List<u8> {
  concat([id, digits(body.size, if version == 3 { 256 } else { 128 }), flags, body])
}

// The payload of an ID3 chunk, with `spare` zeros behind its frames.
pub fn id3_tag(version: u8, frames: List<List<u8>>, spare: Size = 0) -> List<u8> {
  rest = frames.join([]) + List.filled(spare, u8(0))
  concat(["ID3", [version, 0, 0], digits(rest.size, 128), rest])
}

// Two seconds of sound, with every kind of chunk around it.
pub fn broadcast() -> List<u8> {
  wave([
    format(),
    tags([("INAM", "Tides"), ("ISFT", "Recorder")]),
    filler(40),
    chunk("bext", noise(31)),
    chunk("isle", noise(9)),
    sound(2000),
    cue_points([(1, 1500), (2, 250)]),
    cue_texts([("labl", 1, "Weather"), ("note", 1, "Gale")]),
  ])
}

pub fn zeros(size: Size) -> List<u8> { List.filled(size, 0) }

pub fn title_of(size: Size) -> List<u8> { tags([("INAM", "x".repeat(size))]) }

pub fn levl(size: Size) -> List<u8> { chunk("levl", List.filled(size, 'p')) }

pub fn disp(text: Str) -> List<u8> { chunk("DISP", concat([[1, 0, 0, 0], text, [0]])) }

pub fn live(title: Text, sound_size: Size) -> List<u8> {
  wave([format(), tags([("INAM", title)]), chunk("data", List.filled(sound_size, 's'))])
}

pub fn misspelled_news() -> List<u8> {
  frames: List<List<u8>> = [
    frame(3, "TIT2", "\0Mornign news"),
    frame(3, "TYER", "\02019"),
    frame(3, "TPE1", "\0Island FM"),
  ]
  wave([
    format(),
    bext("Mornign news"),
    cart("Mornign news", "Isle FM"),
    tags([("INAM", "Mornign news"), ("IART", "Isle FM")]),
    sound(4352),
    chunk("id3 ", id3_tag(3, frames, spare: 51)),
  ])
}

pub fn cluttered() -> List<u8> {
  wave([
    format(),
    tags([("INAM", "Tides")]),
    disp("Tydes at noon"),
    chunk("iXML", "<BWFXML/>"),
    levl(20),
    chunk("minf", "rock"),
    sound(92),
    disp("Tydes"),
  ])
}

pub fn three_cues_numbered_0() -> List<u8> {
  wave([format(rate: 10), sound(256), cue_points([(0, 10), (0, 20), (0, 30)])])
}
