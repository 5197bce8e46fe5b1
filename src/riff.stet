// Finds the chunks of a WAVE file, by reading only their headers.
//
//   file   "RIFF", the size of the rest, "WAVE", and then chunks up to the last byte
//   chunk  a four-byte id, the size of the payload, the payload, and a pad byte if that size is odd
//
// Sizes are 32 bits, little-endian. A file that begins with "RF64" or "BW64" keeps its own size and
// the sound's as 64-bit numbers, in a first chunk called "ds64". A player only looks there in place
// of a size of 0xFFFFFFFF.
//
// Eight zeros are the header of an empty chunk. A run of those is taken as one chunk, since a file
// may have millions.

must not panic

pub const header_size = 8
pub const first_chunk_offset = 12
pub const max_payload_size = 0xffff_fffe  // The next size up means "look in ds64".
pub const max_chunk_size = header_size + max_payload_size
const ds64_payload_size = 28
const max_zeros_per_read = 64 << 10

// `resize_cost` is the bytes that it takes to record a new size. Some RF64 files have theirs in the
// header as well as in ds64.
pub table Form   | max_end: Size  | resize_cost: Size {
  riff           | max_chunk_size | 8
  rf64           | 1 << 55        | 8
  rf64_two_sizes | 1 << 55        | 12
}

// What a plan may do with a chunk, in the words that `chunks` prints.
pub type Role = fixed | movable | label | sound | filler

// Of the chunks that are movable, only a `droppable` one holds no labels, and so may be dropped.
pub table Kind | role: Role {
  format       | :fixed
  sound        | :sound
  tags         | :label
  cue_points   | :label
  cue_texts    | :label
  bext         | :movable
  cart         | :movable
  id3          | :movable
  droppable    | :movable
  filler       | :filler
  other        | :fixed
}

// `name` is the id, followed for a list by its type, as in "LIST/INFO". A run of zeros is "zeros".
pub data Chunk { name: Text, kind: Kind, offset: Size, payload_size: Size }

// The size with the header and the pad byte.
pub fn Chunk.size(self) -> Int { header_size + padded(@payload_size) }

pub fn Chunk.end(self) -> Int { @offset + @size() }

// `recorded_end` is where the file's header says that it ends. It's one less than `end` if the last
// pad byte wasn't counted, which is a common slip of recorders.
pub data Layout { form: Form, chunks: List<Chunk>, end: Size, recorded_end: Size }

pub type Damaged =
  | not_wave
  | wrong_size
  | bad_chunk(offset: Size)
  | missing(name: Text)
  | repeated(name: Text)
  | malformed(name: Text)

pub Damaged is Shown {
  fn text(self) -> Text {
    match self {
      :not_wave => "it isn't a WAVE file"
      :wrong_size => "its size isn't the one that its header gives"
      :bad_chunk(offset) => "the chunk at byte {offset} runs past the end of the file"
      :missing(name) => "it has no '{name}' chunk"
      :repeated(name) => "it has more than one '{name}' chunk"
      :malformed(name) => "its '{name}' chunk is damaged"
    }
  }
}

pub fn padded(size: Size) -> Size { size + size % 2 }

// Returns the file's one chunk of that kind. With two, there's no telling which a player would use.
pub fn Layout.find(self, kind: Kind) -> Chunk? fails Damaged {
  found = @chunks.filter(chunk => chunk.kind == kind)
  if found.size > 1 { fail :repeated(found[0].name) }
  try found.first()
}

pub data ChunkTooLarge {}

pub fn put_chunk(edit output: List<u8>, id: [u8; 4], payload: [u8]) {
  if payload.size > max_payload_size { fail ChunkTooLarge {} }
  output.extend(id)
  output.put_le32(u32(payload.size))
  output.extend(payload)
  if payload.size % 2 == 1 { output.push(0) }
}

// Text that isn't UTF-8 comes from older programs, and is taken to be Latin-1.
pub fn decode_text(field: [u8]) -> Text {
  (bytes, _) = field.cut(0)
  if bytes.utf8() is some(text) { return text }
  var text = ""
  for byte in bytes { text.push_char(Char(byte)) }
  text
}

// Whether every byte from the file's header up to `end` is in exactly one of the chunks.
spec fn covers(chunks: [Chunk], end: Int) -> Bool {
  (every i in 0..chunks.size {
    chunks[i].offset == if i == 0 { first_chunk_offset } else { chunks[i - 1].end() }
  }) and end == if chunks.size == 0 { first_chunk_offset } else { chunks[chunks.size - 1].end() }
}

// `read(offset, size)` returns that part of the file.
pub fn scan<E>(file_size: Size, read: fn(Size, Size) -> List<u8> fails E) -> Layout {
  // A file is accepted only if its chunks account for all of it.
  claim if succeeds {
    result.end == padded(file_size) and covers(result.chunks, result.end)
  }

  header = parse_file_header(read(0, min(file_size, 48)))
  end = padded(file_size)
  if padded(header.recorded_end) != end or end > header.form.max_end { fail Damaged.wrong_size }

  var chunks = List<Chunk>(), offset: Size = first_chunk_offset
  while offset != end {
    invariant covers(chunks, offset)

    if file_size - offset < header_size { fail Damaged.bad_chunk(offset) }
    start = read(offset, min(file_size - offset, header_size + 4))
    chunk = if start.le64(0) == 0 {
      scan_zeros(offset, file_size, read)
    } else {
      parse_chunk_header(start, offset, header.sound_size) else fail Damaged.bad_chunk(offset)
    }

    if chunk.payload_size > file_size - offset - header_size or chunk.end() > end {
      fail Damaged.bad_chunk(offset)
    }

    offset = chunk.end()
    chunks.push(chunk)
  }

  Layout { form: header.form, chunks, end, recorded_end: header.recorded_end }
}

// Returns the run that begins with the eight zeros at `offset`. Each read is at most as long as the
// run so far, so that a short run is quick.
fn scan_zeros<E>(offset: Size, file_size: Size, read: fn(Size, Size) -> List<u8> fails E) -> Chunk {
  proved require offset + header_size <= file_size

  var end: Size = offset + header_size
  loop {
    size = min(min(end - offset, max_zeros_per_read), file_size - end)
    count = read(end, size).first_items(size).find_where(byte => byte != 0) else size
    if count < header_size { break }
    end += count - count % header_size
  }

  Chunk { name: "zeros", kind: :other, offset, payload_size: end - offset - header_size }
}

data FileHeader { form: Form, recorded_end: Size, sound_size: Size? = none }

fn parse_file_header(start: [u8]) -> FileHeader fails Damaged {
  if start.size < first_chunk_offset or start[8..12] != "WAVE".bytes { fail :not_wave }
  if start.starts_with("RIFF") {
    return FileHeader { form: :riff, recorded_end: header_size + Int(start.load_le32(4)) }
  }

  if not start.starts_with("RF64") and not start.starts_with("BW64") { fail :not_wave }
  if start.size < 48 or start[12..16] != "ds64".bytes { fail :missing("ds64") }
  if start.load_le32(16) < ds64_payload_size { fail :malformed("ds64") }
  recorded_end = Size.of(i128(start.load_le64(20)) + header_size) else fail :wrong_size
  sound_size = Size.of(start.load_le64(28)) else fail :malformed("ds64")
  form: Form = if start.load_le32(4) > max_payload_size { :rf64 } else { :rf64_two_sizes }
  FileHeader { form, recorded_end, sound_size }
}

fn parse_chunk_header(start: [u8], offset: Size, sound_size: Size?) -> Chunk? {
  id = try start.slice(0, 4)
  var name = id.utf8_lossy(), payload_size: Size = try start.le32(4)
  if name == "data" and payload_size > max_payload_size { payload_size = try sound_size }
  if name == "LIST" and payload_size >= 4 { name.add("/{(try start.slice(8, 12)).utf8_lossy()}") }

  // Recorders leave this room so that a RIFF file can become an RF64 one, so it isn't ours to
  // spend.
  is_ds64_room =
    name == "JUNK" and offset == first_chunk_offset and payload_size == ds64_payload_size
  Chunk { name, kind: if is_ds64_room { :other } else { kind_of(name) }, offset, payload_size }
}

// A chunk is movable only if it's known to hold no file offsets, and to be found by their id.
table kind_of(name: Str) -> Kind {
  "fmt "                               => :format
  "data"                               => :sound
  "LIST/INFO"                          => :tags
  "cue "                               => :cue_points
  "LIST/adtl"                          => :cue_texts
  "JUNK" or "junk" or "PAD " or "FLLR" => :filler
  "bext"                               => :bext
  "cart"                               => :cart
  "id3 " or "ID3 "                     => :id3
  "mext" or "levl" or "fact"           => :droppable
  "plst" or "smpl" or "inst" or "acid" or "DISP" => :droppable
  "iXML" or "axml" or "_PMX"           => :droppable
  else                                 => :other
}
