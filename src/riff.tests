import ./samples { chunk, filler, format, noise, part_of, rf64, sound, wave }

pub fn scan_bytes(file: [u8]) -> Layout { scan(file.size, (at, size) => part_of(file, at, size)) }

fn outline(file: [u8]) -> Text {
  scan_bytes(file).chunks.map(found => "{found.kind.name}@{found.offset}").join(" ")
}

test "chunks are found by their sizes, and an odd one is padded" {
  file = wave([
    format(),
    chunk("LIST", "INFO"),
    chunk("what", "abc"),
    filler(8),
    chunk("bext", ""),
    sound(5),
  ])
  expect outline(file) == "format@12 tags@36 other@48 filler@60 bext@68 sound@76"
  expect scan_bytes(file).end == 90
}

test "a list of an unknown type is fixed, and so is the room for a ds64" {
  expect outline(wave([filler(36), filler(36), chunk("LIST", "wavl"), chunk("LIST", "")]))
    == "other@12 filler@48 other@84 other@96"
}

test "the last pad byte may be missing from the file, from its header or from both" {
  var file = wave([format(), sound(5)])
  if each(false, true) { file.truncate(file.size - 1) }
  if each(false, true) { file[4] -= 1 }
  expect scan_bytes(file).end == 50
}

test "RF64 and BW64 keep their sizes in ds64" {
  file = concat([each("RF64", "BW64"), rf64(101, [filler(8)])[4..]])
  expect outline(file) == "other@12 format@48 sound@72 filler@182"
}

test "a file with bytes that no chunk owns is refused" {
  file = wave([format(), sound(6)])
  expect scan_bytes(concat([file, "TAG!"])) fails Damaged.wrong_size
  expect scan_bytes(file[..file.size - 2]) fails Damaged.wrong_size
  expect scan_bytes(file[..file.size - 1]) fails Damaged.bad_chunk(36)
  expect scan_bytes(wave([format(), noise(6)])) fails Damaged.bad_chunk(36)
  expect scan_bytes(wave([format(), noise(20)])) fails Damaged.bad_chunk(36)
}

test "other formats are refused" {
  expect scan_bytes("") fails Damaged.not_wave
  expect scan_bytes(chunk("RIFF", "AVI ")) fails Damaged.not_wave
  expect scan_bytes(chunk("RIFX", "WAVE")) fails Damaged.not_wave
  expect scan_bytes(chunk("RF64", "WAVE")) fails Damaged.missing("ds64")
}

test "a run of zeros is one fixed chunk, up to the last eight that are all zeros" (
  eights: u16,
  id_zeros: [Bool; 4],
) {
  size = 8 + 8 * Int(eights)
  id = id_zeros[..].map(is_zero => if is_zero { u8(0) } else { 'x' })
  next: List<u8> = each([], concat([id, [0, 1, 0, 0], [0; 256]]))
  chunks = scan_bytes(wave([format(), List.filled(size, 0), next])).chunks
  expect chunks[1] == Chunk { name: "zeros", kind: :other, offset: 36, payload_size: size - 8 }
  expect chunks.size == if next.is_empty() { 2 } else { 3 }
}

test "zeros that are too few for a header still belong to no chunk" {
  file = wave([format(), List.filled(16 + each(2, 4, 6), 0)])
  expect scan_bytes(file) fails Damaged.bad_chunk(52)
}

fn largest_read(file: [u8]) -> Int {
  var largest = 0
  _ = scan(file.size, (at, size) => {
    largest = max(largest, size)
    part_of(file, at, size)
  })

  largest
}

test "a longer run of zeros isn't read in larger parts" {
  expect largest_read(wave([List.filled(1 << 20, 0)]))
    == largest_read(wave([List.filled(4 << 20, 0)]))
}
