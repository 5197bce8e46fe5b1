// Builds recordings and edits from drawn values, and checks what becomes of them with a parser of
// its own.
import ./samples { chunk, cue_points, cue_texts, filler, format, noise, rf64, sound, tags, wave }

pub type Small = Int where 0 <= it <= 24
pub type Number = Int where 1 <= it <= 3
pub type Extra = filler(Small) | movable(Small) | unknown(Small) | tags | cue_points | cue_texts
pub type Wish = tag(Number, Small) | cue(Number, Small) | label(Number, Small) | remove_cues

// The chunks before a recording's sound, and behind it.
pub data Sketch { front: List<Extra>, back: List<Extra>, is_rf64: Bool }

pub data Seen { name: Text, offset: Int, bytes: List<u8> }

pub const label_chunks: List<Text> = ["INFO", "cue ", "adtl"]

fn chunks_for(extras: [Extra], edit used: List<Extra>) -> List<List<u8>> {
  var chunks = List<List<u8>>()
  for extra in extras.first_items(8) {
    if extra is :tags | :cue_points | :cue_texts and used.has(extra) { continue }
    used.push(extra)
    chunks.push(match extra {
      :filler(size) => filler(8 + size)
      :movable(size) => chunk("bext", noise(size))
      :unknown(size) => chunk("isle", noise(size))
      :tags => tags([("ICMT", "long".repeat(20)), ("TAG1", "one")])
      :cue_points => cue_points([(1, 5), (7, 6), (8, 7)])
      :cue_texts => cue_texts([("note", 9, "long".repeat(20))])
    })
  }

  chunks
}

pub fn Sketch.file(self) -> List<u8> {
  var used = List<Extra>()
  if @is_rf64 { return rf64(31, chunks_for(@back, edit used)) }
  wave([format()] + chunks_for(@front, edit used) + [sound(31)] + chunks_for(@back, edit used))
}

// Fails the test unless every byte belongs to exactly one chunk.
pub fn walk(file: List<u8>) -> List<Seen> {
  recorded = if file.starts_with("RF64") { file.load_le64(20) } else { u64(file.load_le32(4)) }
  expect Int(recorded) + 8 == file.size
  var seen = List<Seen>(), at = 12
  while at < file.size {
    id = file[at..at + 4].utf8_lossy()
    size = Int(file.load_le32(if id == "data" and file.starts_with("RF64") { 28 } else { at + 4 }))
    bytes = file[at..at + 8 + size + size % 2]
    seen.push(Seen {
      name: if id == "LIST" { bytes[8..12].utf8_lossy() } else { id },
      offset: at,
      bytes,
    })

    at += bytes.size
  }

  seen
}

// Reads what `show` printed.
pub fn listed(listing: Str) -> Map<Text, Text> {
  var values = Map<Text, Text>()
  for line in listing.lines() {
    (name, some(value)) = line.cut('=') else panic("not an edit")
    values[name] = value
  }

  values
}

// Grants the wish in the model, and returns it as an edit. A size of 0 removes the label.
pub fn ask(edit model: Map<Text, Text>, wish: Wish) -> Text? {
  (name, value): (Text, Text) = match wish {
    :tag(number, size) => ("TAG{number}", "t".repeat(size))
    :cue(number, 0) => ("cue.{number}", "")
    :cue(number, frame) => ("cue.{number}", "0:00:00.{frame.zero_pad(3)}")
    :label(number, _) if not model.has("cue.{number}") => return none
    :label(number, size) => ("cue.{number}.label", "l".repeat(size))
    :remove_cues => {
      model.retain((key, _) => not key.starts_with("cue."))
      return "cues="
    }
  }

  model[name] = value
  if value.is_empty() {
    model.retain((key, _) => key != name and key != "{name}.label")
  }

  "{name}={value}"
}

pub fn behind_sound(chunks: [Seen]) -> List<Text> {
  at = chunks.find_where(seen => seen.name == "data") else panic("no sound")
  chunks[at + 1..].map(seen => seen.name)
}

pub fn expect_others_survive(before: [Seen], after: [Seen], may_move_sound: Bool) {
  was = before.filter(seen => seen.name != "JUNK" and not label_chunks.has(seen.name))
  now = after.filter(seen => seen.name != "JUNK" and not label_chunks.has(seen.name))
  expect now.size == was.size
  for index, seen in was {
    from = if seen.name == "ds64" { 16 } else { 0 }  // The file's size comes first in ds64.
    expect now[index].bytes[from..] == seen.bytes[from..]
    may_move = seen.name == "bext" or (seen.name == "data" and may_move_sound)
    if not may_move { expect now[index].offset == seen.offset }
  }
}

pub fn bytes_moved(before: [Seen], after: [Seen]) -> Int {
  var moved = 0
  for name in label_chunks + ["bext", "data"] {
    was = before.filter(seen => seen.name == name)
    for index, now in after.filter(seen => seen.name == name) {
      if index < was.size and was[index].offset != now.offset { moved += now.bytes.size }
    }
  }

  moved
}

// Behind its last fixed chunk, a copy's only filler is the room before the sound.
pub fn expect_no_waste(chunks: [Seen]) {
  last_fixed = chunks.find_last_where(seen => seen.name is "fmt " | "isle") else panic("no format")
  for index in last_fixed..chunks.size {
    if chunks.get(index + 1)?.name == "data" {
      expect chunks[index].name == "JUNK" and chunks[index].bytes.size == 4096
    } else {
      expect chunks[index].name != "JUNK"
    }
  }
}
