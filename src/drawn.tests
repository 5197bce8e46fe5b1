// Builds recordings and edits from drawn values, and checks what becomes of them with a parser of
// its own.
import ./samples { chunk, cue_points, cue_texts, format, long_wave, noise, sound, tags, wave }

// These come from the README, and not from the program's table.
pub const filler_ids: List<Text> = ["JUNK", "junk", "PAD ", "FLLR"]

pub const movable_ids: List<Text> = [
  "bext", "cart", "mext", "levl", "fact", "plst", "smpl", "inst", "acid", "DISP", "iXML", "axml",
  "_PMX", "id3 ", "ID3 ",
]

// Most of these are nearly a known id.
pub const unknown_ids: List<Text> = ["isle", "LIST", "Junk", "pad ", "BEXT", "ixml", "DATA", "INFO"]

const label_chunks: List<Text> = ["LIST/INFO", "cue ", "LIST/adtl"]

pub type Small = Int where 0 <= it <= 24
pub type Number = Int where 1 <= it <= 3

// An `id` picks from one of the lists above.
pub type Extra =
  | filler(id: u8, size: Small)
  | roomy_filler(id: u8, size: u8)  // about as large as a copy's room
  | movable(id: u8, size: Small)
  | unknown(id: u8, size: Small)
  | zeros(eights: Number)
  | tags
  | cue_points
  | cue_texts

pub type Wish = tag(Number, Small) | cue(Number, Small) | label(Number, Small) | remove_cues
pub type Form = riff | riff_with_ds64_room | rf64 | bw64

// The format comes before the chunks in front, after that many of them, or behind the sound.
pub type FormatPlace = first | after(Number) | behind_sound

// `front` has the chunks before a recording's sound, and `back` those behind it.
pub data Sketch {
  form: Form,
  front: List<Extra>,
  back: List<Extra>,
  format_place: FormatPlace,
  spare_frames: u8,  // how much sound there is behind the latest cue that a wish can name
  omits_last_pad: Bool,
  miscounts_last_pad: Bool,
  has_short_size: Bool,  // whether even an RF64 or BW64 file has its size in bytes 4 to 7
}

fn pick(ids: [Text], number: u8) -> Text { ids[Int(number) % ids.size] }

// Some programs end a chunk with zeros. Encoding it again would drop them.
fn with_zeros(bytes: [u8]) -> List<u8> {
  chunk(bytes[..4].utf8_lossy(), concat([bytes[8..], [0; 8]]))
}

fn chunks_for(extras: [Extra], zeros_scale: Size, edit used: List<Extra>) -> List<List<u8>> {
  var chunks = List<List<u8>>()
  for extra in extras.first_items(8) {
    if extra is :tags | :cue_points | :cue_texts and used.has(extra) { continue }
    used.push(extra)
    chunks.push(match extra {
      :filler(id, size) => chunk(pick(filler_ids, id), noise(size))
      :roomy_filler(id, size) => chunk(pick(filler_ids, id), noise(4080 + Int(size)))
      :movable(id, size) => chunk(pick(movable_ids, id), noise(size))
      :unknown(id, size) => chunk(pick(unknown_ids, id), noise(size))
      :zeros(eights) => List.filled(8 * eights * zeros_scale, 0)
      :tags => with_zeros(tags([("ICMT", "long".repeat(20)), ("TAG1", "one")]))
      :cue_points => with_zeros(cue_points([(1, 5), (7, 6), (8, 7)]))
      :cue_texts =>
        cue_texts([("note", 9, "long".repeat(20)), ("note", 1, "gale"), ("labl", 7, "news")])
    })
  }

  chunks
}

pub fn Extra.is_movable_among(self, ids: [Text]) -> Bool {
  self is :movable(id, _) and ids.has(pick(movable_ids, id))
}

// Each run of zeros is `zeros_scale` times as long as it was drawn. `inserted` has more chunks,
// each with a number that picks its place.
pub fn Sketch.file(self, zeros_scale: Size = 1, inserted: [(u8, List<u8>)] = []) -> List<u8> {
  var used = List<Extra>()
  front = chunks_for(@front, zeros_scale, edit used)
  var chunks = front + [sound(24 + Int(@spare_frames))] + chunks_for(@back, zeros_scale, edit used)
  format_index = match @format_place {
    :first => 0
    :after(count) => min(count, front.size)
    :behind_sound => front.size + 1
  }

  chunks.insert(format_index, format())
  for (place, bytes) in inserted { chunks.insert(Int(place) % (chunks.size + 1), bytes) }
  var file = match @form {
    :riff => wave(chunks)
    :riff_with_ds64_room => wave([chunk("JUNK", noise(28))] + chunks)
    :rf64 => long_wave("RF64", chunks)
    :bw64 => long_wave("BW64", chunks)
  }

  if chunks[chunks.size - 1].load_le32(4) % 2 == 1 {
    if @miscounts_last_pad { record_size(edit file, file.size - 1) }
    if @omits_last_pad { file.truncate(file.size - 1) }
  }

  if @has_short_size { file[4..8].copy_from(samples.le32(recorded_size(file) - 8)) }
  file
}

// A chunk that may be dropped. It has one of a few ids, so that they often repeat.
pub data Clutter { place: u8, id: u8, size: Small }

pub fn Sketch.cluttered_file(self, clutter: [Clutter]) -> List<u8> {
  ids: List<Text> = ["DISP", "_PMX", "levl", "iXML"]
  @file(inserted: clutter.map(one => (one.place, chunk(pick(ids, one.id), noise(one.size)))))
}

// Each number picks the name of one of the file's chunks that may be dropped, if it has any.
pub fn pick_droppable(file: [u8], numbers: [u8]) -> List<Text> {
  kept: List<Text> = ["bext", "cart", "id3 ", "ID3 "]
  names = walk(file).map(seen => seen.name).filter(id => movable_ids.has(id) and not kept.has(id))
  if names.is_empty() { [] } else { numbers.map(number => pick(names, number)) }
}

pub fn with_filler_for(names: [Text], chunks: [Seen]) -> List<Seen> {
  chunks.map(seen => if names.has(seen.name) { Seen { ..seen, name: "FLLR" } } else { seen })
}

pub fn recorded_size(file: [u8]) -> Int {
  8 + if file.starts_with("RIFF") { Int(file.load_le32(4)) } else { Int(file.load_le64(20)) }
}

fn record_size(edit file: List<u8>, size: Int) {
  file[4..8].copy_from(samples.le32(0xffff_ffff))
  at = if file.starts_with("RIFF") { 4 } else { 20 }
  file[at..at + 4].copy_from(samples.le32(size - 8))
}

// Even with no edits, `set` mends a header that doesn't count the last pad byte.
pub fn with_pad_counted(take file: List<u8>) -> List<u8> {
  if recorded_size(file) % 2 == 0 { return file }
  file.grow_to(file.size.round_up(2), 0)
  record_size(edit file, file.size)
  file
}

pub data Seen { name: Text, offset: Int, bytes: List<u8> }

pub fn Seen.is_label(self) -> Bool { label_chunks.has(@name) }

fn Seen.is_filler(self) -> Bool { filler_ids.has(@name) }

pub fn Seen.is_fixed(self) -> Bool {
  not (@is_label() or @is_filler() or movable_ids.has(@name) or @name == "data")
}

// Fails the test unless every byte belongs to exactly one chunk. The last may lack its pad byte.
pub fn walk(take file: List<u8>) -> List<Seen> {
  file.grow_to(file.size.round_up(2), 0)
  var seen = List<Seen>(), at = 12
  while at < file.size {
    id = file[at..at + 4].utf8_lossy()
    is_in_ds64 = id == "data" and not file.starts_with("RIFF")
    size = Int(file.load_le32(if is_in_ds64 { 28 } else { at + 4 }))
    bytes = file[at..at + 8 + size + size % 2]
    seen.push(Seen {
      name: if id == "LIST" and size >= 4 { "LIST/{bytes[8..12].utf8_lossy()}" } else { id },
      offset: at,
      bytes,
    })

    at += bytes.size
  }

  seen
}

pub fn with_another_sound(take file: List<u8>) -> List<u8> {
  chunks = walk(file)
  seen = chunks.first_where(each_one => each_one.name == "data") else panic("no sound")

  // The last byte is left, since it may be the pad.
  for at in seen.offset + 8..seen.offset + seen.bytes.size - 1 { file[at] = ~file[at] }
  file
}

// Reads what `show` printed.
pub fn listed(listing: Str) -> Map<Text, Text> {
  var values = Map<Text, Text>()
  for line in listing.lines() {
    (name, some(value)) = line.cut('=') else panic("not an edit")
    values[name] = value
  }

  values
}

fn time_of(frame: Int) -> Text { "0:00:00.{frame.zero_pad(3)}" }

// Reads the labels out of the chunks, by the names that `show` uses. A cue's note is "note.N".
pub fn labels_in(chunks: [Seen]) -> Map<Text, Text> {
  var pairs = List<(Text, Text)>()
  for seen in chunks.filter(seen => seen.is_label()) {
    if seen.name == "cue " {
      for point in seen.bytes[12..12 + 24 * Int(seen.bytes.load_le32(8))].chunks(24) {
        (number, frame) = (Int(point.load_le32(0)), Int(point.load_le32(4)))
        expect point == cue_points([(number, frame)])[12..]
        pairs.push(("cue.{number}", time_of(frame)))
      }
    } else {
      pairs.append(entries_in(seen).map(entry => name_and_text(entry)))
    }
  }

  labels = Map.of_pairs(pairs)
  expect labels.size == pairs.size
  labels
}

fn name_and_text(entry: Seen) -> (Text, Text) {
  payload = entry.bytes[8..8 + Int(entry.bytes.load_le32(4))]
  start = if entry.name == "labl" or entry.name == "note" { 4 } else { 0 }
  (text, some(padding)) = payload[start..].cut(0) else panic("a text ends with a zero byte")
  expect padding.size is 0 | 2 | 4 | 6 and padding.all(byte => byte == 0)
  match entry.name {
    "labl" => ("cue.{payload.load_le32(0)}.label", text.utf8_lossy())
    "note" => ("note.{payload.load_le32(0)}", text.utf8_lossy())
    "ICMT" => ("comment", text.utf8_lossy())
    else => (entry.name, text.utf8_lossy())
  }
}

// `show` leaves out notes, and a label whose cue doesn't exist.
pub fn printable(labels: Map<Text, Text>) -> Map<Text, Text> {
  var shown = copy labels
  shown.retain(
    (name, _) => not name.starts_with("note.") and labels.has(name.trim_suffix(".label"))
  )
  shown
}

// Grants the wish in the model, and returns it as an edit. A size of 0 removes the label.
fn ask(edit model: Map<Text, Text>, wish: Wish) -> Text? {
  (name, value): (Text, Text) = match wish {
    :tag(number, size) => ("TAG{number}", "t".repeat(size))
    :cue(number, 0) => {
      forget_cue(edit model, number)
      return "cue.{number}="
    }
    :cue(number, frame) => ("cue.{number}", time_of(frame))
    :label(number, _) if not model.has("cue.{number}") => return none
    :label(number, size) => ("cue.{number}.label", "l".repeat(size))
    :remove_cues => {
      for number in 1..=9 {
        if model.has("cue.{number}") { forget_cue(edit model, number) }
      }

      return "cues="
    }
  }

  if value.is_empty() { _ = model.swap_remove(name) } else { model[name] = value }
  "{name}={value}"
}

// Grants the wishes in the model, and returns the lines of a batch that asks for them.
pub fn ask_all(edit model: Map<Text, Text>, wishes: [Wish]) -> List<Text> {
  wishes.filter_map(wish => ask(edit model, wish))
}

// The lines of a batch that asks for the wishes, for a test that keeps no model of the file.
pub fn batch_for(file: List<u8>, wishes: [Wish]) -> List<Text> {
  var model = labels_in(walk(file))
  ask_all(edit model, wishes)
}

fn forget_cue(edit model: Map<Text, Text>, number: Int) {
  names: List<Text> = ["cue.{number}", "cue.{number}.label", "note.{number}"]
  model.retain((name, _) => not names.has(name))
}

// A chunk whose labels are all as they were keeps every byte, unless the batch changed a padded
// text and then put it back, which starts from its exact size again.
pub fn expect_unedited_labels_survive(before: [Seen], after: [Seen], batch: Str) {
  for name in label_chunks {
    was = before.filter(seen => seen.name == name)
    now = after.filter(seen => seen.name == name)
    is_unpadded = name != "cue " and was.any(list => changes_padded_text(batch, list))
    if labels_in(was) == labels_in(now) and not is_unpadded {
      expect now.map(seen => seen.bytes) == was.map(seen => seen.bytes)
    }
  }
}

fn changes_padded_text(batch: Str, list: Seen) -> Bool {
  entries_in(list).filter(entry => is_padded(entry)).any(entry => {
    (name, text) = name_and_text(entry)
    batch.lines().any(line => {
      removes_its_cue =
        entry.name == "labl" and (line == "cues=" or line == "{name.trim_suffix(".label")}=")
      removes_its_cue or (line.starts_with("{name}=") and line != "{name}={text}")
    })
  })
}

// No drawn text is empty, so this can't be the end of a cue's number.
fn is_padded(entry: Seen) -> Bool {
  entry.bytes[..8 + Int(entry.bytes.load_le32(4))].ends_with([0, 0])
}

fn entries_in(list: Seen) -> List<Seen> {
  walk(list.bytes).filter(entry => entry.bytes.any(byte => byte != 0))
}

// An entry that the batch didn't write keeps every byte. One that it did has its exact size, unless
// it's the last such in a list that stays where it is, right before a chunk that does too.
pub fn expect_padding_by_the_rule(before: [Seen], after: [Seen], batch: Str, is_copy: Bool) {
  for index, list in after {
    if list.name != "LIST/INFO" and list.name != "LIST/adtl" { continue }
    old_entries = before.filter(seen => seen.name == list.name).flat_map(seen => entries_in(seen))
    written = entries_in(list).filter(entry => not old_entries.any(was => was.bytes == entry.bytes))
    for position, entry in written {
      (name, text) = name_and_text(entry)
      expect batch.lines().has("{name}={text}")
      if not is_padded(entry) { continue }
      expect position == written.size - 1 and not is_copy and not after[index + 1].is_filler()
      for stayed in after[index..index + 2] {
        expect before.any(was => was.name == stayed.name and was.offset == stayed.offset)
      }
    }
  }
}

pub fn comes_before(chunks: [Seen], earlier: Str, later: Str) -> Bool {
  chunks.find_where(seen => seen.name == earlier) is some(at)
    and chunks[at..].any(seen => seen.name == later)
}

// Labels stay behind the format, and cues before their texts, unless they weren't.
pub fn expect_customary_order(before: [Seen], after: [Seen]) {
  for name in label_chunks {
    expect comes_before(before, name, "fmt ") or not comes_before(after, name, "fmt ")
  }

  expect comes_before(before, "LIST/adtl", "cue ") or not comes_before(after, "LIST/adtl", "cue ")
}

pub fn behind_sound(chunks: [Seen]) -> [Seen] {
  at = chunks.find_where(seen => seen.name == "data") else panic("no sound")
  chunks[at + 1..]
}

pub fn expect_others_survive(before: [Seen], after: [Seen], may_move_sound: Bool) {
  is_ds64_room = before[0].name == "JUNK" and before[0].bytes.load_le32(4) == 28
  if is_ds64_room { expect after[0] == before[0] }

  was = before.filter(seen => not seen.is_filler() and not seen.is_label())
  now = after.filter(seen => not seen.is_filler() and not seen.is_label())
  expect now.size == was.size
  for index, seen in was {
    from = if seen.name == "ds64" { 16 } else { 8 }  // The file's size comes first in ds64.
    expect now[index].bytes[..8] == seen.bytes[..8]
    expect now[index].bytes[from..] == seen.bytes[from..]
    if seen.is_fixed() or (seen.name == "data" and not may_move_sound) {
      expect now[index].offset == seen.offset
    }
  }
}

pub fn bytes_moved(before: [Seen], after: [Seen]) -> Int {
  var moved = 0
  for name in label_chunks + movable_ids + ["data"] {
    was = before.filter(seen => seen.name == name)
    for index, now in after.filter(seen => seen.name == name) {
      if index < was.size and was[index].offset != now.offset { moved += now.bytes.size }
    }
  }

  moved
}

// Behind its last fixed chunk, a copy's only filler is the room before the sound.
pub fn expect_no_waste(chunks: [Seen]) {
  last_fixed = chunks.find_last_where(seen => seen.is_fixed()) else panic("no format")
  var gap = 0
  for seen in chunks[last_fixed..] {
    if seen.is_filler() {
      gap += seen.bytes.size
    } else {
      expect replace(edit gap, 0) == if seen.name == "data" { 4096 } else { 0 }
    }
  }

  expect gap == 0
}

pub type Letters = Int where 1 <= it <= 24

// A list whose edits leave 2, 4 or 6 bytes before the next chunk. Its first text is always changed.
// Each of the others has its old size and any new one, where 0 means that there's no such text.
pub data Squeeze { first: (Letters, Letters), others: [(Small, Small?); 2], spare_pairs: Number }

// `before` is the list with any filler that it grows into, and `after` takes up the same bytes.
pub data Squeezed { before: List<u8>, batch: List<Text>, after: List<u8> }

// The texts are numbered from 1. A long entry comes first, so that it never pays to move the list.
fn list_of(texts: [Text], is_tags: Bool) -> List<u8> {
  numbers = List.filled_by(texts.size, i => i + 1).filter(n => not texts[n - 1].is_empty())
  if is_tags {
    tags([("ICMT", "long".repeat(50))] + numbers.map(n => ("TAG{n}", texts[n - 1])))
  } else {
    cue_texts([("note", 1, "long".repeat(100))] + numbers.map(n => ("labl", n, texts[n - 1])))
  }
}

pub fn Squeeze.of_list(self, is_tags: Bool) -> Squeezed {
  var was: List<Text> = ["o".repeat(@first.0)], now: List<Text> = ["n".repeat(@first.1)]
  var named: List<Int> = [0], last_changed = 0

  // A text that's new goes at the end of its list.
  for (old_size, new_size) in @others.sorted_by(sizes => sizes.0 == 0) {
    if new_size is not none { named.push(now.size) }
    if new_size is some(size) and size > 0 and size != old_size { last_changed = now.size }
    was.push("t".repeat(old_size))
    now.push("t".repeat(new_size else old_size))
  }

  spare = 2 * @spare_pairs
  growth = list_of(now, is_tags).size + spare - list_of(was, is_tags).size
  if growth < 0 { now[0].add("n".repeat(-growth)) }
  if 0 < growth < 8 { was[0].add("o".repeat(growth)) }
  room: List<u8> = if growth >= 8 { samples.filler(growth) } else { [] }

  // The batch's order isn't the list's.
  batch = (named[1..] + [0]).map(i => if is_tags {
    "TAG{i + 1}={now[i]}"
  } else {
    "cue.{i + 1}.label={now[i]}"
  })

  now[last_changed].add("\0".repeat(spare))
  Squeezed { before: list_of(was, is_tags) + room, batch, after: list_of(now, is_tags) }
}
