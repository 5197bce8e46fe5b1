// Edits generated files again and again, and reads each result with a parser of its own.
import ./samples { chunk, cue_points, cue_texts, filler, format, noise, rf64, sound, tags, wave }

type Small = Int where 0 <= it <= 24
type Number = Int where 1 <= it <= 3
type Extra = filler(Small) | movable(Small) | unknown(Small) | tags | cue_points | cue_texts
type Wish = tag(Number, Small) | cue(Number, Small) | label(Number, Small) | remove_cues

data Seen { name: Text, offset: Int, bytes: List<u8> }

const label_chunks: List<Text> = ["INFO", "cue ", "adtl"]

fn chunks_for(extras: [Extra], edit used: List<Extra>) -> List<List<u8>> {
  var chunks = List<List<u8>>()
  for extra in extras.first_items(8) {
    if extra is :tags | :cue_points | :cue_texts and used.has(extra) { continue }
    used.push(extra)
    chunks.push(match extra {
      :filler(size) => filler(8 + size)
      :movable(size) => chunk("bext", noise(size))
      :unknown(size) => chunk("isle", noise(size))
      :tags => tags([("ICMT", "long".repeat(20)), ("TAG1", "one")])
      :cue_points => cue_points([(1, 5), (7, 6), (8, 7)])
      :cue_texts => cue_texts([("note", 9, "long".repeat(20))])
    })
  }

  chunks
}

// Fails the test unless every byte belongs to exactly one chunk.
fn walk(file: List<u8>) -> List<Seen> {
  recorded = if file.starts_with("RF64") { file.load_le64(20) } else { u64(file.load_le32(4)) }
  expect Int(recorded) + 8 == file.size
  var seen = List<Seen>(), at = 12
  while at < file.size {
    id = file[at..at + 4].utf8_lossy()
    size = Int(file.load_le32(if id == "data" and file.starts_with("RF64") { 28 } else { at + 4 }))
    bytes = file[at..at + 8 + size + size % 2]
    seen.push(Seen {
      name: if id == "LIST" { bytes[8..12].utf8_lossy() } else { id },
      offset: at,
      bytes,
    })

    at += bytes.size
  }

  seen
}

fn written(file: List<u8>, change: Change) -> List<u8> {
  var output = copy file
  output.grow_to(change.plan.arrangement.end, 0)
  output.truncate(change.plan.arrangement.end)
  for write in change.writes {
    output[write.offset..write.offset + write.size()].copy_from(match write.source {
      :new_bytes(bytes) => bytes[..]
      :old_bytes(offset, size) => file[offset..offset + size]
    })
  }

  output
}

fn listed(file: List<u8>) -> Map<Text, Text> {
  layout = riff.scan(file.size, (at, size) => copy file[at..at + size])
  var values = Map<Text, Text>()
  for line in labels.load(layout, (at, size) => copy file[at..at + size]).listing().lines() {
    (name, some(value)) = line.cut('=') else panic("not an edit")
    values[name] = value
  }

  values
}

// Grants the wish in the model, and returns it as an edit. A size of 0 removes the label.
fn ask(edit model: Map<Text, Text>, wish: Wish) -> Text? {
  (name, value): (Text, Text) = match wish {
    :tag(number, size) => ("TAG{number}", "t".repeat(size))
    :cue(number, 0) => ("cue.{number}", "")
    :cue(number, frame) => ("cue.{number}", "0:00:00.{frame.zero_pad(3)}")
    :label(number, _) if not model.has("cue.{number}") => return none
    :label(number, size) => ("cue.{number}.label", "l".repeat(size))
    :remove_cues => {
      model.retain((key, _) => not key.starts_with("cue."))
      return "cues="
    }
  }

  model[name] = value
  if value.is_empty() {
    model.retain((key, _) => key != name and key != "{name}.label")
  }

  "{name}={value}"
}

fn behind_sound(chunks: [Seen]) -> List<Text> {
  at = chunks.find_where(seen => seen.name == "data") else panic("no sound")
  chunks[at + 1..].map(seen => seen.name)
}

fn expect_others_survive(before: [Seen], after: [Seen], may_move_sound: Bool) {
  was = before.filter(seen => seen.name != "JUNK" and not label_chunks.has(seen.name))
  now = after.filter(seen => seen.name != "JUNK" and not label_chunks.has(seen.name))
  expect now.size == was.size
  for index, seen in was {
    from = if seen.name == "ds64" { 16 } else { 0 }  // The file's size comes first in ds64.
    expect now[index].bytes[from..] == seen.bytes[from..]
    may_move = seen.name == "bext" or (seen.name == "data" and may_move_sound)
    if not may_move { expect now[index].offset == seen.offset }
  }
}

fn bytes_moved(before: [Seen], after: [Seen]) -> Int {
  var moved = 0
  for name in label_chunks + ["bext", "data"] {
    was = before.filter(seen => seen.name == name)
    for index, now in after.filter(seen => seen.name == name) {
      if index < was.size and was[index].offset != now.offset { moved += now.bytes.size }
    }
  }

  moved
}

// Behind its last fixed chunk, a copy's only filler is the room before the sound.
fn expect_no_waste(chunks: [Seen]) {
  last_fixed = chunks.find_last_where(seen => seen.name is "fmt " | "isle") else panic("no format")
  for index in last_fixed..chunks.size {
    if chunks.get(index + 1)?.name == "data" {
      expect chunks[index].name == "JUNK" and chunks[index].bytes.size == 4096
    } else {
      expect chunks[index].name != "JUNK"
    }
  }
}

test "batch after batch, the rules hold" (
  front: List<Extra>,
  back: List<Extra>,
  is_rf64: Bool,
  batches: List<(List<Wish>, Bool)>,
) {
  var used = List<Extra>()
  var file = if is_rf64 {
    rf64(31, chunks_for(back, edit used))
  } else {
    wave([format()] + chunks_for(front, edit used) + [sound(31)] + chunks_for(back, edit used))
  }

  var model = listed(file)
  for (wishes, labels_first) in batches {
    batch = wishes.filter_map(wish => ask(edit model, wish)).map(line => edits.parse(line))
    before = walk(file)
    request = Request { batch, labels_first }
    change = prepare(
      request,
      file.size,
      (at, size) => copy file[at..at + size],
    ) catch NoPlanFits(_) {
      expect labels_first and behind_sound(before).has("isle")
      return
    }

    file = written(file, change)
    after = walk(file)

    expect listed(file) == model
    expect_others_survive(before, after, may_move_sound: labels_first)
    if labels_first {
      expect not behind_sound(after).any(name => label_chunks.has(name))
    }

    is_copy = change.plan.strategy == :move_sound
    if is_copy { expect_no_waste(after) }
    expect change.plan.cost.written
      == if is_copy { file.size } else { change.writes.sum(write => write.size()) }
    expect change.plan.cost.moved == bytes_moved(before, after)
  }
}
