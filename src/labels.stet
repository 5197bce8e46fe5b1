// A recording's tags and cues, which live in three chunks:
//
//   LIST/INFO  an entry for each tag: its text, and a zero byte
//   cue        a count, and then 24 bytes for each cue: its number, its frame, "data", two offsets
//              that are zero in a file with one sound, and its frame again
//   LIST/adtl  an entry for each text about a cue. A "labl" is its number, a text and a zero byte
//
// The labels that live in other programs' chunks are in fields.stet.
import printf
import ./edits { LabelEdit }
import ./entries { Entries, Key }
import ./fields { Field, Fields }
import ./id3
import ./names
import ./riff { Damaged, Kind }
import ./timecode
import ./timeline { Timeline }

const point_size = 24

// The kinds of entry that describe a cue, and so go when it does.
const cue_text_ids: List<entries.Id> = ["labl", "note", "ltxt", "file"]

pub type Labels {
  timeline: Timeline,
  tags: Entries,
  points: Map<u32, List<List<u8>>>,  // Like entries, these may repeat, and keep their places.
  cue_texts: Entries,
  pub readonly fields: Fields,
}

// `read(offset, size)` returns that part of the file. Fields are read only from the chunks in
// `field_kinds`.
pub fn load<E>(
  layout: riff.Layout,
  read: fn(Size, Size) -> List<u8> fails E,
  field_kinds: [Kind] = [],
) -> Labels {
  var labels = Labels {
    timeline: timeline.load(layout, read),
    tags: Entries.new(),
    points: Map(),
    cue_texts: Entries.new(),
    fields: fields.load(layout, field_kinds, read),
  }

  for part in Part.all {
    chunk = layout.find(part.kind) else continue
    labels.parse(part, read(chunk.offset + riff.header_size, chunk.payload_size))
  }

  labels
}

pub table Part | kind: Kind  | id: entries.Id | chunk_name: Str {
  tags         | :tags       | "LIST"         | "LIST/INFO"
  cue_points   | :cue_points | "cue "         | "cue "
  cue_texts    | :cue_texts  | "LIST"         | "LIST/adtl"
}

fn Labels.parse(edit self, part: Part, payload: [u8]) {
  damaged = Damaged.malformed(part.chunk_name)
  match part {
    :tags => @tags = entries.parse(payload[4..], is_by_cue: false) else fail damaged
    :cue_texts => @cue_texts = entries.parse(payload[4..], is_by_cue: true) else fail damaged
    :cue_points => {
      count = payload.le32(0) else fail damaged
      points = payload.slice(4, 4 + Int(count) * point_size) else fail damaged
      for point in points.chunks(point_size) {
        @points.get_or_insert(point.load_le32(0), []).push(point)
      }
    }
  }
}

pub type BadCue =
  | missing(number: u32)
  | ambiguous(number: u32)
  | past_the_end(number: u32)
  | too_late(number: u32)

pub BadCue is Shown {
  fn text(self) -> Text {
    match self {
      :missing(number) => "there's no cue {number} to label"
      :ambiguous(number) =>
        "several cues have the number {number}, so cue.{number} doesn't say which to change"
      :past_the_end(number) => "cue {number} would be past the end of the sound"
      :too_late(number) => "cue {number} would be later than a WAVE cue can say"
    }
  }
}

// `label` is the name that `show` uses.
pub data LossyText { label: Text }

pub LossyText is Shown {
  fn text(self) -> Text {
    "the text for {@label} holds U+FFFD, which stands for a character that show can't print"
  }
}

pub fn Labels.apply(edit self, change: LabelEdit)
    fails BadCue | LossyText | fields.Refusal | id3.TooLarge {
  // A U+FFFD may stand for something that `show` couldn't print, so no edit stores one.
  claim if change is :tag(_, some(text)) | :cue_label(_, some(text)) | :field(_, some(text))
      and text.contains("\u{fffd}") {
    identical(self, old self)
  }

  // Only an empty value removes a cue.
  claim if change is not :cue(_, none) | :remove_cues {
    every number: u32 {
      if (old self).points.get(number) is some(was) {
        @points.get(number) is some(now) and now.size >= was.size
      }
    }
  }

  // Nothing says which of the cues that share a number is meant, so none of them changes.
  claim if change is :cue(number, some(_)) | :cue_label(number, some(_))
      and (old self).points.get(number) is some(sharing)
      and sharing.size > 1 {
    identical(self, old self)
  }

  // The listing can't say all that a label holds, so writing a line of it back would lose the rest.
  if @is_listed(change) { return }
  if change is :cue(number, some(_)) | :cue_label(number, some(_)) and @cue_count(number) > 1 {
    fail BadCue.ambiguous(number)
  }

  if change is :tag(_, some(text)) | :cue_label(_, some(text)) | :field(_, some(text))
      and text.contains("\u{fffd}") {
    fail LossyText { label: change.label_name() }
  }

  match change {
    :tag(id, some(text)) => @tags.set(Key { id }, concat([text, [0]]))
    :tag(id, none) => @tags.remove(Key { id })
    :cue(number, some(time)) => @set_cue(number, time)
    :cue(number, none) => @remove_cue(number)
    :cue_label(number, some(text)) => {
      if not @has_cue(number) { fail BadCue.missing(number) }
      @cue_texts.set(label_key(number), concat([number.le_bytes(), text, [0]]))
    }
    :cue_label(number, none) => @cue_texts.remove(label_key(number))
    :remove_cues => for number in @points.keys() { @remove_cue(number) }
    :field(field, text) => @fields.set(field, text)
  }
}

// An edit of a tag also sets its namesakes, even if the tag is already right.
pub fn Labels.apply_everywhere(edit self, change: LabelEdit) {
  :tag(id, text) = change else return @apply(change)
  namesakes = Field.all.filter(field => field.tag == id and @follows_its_tag(field))
  @apply(change)
  for field in namesakes { @apply(:field(field, text)) }
}

// A description often holds other notes, so it follows only if it's a title now.
fn Labels.follows_its_tag(self, field: Field) -> Bool {
  text = @field_text(field) else return false
  if field != :bext_description { return true }
  titles: [Text?; 3] = [@tag_text(field.tag), @field_text(:cart_title), @field_text(:id3_title)]
  not text.is_empty() and titles.any(title => title == text)
}

fn Labels.is_listed(self, change: LabelEdit) -> Bool {
  match change {
    :tag(id, some(text)) => @tag_text(id) == text
    :cue(number, some(time)) => @points.get(number) is some(points)
      and points.any(point => frame_of(point) == time.nearest_frame(@timeline.rate))
    :cue_label(number, some(text)) => @has_cue(number) and @label_text(number) == text
    :field(field, some(text)) => @field_text(field) == text
    else => false
  }
}

fn Labels.tag_text(self, id: entries.Id) -> Text? { printable(try @tags.get(Key { id })) }

fn Labels.field_text(self, field: Field) -> Text? {
  printf.replace_control_chars(try @fields.text(field))
}

fn Labels.label_text(self, number: u32) -> Text? {
  entry = try @cue_texts.get(label_key(number))
  printable(entry[4..])
}

fn label_key(number: u32) -> Key { Key { id: "labl", cue: number } }

fn Labels.cue_count(self, number: u32) -> Size { @points.get(number)?.size else 0 }

fn Labels.has_cue(self, number: u32) -> Bool { @cue_count(number) > 0 }

fn Labels.set_cue(edit self, number: u32, time: timecode.Time) fails BadCue {
  nearest = time.nearest_frame(@timeline.rate)
  if @timeline.frame_count is some(count) and nearest > count { fail :past_the_end(number) }
  frame = (u32.of(nearest) else fail :too_late(number)).le_bytes()
  @points[number] = [concat([number.le_bytes(), frame, "data", [0; 8], frame])]
}

fn Labels.remove_cue(edit self, number: u32) {
  if edit @points.get(number) is some(points) { points.clear() }
  for id in cue_text_ids { @cue_texts.remove(Key { id, cue: number }) }
}

// Adds zeros to a list's last new or changed text. Returns false if that part has none.
pub fn Labels.pad(edit self, part: Part, count: Size) -> Bool {
  match part {
    :tags => @tags.pad(count)
    :cue_points => false
    :cue_texts => @cue_texts.pad(count)
  }
}

// Returns the chunk with its header, or nothing if it would hold no labels.
pub fn Labels.encode(self, part: Part) -> List<u8> {
  payload = match part {
    :tags => @tags.encode("INFO")
    :cue_points => @encode_points()
    :cue_texts => @cue_texts.encode("adtl")
  }

  var chunk = List<u8>()
  if not payload.is_empty() { riff.put_chunk(edit chunk, part.id, payload) }
  chunk
}

fn Labels.encode_points(self) -> List<u8> {
  var output = List<u8>()
  for _, points in @points {
    for point in points { output.extend(point) }
  }

  if output.is_empty() { [] } else { concat([u32(output.size / point_size).le_bytes(), output]) }
}

// A line for each label, in the form of the edit that would set it, with the cues in order of time.
pub fn Labels.listing(self) -> Text {
  var output = ""
  for field in Field.all { output.add(listed(field.label, @field_text(field))) }
  for key in @tags.keys() {
    output.add(listed(printf.replace_control_chars(names.of_tag(key.id)), @tag_text(key.id)))
  }

  for point in @points.values().join([]).sorted_by(point => frame_of(point)) {
    number = point.load_le32(0)
    output.add(listed("cue.{number}", timecode.format(frame_of(point), @timeline.rate)))
    output.add(listed("cue.{number}.label", @label_text(number)))
  }

  output
}

// An empty text has no line, since that would be the edit that removes its label.
fn listed(name: Str, value: Text?) -> Text {
  if value is some(text) and not text.is_empty() { "{name}={text}\n" } else { "" }
}

fn frame_of(point: [u8]) -> u32 { point.load_le32(20) }

fn printable(field: [u8]) -> Text { printf.replace_control_chars(riff.decode_text(field)) }
