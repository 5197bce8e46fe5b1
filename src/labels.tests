import ./samples {
  bext, broadcast, cart, chunk, cue_points, cue_texts, format, frame, id3_tag, le32, part_of, sound,
  tags, wave,
}

fn labels_of(file: [u8], field_kinds: [Kind] = []) -> Labels {
  load(riff.scan_bytes(file), (at, size) => part_of(file, at, size), field_kinds)
}

test "labels are encoded as they were read" {
  labels = labels_of(broadcast())
  expect labels.encode(:tags) == tags([("INAM", "Tides"), ("ISFT", "Recorder")])
  expect labels.encode(:cue_points) == cue_points([(1, 1500), (2, 250)])
  expect labels.encode(:cue_texts) == cue_texts([("labl", 1, "Weather"), ("note", 1, "Gale")])
  expect labels_of(wave([format(), sound(2)])).encode(each(Part.all)).is_empty()
}

test "old text is read as Latin-1, and control characters don't reach the terminal" {
  list = chunk("LIST", concat(["INFO", chunk("INAM", ['R', 0xe9, 0x1b, 0, 'x'])]))
  expect labels_of(wave([format(), list, sound(2)])).listing() == "title=Ré\u{fffd}\n"
}

test "a recording needs one format and one sound, and labels that can be read" {
  expect labels_of(wave([sound(2)])) fails Damaged.missing("fmt ")
  expect labels_of(wave([format()])) fails Damaged.missing("data")
  expect labels_of(wave([format(), sound(2), sound(2)])) fails Damaged.repeated("data")
  expect labels_of(wave([format(), tags([]), sound(2), tags([])])) fails Damaged.repeated(
    "LIST/INFO"
  )
  expect labels_of(wave([format(), sound(2), chunk("cue ", le32(1))])) fails Damaged.malformed(
    "cue "
  )
  expect labels_of(wave([
    chunk("fmt ", List.filled(each(4, 16), u8(0))),
    sound(2),
  ])) fails Damaged.malformed("fmt ")
}

fn label_edit(parsed: edits.Edit) -> LabelEdit {
  :label(change) = parsed else panic("not an edit of a label")
  change
}

fn edited(file: [u8], batch: Text) -> Labels {
  var labels = labels_of(file)
  for change in edits.parse_batch(batch).map(label_edit) { labels.apply(change) }
  labels
}

test "an edit leaves the other labels alone" {
  labels = edited(broadcast(), "title=Mòd\nartist=Ann\ncue.1=1\ncue.3=2\ncue.3.label=End")
  expect labels.encode(:tags) == tags([("INAM", "Mòd"), ("ISFT", "Recorder"), ("IART", "Ann")])
  expect labels.encode(:cue_points) == cue_points([(1, 1000), (2, 250), (3, 2000)])
  expect labels.encode(:cue_texts)
    == cue_texts([("labl", 1, "Weather"), ("note", 1, "Gale"), ("labl", 3, "End")])
}

test "a cue that's removed takes its texts with it" {
  labels = edited(broadcast(), "cue.1=")
  expect labels.encode(:cue_points) == cue_points([(2, 250)])
  expect labels.encode(:cue_texts).is_empty()
  expect edited(broadcast(), "cue.1.label=").encode(:cue_texts) == cue_texts([("note", 1, "Gale")])
  expect edited(broadcast(), "cues=\ntitle=").listing() == "ISFT=Recorder\n"
}

test "a cue has to be in the sound, and exist before it's labeled" {
  expect edited(broadcast(), "cue.3=2.001") fails BadCue.past_the_end(3)
  expect edited(broadcast(), "cue.3.label=End") fails BadCue.missing(3)
  expect edited(broadcast(), "cue.1=\ncue.1.label=End") fails BadCue.missing(1)
}

test "a compressed sound's cues are limited only by their 32 bits" {
  var mpeg = broadcast()
  mpeg[20] = 0x50
  expect edited(mpeg, "cues=\ncue.1=4294967.295").encode(:cue_points)
    == cue_points([(1, 0xffff_ffff)])
  expect edited(mpeg, "cue.1=4294967.296") fails BadCue.too_late(1)
}

// A format with blocks of 256 bytes. An extensible one has its code at the start of a GUID.
fn format_with(code: u16, is_extensible: Bool) -> List<u8> {
  fields = concat([[1, 0], le32(1000), le32(500), [0, 1, 4, 0]])
  if not is_extensible { return chunk("fmt ", concat([code.le_bytes(), fields])) }
  guid = concat([le32(code), [0, 0, 0x10, 0, 0x80, 0, 0, 0xaa, 0, 0x38, 0x9b, 0x71]])
  chunk("fmt ", concat([[0xfe, 0xff], fields, [22, 0, 0, 0], le32(4), guid]))
}

test "an extensible format may be compressed" {
  adpcm = wave([format_with(0x11, is_extensible: true), sound(1024)])
  expect edited(adpcm, "cue.1=1").encode(:cue_points) == cue_points([(1, 1000)])
}

test "a sound is as long whichever way its format is written" (drawn_code: u16) {
  code = each(drawn_code, 1, 3, 6, 7)
  expect labels_of(wave([format_with(code, is_extensible: true), sound(1024)])).timeline.frame_count
    == labels_of(wave([format_with(code, is_extensible: false), sound(1024)])).timeline.frame_count
}

test "each name sets the tag that players know it by" {
  (name, id): (Text, Text) = each(
    ("title", "INAM"),
    ("artist", "IART"),
    ("album", "IPRD"),
    ("date", "ICRD"),
    ("genre", "IGNR"),
    ("subject", "ISBJ"),
    ("keywords", "IKEY"),
    ("comment", "ICMT"),
    ("engineer", "IENG"),
    ("copyright", "ICOP"),
  )

  expect edited(wave([format(), sound(2)]), "{name}=x").encode(:tags) == tags([(id, "x")])
}

test "every known kind of text goes with its cue, and an unknown kind stays" {
  texts = cue_texts([(each("labl", "note", "ltxt", "file"), 1, "gone"), ("isle", 1, "kept")])
  file = wave([format(), sound(2), cue_points([(1, 0)]), texts])
  expect edited(file, each("cue.1=", "cues=")).encode(:cue_texts)
    == cue_texts([("isle", 1, "kept")])
}

test "a sound's end is counted in frames, in every uncompressed format" {
  var stereo = format()
  stereo[8..10].copy_from(le32(each(1, 3, 6, 7, 0xfffe))[..2])
  stereo[20] = 2  // the size of a frame
  file = wave([stereo, sound(2000)])
  expect edited(file, "cue.1=1").encode(:cue_points) == cue_points([(1, 1000)])
  expect edited(file, "cue.1=1.001") fails BadCue.past_the_end(1)
}

test "a cue whose play position is zero still has its time, and keeps its bytes" {
  var points = cue_points([(1, 500)])
  points[16..20].copy_from(le32(0))
  labels = edited(wave([format(), sound(2000), points]), "cue.2=1")
  expect labels.listing() == "cue.1=0:00:00.500\ncue.2=0:00:01.000\n"
  expect labels.encode(:cue_points)[12..36] == points[12..]
}

test "a damaged list is refused, and not taken for an empty one" {
  list_type = each("INFO", "adtl")
  list = chunk("LIST", concat([list_type, "note", le32(9), "ab"]))
  expect labels_of(wave([format(), sound(2), list])) fails Damaged.malformed(_)
}

// Labels as any program may have written them: they repeat, and hold any bytes. The sound is too
// short for most of the cues.
test "what show prints of any labels changes none of them" (
  texts: List<(Bool, List<u8>)>,
  cues: List<(Bool, [u8; 20])>,
) {
  var tag_list = copy "INFO".bytes, text_list = copy "adtl".bytes, points = le32(cues.size)
  for (is_title, text) in texts {
    tag_list += chunk(if is_title { "INAM" } else { "ISFT" }, text)
    text_list += chunk("labl", le32(if is_title { 1 } else { 2 }) + text)
  }

  for (is_first, rest) in cues {
    points += concat([le32(if is_first { 1 } else { 2 }), rest])
  }

  lists = chunk("LIST", tag_list) + chunk("LIST", text_list)
  file = wave([format(), sound(2000), chunk("cue ", points), lists])
  before = labels_of(file)
  after = edited(file, before.listing())
  for part in Part.all { expect after.encode(part) == before.encode(part) }
}

test "show prints no empty value, so its listing removes no label, even with --everywhere" (
  texts: [(Bool, List<u8>); 7],
) {
  // A text ends at its first zero, whatever follows it.
  short = texts.map(((is_empty, bytes)) => {
    concat([List.filled(if is_empty { 1 } else { 0 }, u8(0)), bytes.first_items(20)])
  })

  file = wave([
    format(),
    bext(short[0]),
    cart(short[1], short[2]),
    chunk("id3 ", id3_tag(3, [frame(3, "TIT2", concat([[0], short[3]]))])),
    chunk("LIST", concat(["INFO", chunk("INAM", short[4]), chunk("IART", short[5])])),
    sound(2),
    cue_points([(1, 0)]),
    chunk("LIST", concat(["adtl", chunk("labl", le32(1) + short[6])])),
  ])

  var labels = labels_of(file, fields.all_kinds)
  listing = labels.listing()
  for line in listing.lines() { expect line.cut('=').1 != "" }

  // A namesake refuses a tag whose line holds U+FFFD, and that stops the batch.
  for change in edits.parse_batch(listing).map(label_edit) {
    labels.apply_everywhere(change) catch LossyText(_) { return }
  }

  for line in listing.lines() {
    expect labels.listing().lines().any(other => other.cut('=').0 == line.cut('=').0)
  }
}

test "no list takes long to read, print or write, whatever it repeats" {
  text = List.filled(each(0, 1, 4), u8(each(0, 1)))
  entry = chunk(each("\0\0\0\0", "labl"), text)
  body = List.filled(100_000, entry).join([]) + chunk("note", "last")
  (part, list_type): (Part, Text) = each((Part.tags, "INFO"), (Part.cue_texts, "adtl"))
  list = chunk("LIST", concat([list_type, body]))
  labels = labels_of(wave([format(), sound(2), list]))
  tag_count = if text.first() == 1 { 2 } else { 1 }
  expect labels.listing().lines().size == if part == :tags { tag_count } else { 0 }
  expect labels.encode(part) == list
}

test "zeros go in the last text whose bytes the batch changed" {
  (batch, title, software): (Text, Text, Text) = each(
    ("title=Tidal", "Tidal\0\0", "Recorder"),
    ("ISFT=Tape\ntitle=Tidal", "Tidal", "Tape\0\0"),
    ("title=Tidal\nISFT=Tape\nISFT=Recorder", "Tidal\0\0", "Recorder"),
    ("title=Tidal\nISFT=\nISFT=Recorder\nartist=Ann\nartist=", "Tidal\0\0", "Recorder"),
  )

  var labels = edited(broadcast(), batch)
  expect labels.pad(:tags, 2)
  expect labels.encode(:tags) == tags([("INAM", title), ("ISFT", software)])
}

test "without a new or changed text, there's nothing to pad" {
  var labels = edited(broadcast(), "title=\ncue.1.label=\ncue.3=1")
  expect not labels.pad(each(Part.all), 2)
}

test "a padded text keeps its zeros until it's edited" {
  file = wave([format(), tags([("INAM", "Tid\0\0")]), sound(2)])
  expect edited(file, "title=Tid\nartist=Ann").encode(:tags)
    == tags([("INAM", "Tid\0\0"), ("IART", "Ann")])
  expect edited(file, "title=Ebb").encode(:tags) == tags([("INAM", "Ebb")])
}

// There are few of these, so that an edit often gives just what show prints.
table Wording | text: Str {
  removed     | ""
  plain       | "Gale"
  other_break | "Gale\t"
  line_break  | "Gale\n"
  as_shown    | "Gale\u{fffd}"
  corrected   | "Hail\u{fffd}"
}

test "no edit stores a U+FFFD: it's left alone if show prints it, and otherwise refused" (
  steps: List<(Bool, Wording)>,
) {
  var labels = labels_of(broadcast())
  for (is_tag, wording) in steps {
    line = "{if is_tag { "title" } else { "cue.1.label" }}={wording.text}"
    is_shown = labels.listing().lines().has(line)
    var is_refused = false
    labels.apply(label_edit(edits.parse(line))) catch _ { is_refused = true }
    expect is_refused == (line.contains("\u{fffd}") and not is_shown)
    for part in Part.all { expect not labels.encode(part).contains("\u{fffd}") }
  }
}

test "a refusal names the label, even if the batch has removed what show printed" {
  file = wave([format(), sound(2), cue_points([(3, 0)]), cue_texts([("labl", 3, "a\nb")])])
  expect edited(file, "cues=\n{labels_of(file).listing()}") fails LossyText { label: "cue.3.label" }
  expect edited(file, "cue.4.label=\u{fffd}") fails LossyText { label: "cue.4.label" }
  expect edited(file, "ISFT=\u{fffd}") fails LossyText { label: "ISFT" }
}

// What show prints after the batch, of a file with three different titles.
fn edited_everywhere(description: [u8], batch: Text) -> List<Text> {
  id3 = chunk("id3 ", id3_tag(3, [frame(3, "TIT2", [0, 'R', 0xe9])]))
  file = wave([
    format(),
    bext(description),
    cart("Ebb\n", "Ann"),
    tags([("INAM", "Tides")]),
    sound(2),
    id3,
  ])
  var labels = labels_of(file, fields.all_kinds)
  for change in edits.parse_batch(batch).map(label_edit) { labels.apply_everywhere(change) }
  labels.listing().lines().map(line => "{line}")
}

test "namesakes follow a tag at that point in the batch, even one that's right or removed" {
  expect edited_everywhere("", "{each("title", "INAM")}=Tides\nartist=\ndate=2019")
    == ["cart.title=Tides", "id3.title=Tides", "title=Tides", "date=2019"]
  expect edited_everywhere("", "id3.title=A\ntitle=\ncart.title=B\nalbum=C")
    == ["cart.title=B", "cart.artist=Ann", "id3.album=C", "album=C"]
}

test "a description follows only if it's shown like one of the titles just then" {
  (description, earlier, follows): (Text, Text, Bool) = each(
    ("Tides", "", true),
    ("Ebb\t", "", true),
    ("Ré", "", true),
    ("Tides ", "", false),
    ("Ann", "", false),
    ("", "cart.title=", false),
    ("Ré", "id3.title=Neap", false),
    ("Neap", "id3.title=Neap", true),
    ("Tides", "title=Neap", true),
    ("Tides", "title=", false),
  )

  expect edited_everywhere(description, "{earlier}\ntitle=News").has("bext.description=News")
    == follows
}

// There are few of these, so that cues often share a number, and edits give what show prints.
type Few = Int where 0 <= it <= 2

test "setting a cue's time or label deletes no cue, nor a label of cues that share a number" (
  cues: List<(Few, Few)>,
  texts: List<(Few, Few)>,
  steps: List<(Few, Bool, Few?)>,
) {
  points = cue_points(cues.map(((number, frame)) => (Int(number), Int(frame))))
  entries: List<(Text, Int, Text)> = texts.map(((number, text)) => ("labl", number, "Take {text}"))
  var labels = labels_of(wave([format(), sound(2), points, cue_texts(entries)]))
  for (number, is_label, choice) in steps {
    name = "cue.{number}{if is_label { ".label" } else { "" }}"
    value = choice.map(n => if is_label { "Take {n}" } else { "0:00:00.00{n}" }) else ""
    before = copy labels
    was = before.listing().lines().map(line => "{line}")
    is_shared = was.count(line => line.starts_with("cue.{number}=")) > 1
    var is_refused = false
    labels.apply(label_edit(edits.parse("{name}={value}"))) catch _ { is_refused = true }
    now = labels.listing().lines().map(line => "{line}")

    if choice is none {
      expect not is_refused and not now.any(line => line.starts_with("{name}="))
    } else if is_shared {
      expect is_refused == not was.has("{name}={value}")
      for part in Part.all { expect labels.encode(part) == before.encode(part) }
    } else {
      expect is_refused == (is_label and not was.any(line => line.starts_with("cue.{number}=")))
      expect is_refused or now.has("{name}={value}")
    }

    expect now.filter(line => not line.starts_with("cue.{number}"))
      == was.filter(line => not line.starts_with("cue.{number}"))
  }
}
