import ./samples { broadcast, chunk, cue_points, cue_texts, format, le32, sound, tags, wave }

fn labels_of(file: [u8]) -> Labels {
  layout = riff.scan(file.size, (at, size) => copy file[at..at + size])
  load(layout, (at, size) => copy file[at..at + size])
}

test "labels are encoded as they were read" {
  labels = labels_of(broadcast())
  expect labels.encode(:tags) == tags([("INAM", "Tides"), ("ISFT", "Recorder")])
  expect labels.encode(:cue_points) == cue_points([(1, 1500), (2, 250)])
  expect labels.encode(:cue_texts) == cue_texts([("labl", 1, "Weather"), ("note", 1, "Gale")])
  expect labels_of(wave([format(), sound(2)])).encode(each(Part.all)).is_empty()
}

test "old text is read as Latin-1, and control characters don't reach the terminal" {
  list = chunk("LIST", concat(["INFO", chunk("INAM", ['R', 0xe9, 0x1b, 0, 'x'])]))
  expect labels_of(wave([format(), list, sound(2)])).listing() == "title=Ré\u{fffd}\n"
}

test "a recording needs one format and one sound, and labels that can be read" {
  expect labels_of(wave([sound(2)])) fails Damaged.missing("fmt ")
  expect labels_of(wave([format()])) fails Damaged.missing("data")
  expect labels_of(wave([format(), sound(2), sound(2)])) fails Damaged.repeated("data")
  expect labels_of(wave([format(), tags([]), sound(2), tags([])])) fails Damaged.repeated(
    "LIST/INFO"
  )
  expect labels_of(wave([format(), sound(2), chunk("cue ", le32(1))])) fails Damaged.malformed(
    "cue "
  )
  expect labels_of(wave([
    chunk("fmt ", List.filled(each(4, 16), u8(0))),
    sound(2),
  ])) fails Damaged.malformed("fmt ")
}
