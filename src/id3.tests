import ./samples { frame, id3_tag, noise }

fn title_in(version: u8, body: List<u8>) -> Text {
  parse(id3_tag(version, [frame(version, "TIT2", body)])).text("TIT2")
}

test "a text is read in every encoding, up to its first zero" {
  (body, text): (List<u8>, Text) = each(
    ([0, 0xc3, 0xa9], "Ã©"),
    ([0, 'R', 0xe9, 0, 'x'], "Ré"),
    ([1, 0xff, 0xfe, 'R', 0, 0, 1, 0, 0, 0xd8], "RĀ"),
    ([1, 0xfe, 0xff, 0xd8, 0x3c, 0xdf, 0x0a], "🌊"),
    ([1], ""),
    ([1, 0, 0], ""),
    ([2, 0x20, 0x13, 0xff, 0xfd], "–\u{fffd}"),
    ([3, 0xc3, 0xa9, 0, 0xff], "é"),
  )

  expect title_in(each(3, 4), body) == text
}

test "a text that can't be decoded is refused" {
  body: List<u8> = each(
    [],
    [4, 'a'],
    [3, 0xe9],
    [1, 'a', 0],
    [1, 0xff, 0xfe, 'a'],
    [1, 0xff, 0xfe, 0x3c, 0xd8],
    [2, 0xdf, 0x0a, 0, 'a'],
  )

  expect title_in(each(3, 4), body) fails Flaw.undecodable
}

test "each version has its own way to give a frame's size, and the first of repeats is shown" {
  version: u8 = each(3, 4)
  tag = parse(
    id3_tag(
      version,
      [
        frame(version, "APIC", noise(20_000), flags: [0xff, 0xff]),
        frame(version, "PRIV", []),
        frame(version, "TPE1", "\0Ann", flags: [0x60, 0]),
        frame(version, "TPE1", "\0Ian"),
      ],
      spare: each(0, 3, 200),
    ) + "behind"
  )

  expect tag.text("TPE1") == "Ann" and tag.text("TALB") == ""
}

test "each flaw of a tag" {
  // A header, two frames of 12 bytes, and four zeros.
  good = id3_tag(4, [frame(4, "TALB", "\0a"), frame(4, "TALB", "\0b")], spare: 4)
  (at, byte, flaw): (Size, u8, Flaw) = each(
    (0, 'i', :no_tag),
    (3, 2, :version),
    (3, 5, :version),
    (5, 0x80, :header_flags),
    (5, 1, :header_flags),
    (9, 0x80, :no_tag),
    (9, 29, :too_short),
    (9, 23, :not_frames),
    (10, 't', :not_frames),
    (17, 0x82, :not_frames),
    (34, 'T', :not_frames),
    (37, 1, :not_frames),
    (19, 1, :format_flags),
    (31, 8, :format_flags),
    (32, 9, :undecodable),
  )

  var bad = copy good
  bad[at] = byte
  expect parse(good).text("TALB") == "a"
  expect parse(bad) fails flaw
  expect parse(good[..9]) fails Flaw.too_short
}

// As in a batch, an empty text is a removal.
fn edited(payload: [u8], batch: List<(Id, Text)>) -> List<u8> {
  var tag = parse(payload)
  for (id, text) in batch {
    tag.set(id, if text.is_empty() { none } else { text[..] })
  }

  tag.encode()
}

test "2.4 is written as UTF-8, and 2.3 as Latin-1 or else UTF-16" {
  (version, text, body): (u8, Text, List<u8>) = each(
    (4, "Ré", [3, 'R', 0xc3, 0xa9]),
    (3, "Rÿ", [0, 'R', 0xff]),
    (3, "RĀ", [1, 0xff, 0xfe, 'R', 0, 0, 1]),
    (3, "🌊", [1, 0xff, 0xfe, 0x3c, 0xd8, 0x0a, 0xdf]),
  )

  expect edited(id3_tag(version, []), [("TIT2", text)])
    == id3_tag(version, [frame(version, "TIT2", body)])
}

test "any text reads back" (drawn: Text, count: u8) {
  // An edit can't hold a zero.
  text = each("", "\u{feff}", "\u{fffe}") + drawn.replace("\0", "").repeat(count)
  expect parse(edited(id3_tag(each(3, 4), []), [("TPE1", text)])).text("TPE1") == text
}

test "a frame keeps its place and loses its flags and repeats, and a new one goes last" {
  year = frame(3, "TYER", "\02019\0", flags: [0x40, 0x20])
  before = id3_tag(3, [
    frame(3, "TIT2", "\0Ebb\0", flags: [0x20, 0]),
    year,
    frame(3, "TIT2", "\0Neap"),
    year,
  ])
  batch: List<(Id, Text)> = [
    ("TPE1", ""),
    ("TALB", "A"),
    ("TIT2", each("", "Low")),
    ("TPE1", "B"),
    ("TIT2", "Tide"),
  ]
  expect edited(before, batch) == id3_tag(3, [
    frame(3, "TIT2", "\0Tide"),
    year,
    year,
    frame(3, "TALB", "\0A"),
    frame(3, "TPE1", "\0B"),
  ])
  expect edited(before, [("TIT2", "")]) == id3_tag(3, [year, year], spare: 30)
}

fn tag_with_title(size: Size, spare: Size) -> List<u8> {
  var tag = id3_tag(4, [frame(4, "TIT2", concat([[3], "x".repeat(size)]))], spare)
  tag[4] = 1  // its revision
  tag + "behind"
}

test "a tag keeps its size while its frames fit, and otherwise grows by just what's needed" {
  size = each(1, 107, 108, 109, 200)
  expect edited(tag_with_title(100, 8), [("TIT2", "y".repeat(300)), ("TIT2", "x".repeat(size))])
    == tag_with_title(size, max(108 - size, 0))
}

test "a size is written only if it fits in 28 bits" {
  expect to_seven_bits(max_size) == [127; 4]
  expect to_seven_bits(max_size + 1) fails TooLarge {}
}
