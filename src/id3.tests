import ./samples { frame, id3_tag, noise }

fn title_in(version: u8, body: List<u8>) -> Text {
  parse(id3_tag(version, [frame(version, "TIT2", body)])).text("TIT2")
}

test "a text is read in every encoding, up to its first zero" {
  (body, text): (List<u8>, Text) = each(
    ([0, 0xc3, 0xa9], "Ã©"),
    ([0, 'R', 0xe9, 0, 'x'], "Ré"),
    ([1, 0xff, 0xfe, 'R', 0, 0, 1, 0, 0, 0xd8], "RĀ"),
    ([1, 0xfe, 0xff, 0xd8, 0x3c, 0xdf, 0x0a], "🌊"),
    ([1], ""),
    ([1, 0, 0], ""),
    ([2, 0x20, 0x13, 0xff, 0xfd], "–\u{fffd}"),
    ([3, 0xc3, 0xa9, 0, 0xff], "é"),
  )

  expect title_in(each(3, 4), body) == text
}

test "a text that can't be decoded is refused" {
  body: List<u8> = each(
    [],
    [4, 'a'],
    [3, 0xe9],
    [1, 'a', 0],
    [1, 0xff, 0xfe, 'a'],
    [1, 0xff, 0xfe, 0x3c, 0xd8],
    [2, 0xdf, 0x0a, 0, 'a'],
  )

  expect title_in(each(3, 4), body) fails Flaw.undecodable
}

test "each version has its own way to give a frame's size, and the first of repeats is shown" {
  version: u8 = each(3, 4)
  tag = parse(
    id3_tag(
      version,
      [
        frame(version, "APIC", noise(20_000), flags: [0xff, 0xff]),
        frame(version, "PRIV", []),
        frame(version, "TPE1", "\0Ann", flags: [0x60, 0]),
        frame(version, "TPE1", "\0Ian"),
      ],
      spare: each(0, 3, 200),
    ) + "behind"
  )

  expect tag.text("TPE1") == "Ann" and tag.text("TALB") == ""
}

test "each flaw of a tag" {
  // A header, two frames of 12 bytes, and four zeros.
  good = id3_tag(4, [frame(4, "TALB", "\0a"), frame(4, "TALB", "\0b")], spare: 4)
  (at, byte, flaw): (Size, u8, Flaw) = each(
    (0, 'i', :no_tag),
    (3, 2, :version),
    (3, 5, :version),
    (5, 0x80, :header_flags),
    (5, 1, :header_flags),
    (9, 0x80, :no_tag),
    (9, 29, :too_short),
    (9, 23, :not_frames),
    (10, 't', :not_frames),
    (17, 0x82, :not_frames),
    (34, 'T', :not_frames),
    (37, 1, :not_frames),
    (19, 1, :format_flags),
    (31, 8, :format_flags),
    (32, 9, :undecodable),
  )

  var bad = copy good
  bad[at] = byte
  expect parse(good).text("TALB") == "a"
  expect parse(bad) fails flaw
  expect parse(good[..9]) fails Flaw.too_short
}
