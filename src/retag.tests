import ./samples { chunk, filler, format, sound, tags, wave }

test "a list is offered padding only to reach a chunk that isn't filler" {
  file = wave([format(), tags([("INAM", "Tides")]), filler(10), chunk("cue ", ""), sound(2)])
  layout = riff.scan_bytes(file)
  offers = List
    .filled_by(20, pairs => 22 + 2 * pairs)
    .filter_map(size => (size, try bytes_to_take_up(layout, :tags, size)))

  // The filler is 26 bytes from the list's start, the cues are 36 and the sound is 44.
  expect offers == [(30, 6), (32, 4), (34, 2), (38, 6), (40, 4), (42, 2)]
}
