import ./samples { bext, cart, chunk, frame, id3_tag, noise, part_of, wave }

fn fields_of(chunks: List<List<u8>>) -> Fields {
  file = wave(chunks)
  load(riff.scan_bytes(file), all_kinds, (at, size) => part_of(file, at, size))
}

test "a text ends at its first zero or with its field, and may be Latin-1" {
  fields = fields_of([bext(['R', 0xe9, 0, 'x']), cart("é".repeat(32), "a".repeat(64))])
  expect fields.text(:bext_description) == "Ré"
  expect fields.text(:cart_title) == "é".repeat(32)
  expect fields.text(:cart_artist) == "a".repeat(64)
}

test "a chunk has to hold all its fields, and needs no more" {
  (id, size): (Text, Size) = each(("bext", 256), ("cart", 132))
  _ = fields_of([chunk(id, noise(size))])
  expect fields_of([chunk(id, noise(size - 1))]) fails Refusal.too_short(id)
}

test "a text may fill its field, and is never cut" {
  var fields = fields_of([bext("Tides\0notes"), cart("Tides", "Ann")])
  fields.set(:cart_title, "é".repeat(32))
  fields.set(:bext_description, "Ebb")
  expect fields.set(:cart_artist, "a" + "é".repeat(32)) fails Refusal.too_long(:cart_artist, 65, 64)
  expect fields.set(:bext_description, "a".repeat(257)) fails Refusal.too_long(
    :bext_description,
    257,
    256,
  )
  expect fields.revised(:cart) == cart("é".repeat(32), "Ann")
  expect fields.revised(:bext) == bext("Ebb")
}

test "a field whose chunk is missing can only be emptied" {
  var fields = fields_of([])
  field = each(Field.all)
  fields.set(field, none)
  expect fields.set(field, "Tides") fails Refusal.no_chunk(field)
  expect fields.revised(field.kind) is none
}

test "a chunk that ends up as it was isn't revised, even if its pad byte isn't a zero" {
  var odd = chunk("ID3 ", id3_tag(3, [frame(3, "TIT2", "\0Ebbs")]))
  odd[odd.size - 1] = 0xff
  var fields = fields_of([odd])
  fields.set(:id3_title, "Neap")
  expect fields.revised(:id3) is some(bytes) and bytes.ends_with(concat(["Neap", [0xff]]))
  fields.set(:id3_title, "Ebb to")
  expect fields.revised(:id3) == chunk("ID3 ", id3_tag(3, [frame(3, "TIT2", "\0Ebb to")]))
  fields.set(:id3_title, "Ebbs")
  expect fields.revised(:id3) is none
}
