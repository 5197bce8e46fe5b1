import ./samples { bext, cart, chunk, noise, wave }

fn fields_of(chunks: List<List<u8>>) -> Fields {
  file = wave(chunks)
  layout = riff.scan(file.size, (at, size) => copy file[at..at + size])
  load(layout, all_kinds, (at, size) => copy file[at..at + size])
}

test "a text ends at its first zero or with its field, and may be Latin-1" {
  fields = fields_of([bext(['R', 0xe9, 0, 'x']), cart("é".repeat(32), "a".repeat(64))])
  expect fields.text(:bext_description) == "Ré"
  expect fields.text(:cart_title) == "é".repeat(32)
  expect fields.text(:cart_artist) == "a".repeat(64)
}

test "a chunk has to hold all its fields, and needs no more" {
  (id, size): (Text, Size) = each(("bext", 256), ("cart", 132))
  _ = fields_of([chunk(id, noise(size))])
  expect fields_of([chunk(id, noise(size - 1))]) fails Refusal.too_short(id)
}
