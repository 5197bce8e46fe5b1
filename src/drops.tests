import ./samples { chunk, cue_points, cue_texts, filler, format, sound, tags, wave }

fn offsets_dropped(chunks: List<List<u8>>, names: List<Text>) -> List<Size> {
  find(riff.scan_bytes(wave(chunks)), Set.of(names)).map(found => found.offset)
}

test "every chunk of a name is found, in the file's order" {
  chunks: List<List<u8>> = [
    chunk("DISP", ""),
    chunk("iXML", ""),
    chunk("levl", ""),
    chunk("DISP", ""),
  ]
  expect offsets_dropped(chunks, ["levl", "DISP", "_PMX"]) == [12, 28, 36]
}

test "a name has to be whole, and in the chunk's own capitals" {
  chunks: List<List<u8>> = [chunk("levl", ""), chunk("ID3 ", ""), tags([])]
  name: Text = each("LEVL", "lev", " levl", "levl2", "id3", "LIST", "INFO")
  expect offsets_dropped(chunks, [name]).is_empty()
}

test "a chunk that isn't movable is refused, by the name that chunks prints" {
  (name, bytes, role): (Text, List<u8>, Text) = each(
    ("fmt", format(), "fixed"),
    ("minf", chunk("minf", ""), "fixed"),
    ("zeros", List.filled(16, 0), "fixed"),
    ("odd\u{fffd}", chunk("odd\n", ""), "fixed"),
    ("a", chunk("a\u{200e}", ""), "fixed"),
    ("data", sound(2), "sound"),
    ("LIST/INFO", tags([]), "label"),
    ("cue", cue_points([]), "label"),
    ("LIST/adtl", cue_texts([]), "label"),
    ("JUNK", filler(8), "filler"),
  )

  _ = offsets_dropped([chunk("levl", ""), bytes], ["levl", name]) catch refusal {
    expect "{refusal}" == "its '{name}' chunk can't be dropped: its role is {role}, not movable"
    return
  }

  panic("it wasn't refused")
}

test "a bext, a cart or an ID3 chunk is never dropped" {
  id: Text = each("bext", "cart", "id3 ", "ID3 ")
  expect offsets_dropped([chunk(id, "")], [id.trim_end()]) fails Refusal { .. }
}
