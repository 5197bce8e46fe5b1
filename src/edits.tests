test "each kind of edit" {
  expect parse("title= a=b ") == :label(:tag("INAM", " a=b "))
  expect parse("ISFT=") == :label(:tag("ISFT", none))
  expect parse("cue.7=1:30") == :label(:cue(7, Time { seconds: 90, ticks: 0 }))
  expect parse("cue.7=") == :label(:cue(7, none))
  expect parse("cue.0.label=Tides") == :label(:cue_label(0, "Tides"))
  expect parse("cues=") == :label(:remove_cues)
  expect parse("cart.title=Tides") == :label(:field(:cart_title, "Tides"))
  expect parse("id3.album=") == :label(:field(:id3_album, none))
  expect parse("drop=levl") == :drop("levl")
  expect parse("drop= a.b  ") == :drop(" a.b")
  expect parse("DROP=levl") == :label(:tag("DROP", "levl"))
}

test "each kind of mistake" {
  expect parse("title") fails BadEdit { mistake: :no_value, .. }
  expect parse("cue.1=soon") fails BadEdit { mistake: :bad_time, .. }
  expect parse("title=a\0b") fails BadEdit { mistake: :zero_byte, .. }
  expect parse("cues=1") fails BadEdit { mistake: :cues_with_value, .. }
  expect parse(each("drop=", "drop=  ")) fails BadEdit { mistake: :no_chunk_name, .. }
  for name in [
    "", "titl", "Title", "cue", "cue.x", "cue.-1", "cue.4294967296", "cue.1.note", "cart.album",
    "ID3.title",
  ] {
    expect parse("{name}=1") fails BadEdit { mistake: :unknown_name, .. }
  }
}

test "a batch may have comments, blank lines and a Windows editor's marks" {
  expect parse_batch("\u{feff}# Monday\r\n\r\ntitle=A\r\ncues=")
    == [:label(:tag("INAM", "A")), :label(:remove_cues)]
}
