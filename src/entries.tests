import ./samples { chunk }

fn entries_of(body: [u8]) -> Entries { parse(body, is_by_cue: false) else panic("damaged") }

test "entries are written as they were read" (payloads: List<List<u8>>) {
  body = List.filled_by(payloads.size, i => chunk(i.zero_pad(4), payloads[i])).join([])
  expect entries_of(body).encode("INFO")
    == if body.is_empty() { [] } else { concat(["INFO", body]) }
}

test "an entry that's removed and set again keeps its place" {
  var entries = entries_of(concat([chunk("INAM", "a"), chunk("IART", "b"), chunk("INAM", "c")]))
  entries.remove(Key { id: "INAM" })
  expect entries.encode("INFO") == concat(["INFO", chunk("IART", "b")])
  entries.set(Key { id: "INAM" }, "new")
  expect entries.encode("INFO") == concat(["INFO", chunk("INAM", "new"), chunk("IART", "b")])
}

test "a list may end with zeros or lack its last pad byte, but an entry can't be cut short" {
  entry = chunk("INAM", "abc")
  expect entries_of(concat([entry, [0; 10]])) == entries_of(entry)
  expect entries_of(entry[..11]) == entries_of(entry)
  expect parse(entry[..each(1..11)], is_by_cue: false) is none
}

test "a megabyte of zeros before an entry doesn't take long" {
  body = List.filled(1 << 20, u8(0)) + chunk("INAM", "abc")
  expect entries_of(body).get(Key { id: "INAM" }) == "abc".bytes
}
