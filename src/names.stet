// The names that people use for tags.
import ./entries { Id }

table Tag   | id: Id {
  title     | "INAM"
  artist    | "IART"
  album     | "IPRD"
  date      | "ICRD"
  genre     | "IGNR"
  subject   | "ISBJ"
  keywords  | "IKEY"
  comment   | "ICMT"
  engineer  | "IENG"
  copyright | "ICOP"
}

// A tag that has no name goes by its id.
pub fn of_tag(id: Id) -> Text {
  if Tag.all.first_where(tag => tag.id == id) is some(tag) { tag.name } else { id.utf8_lossy() }
}

// An id has to be in capitals, so that a misspelled name isn't taken for one.
pub fn tag_id(name: Str) -> Id? {
  if Tag.from_name(name) is some(tag) { return tag.id }
  [a, b, c, d] = name.bytes else return none
  if name.bytes.all(byte => byte is 'A'..='Z' | '0'..='9') { [a, b, c, d] } else { none }
}
