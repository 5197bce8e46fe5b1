// The labels that live in other programs' chunks, among things that aren't ours to change. These
// are called fields.
import ./entries { Id }
import ./id3
import ./riff { Kind, header_size }

// `offset` counts from the start of the chunk's payload.
pub type Place = bytes(offset: Size, size: Size) | frame(id: Id)

// `tag` is the one in LIST/INFO that the field is a namesake of.
pub table Field    | label: Str         | tag: Id | kind: Kind | place: Place {
  bext_description | "bext.description" | "INAM"  | :bext      | :bytes(0, 256)
  cart_title       | "cart.title"       | "INAM"  | :cart      | :bytes(4, 64)
  cart_artist      | "cart.artist"      | "IART"  | :cart      | :bytes(68, 64)
  id3_title        | "id3.title"        | "INAM"  | :id3       | :frame("TIT2")
  id3_artist       | "id3.artist"       | "IART"  | :id3       | :frame("TPE1")
  id3_album        | "id3.album"        | "IPRD"  | :id3       | :frame("TALB")
}

pub const all_kinds: List<Kind> = [:bext, :cart, :id3]

// Holds only the chunks that a command needs, so that a flaw in another doesn't stop it.
pub type Fields {
  originals: Map<Kind, List<u8>>,  // as they were read, with their headers and pad bytes
  payloads: Map<Kind, List<u8>>,   // of a bext and a cart
  tag: id3.Tag?,
}

pub type Refusal =
  | too_short(chunk_name: Text)
  | bad_tag(chunk_name: Text, flaw: id3.Flaw)
  | no_chunk(field: Field)
  | too_long(field: Field, size: Size, limit: Size)

pub Refusal is Shown {
  fn text(self) -> Text {
    match self {
      :too_short(name) => "its '{name}' chunk is too short for its fields"
      :bad_tag(name, flaw) => "its '{name}' chunk {flaw.message}"
      :no_chunk(field) => "it has no {field.kind.name} chunk to hold {field.label}"
      :too_long(field, size, limit) =>
        "the text for {field.label} takes {size} bytes, and its field holds {limit}"
    }
  }
}

// Reads the file's chunks of those kinds. `read(offset, size)` returns that part of the file.
pub fn load<E>(
  layout: riff.Layout,
  kinds: [Kind],
  read: fn(Size, Size) -> List<u8> fails E,
) -> Fields {
  var fields = Fields { originals: Map(), payloads: Map(), tag: none }
  for kind in kinds {
    chunk = layout.find(kind) else continue
    if Field.all.any(field => field.kind == kind and field.ends_past(chunk.payload_size)) {
      fail Refusal.too_short(chunk.name)
    }

    original = read(chunk.offset, chunk.size())
    payload = original[header_size..header_size + chunk.payload_size]
    if kind == :id3 {
      fields.tag = id3.parse(payload) catch flaw { fail Refusal.bad_tag(chunk.name, flaw) }
    } else {
      fields.payloads[kind] = payload
    }

    fields.originals[kind] = original
  }

  fields
}

fn Field.ends_past(self, end: Size) -> Bool {
  @place is :bytes(offset, size) and offset + size > end
}

// Returns none if the field's chunk is missing.
pub fn Fields.text(self, field: Field) -> Text? {
  match field.place {
    :bytes(offset, size) => riff.decode_text((try @payloads.get(field.kind))[offset..offset + size])
    :frame(id) => (try @tag).text(id)
  }
}

// A text of none removes the label, which does nothing if its chunk is missing.
pub fn Fields.set(edit self, field: Field, text: Str?) fails Refusal | id3.TooLarge {
  // No other byte of a bext or a cart changes.
  claim every kind, before in (old self).payloads {
    @payloads.get(kind) is some(after) and after.size == before.size and every at, byte in before {
      after[at] == byte
        or (kind == field.kind
          and field.place is :bytes(offset, size)
          and offset <= at < offset + size)
    }
  }

  // The field holds all of the text, and then zeros.
  claim if succeeds
      and field.place is :bytes(offset, size)
      and @payloads.get(field.kind) is some(after) {
    asked = text else ""
    asked.size <= size
      and every at in 0..size { after.get(offset + at) == (asked.bytes.get(at) else 0) }
  }

  match field.place {
    :bytes(offset, size) => if edit @payloads.get(field.kind) is some(payload) {
      stored = text else ""
      if stored.size > size { fail Refusal.too_long(field, stored.size, size) }
      payload[offset..offset + size].fill(0)
      payload[offset..offset + stored.size].copy_from(stored)
      return
    }
    :frame(id) => if edit @tag is some(tag) {
      tag.set(id, text)
      return
    }
  }

  if text is not none { fail Refusal.no_chunk(field) }
}

// Returns the chunk of that kind with its header, unless it's just as it was read.
pub fn Fields.revised(self, kind: Kind) -> List<u8>? {
  claim if succeeds and result is some(bytes) { bytes.size >= header_size }

  original = try @originals.get(kind)
  payload = if kind == :id3 { (try @tag).encode() } else { try @payloads.get(kind) }
  var chunk = List<u8>()
  riff.put_chunk(edit chunk, [original[0], original[1], original[2], original[3]], payload)

  // A chunk that keeps its size keeps even its pad byte.
  if payload.size % 2 == 1 and payload.size == original.load_le32(4) {
    chunk[chunk.size - 1] = original[original.size - 1]
  }

  if chunk == original { none } else { chunk }
}
