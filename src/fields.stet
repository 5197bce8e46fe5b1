// The labels that live in other programs' chunks, among things that aren't ours to change. These
// are called fields.
import ./entries { Id }
import ./id3
import ./riff { Kind, header_size }

// `offset` counts from the start of the chunk's payload.
pub type Place = bytes(offset: Size, size: Size) | frame(id: Id)

pub table Field    | label: Str         | kind: Kind | place: Place {
  bext_description | "bext.description" | :bext      | :bytes(0, 256)
  cart_title       | "cart.title"       | :cart      | :bytes(4, 64)
  cart_artist      | "cart.artist"      | :cart      | :bytes(68, 64)
  id3_title        | "id3.title"        | :id3       | :frame("TIT2")
  id3_artist       | "id3.artist"       | :id3       | :frame("TPE1")
  id3_album        | "id3.album"        | :id3       | :frame("TALB")
}

pub const all_kinds: List<Kind> = [:bext, :cart, :id3]

// Holds only the chunks that a command needs, so that a flaw in another doesn't stop it.
pub type Fields { payloads: Map<Kind, List<u8>>, tag: id3.Tag? }

pub type Refusal = too_short(chunk_name: Text) | bad_tag(chunk_name: Text, flaw: id3.Flaw)

pub Refusal is Shown {
  fn text(self) -> Text {
    match self {
      :too_short(name) => "its '{name}' chunk is too short for its fields"
      :bad_tag(name, flaw) => "its '{name}' chunk {flaw.message}"
    }
  }
}

// Reads the file's chunks of those kinds. `read(offset, size)` returns that part of the file.
pub fn load<E>(
  layout: riff.Layout,
  kinds: [Kind],
  read: fn(Size, Size) -> List<u8> fails E,
) -> Fields {
  var fields = Fields { payloads: Map(), tag: none }
  for kind in kinds {
    chunk = layout.find(kind) else continue
    if Field.all.any(field => field.kind == kind and field.ends_past(chunk.payload_size)) {
      fail Refusal.too_short(chunk.name)
    }

    payload = read(chunk.offset + header_size, chunk.payload_size)
    if kind == :id3 {
      fields.tag = id3.parse(payload) catch flaw { fail Refusal.bad_tag(chunk.name, flaw) }
    } else {
      fields.payloads[kind] = payload
    }
  }

  fields
}

fn Field.ends_past(self, end: Size) -> Bool {
  @place is :bytes(offset, size) and offset + size > end
}

// Returns none if the field's chunk is missing.
pub fn Fields.text(self, field: Field) -> Text? {
  match field.place {
    :bytes(offset, size) => riff.decode_text((try @payloads.get(field.kind))[offset..offset + size])
    :frame(id) => (try @tag).text(id)
  }
}
