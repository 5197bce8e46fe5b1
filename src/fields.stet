// The labels that live in other programs' chunks, among things that aren't ours to change. These
// are called fields.
import ./riff { Kind, header_size }

// `offset` counts from the start of the chunk's payload.
pub table Field    | label: Str         | kind: Kind | offset: Size | size: Size {
  bext_description | "bext.description" | :bext      | 0            | 256
  cart_title       | "cart.title"       | :cart      | 4            | 64
  cart_artist      | "cart.artist"      | :cart      | 68           | 64
}

pub const all_kinds: List<Kind> = [:bext, :cart]

// Holds only the chunks that a command needs, so that a flaw in another doesn't stop it.
pub type Fields { payloads: Map<Kind, List<u8>> }

pub type Refusal = too_short(chunk_name: Text)

pub Refusal is Shown {
  fn text(self) -> Text {
    match self {
      :too_short(name) => "its '{name}' chunk is too short for its fields"
    }
  }
}

// Reads the file's chunks of those kinds. `read(offset, size)` returns that part of the file.
pub fn load<E>(
  layout: riff.Layout,
  kinds: [Kind],
  read: fn(Size, Size) -> List<u8> fails E,
) -> Fields {
  var fields = Fields { payloads: Map() }
  for kind in kinds {
    chunk = layout.find(kind) else continue
    if Field.all.any(
      field => field.kind == kind and field.offset + field.size > chunk.payload_size
    ) {
      fail Refusal.too_short(chunk.name)
    }

    fields.payloads[kind] = read(chunk.offset + header_size, chunk.payload_size)
  }

  fields
}

// The text is empty if its chunk is missing.
pub fn Fields.text(self, field: Field) -> Text {
  payload = @payloads.get(field.kind) else return ""
  riff.decode_text(payload[field.offset..field.offset + field.size])
}
