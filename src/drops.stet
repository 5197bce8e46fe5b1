// Finds the chunks that a batch asks to drop.
import unicode
import ./riff { Chunk, Kind }

pub data Refusal { chunk_name: Text, kind: Kind }

pub Refusal is Shown {
  fn text(self) -> Text {
    reason: Text = match @kind {
      :bext | :cart | :id3 => "a bext, cart or ID3 chunk is never removed"
      else => "its role is {@kind.role.name}, not movable"
    }

    "its '{printed(@chunk_name)}' chunk can't be dropped: {reason}"
  }
}

// A chunk's name as the table of `chunks` has it, with no spaces at its end.
pub fn printed(chunk_name: Str) -> Text { unicode.format_table([[chunk_name]], []).trim_end() }

// Returns the chunks that have one of those names, in the file's order.
pub fn find(layout: riff.Layout, names: Set<Text>) -> Set<Chunk> {
  // Each name is either carried out in full or refused, and only for a chunk that has to stay.
  claim fails
    == any chunk in layout.chunks { names.has(printed(chunk.name)) and chunk.kind != :droppable }

  claim if succeeds {
    every chunk in layout.chunks { result.has(chunk) == names.has(printed(chunk.name)) }
  }

  var found = Set<Chunk>()
  if names.is_empty() { return found }
  for chunk in layout.chunks {
    if not names.has(printed(chunk.name)) { continue }
    if chunk.kind != :droppable { fail Refusal { chunk_name: chunk.name, kind: chunk.kind } }
    found.add(chunk)
  }

  found
}
