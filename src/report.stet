// Words what the commands print.
import unicode
import ./riff

pub fn chunk_table(layout: riff.Layout) -> Text {
  var rows: List<List<Text>> = [["offset", "size", "chunk", "role"]]
  for chunk in layout.chunks {
    rows.push(["{chunk.offset}", "{chunk.size()}", chunk.name, chunk.kind.role.name])
  }

  unicode.format_table(rows, [:right, :right])
}
