// Words what the commands print.
import unicode
import ./plans { Plan, Quote }
import ./retag { Change }
import ./riff

pub fn chunk_table(layout: riff.Layout) -> Text {
  var rows: List<List<Text>> = [["offset", "size", "chunk", "role"]]
  for chunk in layout.chunks {
    rows.push(["{chunk.offset}", "{chunk.size()}", chunk.name, chunk.kind.role.name])
  }

  unicode.format_table(rows, [:right, :right])
}

// This takes the place of a summary if a batch has no writes.
pub const nothing_to_change = "Nothing to change.\n"

pub type Outcome = dry_run | copied | patched(undo_size: Size)

pub fn edit_summary(change: Change, outcome: Outcome) -> Text {
  plan = change.plan
  rows: List<List<Text>> = plan.quotes.map(quote => [quote.strategy.title, verdict(plan, quote)])
  written = count_bytes(plan.cost.written)
  moved = count_bytes(plan.cost.moved)
  totals: Text = match outcome {
    :dry_run => "Would move {moved} and write {written}."
    :copied => "Moved {moved} and wrote {written}, as a new copy of the file."
    :patched(undo_size) =>
      "Moved {moved} and wrote {written}, plus {undo_size.with_commas()} in an undo record."
  }

  "{unicode.format_table(rows, [])}\n{list_drops(change)}{list_moves(change)}{totals}\n"
}

fn verdict(plan: Plan, quote: Quote) -> Text {
  cost = quote.cost else return "doesn't fit"
  if Int(quote.strategy) > Int(plan.strategy) { return "saves nothing" }
  if quote.strategy == plan.strategy {
    "{count_bytes(cost.written)} (chosen)"
  } else {
    count_bytes(cost.written)
  }
}

fn list_drops(change: Change) -> Text {
  var output = ""
  for chunk in change.dropped {
    size = count_bytes(chunk.size())
    output.add("'{chunk.name}' is dropped from byte {chunk.offset} ({size}).\n")
  }

  output
}

fn list_moves(change: Change) -> Text {
  var output = ""
  for spot in change.plan.arrangement.spots {
    piece = change.job.pieces[spot.piece]
    if piece.home() == spot.offset { continue }
    action: Text = if piece.home() is some(home) {
      "moves from byte {home} to"
    } else {
      "is added at"
    }

    target: Text = if spot.offset >= change.job.end { "the end" } else { "byte {spot.offset}" }
    output.add("'{piece.name}' {action} {target} ({count_bytes(piece.size())}).\n")
  }

  output
}

fn count_bytes(count: Int) -> Text {
  if count == 1 { "1 byte" } else { "{count.with_commas()} bytes" }
}
