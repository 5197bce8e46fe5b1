// The search for an edit that's written into the file itself, which leaves the sound where it is.
//
// It costs the size of each chunk that's moved or added, the changed bytes of each that's edited
// where it is, and a header for each new filler and for a new file size.
part of search

import ./arrangements { Arrangement, Spot, can_fill, needs_header }
import ./costs { gap_cost, piece_cost }
import ./jobs { Job, Piece }

fn cheapest_patch(job: Job, strategy: Strategy) -> Found? {
  lineup = Lineup.new(job, strategy)
  var arrangement = try arrange(job, lineup, Patching { strategy }, ample_room(job))
  move_filler_forward(job, edit arrangement)
  cost = Cost {
    written: costs.bytes_written(job, arrangement),
    resized: (arrangement.end - job.end).abs(),
    moved: costs.bytes_moved(job, arrangement),
  }

  Found { strategy, arrangement, cost }
}

// A patch spends the bytes that it writes.
data Patching { strategy: Strategy }

Patching is Method {
  may_pad = true

  fn offsets(self, job: Job, piece: Piece, state: State) -> Offsets {
    usual_offsets(job, piece, state)
  }

  fn may_put(self, job: Job, piece: Piece, spot: Spot) -> Bool {
    match piece.content {
      :edited(_, _, _) => piece.may_roam() or @strategy.shifts_neighbors
      :added(_) => spot.end <= job.end or @strategy.reorders_labels
      :kept(_, _) => piece.kind.role is :movable | :label and @strategy.shifts_neighbors
    }
  }

  fn price(self, job: Job, piece: Piece, spot: Spot, state: State) -> Int {
    gap_cost(job, state.end, spot.offset) + piece_cost(spot.content(piece), spot.offset)
  }

  fn must_keep(self, _state: State) -> Bool { false }

  // The file keeps its size if it can, since whatever is cut off has to go in the undo record.
  fn close(self, job: Job, state: State, tally: Tally) -> Closing {
    end = if can_fill(state.end, job.end) { job.end } else { state.end }
    var written = tally.spent + gap_cost(job, state.end, end)
    if end != job.recorded_end { written += job.resize_cost }
    Closing { end, cost: Cost { written, resized: (end - job.end).abs(), moved: tally.moved } }
  }
}

// A neighbor that has to move anyway goes to the far side of the filler that's left. That costs the
// same, and leaves the filler beside the label, ready for its next edit.
fn move_filler_forward(job: Job, edit arrangement: Arrangement) {
  for index in reverse 0..arrangement.spots.size {
    spot = arrangement.spots[index]
    limit = arrangement.gap_end(index + 1)
    piece = job.pieces[spot.piece]
    is_neighbor =
      piece.content is :kept(_, _) or (piece.kind.role == :movable and not piece.may_roam())
    is_pushed = is_neighbor and piece.home() is some(home) and home < spot.offset
    if is_pushed
        and arrangement.gap_start(index) == spot.offset
        and needs_header(job, spot.end, limit) {
      arrangement.spots[index] = Spot { ..spot, offset: spot.offset + limit - spot.end, end: limit }
    }
  }
}
