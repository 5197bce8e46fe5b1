// The search for the last resort. The sound is never slid over itself, so it goes into a new copy
// of the file, which is all written, even its filler.
part of search

import ./arrangements { Spot }
import ./costs
import ./jobs { Job, Piece }

fn cheapest_copy(job: Job, headroom: Size) -> Found? {
  lineup = Lineup.new(job, :move_sound)
  last_fixed = lineup.queue.find_last_where(index => job.pieces[index].kind.role == :fixed)
  arrangement =
    try arrange(job, lineup, Copying { headroom, last_fixed }, ample_room(job) + headroom)
  cost = Cost { written: arrangement.end, moved: costs.bytes_moved(job, arrangement) }
  Found { strategy: :move_sound, arrangement, cost }
}

// Every copy writes the same up to its last fixed piece, so what it spends is the bytes that it
// moves. `last_fixed` is a position in the queue.
data Copying { headroom: Size, last_fixed: Size? }

// Once a copy has all its fixed pieces, any gap would make it larger.
fn Copying.is_packing(self, state: State) -> Bool {
  not (@last_fixed is some(position) and state.placed.queued <= position)
}

Copying is Method {
  may_pad = false

  fn offsets(self, job: Job, piece: Piece, state: State) -> Offsets {
    if piece.kind == :sound and @headroom > 0 { return [state.end + @headroom, none, none] }
    if @is_packing(state) { [state.end, none, none] } else { usual_offsets(job, piece, state) }
  }

  fn may_put(self, _job: Job, piece: Piece, _spot: Spot) -> Bool { piece.kind.role != :fixed }

  fn price(self, _job: Job, piece: Piece, spot: Spot, _state: State) -> Int {
    moved_by(piece, spot)
  }

  // The smaller copy wins however much it moves. Few states are packing: they differ only in which
  // loose pieces came before the last fixed one.
  fn must_keep(self, state: State) -> Bool { @is_packing(state) }

  // A copy ends with its last piece.
  fn close(self, _job: Job, state: State, tally: Tally) -> Closing {
    Closing { end: state.end, cost: Cost { written: state.end, moved: tally.moved } }
  }
}
