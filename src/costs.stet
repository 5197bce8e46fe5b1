// Counts the bytes that an arrangement writes and moves, when the file is edited in place.
import ./arrangements { Arrangement, Spot, needs_header }
import ./jobs { Content, Job }
import ./riff { header_size }

pub fn piece_cost(content: Content, offset: Size) -> Int {
  claim result == written_for_piece(content, offset)

  match content {
    :kept(home, _) if home == offset => 0
    :edited(home, _, changes) if home == offset => changes.sum(change => change.size)
    else => content.size()
  }
}

pub fn gap_cost(job: Job, start: Size, end: Size) -> Int {
  if not needs_header(job, start, end) { return 0 }
  header_size * (end - start).ceil_div(riff.max_chunk_size)
}

pub fn bytes_written(job: Job, arrangement: Arrangement) -> Int {
  claim result == written(job, arrangement)

  var total = 0
  for index in 0..arrangement.spots.size + 1 {
    total += gap_cost(job, arrangement.gap_start(index), arrangement.gap_end(index))
    if arrangement.spots.get(index) is some(spot) {
      total += piece_cost(spot.content(job.pieces[spot.piece]), spot.offset)
    }
  }

  if arrangement.end == job.recorded_end { total } else { total + job.resize_cost }
}

pub fn bytes_moved(job: Job, arrangement: Arrangement) -> Int {
  claim result == moved(job, arrangement.spots)

  var total = 0
  for spot in arrangement.spots {
    piece = job.pieces[spot.piece]
    if piece.home() is some(home) and home != spot.offset { total += piece.size() }
  }

  total
}

// The rest says the same in exact arithmetic, for claims. `writes.for_file` proves that `written`
// is the sum of its writes.
pub spec fn written(job: Job, arrangement: Arrangement) -> Int {
  for_size = if arrangement.end == job.recorded_end { 0 } else { job.resize_cost }
  for_size + written_up_to(job, arrangement, arrangement.spots.size + 1)
}

// For the first `count` gaps, and the piece behind each.
pub spec fn written_up_to(job: Job, arrangement: Arrangement, count: Int) -> Int {
  if not 0 < count <= arrangement.spots.size + 1 { return 0 }
  index = count - 1
  total = written_up_to(job, arrangement, index)
    + gap_cost(job, arrangement.gap_start(index), arrangement.gap_end(index))
  spot = arrangement.spots.get(index) else return total
  piece = job.pieces.get(spot.piece) else return total
  total + written_for_piece(spot.content(piece), spot.offset)
}

pub spec fn written_for_piece(content: Content, offset: Size) -> Int {
  if content.home() != offset { return content.size() }
  if content is :edited(_, _, changes) { changes.sum(change => change.size) } else { 0 }
}

// The sizes of the pieces that were in the file already, and end up somewhere else.
pub spec fn moved(job: Job, spots: [Spot]) -> Int {
  spots.sum(spot => match job.pieces.get(spot.piece)?.content {
    some(:kept(home, size)) if home != spot.offset => Int(size)
    some(:edited(home, bytes, _)) if home != spot.offset => bytes.size
    else => 0
  })
}
