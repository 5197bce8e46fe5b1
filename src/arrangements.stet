// An arrangement says where each piece goes. Whatever lies between the pieces is filler.
import ./jobs { Content, Job, Order, Piece }
import ./riff { first_chunk_offset, header_size }

// `piece` is an index into the job's pieces.
pub data Spot { piece: Size, offset: Size, end: Size }

pub fn Spot.is_untouched(self, job: Job) -> Bool {
  job.pieces.get(@piece) is some(piece) and piece.content is :kept(home, _) and home == @offset
}

pub fn Spot.is_padded(self, piece: Piece) -> Bool { @end - @offset != piece.size() }

// The version of its piece that the spot holds.
pub fn Spot.content(self, piece: Piece) -> read Content {
  if @is_padded(piece) and piece.padded is some(padded) { padded } else { piece.content }
}

// The spots are in the file's order.
pub data Arrangement { spots: List<Spot>, end: Size }

// The gap before spot `index` runs from `gap_start` to `gap_end`, and may be empty. There's one
// more gap than there are spots.
pub fn Arrangement.gap_start(self, index: Size) -> Size {
  if index == 0 { first_chunk_offset } else { @spots[index - 1].end }
}

pub fn Arrangement.gap_end(self, index: Size) -> Size {
  if index == @spots.size { @end } else { @spots[index].offset }
}

// A gap that the file has already is covered by its old fillers.
pub fn needs_header(job: Job, start: Size, end: Size) -> Bool {
  start != end and job.gaps.get(start) != end
}

pub fn can_fill(start: Size, end: Size) -> Bool { start == end or end - start >= header_size }

// The search only proposes an arrangement, and this decides whether it may be written.
pub fn Arrangement.is_valid(self, job: Job) -> Bool {
  @end <= job.max_end
    and @end % 2 == 0
    and @spots.all(spot => spot.suits_its_piece(job))
    and (every index in 0..=@spots.size { can_fill(@gap_start(index), @gap_end(index)) })
    and (every index in 0..@spots.size { @allows_padding_at(job, index) })
    and @has_each_piece_once(job)
    and @keeps_others_in_order(job)
    and job.orders.all(order => @follows(order))
}

fn Spot.suits_its_piece(self, job: Job) -> Bool {
  piece = job.pieces.get(@piece) else return false
  @offset % 2 == 0
    and @end - @offset == @content(piece).size()
    and (piece.kind.role != :fixed or piece.home() == @offset)
}

// Padding takes up only what's too little for a filler, between two pieces that stay.
fn Arrangement.allows_padding_at(self, job: Job, index: Size) -> Bool {
  spot = @spots[index]
  piece = job.pieces.get(spot.piece) else return false
  if not spot.is_padded(piece) { return true }
  next = @spots.get(index + 1) else return false
  piece.home() == spot.offset
    and 0 < spot.end - spot.offset - piece.size() < header_size
    and next.offset == spot.end
    and job.pieces.get(next.piece)?.home() == next.offset
}

fn Arrangement.has_each_piece_once(self, job: Job) -> Bool {
  @spots.map(spot => spot.piece).sorted() == List.filled_by(job.pieces.size, index => Size(index))
}

// Only a piece that may roam passes another piece.
fn Arrangement.keeps_others_in_order(self, job: Job) -> Bool {
  @spots
    .map(spot => spot.piece)
    .filter(index => job.pieces.get(index)?.may_roam() != true)
    .is_sorted()
}

fn Arrangement.follows(self, order: Order) -> Bool {
  claim if result {
    every i, first in @spots {
      every j, second in @spots {
        if first.piece == order.earlier and second.piece == order.later { i < j }
      }
    }
  }

  @spots.find_last_where(spot => spot.piece == order.earlier) is some(earlier)
    and @spots.find_where(spot => spot.piece == order.later) is some(later)
    and earlier < later
}

// No byte is in two pieces or outside the file, and no gap is too small for a filler's header.
pub proof fn pieces_are_apart(job: Job, arrangement: Arrangement) {
  require arrangement.is_valid(job)
  claim every j in 0..arrangement.spots.size {
    every i in 0..j { arrangement.spots[i].end <= arrangement.spots[j].offset }
  }

  claim every spot in arrangement.spots { 12 <= spot.offset and spot.end <= arrangement.end }
  claim every index in 0..=arrangement.spots.size {
    gap = arrangement.gap_end(index) - arrangement.gap_start(index)
    gap == 0 or gap >= 8
  }
}

pub proof fn no_piece_is_lost(job: Job, arrangement: Arrangement) {
  require arrangement.is_valid(job)
  claim every index in 0..job.pieces.size {
    any spot in arrangement.spots { spot.piece == index }
  }
}
