// Works out from sizes alone whether the pieces fit, as a second opinion on the search. It shares
// none of the search's code, and mustn't.
//
// The pieces that can't move are anchors, which divide the file into stretches. Any other piece
// stays in its stretch, unless it's a roamer: a label, or an ID3 chunk that grows. So all there is
// to choose is which roamers go in each. Their order in a stretch only matters if it has 2, 4 or 6
// bytes over, which padding may take up.
import ./jobs { Job }
import ./riff { header_size }

pub type Sound = stays | moves(room: Size)

// Returns the size of the smallest file that holds the pieces, or none if they don't fit.
pub fn least_size(job: Job, sound: Sound) -> Int? {
  choices = roamer_sets(job)
  var reachable: List<RoamerSet> = [RoamerSet {}], end: Int = riff.first_chunk_offset
  var stretch = Stretch { start: end, others: [] }
  for index, piece in job.pieces {
    if piece.may_roam() { continue }
    role = piece.kind.role
    stretch.others.push(index)
    if role == :fixed or (role == :sound and sound == :stays) {
      anchor = piece.home() else panic("only labels are added")
      reachable = choices.filter(placed => {
        placed.is_in_order(job, index)
          and placed.is_in_order(job, index + 1)
          and reachable.any(earlier => {
            left = placed.room_left(earlier, anchor - end) else return false
            if left == 0 or left >= header_size { return true }
            roamers = placed.indexes.filter(roamer => not earlier.indexes.has(roamer))
            sound == :stays and can_lie_end_to_end(job, stretch.start, roamers, stretch.others)
          })
      })

      end = anchor
      stretch = Stretch { start: anchor + piece.size(), others: [] }
    } else if role == :sound and sound is :moves(room) {
      end += room
    }

    end += piece.size()
  }

  all_roamers = choices[choices.size - 1]
  size = end + all_roamers.size - (try reachable.map(placed => placed.size).max())
  if size <= job.max_end { size } else { none }
}

// `others` are its pieces that aren't roamers, the last of which is the anchor that ends it.
data Stretch { start: Int, others: List<Size> }

// The roamers that come before some point in the file, and the bytes that they take.
data RoamerSet { indexes: List<Size> = [], size: Int = 0 }

// Returns every set of the roamers, of which there are at most four. The last set has them all.
fn roamer_sets(job: Job) -> List<RoamerSet> {
  var sets: List<RoamerSet> = [RoamerSet {}]
  for index, piece in job.pieces {
    if not piece.may_roam() { continue }
    sets += sets.map(set => RoamerSet {
      indexes: set.indexes + [index],
      size: set.size + piece.size(),
    })
  }

  sets
}

// Whether the file may begin with these roamers and the other pieces that come before `next`.
fn RoamerSet.is_in_order(self, job: Job, next: Int) -> Bool {
  job.orders.all(
    order => @has_placed(job, next, order.earlier) or not @has_placed(job, next, order.later)
  )
}

fn RoamerSet.has_placed(self, job: Job, next: Int, index: Size) -> Bool {
  if job.pieces[index].may_roam() { @indexes.has(index) } else { index < next }
}

// What's left of a stretch's `spare` bytes once it has the roamers that `earlier` lacks. Returns
// none if this set can't follow that one.
fn RoamerSet.room_left(self, earlier: RoamerSet, spare: Int) -> Int? {
  left = spare - (@size - earlier.size)
  if left >= 0 and earlier.indexes.all(index => @indexes.has(index)) { left } else { none }
}

// Whether the rest of a stretch can be filled from `offset` on, with no gap. Behind padding, the
// first piece `must_stay` at its home.
fn can_lie_end_to_end(
  job: Job,
  offset: Int,
  roamers: [Size],
  others: [Size],
  must_stay: Bool = false,
) -> Bool {
  first = job.pieces[others[0]]
  if must_stay and first.home() == offset {
    if others.size == 1 { return roamers.is_empty() }
    return can_lie_end_to_end(job, offset + first.size(), roamers, others[1..])
  }

  if roamers.is_empty() {
    anchor = job.pieces[others[others.size - 1]].home() else panic("only labels are added")
    return not must_stay and count_up_to(job, offset, others, anchor) == others.size - 1
  }

  roamers.any(roamer => {
    piece = job.pieces[roamer]
    rest = roamers.filter(other => other != roamer)
    if must_stay and piece.home() != offset { return false }
    if job.orders.any(order => order.later == roamer and rest.has(order.earlier)) { return false }
    if can_lie_end_to_end(job, offset + piece.size(), rest, others) { return true }
    piece.padded is some(padded)
      and piece.home() is some(home)
      and count_up_to(job, offset, others, home) is some(count)
      and can_lie_end_to_end(job, home + padded.size(), rest, others[count..], must_stay: true)
  })
}

// How many of `others`, short of the anchor, reach from `start` to exactly `end`.
fn count_up_to(job: Job, start: Int, others: [Size], end: Int) -> Size? {
  var offset = start
  for count, index in others {
    if offset == end { return count }
    offset += job.pieces[index].size()
  }

  none
}
