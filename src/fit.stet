// Works out from sizes alone whether the pieces fit, as a second opinion on the search. It shares
// none of the search's code, and mustn't.
//
// The pieces that can't move are anchors, which divide the file into stretches. Any other piece
// stays in its stretch, unless it's a label. So all there is to choose is which labels go in each.
import ./jobs { Job }
import ./riff { header_size }

pub type Sound = stays | moves(room: Size)

// Returns the size of the smallest file that holds the pieces, or none if they don't fit.
pub fn least_size(job: Job, sound: Sound) -> Int? {
  choices = label_sets(job)
  var reachable: List<LabelSet> = [LabelSet {}], end: Int = riff.first_chunk_offset
  for index, piece in job.pieces {
    role = piece.kind.role
    if role == :label { continue }
    if role == :fixed or (role == :sound and sound == :stays) {
      anchor = piece.home() else panic("only labels are added")
      reachable = choices.filter(placed => {
        placed.is_in_order(job, index)
          and placed.is_in_order(job, index + 1)
          and reachable.any(earlier => placed.can_follow(earlier, anchor - end))
      })

      end = anchor
    } else if role == :sound and sound is :moves(room) {
      end += room
    }

    end += piece.size()
  }

  all_labels = choices[choices.size - 1]
  size = end + all_labels.size - (try reachable.map(placed => placed.size).max())
  if size <= job.max_end { size } else { none }
}

// The labels that come before some point in the file, and the bytes that they take.
data LabelSet { indexes: List<Size> = [], size: Int = 0 }

// Returns every set of the labels, of which there are at most three. The last set has them all.
fn label_sets(job: Job) -> List<LabelSet> {
  var sets: List<LabelSet> = [LabelSet {}]
  for index, piece in job.pieces {
    if piece.kind.role != :label { continue }
    sets += sets.map(set => LabelSet {
      indexes: set.indexes + [index],
      size: set.size + piece.size(),
    })
  }

  sets
}

// Whether the file may begin with these labels and the other pieces that come before `next`.
fn LabelSet.is_in_order(self, job: Job, next: Int) -> Bool {
  job.orders.all(
    order => @has_placed(job, next, order.earlier) or not @has_placed(job, next, order.later)
  )
}

fn LabelSet.has_placed(self, job: Job, next: Int, index: Size) -> Bool {
  if job.pieces[index].kind.role == :label { @indexes.has(index) } else { index < next }
}

// Whether a stretch that has `spare` bytes free can take the labels that `earlier` lacks.
fn LabelSet.can_follow(self, earlier: LabelSet, spare: Int) -> Bool {
  left = spare - (@size - earlier.size)
  earlier.indexes.all(index => @indexes.has(index)) and (left == 0 or left >= header_size)
}
