// What has to be laid out: the chunks that the edited file will have, and the room that it has now.
import ./riff { Kind, header_size }

// Changes that are closer than this are written together.
const min_skipped_bytes = 16

pub data Span { offset: Size, size: Size }

pub fn Span.end(self) -> Int { @offset + @size }

// `home` is where the chunk is now. `changes` are the parts of `bytes` that differ from what's
// there.
pub type Content =
  | kept(home: Size, size: Size)
  | edited(home: Size, bytes: List<u8>, changes: List<Span>)
  | added(bytes: List<u8>)

// A chunk of the edited file that isn't filler. An edited list may have a second version, `padded`,
// which reaches another chunk's home, where `content` would leave too little for a filler.
pub data Piece {
  name: Text,
  kind: Kind,
  content: Content,
  padded: Content? = none,
  grows: Bool = false,
}

// Whether the piece may leave its order, and go wherever there's room. Besides the chunks whose
// role is `label`, that's an ID3 chunk that grows.
pub fn Piece.may_roam(self) -> Bool { @kind.role == :label or (@kind == :id3 and @grows) }

pub fn Piece.home(self) -> Size? { @content.home() }

pub fn Piece.size(self) -> Size { @content.size() }

pub fn Content.home(self) -> Size? {
  match self {
    :kept(home, _) | :edited(home, _, _) => home
    :added(_) => none
  }
}

pub fn Content.size(self) -> Size {
  match self {
    :kept(_, size) => size
    :edited(_, bytes, _) | :added(bytes) => bytes.size
  }
}

// Whether the spans are in order, don't overlap, and end by `size`.
pub spec fn are_in_order(spans: [Span], size: Int) -> Bool {
  every j, span in spans {
    span.end() <= size and every i in 0..j { spans[i].end() <= span.offset }
  }
}

// Whether writing just these spans of `after` over `before` gives all of `after`.
pub spec fn cover_differences(spans: [Span], before: [u8], after: [u8]) -> Bool {
  every at, byte in after {
    before.get(at) == byte or any span in spans { span.offset <= at < span.end() }
  }
}

pub spec fn Content.is_well_formed(self) -> Bool {
  if self is :edited(_, bytes, changes) { are_in_order(changes, bytes.size) } else { true }
}

// Only a piece that's edited has a padded version.
pub spec fn Piece.is_well_formed(self) -> Bool {
  @content.is_well_formed()
    and if @padded is some(padded) {
      padded.is_well_formed()
        and padded is :edited(home, _, _)
        and @content is :edited(same, _, _)
        and home == same
    }
}

// Whether this is all of that chunk, unedited.
pub spec fn Piece.keeps(self, chunk: riff.Chunk) -> Bool {
  @name == chunk.name
    and @kind == chunk.kind
    and @content is :kept(home, size)
    and home == chunk.offset
    and size == chunk.size()
}

// Whether this is that chunk, edited or not.
pub spec fn Piece.stands_for(self, chunk: riff.Chunk) -> Bool {
  @name == chunk.name and @kind == chunk.kind and @home() == chunk.offset
}

// Two pieces, by their indexes, that have to come in this order.
pub data Order { earlier: Size, later: Size }

pub data Job {
  pieces: List<Piece>,  // in the file's order, and then the added ones
  orders: List<Order>,
  gaps: Map<Size, Size>,  // from where each run of filler starts, to where it ends
  end: Size,
  recorded_end: Size,
  max_end: Size,
  resize_cost: Size,
}

// The new bytes of a chunk that holds labels, with its header. If there are none, the chunk is
// removed.
pub data Revision { name: Text, kind: Kind, bytes: List<u8>, padded: List<u8>? = none }

// `read(offset, size)` returns that part of the file. A chunk that's dropped has no piece. It isn't
// one of the gaps either, since it has no filler's header yet.
pub fn new<E>(
  layout: riff.Layout,
  revisions: [Revision],
  dropped: Set<riff.Chunk>,
  read: fn(Size, Size) -> List<u8> fails E,
) -> Job {
  // Only filler and the chunks that are revised or dropped can be changed or left out.
  claim if succeeds {
    every chunk in layout.chunks {
      chunk.kind == :filler
        or dropped.has(chunk)
        or (any revision in revisions { revision.kind == chunk.kind })
        or any piece in result.pieces { piece.keeps(chunk) }
    }
  }

  // Only a drop or an empty revision removes a chunk, and only a revision of a kind that the file
  // lacks adds one.
  claim if succeeds {
    every chunk in layout.chunks {
      chunk.kind == :filler
        or dropped.has(chunk)
        or (any revision in revisions { revision.kind == chunk.kind and revision.bytes.is_empty() })
        or any piece in result.pieces { piece.stands_for(chunk) }
    }
  }

  claim if succeeds {
    every piece in result.pieces {
      piece.home() is not none or any revision in revisions {
        revision.kind == piece.kind and not layout.chunks.any(chunk => chunk.kind == revision.kind)
      }
    }
  }

  // Whatever comes from the old file is a chunk that isn't dropped.
  claim if succeeds {
    every piece in result.pieces {
      piece.home() is none
        or any chunk in layout.chunks { piece.stands_for(chunk) and not dropped.has(chunk) }
    }
  }

  claim if succeeds {
    every piece in result.pieces { piece.is_well_formed() }
  }

  claim if succeeds { result.recorded_end == layout.recorded_end }
  claim if succeeds { result.resize_cost == layout.form.resize_cost }

  var pieces = List<Piece>()
  for chunk in layout.chunks {
    if chunk.kind == :filler or dropped.has(chunk) { continue }
    var content = Content.kept(chunk.offset, chunk.size()), padded: Content? = none
    if revisions.first_where(each_one => each_one.kind == chunk.kind) is some(revision) {
      if revision.bytes.is_empty() { continue }
      before = read(chunk.offset, chunk.size())
      content = :edited(chunk.offset, revision.bytes, find_changes(before, revision.bytes))
      if revision.padded is some(bytes) {
        padded = :edited(chunk.offset, bytes, find_changes(before, bytes))
      }
    }

    grows = content.size() > chunk.size()
    pieces.push(Piece { name: chunk.name, kind: chunk.kind, content, padded, grows })
  }

  for revision in revisions {
    if layout.chunks.any(chunk => chunk.kind == revision.kind) { continue }
    pieces.push(Piece { name: revision.name, kind: revision.kind, content: :added(revision.bytes) })
  }

  Job {
    orders: required_orders(pieces),
    pieces,
    gaps: find_gaps(layout.chunks),
    end: layout.end,
    recorded_end: layout.recorded_end,
    max_end: layout.form.max_end,
    resize_cost: layout.form.resize_cost,
  }
}

// Returns the parts of `after` that have to be written over `before`.
fn find_changes(before: [u8], after: [u8]) -> List<Span> {
  claim are_in_order(result, after.size) and cover_differences(result, before, after)

  var changes = List<Span>()
  for at, byte in after {
    invariant are_in_order(changes, at) and cover_differences(changes, before, after[..at])

    if before.get(at) == byte { continue }
    if edit changes.last() is some(last) and at - last.end() < min_skipped_bytes {
      last.size = at + 1 - last.offset
    } else {
      changes.push(Span { offset: at, size: 1 })
    }
  }

  changes
}

fn find_gaps(chunks: [riff.Chunk]) -> Map<Size, Size> {
  var gaps = Map<Size, Size>(), start: Size = riff.first_chunk_offset
  for chunk in chunks {
    if chunk.kind == :filler { gaps[start] = chunk.end() } else { start = chunk.end() }
  }

  gaps
}

// Players that read a file once through need the format before any cue, and the cues before their
// texts. A file that already has it the other way round isn't made to change.
const customary_orders: List<(Kind, Kind)> = [
  (:format, :tags),
  (:format, :cue_points),
  (:format, :cue_texts),
  (:format, :id3),
  (:cue_points, :cue_texts),
]

fn required_orders(pieces: [Piece]) -> List<Order> {
  var orders = List<Order>()
  for (earlier, later) in customary_orders {
    order = find_order(pieces, earlier, later) else continue
    is_reversed = order.earlier > order.later and pieces[order.earlier].home() is not none
    if not is_reversed { orders.push(order) }
  }

  orders
}

// For players that stop reading at the sound.
pub fn Job.put_labels_first(edit self) {
  claim identical(self, Job { ..old self, orders: @orders })
  claim @orders_labels_first()

  for later, sound in @pieces {
    if sound.kind != :sound { continue }
    for earlier, label in @pieces {
      if label.goes_before(sound) { @orders.push(Order { earlier, later }) }
    }
  }
}

// An ID3 chunk that grows has to be before the sound only if it was. One that doesn't grow keeps
// its order anyway.
pub fn Piece.goes_before(self, sound: Piece) -> Bool {
  was_before = @home() is some(home) and sound.home() is some(sound_home) and home < sound_home
  @kind.role == :label or (@may_roam() and was_before)
}

pub spec fn Job.orders_labels_first(self) -> Bool {
  every earlier, label in @pieces {
    every later, sound in @pieces {
      if sound.kind == :sound and label.goes_before(sound) { @orders.has(Order { earlier, later }) }
    }
  }
}

fn find_order(pieces: [Piece], earlier: Kind, later: Kind) -> Order? {
  Order {
    earlier: try pieces.find_where(piece => piece.kind == earlier),
    later: try pieces.find_where(piece => piece.kind == later),
  }
}
