// Works out all that a batch of edits has to write, and touches no file.
import ./arrangements { Spot }
import ./costs
import ./drops
import ./edits { Edit }
import ./fields { Field }
import ./jobs { Job, Piece, Revision }
import ./labels { Labels, Part }
import ./plans { Plan }
import ./riff
import ./writes { Write }

const landmarks_in_sound = 5  // Each costs a seek, and the first is its header.

pub data Request { batch: List<Edit>, labels_first: Bool, everywhere: Bool = false }

// The kinds of chunk whose fields the batch needs.
fn Request.field_kinds(self) -> List<riff.Kind> {
  claim every kind in result { @may_edit(kind) }

  fields.all_kinds.filter(kind => Field.all.any(field => field.kind == kind and @reaches(field)))
}

fn Request.reaches(self, field: Field) -> Bool {
  @batch.any(change => match change {
    :label(:field(named, _)) => named == field
    :label(:tag(id, _)) => @everywhere and id == field.tag
    :label(:cue(_, _) | :cue_label(_, _) | :remove_cues) | :drop(_) => false
  })
}

fn Request.names_to_drop(self) -> Set<Text> {
  claim every name: Text { result.has(name) == @batch.has(:drop(name)) }

  var names = Set<Text>()
  for change in @batch {
    if change is :drop(name) { names.add(name) }
  }

  names
}

spec fn Request.asks_to_drop(self, chunk_name: Str) -> Bool {
  any change in @batch { change is :drop(name) and name == drops.printed(chunk_name) }
}

// Whether the batch names a label in a bext, a cart or an ID3 chunk, or a namesake of one.
spec fn Request.may_edit(self, kind: riff.Kind) -> Bool {
  kind is :bext | :cart | :id3 and any change in @batch {
    match change {
      :label(:field(field, _)) => field.kind == kind
      :label(:tag(id, _)) => @everywhere
        and (id == "INAM" or (id == "IART" and kind != :bext) or (id == "IPRD" and kind == :id3))
      else => false
    }
  }
}

pub data Change {
  layout: riff.Layout,
  dropped: Set<riff.Chunk>,
  job: Job,
  plan: Plan,
  writes: List<Write>,
}

// Where the file can be recognized at any stage of the edit, by a header's worth of bytes: at each
// chunk that's neither edited nor moved, and in the sound, since many broadcasts are laid out
// alike.
pub fn Change.landmarks(self) -> List<Size> {
  var offsets = List<Size>()
  for spot in @plan.arrangement.spots {
    if not spot.is_untouched(@job) { continue }
    count = if @job.pieces[spot.piece].kind == :sound { landmarks_in_sound } else { 1 }
    payload_size = spot.end - spot.offset - riff.header_size
    for index in 0..count { offsets.push(spot.offset + payload_size * index / count) }
  }

  offsets
}

spec fn Change.kind_at(self, spot: Spot) -> riff.Kind? { @job.pieces.get(spot.piece)?.kind }

// Each chunk that's neither a label nor filler has a place in the new file, unedited, unless the
// batch names a field of it or drops it. It stays where it was, unless it's movable, or is the
// sound of a copy.
pub spec fn Change.keeps_other_chunks(self, request: Request) -> Bool {
  every chunk in @layout.chunks {
    chunk.kind is :filler | :tags | :cue_points | :cue_texts
      or request.may_edit(chunk.kind)
      or (chunk.kind == :droppable and request.asks_to_drop(chunk.name))
      or any spot in @plan.arrangement.spots {
        @job.pieces.get(spot.piece) is some(piece)
          and piece.keeps(chunk)
          and (spot.offset == chunk.offset or @may_move(chunk.kind))
      }
  }
}

// No bext, cart or ID3 chunk is removed, and none is added.
pub spec fn Change.has_same_field_chunks(self) -> Bool {
  (every chunk in @layout.chunks {
    chunk.kind is not :bext | :cart | :id3 or any spot in @plan.arrangement.spots {
      @job.pieces.get(spot.piece) is some(piece) and piece.stands_for(chunk)
    }
  }) and every piece in @job.pieces { piece.kind.role == :label or piece.home() is not none }
}

// Nothing that comes from the old file has a name that the batch drops. The chunks that had one are
// those that are reported, and were all droppable.
pub spec fn Change.has_dropped_all(self, request: Request) -> Bool {
  (every piece in @job.pieces { piece.home() is none or not request.asks_to_drop(piece.name) })
    and every chunk in @layout.chunks {
      @dropped.has(chunk) == request.asks_to_drop(chunk.name)
        and if @dropped.has(chunk) { chunk.kind == :droppable }
    }
}

spec fn Change.may_move(self, kind: riff.Kind) -> Bool {
  kind is :droppable | :bext | :cart | :id3 or (kind == :sound and @plan.strategy == :move_sound)
}

// A player that stops reading at the sound has seen every tag, cue and text.
pub spec fn Change.has_labels_first(self) -> Bool {
  every label in @plan.arrangement.spots {
    every sound in @plan.arrangement.spots {
      is_label = @kind_at(label) is some(:tags | :cue_points | :cue_texts)
      if is_label and @kind_at(sound) == :sound { label.end <= sound.offset }
    }
  }
}

// An ID3 chunk that grows stays before the sound if it was there.
pub spec fn Change.has_grown_id3_first(self) -> Bool {
  every tag in @plan.arrangement.spots {
    every sound in @plan.arrangement.spots {
      if @job.pieces.get(tag.piece)
            is some(Piece { kind: :id3, grows: true, content: :edited(home, _, _), .. })
          and @job.pieces.get(sound.piece)
            is some(Piece { kind: :sound, content: :kept(sound_home, _), .. })
          and home < sound_home {
        tag.end <= sound.offset
      }
    }
  }
}

// The cost is the sum of the writes, or for a copy its size.
pub spec fn Change.has_true_cost(self) -> Bool {
  is_copy = @plan.strategy == :move_sound
  @plan.cost.moved == costs.moved(@job, @plan.arrangement.spots)
    and @plan.cost.written
      == if is_copy { @plan.arrangement.end } else { writes.total_size(@writes) }
}

pub data NoPlanFits {}

// `read(offset, size)` returns that part of the file, with a zero for a last pad byte that's
// missing.
pub fn prepare<E>(
  request: Request,
  file_size: Size,
  read: fn(Size, Size) -> List<u8> fails E,
) -> Change {
  claim if succeeds { result.keeps_other_chunks(request) }
  claim if succeeds { result.has_same_field_chunks() }
  claim if succeeds { result.has_dropped_all(request) }
  claim if succeeds {
    writes.preserve_kept(result.writes, result.job, result.plan.arrangement)
  }

  claim if succeeds {
    writes.are_complete(result.writes, result.job, result.plan.arrangement, result.layout.form)
  }

  claim if succeeds {
    writes.are_in_order(result.writes, 0, result.plan.arrangement.end)
  }

  claim if succeeds { result.has_true_cost() }
  claim if succeeds and request.labels_first {
    result.has_labels_first() and result.has_grown_id3_first()
  }

  layout = riff.scan(file_size, read)
  dropped = drops.find(layout, request.names_to_drop())
  revisions = revise(layout, labels.load(layout, read, request.field_kinds()), request)
  var job = jobs.new(layout, revisions, dropped, read)
  if request.labels_first { job.put_labels_first() }
  plan = plans.choose(job) else fail NoPlanFits {}
  change = Change {
    writes: writes.for_file(job, plan.arrangement, layout.form),
    layout,
    dropped,
    job,
    plan,
  }

  proof other_chunks_are_kept(change, request)
  proof field_chunks_are_kept(change)
  proof labels_come_first(change)
  change
}

// A chunk whose labels end up as they were isn't revised, so it keeps even its quirks.
fn revise(layout: riff.Layout, take current: Labels, request: Request) -> List<Revision> {
  claim if succeeds {
    every revision in result {
      revision.kind.role == :label
        or (request.may_edit(revision.kind)
          and not revision.bytes.is_empty()
          and layout.chunks.any(chunk => chunk.kind == revision.kind))
    }
  }

  before = Part.all.map(part => current.encode(part))
  for asked in request.batch {
    :label(change) = asked else continue
    if request.everywhere { current.apply_everywhere(change) } else { current.apply(change) }
  }

  var revisions = List<Revision>()
  for index, part in Part.all {
    bytes = current.encode(part)
    if bytes == before[index] { continue }
    var padded: List<u8>? = none
    if bytes_to_take_up(layout, part.kind, bytes.size) is some(count) and current.pad(part, count) {
      padded = current.encode(part)
    }

    revisions.push(Revision { name: part.chunk_name, kind: part.kind, bytes, padded })
  }

  for kind in request.field_kinds() {
    chunk = layout.find(kind) else continue
    bytes = current.fields.revised(kind) else continue
    revisions.push(Revision { name: chunk.name, kind, bytes })
  }

  revisions
}

// If the chunk of that kind stayed where it is with this size, the bytes that it would leave before
// another, if they're too few for a filler. Any chunks between the two may yet move or go.
fn bytes_to_take_up(layout: riff.Layout, kind: riff.Kind, size: Size) -> Size? {
  end = (try layout.chunks.first_where(chunk => chunk.kind == kind)).offset + size
  next = try layout.chunks.first_where(chunk => chunk.kind != :filler and chunk.offset > end)
  if next.offset - end < riff.header_size { next.offset - end } else { none }
}

proof fn other_chunks_are_kept(change: Change, request: Request) {
  require change.plan.arrangement.is_valid(change.job)
  require change.plan.strategy == :move_sound
    or plans.leaves_sound(change.job, change.plan.arrangement)
  require every chunk in change.layout.chunks {
    chunk.kind.role is :filler | :label
      or request.may_edit(chunk.kind)
      or (chunk.kind == :droppable and request.asks_to_drop(chunk.name))
      or any piece in change.job.pieces { piece.keeps(chunk) }
  }

  claim change.keeps_other_chunks(request)

  arrangements.no_piece_is_lost(change.job, change.plan.arrangement)
}

proof fn field_chunks_are_kept(change: Change) {
  require change.plan.arrangement.is_valid(change.job)
  require every chunk in change.layout.chunks {
    chunk.kind is not :bext | :cart | :id3
      or any piece in change.job.pieces { piece.stands_for(chunk) }
  }

  require every piece in change.job.pieces { piece.kind.role == :label or piece.home() is not none }
  claim change.has_same_field_chunks()

  // Each of those chunks has a piece, and each piece has a spot.
  arrangements.no_piece_is_lost(change.job, change.plan.arrangement)
}

proof fn labels_come_first(change: Change) {
  require change.plan.arrangement.is_valid(change.job)
  claim if change.job.orders_labels_first() {
    change.has_labels_first() and change.has_grown_id3_first()
  }

  arrangements.pieces_are_apart(change.job, change.plan.arrangement)
}
