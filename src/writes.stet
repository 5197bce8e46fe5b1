// Turns an arrangement into the writes that make it out of the old file.
part write_rules

import ./arrangements { Arrangement, Spot, needs_header }
import ./costs
import ./jobs { Content, Job }
import ./riff { header_size }

pub type Source = new_bytes(List<u8>) | old_bytes(offset: Size, size: Size)

pub data Write { offset: Size, source: Source }

pub fn Write.size(self) -> Size {
  match @source {
    :new_bytes(bytes) => bytes.size
    :old_bytes(_, size) => size
  }
}

// Returns the writes in the file's order. A source is to be read before anything is written.
pub fn for_file(job: Job, arrangement: Arrangement, form: riff.Form) -> List<Write> {
  proved require arrangement.is_valid(job)
  proved require every piece in job.pieces { piece.is_well_formed() }
  proved require job.resize_cost == form.resize_cost
  require form == :riff or begins_with_ds64(job, arrangement)

  // Nothing is written over a chunk that's neither edited nor moved, but the file's size in a ds64.
  claim every write in result {
    every spot in arrangement.spots {
      if spot.is_untouched(job) {
        write.misses(spot.offset, spot.end) or write.is_size_in_ds64(job, spot)
      }
    }
  }

  claim are_in_order(result, 0, arrangement.end)
  claim are_complete(result, job, arrangement, form)
  claim preserve_kept(result, job, arrangement)
  claim total_size(result) == costs.written(job, arrangement)

  proof arrangements.pieces_are_apart(job, arrangement)
  writes = for_chunks(job, arrangement)

  // A piece that's kept has no padded version, so it's delivered as it is.
  prove every spot in arrangement.spots {
    if job.pieces[spot.piece].content is :kept(home, size) {
      spot.end - spot.offset == size and deliver(writes, :kept(home, size), spot.offset)
    }
  }

  prove arrangement.gap_start(0) <= arrangement.gap_end(0) <= arrangement.end
  if arrangement.end == job.recorded_end { return writes }
  for_file_size(form, arrangement.end) + writes
}

fn begins_with_ds64(job: Job, arrangement: Arrangement) -> Bool {
  arrangement.spots.first() is some(spot)
    and job.pieces.get(spot.piece)?.name == "ds64"
    and spot.is_untouched(job)
    and spot.offset == 12
    and spot.end >= 28
}

fn for_chunks(job: Job, arrangement: Arrangement) -> List<Write> {
  proved require arrangement.is_valid(job)
  proved require every piece in job.pieces { piece.is_well_formed() }

  // Nothing is written over a chunk that's neither edited nor moved.
  claim every write in result { write.spares_untouched(job, arrangement) }
  claim are_in_order(result, riff.first_chunk_offset, arrangement.end)
  claim if begins_with_ds64(job, arrangement) {
    every write in result { write.offset >= 28 }
  }

  claim every spot in arrangement.spots {
    deliver(result, spot.content(job.pieces[spot.piece]), spot.offset)
  }

  claim every index in 0..=arrangement.spots.size {
    fill(result, job, arrangement.gap_start(index), arrangement.gap_end(index))
  }

  claim total_size(result) == costs.written_up_to(job, arrangement, arrangement.spots.size + 1)

  proof arrangements.pieces_are_apart(job, arrangement)
  var writes = List<Write>()
  for index in 0..arrangement.spots.size + 1 {
    invariant total_size(writes) == costs.written_up_to(job, arrangement, index)
    invariant every write in writes { write.spares_untouched(job, arrangement) }
    invariant are_in_order(
      writes,
      riff.first_chunk_offset,
      if index > arrangement.spots.size { arrangement.end } else { arrangement.gap_start(index) },
    )
    invariant every i, spot in arrangement.spots {
      i >= index or deliver(writes, spot.content(job.pieces[spot.piece]), spot.offset)
    }

    invariant every i in 0..index {
      fill(writes, job, arrangement.gap_start(i), arrangement.gap_end(i))
    }

    writes.append(for_gap(job, arrangement.gap_start(index), arrangement.gap_end(index)))
    if arrangement.spots.get(index) is some(spot) {
      writes.append(for_piece(spot.content(job.pieces[spot.piece]), spot.offset))
    }
  }

  writes
}

// Only the header of a filler is written. Its payload is whatever was there.
fn for_gap(job: Job, start: Size, end: Size) -> List<Write> {
  proved require arrangements.can_fill(start, end)
  claim are_in_order(result, start, end) and fill(result, job, start, end)
  claim total_size(result) == costs.gap_cost(job, start, end)

  if not needs_header(job, start, end) { return [] }
  List.filled_by((end - start).ceil_div(riff.max_chunk_size), index => {
    offset = filler_edge(start, end, index)
    Write { offset, source: header("JUNK", filler_edge(start, end, index + 1) - offset) }
  })
}

// Where a gap's first `count` fillers end. Each is as large as it can be, and leaves room for the
// next one's header.
fn filler_edge(start: Size, end: Size, count: Int) -> Int {
  edge = start + count * riff.max_chunk_size
  if edge >= end { end } else { min(edge, end - header_size) }
}

fn for_piece(content: Content, offset: Size) -> List<Write> {
  proved require content.is_well_formed()
  claim are_in_order(result, offset, offset + content.size()) and deliver(result, content, offset)
  claim total_size(result) == costs.written_for_piece(content, offset)

  match content {
    :kept(home, _) if home == offset => []
    :kept(home, size) => [Write { offset, source: :old_bytes(home, size) }]
    :edited(home, bytes, changes) if home == offset => changes.map(change => Write {
      offset: offset + change.offset,
      source: :new_bytes(bytes[change.offset..change.end()]),
    })
    :edited(_, bytes, _) | :added(bytes) => [Write { offset, source: :new_bytes(bytes) }]
  }
}

fn for_file_size(form: riff.Form, end: Size) -> List<Write> {
  claim record_size(result, form, end) and total_size(result) == form.resize_cost

  if form == :riff { return [Write { offset: 0, source: header("RIFF", end) }] }
  in_ds64 = Write { offset: 20, source: :new_bytes(u64(end - header_size).le_bytes()) }
  if form == :rf64 { return [in_ds64] }
  [Write { offset: 4, source: :new_bytes([0xff, 0xff, 0xff, 0xff]) }, in_ds64]
}

fn header(id: [u8; 4], chunk_size: Int) -> Source {
  var bytes = copy id[..]
  bytes.put_le32(u32(chunk_size - header_size))
  :new_bytes(bytes)
}
