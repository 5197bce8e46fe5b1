// Turns an arrangement into the writes that make it out of the old file.
import ./arrangements { Arrangement, Spot, needs_header }
import ./jobs { Job, Piece }
import ./riff { header_size }

pub type Source = new_bytes(List<u8>) | old_bytes(offset: Size, size: Size)

pub data Write { offset: Size, source: Source }

pub fn Write.size(self) -> Size {
  match @source {
    :new_bytes(bytes) => bytes.size
    :old_bytes(_, size) => size
  }
}

// Returns the writes in the file's order. A source is to be read before anything is written.
pub fn for_file(job: Job, arrangement: Arrangement, form: riff.Form) -> List<Write> {
  proved require arrangement.is_valid(job)
  proved require every piece in job.pieces { piece.is_well_formed() }
  require form == :riff or begins_with_ds64(job, arrangement)

  // Nothing is written over a chunk that's neither edited nor moved, but the file's size in a ds64.
  claim every write in result {
    every spot in arrangement.spots {
      if spot.is_untouched(job) {
        write.misses(spot.offset, spot.end) or write.is_size_in_ds64(job, spot)
      }
    }
  }

  claim are_in_order(result, 0, arrangement.end)
  claim are_complete(result, job, arrangement, form)
  claim preserve_kept(result, job, arrangement)

  proof arrangements.pieces_are_apart(job, arrangement)
  var writes = for_chunks(job, arrangement)
  prove arrangement.gap_start(0) <= arrangement.gap_end(0) <= arrangement.end
  if arrangement.end != job.recorded_end { writes.insert(0, for_file_size(form, arrangement.end)) }
  writes
}

fn begins_with_ds64(job: Job, arrangement: Arrangement) -> Bool {
  arrangement.spots.first() is some(spot)
    and job.pieces.get(spot.piece)?.name == "ds64"
    and spot.is_untouched(job)
    and spot.offset == 12
    and spot.end >= 28
}

spec fn Write.misses(self, start: Int, end: Int) -> Bool {
  @offset + @size() <= start or end <= @offset
}

spec fn Write.is_size_in_ds64(self, job: Job, spot: Spot) -> Bool {
  job.pieces.get(spot.piece)?.name == "ds64" and @is_within(spot.offset + 8, spot.offset + 16)
}

spec fn Write.is_within(self, start: Int, end: Int) -> Bool {
  start <= @offset and @offset + @size() <= end
}

spec fn Write.spares_untouched(self, job: Job, arrangement: Arrangement) -> Bool {
  every spot in arrangement.spots {
    if spot.is_untouched(job) { @misses(spot.offset, spot.end) }
  }
}

// The writes go from the front to the back, don't overlap, and stay between `start` and `end`.
pub spec fn are_in_order(writes: [Write], start: Int, end: Int) -> Bool {
  every j, write in writes {
    write.is_within(start, end) and every i in 0..j { writes[i].is_within(start, write.offset) }
  }
}

// Each piece arrives, each gap is filler, and the file's header has its size.
pub spec fn are_complete(
  writes: [Write],
  job: Job,
  arrangement: Arrangement,
  form: riff.Form,
) -> Bool {
  (every spot in arrangement.spots {
    job.pieces.get(spot.piece) is some(piece) and deliver(writes, piece, spot.offset)
  })
    and (every index in 0..=arrangement.spots.size {
      fill(writes, job, arrangement.gap_start(index), arrangement.gap_end(index))
    })
    and (arrangement.end == job.recorded_end
      or any write in writes { write.records_size(form, arrangement.end) })
}

// A piece that isn't edited comes through byte for byte, whether it moves or stays.
pub spec fn preserve_kept(writes: [Write], job: Job, arrangement: Arrangement) -> Bool {
  every spot in arrangement.spots {
    if job.pieces.get(spot.piece) is some(piece) and piece.content is :kept(home, size) {
      preserve(writes, piece.name, home, size, spot.offset)
    }
  }
}

// After the writes, the `size` bytes at `offset` are those that the old file had at `home`, apart
// from the file's size in a ds64.
spec fn preserve(writes: [Write], name: Str, home: Int, size: Int, offset: Int) -> Bool {
  every at in 0..size {
    (name == "ds64" and 8 <= at < 16) or carry_byte(writes, home + at, offset + at)
  }
}

// Either a write brings the byte or it's there already, and no write puts another in its place.
spec fn carry_byte(writes: [Write], from: Int, to: Int) -> Bool {
  (from == to or any write in writes { write.lands_on(to) }) and every write in writes {
    if write.lands_on(to) {
      write.source is :old_bytes(start, _) and from - start == to - write.offset
    }
  }
}

spec fn Write.lands_on(self, at: Int) -> Bool { @offset <= at < @offset + @size() }

// A piece that's moved or added is written whole, and one that's edited where it is gets each of
// its changes.
spec fn deliver(writes: [Write], piece: Piece, offset: Int) -> Bool {
  match piece.content {
    :kept(home, size) => home == offset or any write in writes {
      write.offset == offset and write.source == :old_bytes(home, size)
    }
    :edited(home, bytes, changes) if home == offset => every change in changes {
      change.end() <= bytes.size
        and put(writes, offset + change.offset, bytes[change.offset..change.end()])
    }
    :edited(_, bytes, _) | :added(bytes) => put(writes, offset, bytes)
  }
}

spec fn put(writes: [Write], offset: Int, bytes: [u8]) -> Bool {
  any write in writes {
    write.offset == offset and write.source is :new_bytes(new) and new == bytes
  }
}

// A gap that the file has already keeps its fillers. Any other gets a header that covers just it.
spec fn fill(writes: [Write], job: Job, start: Size, end: Size) -> Bool {
  if start == end { return true }
  if job.gaps.get(start) == end {
    return every write in writes { write.misses(start, end) }
  }

  any write in writes { write.is_header("JUNK", start, end) }
}

spec fn Write.is_header(self, id: [u8], start: Int, end: Int) -> Bool {
  @offset == start
    and @source is :new_bytes(bytes)
    and bytes.size == 8
    and bytes[..4] == id
    and start + 8 + bytes.load_le32(4) == end
}

spec fn Write.records_size(self, form: riff.Form, end: Int) -> Bool {
  match form {
    :riff => @is_header("RIFF", 0, end)
    :rf64 => @offset == 20
      and @source is :new_bytes(bytes)
      and bytes.size == 8
      and 8 + bytes.load_le64(0) == end
  }
}

fn for_chunks(job: Job, arrangement: Arrangement) -> List<Write> {
  proved require arrangement.is_valid(job)
  proved require every piece in job.pieces { piece.is_well_formed() }

  // Nothing is written over a chunk that's neither edited nor moved.
  claim every write in result { write.spares_untouched(job, arrangement) }
  claim are_in_order(result, riff.first_chunk_offset, arrangement.end)
  claim if begins_with_ds64(job, arrangement) {
    every write in result { write.offset >= 28 }
  }

  claim every spot in arrangement.spots { deliver(result, job.pieces[spot.piece], spot.offset) }
  claim every index in 0..=arrangement.spots.size {
    fill(result, job, arrangement.gap_start(index), arrangement.gap_end(index))
  }

  proof arrangements.pieces_are_apart(job, arrangement)
  var writes = List<Write>()
  for index in 0..arrangement.spots.size + 1 {
    invariant every write in writes { write.spares_untouched(job, arrangement) }
    invariant are_in_order(
      writes,
      riff.first_chunk_offset,
      if index > arrangement.spots.size { arrangement.end } else { arrangement.gap_start(index) },
    )
    invariant every i, spot in arrangement.spots {
      i >= index or deliver(writes, job.pieces[spot.piece], spot.offset)
    }

    invariant every i in 0..index {
      fill(writes, job, arrangement.gap_start(i), arrangement.gap_end(i))
    }

    writes.append(for_gap(job, arrangement.gap_start(index), arrangement.gap_end(index)))
    if arrangement.spots.get(index) is some(spot) {
      writes.append(for_piece(job.pieces[spot.piece], spot.offset))
    }
  }

  writes
}

// Only the header of a filler is written. Its payload is whatever was there.
fn for_gap(job: Job, start: Size, end: Size) -> List<Write> {
  claim are_in_order(result, start, end) and fill(result, job, start, end)

  if not needs_header(job, start, end) { return [] }
  [Write { offset: start, source: header("JUNK", end - start) }]
}

fn for_piece(piece: Piece, offset: Size) -> List<Write> {
  proved require piece.is_well_formed()
  claim are_in_order(result, offset, offset + piece.size()) and deliver(result, piece, offset)

  match piece.content {
    :kept(home, _) if home == offset => []
    :kept(home, size) => [Write { offset, source: :old_bytes(home, size) }]
    :edited(home, bytes, changes) if home == offset => changes.map(change => Write {
      offset: offset + change.offset,
      source: :new_bytes(bytes[change.offset..change.end()]),
    })
    :edited(_, bytes, _) | :added(bytes) => [Write { offset, source: :new_bytes(bytes) }]
  }
}

fn for_file_size(form: riff.Form, end: Size) -> Write {
  claim result.records_size(form, end) and result.size() == header_size

  match form {
    :riff => Write { offset: 0, source: header("RIFF", end) }
    :rf64 => Write { offset: 20, source: :new_bytes(u64(end - header_size).le_bytes()) }
  }
}

fn header(id: [u8; 4], chunk_size: Int) -> Source {
  var bytes = copy id[..]
  bytes.put_le32(u32(chunk_size - header_size))
  :new_bytes(bytes)
}
