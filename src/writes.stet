// Turns an arrangement into the writes that make it out of the old file.
import ./arrangements { Arrangement, Spot, needs_header }
import ./jobs { Job, Piece }
import ./riff { header_size }

pub type Source = new_bytes(List<u8>) | old_bytes(offset: Size, size: Size)

pub data Write { offset: Size, source: Source }

pub fn Write.size(self) -> Size {
  match @source {
    :new_bytes(bytes) => bytes.size
    :old_bytes(_, size) => size
  }
}

// Returns the writes in the file's order. A source is to be read before anything is written.
pub fn for_file(job: Job, arrangement: Arrangement, form: riff.Form) -> List<Write> {
  proved require arrangement.is_valid(job)
  require form == :riff or begins_with_ds64(job, arrangement)

  // Nothing is written over a chunk that's neither edited nor moved, but the file's size in a ds64.
  claim every write in result {
    every spot in arrangement.spots {
      if spot.is_untouched(job) {
        write.misses(spot.offset, spot.end) or write.is_size_in_ds64(job, spot)
      }
    }
  }

  proof arrangements.pieces_are_apart(job, arrangement)
  var writes = for_chunks(job, arrangement)
  if arrangement.end != job.recorded_end { writes.insert(0, for_file_size(form, arrangement.end)) }
  writes
}

fn begins_with_ds64(job: Job, arrangement: Arrangement) -> Bool {
  arrangement.spots.first() is some(spot)
    and job.pieces.get(spot.piece)?.name == "ds64"
    and spot.offset == 12
    and spot.end >= 28
}

spec fn Write.misses(self, start: Int, end: Int) -> Bool {
  @offset + @size() <= start or end <= @offset
}

spec fn Write.is_size_in_ds64(self, job: Job, spot: Spot) -> Bool {
  job.pieces.get(spot.piece)?.name == "ds64" and @is_within(spot.offset + 8, spot.offset + 16)
}

spec fn Write.is_within(self, start: Int, end: Int) -> Bool {
  start <= @offset and @offset + @size() <= end
}

spec fn Write.spares_untouched(self, job: Job, arrangement: Arrangement) -> Bool {
  every spot in arrangement.spots {
    if spot.is_untouched(job) { @misses(spot.offset, spot.end) }
  }
}

fn for_chunks(job: Job, arrangement: Arrangement) -> List<Write> {
  proved require arrangement.is_valid(job)

  // Nothing is written over a chunk that's neither edited nor moved.
  claim every write in result { write.spares_untouched(job, arrangement) }

  proof arrangements.pieces_are_apart(job, arrangement)
  var writes = List<Write>()
  for index in 0..arrangement.spots.size + 1 {
    invariant every write in writes { write.spares_untouched(job, arrangement) }

    writes.append(for_gap(job, arrangement.gap_start(index), arrangement.gap_end(index)))
    if arrangement.spots.get(index) is some(spot) {
      writes.append(for_piece(job.pieces[spot.piece], spot.offset))
    }
  }

  writes
}

// Only the header of a filler is written. Its payload is whatever was there.
fn for_gap(job: Job, start: Size, end: Size) -> List<Write> {
  claim every write in result { write.is_within(start, end) }

  if not needs_header(job, start, end) { return [] }
  [Write { offset: start, source: header("JUNK", end - start) }]
}

fn for_piece(piece: Piece, offset: Size) -> List<Write> {
  claim every write in result { write.is_within(offset, offset + piece.size()) }

  match piece.content {
    :kept(home, _) if home == offset => []
    :kept(home, size) => [Write { offset, source: :old_bytes(home, size) }]
    :edited(home, bytes, changes) if home == offset => changes.map(change => Write {
      offset: offset + change.offset,
      source: :new_bytes(bytes[change.offset..change.end()]),
    })
    :edited(_, bytes, _) | :added(bytes) => [Write { offset, source: :new_bytes(bytes) }]
  }
}

fn for_file_size(form: riff.Form, end: Size) -> Write {
  match form {
    :riff => Write { offset: 0, source: header("RIFF", end) }
    :rf64 => Write { offset: 20, source: :new_bytes(u64(end - header_size).le_bytes()) }
  }
}

fn header(id: [u8; 4], chunk_size: Int) -> Source {
  var bytes = copy id[..]
  bytes.put_le32(u32(chunk_size - header_size))
  :new_bytes(bytes)
}
