// The terms that the claims about writes use. None of this is built.
part of writes

spec fn Write.misses(self, start: Int, end: Int) -> Bool {
  @offset + @size() <= start or end <= @offset
}

spec fn Write.is_size_in_ds64(self, job: Job, spot: Spot) -> Bool {
  job.pieces.get(spot.piece)?.name == "ds64" and @is_within(spot.offset + 8, spot.offset + 16)
}

spec fn Write.is_within(self, start: Int, end: Int) -> Bool {
  start <= @offset and @offset + @size() <= end
}

spec fn Write.spares_untouched(self, job: Job, arrangement: Arrangement) -> Bool {
  every spot in arrangement.spots {
    if spot.is_untouched(job) { @misses(spot.offset, spot.end) }
  }
}

// The writes go from the front to the back, don't overlap, and stay between `start` and `end`.
pub spec fn are_in_order(writes: [Write], start: Int, end: Int) -> Bool {
  every j, write in writes {
    write.is_within(start, end) and every i in 0..j { writes[i].is_within(start, write.offset) }
  }
}

// Each piece arrives, each gap is filler, and the file's header has its size.
pub spec fn are_complete(
  writes: [Write],
  job: Job,
  arrangement: Arrangement,
  form: riff.Form,
) -> Bool {
  (every spot in arrangement.spots {
    job.pieces.get(spot.piece) is some(piece) and deliver(writes, spot.content(piece), spot.offset)
  })
    and (every index in 0..=arrangement.spots.size {
      fill(writes, job, arrangement.gap_start(index), arrangement.gap_end(index))
    })
    and (arrangement.end == job.recorded_end or record_size(writes, form, arrangement.end))
}

// A piece that isn't edited comes through byte for byte, whether it moves or stays.
pub spec fn preserve_kept(writes: [Write], job: Job, arrangement: Arrangement) -> Bool {
  every spot in arrangement.spots {
    if job.pieces.get(spot.piece) is some(piece) and piece.content is :kept(home, size) {
      preserve(writes, piece.name, home, size, spot.offset)
    }
  }
}

// After the writes, the `size` bytes at `offset` are those that the old file had at `home`, apart
// from the file's size in a ds64.
spec fn preserve(writes: [Write], name: Str, home: Int, size: Int, offset: Int) -> Bool {
  every at in 0..size {
    (name == "ds64" and 8 <= at < 16) or carry_byte(writes, home + at, offset + at)
  }
}

// Either a write brings the byte or it's there already, and no write puts another in its place.
spec fn carry_byte(writes: [Write], from: Int, to: Int) -> Bool {
  (from == to or any write in writes { write.lands_on(to) }) and every write in writes {
    if write.lands_on(to) {
      write.source is :old_bytes(start, _) and from - start == to - write.offset
    }
  }
}

spec fn Write.lands_on(self, at: Int) -> Bool { @offset <= at < @offset + @size() }

// A piece that's moved or added is written whole, and one that's edited where it is gets each of
// its changes.
spec fn deliver(writes: [Write], content: Content, offset: Int) -> Bool {
  match content {
    :kept(home, size) => home == offset or any write in writes {
      write.offset == offset and write.source == :old_bytes(home, size)
    }
    :edited(home, bytes, changes) if home == offset => every change in changes {
      change.end() <= bytes.size
        and put(writes, offset + change.offset, bytes[change.offset..change.end()])
    }
    :edited(_, bytes, _) | :added(bytes) => put(writes, offset, bytes)
  }
}

spec fn put(writes: [Write], offset: Int, bytes: [u8]) -> Bool {
  any write in writes {
    write.offset == offset and write.source is :new_bytes(new) and new == bytes
  }
}

// A gap that the file has already keeps its fillers. Any other gets headers that cover just it.
spec fn fill(writes: [Write], job: Job, start: Size, end: Size) -> Bool {
  if start == end { return true }
  if job.gaps.get(start) == end {
    return every write in writes { write.misses(start, end) }
  }

  count = (end - start).ceil_div(riff.max_chunk_size)
  filler_edge(start, end, 0) == start
    and filler_edge(start, end, count) == end
    and every i in 0..count {
      any write in writes {
        write.is_header("JUNK", filler_edge(start, end, i), filler_edge(start, end, i + 1))
      }
    }
}

spec fn Write.is_header(self, id: [u8], start: Int, end: Int) -> Bool {
  @offset == start
    and @source is :new_bytes(bytes)
    and bytes.size == 8
    and bytes[..4] == id
    and start + 8 + bytes.load_le32(4) == end
}

// A second size would be out of date, so it's made to say "look in ds64".
spec fn record_size(writes: [Write], form: riff.Form, end: Int) -> Bool {
  (any write in writes { write.records_size(form, end) })
    and (form != :rf64_two_sizes or put(writes, 4, [0xff, 0xff, 0xff, 0xff]))
}

spec fn Write.records_size(self, form: riff.Form, end: Int) -> Bool {
  match form {
    :riff => @is_header("RIFF", 0, end)
    :rf64 | :rf64_two_sizes => @offset == 20
      and @source is :new_bytes(bytes)
      and bytes.size == 8
      and 8 + bytes.load_le64(0) == end
  }
}

pub spec fn total_size(writes: [Write]) -> Int { writes.sum(write => write.size()) }
