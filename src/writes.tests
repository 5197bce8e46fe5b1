test "a gap that's too large for one filler gets as few as cover it" {
  job = Job {
    pieces: [],
    orders: [],
    gaps: Map(),
    end: 12,
    recorded_end: 12,
    max_end: 12,
    resize_cost: 8,
  }

  count = each(1, 2, 3)
  extra = each(-2, 0, 2, 4, 6, 8, 10)
  end = 12 + count * (8 + 0xffff_fffe) + extra
  headers = for_gap(job, 12, end)
  expect headers.size == if extra > 0 { count + 1 } else { count }

  var offset = 12
  for write in headers {
    :new_bytes(bytes) = write.source else panic("a header is new")
    size = Int(bytes.load_le32(4))
    expect write.offset == offset and bytes.starts_with("JUNK") and size % 2 == 0
    offset += 8 + size
  }

  expect offset == end
}
