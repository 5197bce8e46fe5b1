import ./jobs { Piece }

// A movable chunk of 10 bytes, 20 bytes of filler and a fixed chunk of 10 bytes.
fn sample_job() -> Job {
  Job {
    pieces: [
      Piece { name: "bext", kind: :droppable, content: :kept(12, 10) },
      Piece { name: "isle", kind: :other, content: :kept(42, 10) },
    ],
    orders: [],
    gaps: Map.of_pairs([(22, 42)]),
    end: 52,
    recorded_end: 52,
    max_end: 100,
    resize_cost: 8,
  }
}

fn accepts(spots: List<(Size, Size, Size)>, end: Size) -> Bool {
  arrangement = Arrangement {
    spots: spots.map(spot => Spot { piece: spot.0, offset: spot.1, end: spot.2 }),
    end,
  }

  arrangement.is_valid(sample_job())
}

test "a gap is empty or has room for a header" {
  for offset in 0..60 {
    expect accepts([(0, offset, offset + 10), (1, 42, 52)], 52) == [12, 20, 22, 24, 32].has(offset)
  }

  for end in 0..110 {
    expect accepts([(0, 12, 22), (1, 42, 52)], end)
      == (end == 52 or (60 <= end <= 100 and end % 2 == 0))
  }
}

test "no piece is lost, repeated, cut or made up, and a fixed one doesn't move" {
  expect not accepts([(1, 42, 52)], 52)
  expect not accepts([(0, 12, 22), (0, 22, 32)], 52)
  expect not accepts([(0, 12, 20), (1, 42, 52)], 52)
  expect not accepts([(0, 12, 22), (2, 42, 52)], 52)
  expect not accepts([(0, 12, 22), (1, 22, 32)], 52)
}

test "only labels change places, and they follow the job's orders" {
  kinds: List<riff.Kind> = [:droppable, :sound, :tags, :cue_points]
  job = Job {
    ..sample_job(),
    pieces: List.filled_by(4, i => Piece {
      name: "",
      kind: kinds[i],
      content: :kept(12 + 10 * i, 10),
    }),
    orders: [Order { earlier: 2, later: 1 }],
    gaps: Map(),
  }

  order: List<Size> = [each(0..4), each(0..4), each(0..4), each(0..4)]
  spots = List.filled_by(4, i => Spot { piece: order[i], offset: 12 + 10 * i, end: 22 + 10 * i })
  is_allowed = order.has(3) and order.filter(piece => piece != 3)[..] is [0, 2, 1] | [2, 0, 1]
  expect Arrangement { spots, end: 52 }.is_valid(job) == is_allowed
}

test "padding is under 8 bytes, and lies between two pieces that stay" {
  (extra, offset, next) = (each(2, 6, 8), each(12, 20, 28), each(36, 44, 52))
  list = Piece {
    name: "LIST/INFO",
    kind: :tags,
    content: :edited(20, List.filled(16 - extra, 0), []),
    padded: :edited(20, List.filled(16, 0), []),
  }

  job = Job {
    ..sample_job(),
    pieces: [list, Piece { name: "bext", kind: :droppable, content: :kept(each(36, 44), 10) }],
  }

  spots: List<Spot> = [
    Spot { piece: 0, offset, end: offset + 16 },
    Spot { piece: 1, offset: next, end: next + 10 },
  ]

  expect Arrangement { spots, end: next + 10 }.is_valid(job)
    == (extra < 8 and offset == 20 and next == 36 and job.pieces[1].home() == 36)
  expect not Arrangement { spots: spots[..1], end: offset + 16 }.is_valid(Job {
    ..job,
    pieces: [list],
  })
}

test "an ID3 chunk may pass another only if it grows" {
  grows = each(false, true)
  id3 = Piece { name: "id3 ", kind: :id3, content: :edited(12, List.filled(10, 0), []), grows }
  job = Job { ..sample_job(), pieces: [id3, sample_job().pieces[1]] }
  spots: List<Spot> = [
    Spot { piece: 1, offset: 42, end: 52 },
    Spot { piece: 0, offset: 52, end: 62 },
  ]
  expect Arrangement { spots, end: 62 }.is_valid(job) == grows
}
