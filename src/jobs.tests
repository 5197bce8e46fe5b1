import ./samples { cue_points, cue_texts, filler, format, part_of, sound, tags, wave }

pub fn job_for(file: List<u8>, revisions: List<Revision>) -> Job {
  new(riff.scan_bytes(file), revisions, Set(), (at, size) => part_of(file, at, size))
}

test "chunks are kept, edited, removed and added, and fillers that touch make one gap" {
  file = wave([format(), tags([("INAM", "a")]), filler(8), filler(10), sound(2), cue_texts([])])
  job = job_for(file, [
    Revision { name: "LIST/INFO", kind: :tags, bytes: tags([("INAM", "b")]) },
    Revision { name: "cue ", kind: :cue_points, bytes: cue_points([]) },
    Revision { name: "LIST/adtl", kind: :cue_texts, bytes: [] },
  ])

  expect job.pieces.map(piece => piece.content) == [
    :kept(12, 24),
    :edited(36, tags([("INAM", "b")]), [Span { offset: 20, size: 1 }]),
    :kept(76, 10),
    :added(cue_points([])),
  ]
  expect job.gaps.size == 1 and job.gaps.get(58) == 76
}

test "cues come before their texts, unless they didn't already" {
  usual = job_for(wave([cue_points([]), cue_texts([]), format(), sound(2)]), [])
  expect usual.orders == [Order { earlier: 0, later: 1 }]
  expect job_for(wave([cue_texts([]), cue_points([]), format(), sound(2)]), []).orders.is_empty()
}

test "changes that are close together are joined" {
  var after = [u8(0); 60]
  for at in [2, 18, 35] { after[at] = 1 }
  expect find_changes([0; 58], after)
    == [Span { offset: 2, size: 17 }, Span { offset: 35, size: 1 }, Span { offset: 58, size: 2 }]
}

test "each label stays behind the format" {
  job = job_for(wave([format(), tags([]), cue_texts([]), cue_points([]), sound(2)]), [])
  expect job.orders.has(Order { earlier: 0, later: each(1, 2, 3) })
}
