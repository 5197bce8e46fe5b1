import ./jobs { job_for }
import ./riff
import ./samples { chunk, filler, format, noise, sound, title_of, wave }

fn neighbor(size: Size) -> List<u8> { chunk("bext", noise(size - 8)) }

// The title gets `extra` more letters than its 99, which take 120 bytes with their list.
fn job_to_grow(chunks: List<List<u8>>, extra: Int) -> Job {
  revision = jobs.Revision { name: "LIST/INFO", kind: :tags, bytes: title_of(99 + extra) }
  job_for(wave([format()] + chunks), [revision])
}

// The strategy, and the bytes written and moved.
fn outcome(job: Job) -> (Strategy, Int, Int)? {
  plan = try choose(job)
  (plan.strategy, plan.cost.written, plan.cost.moved)
}

// Growing the title by 10 where it is writes 24 bytes: 13 from one size to the other, and 11 of
// text.
test "a label grows into the filler behind it" {
  expect outcome(job_to_grow([title_of(99), filler(18), sound(500)], 10)) == (:in_place, 24 + 8, 0)
  expect outcome(job_to_grow([title_of(99), filler(10), sound(500)], 10)) == (:in_place, 24, 0)
}

test "filler doesn't fit if what's left of it couldn't hold a header" {
  job = job_to_grow([title_of(99), filler(each(12, 14, 16)), sound(500)], 10)
  expect outcome(job) == (:relocate, 130 + 8 + 8, 130)
}

test "a small neighbor is shifted, but for a large one the label goes to the end" {
  expect outcome(job_to_grow([title_of(99), neighbor(112), filler(18), sound(500)], 10))
    == (:shift, 24 + 112 + 8, 112)
  expect outcome(job_to_grow([title_of(99), neighbor(116), filler(18), sound(500)], 10))
    == (:relocate, 146, 130)
}

test "a label passes a fixed chunk to reach other filler" {
  job = job_to_grow([title_of(99), chunk("isle", ""), filler(200), sound(500)], 10)
  expect outcome(job) == (:relocate, 146, 130)
  expect choose(job)?.arrangement.end == job.end
}

test "the last chunk grows and shrinks with the file" {
  extra = each(-2, 10)
  job = job_to_grow([sound(500), title_of(99)], extra)
  expect choose(job) is some(plan)
    and plan.strategy == :in_place
    and plan.arrangement.end == job.end + extra
}

test "even a tiny sound stays while another plan fits" {
  expect outcome(job_to_grow([title_of(99), sound(2), filler(18)], 10)) == (:relocate, 146, 130)
}

test "in a file that can't grow, the sound moves, unless a fixed chunk is in its way" {
  job = job_to_grow([title_of(99), sound(500), filler(18)], 10)
  expect outcome(Job { ..job, max_end: job.end }) == (:move_sound, job.end - 8, 508)
  pinned = job_to_grow([title_of(99), sound(500), chunk("isle", ""), filler(18)], 10)
  expect outcome(Job { ..pinned, max_end: pinned.end }) is none
}

fn room_before_sound(job: Job) -> Int? {
  arrangement = (try choose(job)).arrangement
  index = try arrangement.spots.find_where(spot => job.pieces[spot.piece].kind == :sound)
  arrangement.gap_end(index) - arrangement.gap_start(index)
}

test "a copy has its room if the size limit allows all of it" {
  var job = job_to_grow([sound(500), title_of(99)], 0)
  job.put_labels_first()
  expect room_before_sound(Job { ..job, max_end: job.end + 4096 }) == 4096
  expect room_before_sound(Job { ..job, max_end: job.end + 4094 }) == 0
}

test "a copy has its room if that leaves no gap, or one for a header, before a fixed chunk" {
  for (spare, room) in [(4094, 0), (4096, 4096), (4098, 0), (4102, 0), (4104, 4096)] {
    var job = job_to_grow([sound(500), title_of(99), filler(spare), chunk("isle", "")], 0)
    job.put_labels_first()
    expect room_before_sound(job) == room

    // Without the room, the sound fits behind the title, which then needn't move.
    expect outcome(job) == (:move_sound, job.end, if room == 0 { 508 } else { 508 + 120 })
  }
}

test "a shifted neighbor leaves the rest of the filler beside the label" {
  plan = choose(job_to_grow([title_of(99), neighbor(20), filler(50), sound(500)], 10))
  expect plan is some(found)
    and found.arrangement.spots.map(spot => spot.offset) == [12, 36, 206, 226]
}

// The last chunk of that kind gets a different last byte, and `extra` more.
fn revision_of(chunks: [List<u8>], name: Text, kind: riff.Kind, extra: Size) -> jobs.Revision {
  before = chunks.last_where(bytes => bytes.starts_with(name)) else panic("no such chunk")
  bytes = chunk(name, concat([before[8..before.size - 1], List.filled(1 + extra, u8(0))]))
  jobs.Revision { name, kind, bytes }
}

fn names_in_order(job: Job) -> Text? {
  (try choose(job)).arrangement.spots.map(spot => job.pieces[spot.piece].name.trim()).join(" ")
}

test "a neighbor that's edited too costs its changes if it stays, and is shifted like any other" {
  chunks: List<List<u8>> = [format(), title_of(99), neighbor(20), filler(50), sound(500)]
  edited = revision_of(chunks, "bext", :bext, 0)
  expect outcome(job_for(wave(chunks), [edited])) == (:in_place, 1, 0)

  job = job_for(wave(chunks), [
    edited,
    jobs.Revision { name: "LIST/INFO", kind: :tags, bytes: title_of(109) },
  ])
  expect outcome(job) == (:shift, 24 + 20 + 8, 20)
  expect choose(job)?.arrangement.spots.map(spot => spot.offset) == [12, 36, 206, 226]
}

fn id3() -> List<u8> { chunk("id3 ", noise(20)) }

test "an ID3 chunk that grows may leave its order, but stays behind the format" {
  chunks: List<List<u8>> = [filler(100), format(), id3(), neighbor(100), sound(500)]
  job = job_for(wave(chunks), [revision_of(chunks, "id3 ", :id3, 2)])
  expect names_in_order(job) == "fmt bext data id3"
  expect outcome(job) == (:relocate, 30 + 8 + 8, 30)
}

test "with --labels-first, an ID3 chunk that grows has to be before the sound only if it was" {
  rest: List<List<u8>> = [sound(500)] + each([], [title_of(99)])
  front: List<List<u8>> = [format(), id3()] + rest
  back: List<List<u8>> = [format()] + rest + [id3()]
  for (chunks, is_first) in [(front, true), (back, false)] {
    var job = job_for(wave(chunks), [revision_of(chunks, "id3 ", :id3, 2)])
    job.put_labels_first()
    expect names_in_order(job) is some(names) and names.ends_with("data") == is_first
  }
}

// Whether the check accepts a copy that has these pieces at these offsets.
fn accepts_copy(job: Job, places: List<(Size, Size)>) -> Bool {
  spots = places.map(((piece, offset)) => arrangements.Spot {
    piece,
    offset,
    end: offset + job.pieces[piece].size(),
  })

  arrangement = Arrangement { end: spots[spots.size - 1].end, spots }
  expect arrangement.is_valid(job) and is_packed(job, arrangement)
  is_best_copy(job, arrangement)
}

test "the check refuses a copy without room, unless something rules the room out" {
  var job = job_to_grow([sound(500), title_of(99)], 0)
  job.put_labels_first()
  cramped: List<(Size, Size)> = [(0, 12), (2, 36), (1, 156)]
  expect accepts_copy(job, [(0, 12), (2, 36), (1, 156 + 4096)])
  expect not accepts_copy(Job { ..job, max_end: job.end + 4096 }, cramped)
  expect accepts_copy(Job { ..job, max_end: job.end + 4094 }, cramped)

  spare = each(4094, 4096, 4098, 4102, 4104)
  var pinned = job_to_grow([sound(500), title_of(99), filler(spare), chunk("isle", "")], 0)
  pinned.put_labels_first()
  expect accepts_copy(pinned, cramped + [(3, 664 + spare)]) == (spare is not 4096 | 4104)
}

test "the check refuses a copy that isn't needed, or that leaves filler unused" {
  expect not accepts_copy(job_to_grow([sound(500), title_of(99)], 0), [
    (0, 12),
    (2, 36),
    (1, 156 + 4096),
  ])

  // Only the title fits before the fixed chunk.
  var job = job_to_grow(
    [filler(120), chunk("isle", ""), sound(500), title_of(99), chunk("cue ", noise(200))],
    0,
  )
  job.put_labels_first()
  expect accepts_copy(job, [(0, 12), (3, 36), (1, 156), (4, 164), (2, 372 + 4096)])
  expect not accepts_copy(job, [(0, 12), (1, 156), (3, 164), (4, 284), (2, 492 + 4096)])
}

// A payload's size is a little under one of these.
table Scale | limit: Size {
  small     | 62
  room      | 4126
  huge      | 0xffff_fffe
}

type Pairs = Int where 0 <= it <= 31

// The layout of an RF64 file, which has at most one sound, format and label chunk of each kind.
fn layout_of(parts: [(riff.Kind, Scale, Pairs)]) -> riff.Layout {
  var chunks = List<riff.Chunk>(), end: Size = 12
  for (drawn, scale, less) in parts {
    is_repeat = drawn is not :droppable | :other and chunks.any(chunk => chunk.kind == drawn)
    kind = if is_repeat { riff.Kind.filler } else { drawn }
    payload_size = (if kind.role == :label { Scale.small } else { scale }).limit - 2 * less
    chunks.push(riff.Chunk { name: "", kind, offset: end, payload_size })
    end += 8 + payload_size
  }

  riff.Layout { form: :rf64, chunks, end, recorded_end: end }
}

test "the search passes the checks when chunks are as large as the room, or as they can be" (
  parts: List<(riff.Kind, Scale, Pairs)>,
  pairs: Pairs,
  labels_first: Bool,
) {
  bytes = List.filled(8 + 2 * pairs, u8(1))
  revision = jobs.Revision { name: "LIST/INFO", kind: :tags, bytes }
  layout = layout_of(parts + [(:sound, :small, 0)])
  var job = jobs.new(layout, [revision], Set(), (_, size) => List.filled(size, u8(0)))
  if labels_first { job.put_labels_first() }
  expect choose(job) is not none or fit.least_size(job, :moves(0)) is none
}

test "without --labels-first, an RF64 file's sound stays, however large its gaps" (
  parts: List<(riff.Kind, Scale, Pairs)>,
  pairs: Pairs,
) {
  bytes = List.filled(each(0, 8 + 2 * pairs), u8(1))
  revision = jobs.Revision { name: "LIST/INFO", kind: :tags, bytes }
  layout = layout_of([(riff.Kind.tags, Scale.small, Pairs(9))] + parts + [(:sound, :small, 0)])
  job = jobs.new(layout, [revision], Set(), (_, size) => List.filled(size, u8(0)))
  expect choose(job) is some(plan) and plan.strategy != :move_sound
}

test "an edit in place cuts off nothing that could stay as filler" (
  parts: List<(riff.Kind, Scale, Pairs)>,
  pairs: Pairs,
) {
  bytes = List.filled(each(0, 8 + 2 * pairs), u8(1))
  revision = jobs.Revision { name: "LIST/INFO", kind: :tags, bytes }
  front: List<(riff.Kind, Scale, Pairs)> = [(:sound, :small, 0), (:tags, :small, 9)]
  var layout = layout_of(front + parts)
  layout.recorded_end -= each(0, 1)
  job = jobs.new(layout, [revision], Set(), (_, size) => List.filled(size, u8(0)))
  expect choose(job) is some(plan) and job.end - plan.arrangement.end < 8
}
