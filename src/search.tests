// Compares the search with one that tries every order and every offset, on tiny files.
import ./fit
import ./jobs { Content, Order, Span }
import ./riff { Kind }

type Words = Int where 0 <= it <= 5  // the size of a payload, in pairs of bytes

type Shape =
  | filler(Words)
  | fixed
  | sound
  | movable(Words)
  | label(Words)
  | edited(Words, Words)
  | removed(Words)
  | added(Words)
  | edited_neighbor(Words)
  | grown_id3(Words, Words)  // which grows by one pair more than the second

fn bytes_in(words: Words) -> Size { 8 + 2 * words }

fn job_of(shapes: [Shape], spare_words: Int, is_ordered: Bool) -> Job {
  var pieces = List<Piece>(), added = List<Piece>(), gaps = Map<Size, Size>()
  var end: Size = 12, gap_start: Size = 12
  for shape in shapes {
    home = end
    match shape {
      :fixed => pieces.push(piece_of(:other, :kept(home, 8)))
      :sound => pieces.push(piece_of(:sound, :kept(home, 8)))
      :movable(words) => pieces.push(piece_of(:droppable, :kept(home, bytes_in(words))))
      :label(words) => pieces.push(piece_of(:tags, :kept(home, bytes_in(words))))
      :edited(before, after) => {
        changes: List<Span> = [Span { offset: 4, size: 1 + 2 * max(after - before, 0) }]
        pieces.push(piece_of(:tags, :edited(home, List.filled(bytes_in(after), 0), changes)))
      }
      :edited_neighbor(words) => {
        changes: List<Span> = [Span { offset: 4, size: 1 + words }]
        pieces.push(piece_of(:id3, :edited(home, List.filled(bytes_in(words), 0), changes)))
      }
      :grown_id3(before, more) => {
        changes: List<Span> = [Span { offset: 4, size: 3 + 2 * more }]
        bytes = List.filled(bytes_in(before) + 2 + 2 * more, u8(0))
        pieces.push(Piece { ..piece_of(:id3, :edited(home, bytes, changes)), grows: true })
      }
      :added(words) => added.push(piece_of(:tags, :added(List.filled(bytes_in(words), 0))))
      :filler(words) => gaps[gap_start] = home + bytes_in(words)
      :removed(_) => {}
    }

    end += match shape {
      :fixed | :sound => 8
      :added(_) => 0
      :edited_neighbor(words) | :grown_id3(words, _) => bytes_in(words)
      :filler(words) | :movable(words) | :label(words) | :edited(words, _) | :removed(words) =>
        bytes_in(words)
    }

    if shape is not :filler(_) { gap_start = end }
  }

  homes = pieces.filter_map(piece => piece.home())
  for edit piece in pieces {
    if piece.kind != :tags { continue }
    :edited(home, bytes, changes) = piece.content else continue
    extra = [2, 4, 6].first_where(count => homes.has(home + bytes.size + count)) else continue

    // Padding may save writes, or add to them.
    written = Span { offset: 4, size: if extra == 4 { 1 } else { changes[0].size + extra } }
    piece.padded = :edited(home, List.filled(bytes.size + extra, 0), [written])
  }

  pieces.append(added)
  labels = List.filled_by(pieces.size, i => Size(i)).filter(i => pieces[i].kind == :tags)
  var orders = List<Order>()
  if is_ordered and labels.size > 1 { orders.push(Order { earlier: labels[0], later: labels[1] }) }
  Job {
    pieces,
    orders,
    gaps,
    end,
    recorded_end: end,
    max_end: end + 2 * spare_words,
    resize_cost: 8,
  }
}

fn piece_of(kind: Kind, take content: Content) -> Piece { Piece { name: "", kind, content } }

// The rest is the model, which calls nothing of the search's. This cost means that nothing fits.
const impossible = 1_000_000_000_000

// A cost as one number, which orders plans as the notes do. These files are under 1,000 bytes.
fn score(written: Int, resized: Int = 0, moved: Int = 0) -> Int {
  (written * 1000 + resized) * 1000 + moved
}

fn Found.score(self) -> Int { score(@cost.written, @cost.resized, @cost.moved) }

fn model_gap(job: Job, start: Size, end: Size) -> Int {
  if start == end or job.gaps.get(start) == end { return 0 }
  if end - start >= 8 { score(8) } else { impossible }
}

fn model_is_like_label(piece: Piece) -> Bool { piece.kind == :tags or piece.grows }

// `freedom` is 0 to edit in place, 1 to shift too and 2 to reorder labels.
fn model_piece(piece: Piece, offset: Int, freedom: Int, old_end: Int) -> Int {
  match piece.content {
    :added(bytes) => if freedom < 2 and offset + bytes.size > old_end {
      impossible
    } else {
      score(bytes.size)
    }
    :edited(home, bytes, changes) => if offset == home {
      score(changes[0].size)
    } else if freedom > 0 or model_is_like_label(piece) {
      score(bytes.size, moved: bytes.size)
    } else {
      impossible
    }
    :kept(home, size) => {
      may_move = freedom > 0 and piece.kind is not :other | :sound
      if offset == home { 0 } else if may_move { score(size, moved: size) } else { impossible }
    }
  }
}

fn model_may_be_next(job: Job, freedom: Int, left: [Int], index: Int) -> Bool {
  in_line = left.filter(i => {
    job.pieces[i].content is not :added(_)
      and (freedom < 2 or not model_is_like_label(job.pieces[i]))
  })

  (not in_line.has(index) or in_line[0] == index)
    and job.orders.all(order => order.later != index or not left.has(order.earlier))
}

fn model_least(
  job: Job,
  freedom: Int,
  left: List<Int>,
  from: Size,
  edit known: Map<(List<Int>, Int), Int>,
) -> Int {
  if known.get((left, from)) is some(cost) { return cost }
  var least = impossible
  for index in left {
    home = job.pieces[index].home() else continue
    if home < from { continue }
    padded = model_padded(job, freedom, left, index, edit known)
    least = min(least, model_gap(job, from, home) + padded)
  }

  for offset in from..=job.max_end by 2 {
    gap = model_gap(job, from, offset)
    if left.is_empty() {
      resized = (offset - job.end).abs()
      least = min(least, gap + if resized == 0 { 0 } else { score(job.resize_cost, resized) })
    }

    for index in left {
      cost = gap + model_piece(job.pieces[index], offset, freedom, job.end)
      if cost >= least or not model_may_be_next(job, freedom, left, index) { continue }
      rest = left.filter(other => other != index)
      least = min(
        least,
        cost + model_least(job, freedom, rest, offset + job.pieces[index].size(), edit known),
      )
    }
  }

  known[(left, from)] = least
  least
}

// The least that the pieces that are left can cost, if this one comes first, padded and at its
// home. The next one stays at its own, and may be padded in turn.
fn model_padded(
  job: Job,
  freedom: Int,
  left: List<Int>,
  index: Int,
  edit known: Map<(List<Int>, Int), Int>,
) -> Int {
  some(:edited(home, bytes, changes)) = job.pieces[index].padded else return impossible
  end = home + bytes.size
  rest = left.filter(other => other != index)
  next = rest.first_where(other => job.pieces[other].home() == end) else return impossible
  if not model_may_be_next(job, freedom, left, index) { return impossible }
  if not model_may_be_next(job, freedom, rest, next) { return impossible }
  piece = job.pieces[next]
  plain = model_piece(piece, end, freedom, job.end)
    + model_least(job, freedom, rest.filter(other => other != next), end + piece.size(), edit known)
  score(changes[0].size) + min(plain, model_padded(job, freedom, rest, next, edit known))
}

test "nothing that a strategy allows writes less than the search, or wins a tie" (
  shapes: List<Shape>,
  spare: u8,
  is_ordered: Bool,
  form: riff.Form,
) {
  var job = job_of(shapes.first_items(6), spare % 16, is_ordered)
  job.resize_cost = form.resize_cost
  expect_smallest_copy(job, 0)
  expect_cheapest_plans(job)
}

// Every label has to fit before the sound, so the plan often depends on padding.
test "nothing writes less than the search in a file that's tight enough to need padding" (
  lists: [(Words, Words); 2],
  neighbors: [Shape; 3],
  is_ordered: Bool,
) {
  set_time_limit(120s)
  var shapes = neighbors[..].map(shape => if shape == :sound { Shape.fixed } else { shape })
  place = each(0..4)
  shapes.insert(place, :edited(lists[0].0, lists[0].1))
  shapes.insert(each(place + 1..5), :edited(lists[1].0, lists[1].1))
  expect_cheapest_plans(with_labels_first(job_of(shapes + [:sound], 0, is_ordered)))
}

fn expect_cheapest_plans(job: Job) {
  indexes = List.filled_by(job.pieces.size, i => i)
  for freedom, strategy in [Strategy.in_place, :shift, :relocate] {
    var known = Map<(List<Int>, Int), Int>()
    least = model_least(job, freedom, indexes, 12, edit known)
    if strategy == :relocate {
      expect (fit.least_size(job, :stays) is none) == (least == impossible)
    }

    if cheapest(job, strategy) is some(found) {
      expect found.score() == least
      expect found.arrangement.is_valid(job)
    } else {
      expect least == impossible
    }
  }
}

test "of two ways that write the same, the file keeps its size" {
  job = job_of([:filler(5), :sound, :added(0)], 10, false)
  expect cheapest(job, :relocate)?.cost == Cost { written: 16 }
}

test "the search keeps the cheapest of many fillers to gather" (
  runs: [(Words, Words); 7],
  last: Shape,
) {
  shapes = runs.flat_map(run => [Shape.filler(run.0), Shape.movable(run.1)]) + [last, :sound]
  job = job_of(shapes, 0, false)
  var known = Map<(List<Int>, Int), Int>()
  freedom = each(1, 2)
  least = model_least(job, freedom, List.filled_by(job.pieces.size, i => i), 12, edit known)
  expect cheapest(job, Strategy.all[freedom])?.score() == least
}

test "the search keeps the cheapest way to gather the room of many dropped chunks" (
  runs: [(Words, Words, Bool); 6],
  first: (Words, Words),
  last: Shape,
) {
  set_time_limit(120s)
  middle = runs.flat_map(((spare, size, is_filler)) => [
    if is_filler { Shape.filler(spare) } else { Shape.removed(spare) },
    Shape.movable(size),
  ])

  shapes = [Shape.edited(first.0, first.1)] + middle + [last, :sound]
  expect_cheapest_plans(job_of(shapes, 0, false))
}

// The size of the smallest copy that has `room` before its sound, and the fewest bytes that it
// moves.
fn model_smallest(
  job: Job,
  room: Int,
  left: List<Int>,
  from: Size,
  edit known: Map<(List<Int>, Int), (Int, Int)?>,
) -> (Int, Int)? {
  if from + left.sum(index => job.pieces[index].size()) > job.max_end { return none }
  if left.is_empty() { return (from, 0) }
  if known.get((left, from)) is some(smallest) { return smallest }
  var copies = List<(Int, Int)>()
  for index in left.filter(index => model_may_be_next(job, 2, left, index)) {
    piece = job.pieces[index]
    rest = left.filter(other => other != index)
    for offset in from..=job.max_end by 2 {
      moves = piece.home() is some(home) and home != offset
      if 0 < offset - from < 8 or (moves and piece.kind == :other) { continue }
      if piece.kind == :sound and room > 0 and offset - from != room { continue }
      (size, moved) =
        model_smallest(job, room, rest, offset + piece.size(), edit known) else continue
      copies.push((size, moved + if moves { piece.size() } else { 0 }))
    }
  }

  known[(left, from)] = copies.min()
  copies.min()
}

fn with_labels_first(take job: Job) -> Job {
  sound = job.pieces.find_where(piece => piece.kind == :sound) else panic("no sound")
  for index, piece in job.pieces {
    if piece.kind == :tags or (piece.grows and index < sound) {
      job.orders.push(Order { earlier: index, later: sound })
    }
  }

  job
}

fn expect_smallest_copy(job: Job, room: Size) {
  var known = Map<(List<Int>, Int), (Int, Int)?>()
  smallest = model_smallest(job, room, List.filled_by(job.pieces.size, i => i), 12, edit known)
  expect fit.least_size(job, :moves(room)) == smallest.map(((size, _)) => size)
  if cheapest(job, :move_sound, room) is some(found) {
    expect smallest == (Int(found.arrangement.end), found.cost.moved)
    expect found.arrangement.is_valid(job)
  } else {
    expect smallest is none
  }
}

test "no copy is smaller than the search's, or the same size and moves less" (
  front: List<Shape>,
  back: List<Shape>,
  spare: u8,
  is_ordered: Bool,
) {
  before = front.filter(shape => shape != :sound).first_items(3)
  after = back.filter(shape => shape != :sound).first_items(4)
  var job = job_of(before + [:sound] + after, spare % 32, is_ordered)
  if each(false, true) { job = with_labels_first(job) }
  expect_smallest_copy(job, 0)

  // Only a sound that has to move is given room.
  if cheapest(job, :relocate) is none { expect_smallest_copy(job, 12) }
}

test "the search keeps the smallest copy, however much it moves" (
  neighbors: [Words; 7],
  fillers: [Words; 2],
  label: Words,
  last: Shape,
) {
  set_time_limit(120s)

  // The label may only fit before the fixed chunk if every neighbor moves, to join the two fillers.
  shapes = [Shape.filler(fillers[0])]
    + neighbors.map(words => Shape.movable(words))
    + [:filler(fillers[1]), :fixed, :sound, :label(5), :label(label), :label(5), last]
  job = with_labels_first(job_of(shapes, 20, false))
  expect_smallest_copy(job, 0)
  if last != :sound and cheapest(job, :relocate) is none { expect_smallest_copy(job, 8) }
}

test "the search keeps the smallest copy over one that has ample room behind the sound" {
  front: List<Shape> = [Shape.filler(0)] + List.filled(7, Shape.movable(5)) + [:filler(1), :fixed]
  shapes = front + [:sound, :label(5)] + List.filled(4, Shape.filler(5))
  expect_smallest_copy(
    with_labels_first(job_of(shapes + [:movable(0), :label(5)], 0, false)),
    each(0, 8),
  )
}

test "thousands of movable chunks don't take long" {
  pair: List<Shape> = [:movable(1), each(Shape.filler(2), Shape.movable(2), Shape.removed(2))]
  job = job_of(List.filled(10_000, pair).join([]) + [:edited(0, 5), :sound], 9, false)
  expect cheapest(job, :relocate) is not none
}

test "thousands of movable chunks don't take long in a copy, on either side of a fixed chunk" {
  pair: List<Shape> = [:movable(1), each(Shape.filler(2), Shape.movable(2))]
  many = List.filled(5000, pair).join([])
  job = with_labels_first(job_of(many + [:fixed, :sound] + many + [:label(5)], 3000, false))
  expect cheapest(job, :move_sound, 4096) is not none
}

test "on files too long for the model, the search and the second opinion agree" (
  front: [Shape; 12],
  back: [Shape; 12],
  spare: u8,
  is_ordered: Bool,
  labels_first: Bool,
) {
  // A file has one sound, and at most three labels and one ID3 chunk that grows, so any more become
  // neighbors.
  var shapes = front[..] + back[..], labels = 0, has_grown_id3 = false
  for step in 0..shapes.size {
    edit shape = shapes[step * 7 % 24]
    is_label = shape is :label(_) | :edited(_, _) | :added(_)
    if is_label { labels += 1 }
    is_repeat = shape is :grown_id3(_, _) and replace(edit has_grown_id3, true)
    if shape == :sound or (is_label and labels > 3) or is_repeat { shape = :movable(5) }
  }

  shapes.insert(front.size, :sound)
  var job = job_of(shapes, spare % 32, is_ordered)
  if labels_first { job = with_labels_first(job) }
  must_copy = cheapest(job, :relocate) is none
  expect must_copy == (fit.least_size(job, :stays) is none)
  if not must_copy { return }
  for room in [Size(0), 12] {
    size = cheapest(job, :move_sound, room).map(found => Int(found.arrangement.end))
    expect size == fit.least_size(job, :moves(room))
  }
}

test "a cheap padded list doesn't crowd out the only plan that fits" {
  // The second list can only grow if every neighbor moves back, which the padding would prevent.
  neighbors = List.filled(12, Shape.movable(5))
  shapes = [Shape.edited(2, 0)] + neighbors + [:edited(0, 2), :sound]
  expect_cheapest_plans(with_labels_first(job_of(shapes, 0, false)))
}
