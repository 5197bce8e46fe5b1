// Finds the arrangement that writes the least, among those that a strategy allows.
//
// Writing costs the size of each chunk that's moved or added, the changed bytes of each that's
// edited where it is, and a header for each new filler and for a new file size. But the sound is
// never slid over itself. It goes into a new copy of the file, which is all written, even its
// filler.
//
// Pieces are placed from the front of the file to the back, and only the cheapest way to reach each
// state is kept. Three offsets are enough to try for a piece: its home, right after the piece
// before it, and after the old gap that starts there. Any other needs a new gap, and it costs no
// more to close that gap and leave the room further on. A list that's at home is also tried with
// its padding, and then the next piece has to be at home right behind it.
import ./arrangements { Arrangement, Spot, can_fill, needs_header }
import ./costs { gap_cost, piece_cost }
import ./jobs { Job, Piece }
import ./riff { first_chunk_offset, header_size }

// Each strategy may also do all that the ones above it do.
pub table Strategy | title: Str        | shifts_neighbors: Bool | reorders_labels: Bool {
  in_place         | "edit in place"   | false                  | false
  shift            | "shift neighbors" | true                   | false
  relocate         | "relocate labels" | true                   | true
  move_sound       | "move the sound"  | true                   | true
}

// Costs compare in the order of these fields. `resized` is how much the file grows or shrinks.
pub data Cost { written: Int, resized: Int = 0, moved: Int = 0 }

pub Cost is Ordered

// A copy is written from its first byte to its last.
pub spec fn Cost.is_true(self, job: Job, strategy: Strategy, arrangement: Arrangement) -> Bool {
  @moved == costs.moved(job, arrangement.spots)
    and @written
      == if strategy == :move_sound { arrangement.end } else { costs.written(job, arrangement) }
}

pub data Found { strategy: Strategy, arrangement: Arrangement, cost: Cost }

// `next` is a position in the queue, and `placed` has a bit for each loose piece.
// `ends_in_padding` says that the last piece was placed with its padding.
data State { next: Size, placed: u8, end: Size, ends_in_padding: Bool = false }

// The placing of one piece, after the step at index `previous`.
data Step { previous: Size, spot: Spot?, cost: Cost }

type Search {
  job: read Job,
  strategy: Strategy,
  headroom: Size,
  queue: List<Size>,  // the pieces that keep their order
  loose: List<Size>,  // those that may go anywhere: at most three labels and an ID3 chunk
  last_fixed: Size?,  // a position in the queue
  steps: List<Step>,
  reached: Map<State, Size>,  // the cheapest last step to each state of the current round
}

// With `headroom`, the sound has to come after that much filler.
pub fn cheapest(job: Job, strategy: Strategy, headroom: Size = 0) -> Found? {
  claim if result is some(found) {
    found.strategy == strategy and found.cost.is_true(job, strategy, found.arrangement)
  }

  arrangement = try arrange(job, strategy, headroom)

  // The search's running totals only guide it. What's compared and reported is counted afresh.
  cost = Cost {
    written: if strategy == :move_sound {
      arrangement.end
    } else {
      costs.bytes_written(job, arrangement)
    },
    resized: if strategy == :move_sound { 0 } else { (arrangement.end - job.end).abs() },
    moved: costs.bytes_moved(job, arrangement),
  }

  Found { strategy, arrangement, cost }
}

fn arrange(job: Job, strategy: Strategy, headroom: Size) -> Arrangement? {
  var search = Search.new(job, strategy, headroom)
  roaming_size = job.pieces.sum(piece => if piece.may_roam() { piece.size() } else { 0 })
  ample_room = roaming_size + headroom + header_size + job.resize_cost
  for _ in job.pieces {
    for state, step in replace(edit search.reached, Map()) { search.extend(state, step) }
    search.drop_hopeless(ample_room)
  }

  search.finish()
}

fn Search.new(job: Job, strategy: Strategy, headroom: Size) -> Search {
  var queue = List<Size>(), loose = List<Size>()
  for index, piece in job.pieces {
    is_loose = piece.home() is none or (strategy.reorders_labels and piece.may_roam())
    if is_loose { loose.push(index) } else { queue.push(index) }
  }

  start = State { next: 0, placed: 0, end: first_chunk_offset }
  first = Step { previous: 0, spot: none, cost: Cost { written: 0 } }
  Search {
    job,
    strategy,
    headroom,
    last_fixed: queue.find_last_where(index => job.pieces[index].kind.role == :fixed),
    queue,
    loose,
    steps: [first],
    reached: Map.of_pairs([(start, 0)]),
  }
}

// Tries each piece that could come next.
fn Search.extend(edit self, state: State, step: Size) {
  if state.next < @queue.size {
    @place(@queue[state.next], State { ..state, next: state.next + 1 }, step)
  }

  for bit in 0..@loose.size {
    placed = state.placed | (u8(1) << bit)
    if placed != state.placed { @place(@loose[bit], State { ..state, placed }, step) }
  }
}

// `state` counts the piece as placed already, but still ends where the one before it does.
fn Search.place(edit self, index: Size, state: State, previous: Size) {
  if @job.orders.any(order => order.later == index and not @is_placed(order.earlier, state)) {
    return
  }

  job = @job
  piece = job.pieces[index]
  candidates: [Size?; 3] = if piece.kind == :sound and @headroom > 0 {
    [state.end + @headroom, none, none]
  } else if @is_packing(state) and piece.kind.role != :fixed {
    [state.end, none, none]
  } else {
    [piece.home(), state.end, job.gaps.get(state.end)]
  }

  for candidate in candidates {
    offset = candidate else continue
    spot = Spot { piece: index, offset, end: offset + piece.size() }
    is_home = piece.home() == offset
    may_follow = if state.ends_in_padding {
      is_home and offset == state.end
    } else {
      can_fill(state.end, offset)
    }

    if not may_follow or not @allows(piece, spot) { continue }
    @occupy(spot, state, previous)
    if is_home and @strategy != :move_sound and piece.padded is some(padded) {
      @occupy(Spot { ..spot, end: offset + padded.size() }, state, previous)
    }
  }
}

fn Search.occupy(edit self, spot: Spot, state: State, previous: Size) {
  job = @job
  piece = job.pieces[spot.piece]
  var cost = @steps[previous].cost
  if @strategy == :move_sound {
    cost.written = spot.end
  } else {
    cost.written += gap_cost(job, state.end, spot.offset)
    cost.written += piece_cost(spot.content(piece), spot.offset)
  }

  if piece.home() is some(home) and home != spot.offset { cost.moved += piece.size() }
  reached = State { ..state, end: spot.end, ends_in_padding: spot.is_padded(piece) }
  @offer(reached, Step { previous, spot, cost })
}

// Once a copy has all its fixed pieces, any gap would make it larger.
fn Search.is_packing(self, state: State) -> Bool {
  @strategy == :move_sound and not (@last_fixed is some(position) and state.next <= position)
}

fn Search.is_placed(self, index: Size, state: State) -> Bool {
  if @loose.find(index) is some(bit) { return (state.placed >> bit) & 1 == 1 }
  state.next == @queue.size or index < @queue[state.next]
}

fn Search.allows(self, piece: Piece, spot: Spot) -> Bool {
  if piece.home() == spot.offset { return true }
  match piece.content {
    :edited(_, _, _) => piece.may_roam() or @strategy.shifts_neighbors
    :added(_) => spot.end <= @job.end or @strategy.reorders_labels
    :kept(_, _) => match piece.kind.role {
      :movable | :label => @strategy.shifts_neighbors
      :sound => @strategy == :move_sound
      :fixed | :filler => false
    }
  }
}

fn Search.offer(edit self, state: State, step: Step) {
  if @reached.get(state) is some(best) {
    if step.cost < @steps[best].cost { @steps[best] = step }
  } else {
    @reached[state] = @steps.size
    @steps.push(step)
  }
}

// Of two states with the same pieces placed, one can finish as the other does if it has ample room,
// or ends a header earlier. At worst it rewrites every label, a header and the file's size, so the
// other can't win if it's dearer by more than that. Without this, the search would be quadratic in
// the movable chunks.
//
// A state that's packing is kept, since the smaller copy wins however much it moves. There are few
// of those: they differ only in which labels came before the last fixed piece.
fn Search.drop_hopeless(edit self, ample_room: Int) {
  best = @cheapest_states(_ => true)
  best_roomy = @cheapest_states(state => @next_home(state) - state.end >= ample_room)
  var hopeful = replace(edit @reached, Map())
  hopeful.retain((state, step) => {
    group = (state.next, state.placed)
    bar = @spent(step) - ample_room
    is_overtaken =
      best.get(group) is some((spent, end)) and spent < bar and end + header_size <= state.end
    is_wasteful = best_roomy.get(group) is some((spent, _)) and spent < bar
    @is_packing(state) or (not is_overtaken and not is_wasteful)
  })

  @reached = hopeful
}

// What makes one state dearer than another. Every copy writes the same up to its last fixed piece,
// so there it's the bytes moved.
fn Search.spent(self, step: Size) -> Int {
  cost = @steps[step].cost
  if @strategy == :move_sound { cost.moved } else { cost.written }
}

// For each set of placed pieces, the bytes spent and the end of the cheapest state that qualifies.
// One that ends in padding never does, since it isn't free to finish as another would.
fn Search.cheapest_states(self, qualifies: fn(State) -> Bool) -> Map<(Size, u8), (Int, Size)> {
  var found = Map<(Size, u8), (Int, Size)>()
  for state, step in @reached {
    if state.ends_in_padding or not qualifies(state) { continue }
    this = (@spent(step), state.end)
    edit best = found.get_or_insert((state.next, state.placed), this)
    if this < best { best = this }
  }

  found
}

fn Search.next_home(self, state: State) -> Size {
  index = @queue.get(state.next) else return @job.end
  @job.pieces[index].home() else panic("an added piece is never queued")
}

// A copy ends with its last piece. Otherwise the file keeps its size if it can, since whatever is
// cut off has to go in the undo record.
fn Search.finish(self) -> Arrangement? {
  var endings = List<(Cost, Size, Size)>()
  for state, step in @reached {
    if state.ends_in_padding { continue }
    if @strategy == :move_sound {
      if state.end <= @job.max_end { endings.push((@steps[step].cost, step, state.end)) }
      continue
    }

    end = if can_fill(state.end, @job.end) { @job.end } else { state.end }
    if end > @job.max_end { continue }
    var cost = Cost { ..@steps[step].cost, resized: (end - @job.end).abs() }
    cost.written += gap_cost(@job, state.end, end)
    if end != @job.recorded_end { cost.written += @job.resize_cost }
    endings.push((cost, step, end))
  }

  (_, step, end) = try endings.min()
  var arrangement = Arrangement { spots: @spots_up_to(step), end }
  if @strategy != :move_sound { move_filler_forward(@job, edit arrangement) }
  arrangement
}

// A neighbor that has to move anyway goes to the far side of the filler that's left. That costs the
// same, and leaves the filler beside the label, ready for its next edit.
fn move_filler_forward(job: Job, edit arrangement: Arrangement) {
  for index in reverse 0..arrangement.spots.size {
    spot = arrangement.spots[index]
    limit = arrangement.gap_end(index + 1)
    piece = job.pieces[spot.piece]
    is_neighbor =
      piece.content is :kept(_, _) or (piece.kind.role == :movable and not piece.may_roam())
    is_pushed = is_neighbor and piece.home() is some(home) and home < spot.offset
    if is_pushed
        and arrangement.gap_start(index) == spot.offset
        and needs_header(job, spot.end, limit) {
      arrangement.spots[index] = Spot { ..spot, offset: spot.offset + limit - spot.end, end: limit }
    }
  }
}

fn Search.spots_up_to(self, last: Size) -> List<Spot> {
  var spots = List<Spot>(), step = @steps[last]
  while step.spot is some(spot) {
    spots.push(spot)
    step = @steps[step.previous]
  }

  spots.reverse()
  spots
}
