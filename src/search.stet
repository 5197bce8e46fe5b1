// Finds the arrangement that writes the least, among those that a strategy allows.
//
// Pieces are placed from the front of the file to the back, and only the cheapest way to reach each
// state is kept. That's the same for a patch and for a copy. Each is a `Method`, in a file of its
// own, which says where a piece may go and what that costs.
part search_patch, search_copy

import ./arrangements { Arrangement, Spot, can_fill }
import ./costs
import ./jobs { Job, Piece }
import ./riff { first_chunk_offset, header_size }

// Each strategy may also do all that the ones above it do.
pub table Strategy | title: Str        | shifts_neighbors: Bool | reorders_labels: Bool {
  in_place         | "edit in place"   | false                  | false
  shift            | "shift neighbors" | true                   | false
  relocate         | "relocate labels" | true                   | true
  move_sound       | "move the sound"  | true                   | true
}

// Costs compare in the order of these fields. `resized` is how much the file grows or shrinks.
pub data Cost { written: Int, resized: Int = 0, moved: Int = 0 }

pub Cost is Ordered

// A copy is written from its first byte to its last.
pub spec fn Cost.is_true(self, job: Job, strategy: Strategy, arrangement: Arrangement) -> Bool {
  @moved == costs.moved(job, arrangement.spots)
    and @written
      == if strategy == :move_sound { arrangement.end } else { costs.written(job, arrangement) }
}

pub data Found { strategy: Strategy, arrangement: Arrangement, cost: Cost }

// With `headroom`, a sound that moves has to come after that much filler.
pub fn cheapest(job: Job, strategy: Strategy, headroom: Size = 0) -> Found? {
  claim if result is some(found) {
    found.strategy == strategy and found.cost.is_true(job, strategy, found.arrangement)
  }

  if strategy == :move_sound { cheapest_copy(job, headroom) } else { cheapest_patch(job, strategy) }
}

// In each of these, `state` is the one before the piece is placed.
trait Method {
  // Whether a list that's at home is also tried with its padding.
  const may_pad: Bool

  offsets(self, job: Job, piece: Piece, state: State) -> Offsets

  // This is only asked of a spot that isn't the piece's home.
  may_put(self, job: Job, piece: Piece, spot: Spot) -> Bool

  // What's spent on the piece and on the gap before it.
  price(self, job: Job, piece: Piece, spot: Spot, state: State) -> Int

  // Whether a state may win however much it has spent.
  must_keep(self, state: State) -> Bool

  // Ends the file, once every piece is placed.
  close(self, job: Job, state: State, tally: Tally) -> Closing
}

// The offsets to try for a piece.
type Offsets = [Size?; 3]

data Closing { end: Size, cost: Cost }

// Three offsets are enough: the piece's home, right after the piece before it, and after the old
// gap that starts there. Any other needs a new gap, and it costs no more to close that gap and
// leave the room further on.
fn usual_offsets(job: Job, piece: Piece, state: State) -> Offsets {
  [piece.home(), state.end, job.gaps.get(state.end)]
}

fn moved_by(piece: Piece, spot: Spot) -> Size {
  if piece.home() is some(home) and home != spot.offset { piece.size() } else { 0 }
}

// The indexes of the job's pieces.
data Lineup {
  queue: List<Size>,  // those that keep their order
  loose: List<Size>,  // those that may go anywhere: at most three labels and an ID3 chunk
}

fn Lineup.new(job: Job, strategy: Strategy) -> Lineup {
  var queue = List<Size>(), loose = List<Size>()
  for index, piece in job.pieces {
    is_loose = piece.home() is none or (strategy.reorders_labels and piece.may_roam())
    if is_loose { loose.push(index) } else { queue.push(index) }
  }

  Lineup { queue, loose }
}

// A set of pieces: the first `queued` of the queue, and a loose piece for each of these bits.
data Placed { queued: Size = 0, loose_bits: u8 = 0 }

fn Lineup.is_placed(self, index: Size, placed: Placed) -> Bool {
  if @loose.find(index) is some(bit) { return (placed.loose_bits >> bit) & 1 == 1 }
  placed.queued == @queue.size or index < @queue[placed.queued]
}

// `ends_in_padding` says that the last piece was placed with its padding. The next one then has to
// be at home right behind it.
data State { placed: Placed, end: Size, ends_in_padding: Bool = false }

// The running totals only guide the search. What's compared and reported is counted afresh.
data Tally { spent: Int = 0, moved: Int = 0 }

Tally is Ordered

// The placing of one piece, after the step at index `previous`.
data Step { previous: Size, spot: Spot?, tally: Tally }

type Search<M: Method> {
  job: read Job,
  lineup: read Lineup,
  method: read M,
  steps: List<Step>,
  reached: Map<State, Size>,  // the cheapest last step to each state of the current round
}

// The size of all the pieces that may roam, a header and the file's size. See `drop_hopeless`.
fn ample_room(job: Job) -> Int {
  roaming_size = job.pieces.sum(piece => if piece.may_roam() { piece.size() } else { 0 })
  roaming_size + header_size + job.resize_cost
}

fn arrange<M: Method>(job: Job, lineup: Lineup, method: M, ample: Int) -> Arrangement? {
  start = State { placed: Placed {}, end: first_chunk_offset }
  first = Step { previous: 0, spot: none, tally: Tally {} }
  var search = Search { job, lineup, method, steps: [first], reached: Map.of_pairs([(start, 0)]) }
  for _ in job.pieces {
    for state, step in replace(edit search.reached, Map()) { search.extend(state, step) }
    search.drop_hopeless(ample)
  }

  search.finish()
}

// Tries each piece that could come next.
fn Search.extend(edit self, state: State, step: Size) {
  before = state.placed
  if @lineup.queue.get(before.queued) is some(index) {
    @place(index, state, step, Placed { ..before, queued: before.queued + 1 })
  }

  for bit in 0..@lineup.loose.size {
    after = Placed { ..before, loose_bits: before.loose_bits | (u8(1) << bit) }
    if after != before { @place(@lineup.loose[bit], state, step, after) }
  }
}

// Tries a piece behind `state`, which the step at `previous` reached. `after` includes the piece.
fn Search.place(edit self, index: Size, state: State, previous: Size, after: Placed) {
  job = @job
  if job.orders.any(
    order => order.later == index and not @lineup.is_placed(order.earlier, state.placed)
  ) {
    return
  }

  piece = job.pieces[index]
  for candidate in @method.offsets(job, piece, state) {
    offset = candidate else continue
    spot = Spot { piece: index, offset, end: offset + piece.size() }
    is_home = piece.home() == offset
    may_follow = if state.ends_in_padding {
      is_home and offset == state.end
    } else {
      can_fill(state.end, offset)
    }

    if not may_follow or not (is_home or @method.may_put(job, piece, spot)) { continue }
    @occupy(spot, state, previous, after)
    if is_home and M.may_pad and piece.padded is some(padded) {
      @occupy(Spot { ..spot, end: offset + padded.size() }, state, previous, after)
    }
  }
}

fn Search.occupy(edit self, spot: Spot, state: State, previous: Size, after: Placed) {
  job = @job
  piece = job.pieces[spot.piece]
  var tally = @steps[previous].tally
  tally.spent += @method.price(job, piece, spot, state)
  tally.moved += moved_by(piece, spot)
  reached = State { placed: after, end: spot.end, ends_in_padding: spot.is_padded(piece) }
  @offer(reached, Step { previous, spot, tally })
}

fn Search.offer(edit self, state: State, step: Step) {
  best = @reached.get_or_insert(state, @steps.size)
  if best == @steps.size {
    @steps.push(step)
  } else if step.tally < @steps[best].tally {
    @steps[best] = step
  }
}

// Of two states with the same pieces placed, one can finish as the other does if it has ample room,
// or ends a header earlier. At worst it rewrites every label, a header and the file's size, so the
// other can't win if it's dearer by more than that. Without this, the search would be quadratic in
// the movable chunks.
fn Search.drop_hopeless(edit self, ample: Int) {
  leaders = @find_leaders(_ => true)
  roomy_leaders = @find_leaders(state => @next_home(state) - state.end >= ample)
  var hopeful = replace(edit @reached, Map())
  hopeful.retain((state, step) => {
    if @method.must_keep(state) { return true }
    bar = @steps[step].tally.spent - ample
    is_overtaken = leaders.get(state.placed) is some(leader)
      and leader.spent < bar
      and leader.end + header_size <= state.end
    is_wasteful = roomy_leaders.get(state.placed) is some(leader) and leader.spent < bar
    not is_overtaken and not is_wasteful
  })

  @reached = hopeful
}

// The state that has spent least on a set of pieces, and of those the one that ends first.
data Leader { spent: Int, end: Size }

Leader is Ordered

// Returns the leader of the states that qualify, for each set of pieces. One that ends in padding
// never does, since it isn't free to finish as another would.
fn Search.find_leaders(self, qualifies: fn(State) -> Bool) -> Map<Placed, Leader> {
  var leaders = Map<Placed, Leader>()
  for state, step in @reached {
    if state.ends_in_padding or not qualifies(state) { continue }
    this = Leader { spent: @steps[step].tally.spent, end: state.end }
    edit leader = leaders.get_or_insert(state.placed, this)
    if this < leader { leader = this }
  }

  leaders
}

fn Search.next_home(self, state: State) -> Size {
  index = @lineup.queue.get(state.placed.queued) else return @job.end
  @job.pieces[index].home() else panic("an added piece is never queued")
}

// Of two that cost the same, the one whose last step was found first wins.
data Ending { cost: Cost, last_step: Size, end: Size }

Ending is Ordered

fn Search.finish(self) -> Arrangement? {
  var endings = List<Ending>()
  for state, last_step in @reached {
    if state.ends_in_padding { continue }
    Closing { end, cost } = @method.close(@job, state, @steps[last_step].tally)
    if end <= @job.max_end { endings.push(Ending { cost, last_step, end }) }
  }

  best = try endings.min()
  Arrangement { spots: @spots_up_to(best.last_step), end: best.end }
}

fn Search.spots_up_to(self, last: Size) -> List<Spot> {
  var spots = List<Spot>(), step = @steps[last]
  while step.spot is some(spot) {
    spots.push(spot)
    step = @steps[step.previous]
  }

  spots.reverse()
  spots
}
