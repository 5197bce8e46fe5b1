// Compares the strategies, and chooses one.
import ./arrangements { Arrangement }
import ./fit
import ./jobs { Job }
import ./search { Cost, Strategy, cheapest }

// A sound that has to move gets this much filler before it if it can, so that it needn't soon
// again.
const headroom = 4096

// What a strategy would cost, or none if it doesn't fit.
pub data Quote { strategy: Strategy, cost: Cost? }

pub data Plan { strategy: Strategy, arrangement: Arrangement, cost: Cost, quotes: List<Quote> }

// Returns none if nothing fits. Of two strategies that cost the same, the simpler is chosen.
pub fn choose(job: Job) -> Plan? {
  claim if result is some(plan) { plan.arrangement.is_valid(job) }
  claim if result is some(plan) { plan.cost.is_true(job, plan.strategy, plan.arrangement) }

  // If a strategy fits without moving the sound, then the sound stays, and the plan writes no more.
  claim every strategy: Strategy {
    if strategy != :move_sound and cheapest(job, strategy) is some(found) {
      result is some(plan)
        and plan.strategy != :move_sound
        and leaves_sound(job, plan.arrangement)
        and plan.cost.written <= found.cost.written
    }
  }

  // A tie goes to the plan that resizes the file least, then moves least, and then is simplest.
  claim every strategy: Strategy {
    if strategy != :move_sound and cheapest(job, strategy) is some(found) and result is some(plan) {
      plan.cost < found.cost or (plan.cost == found.cost and Int(plan.strategy) <= Int(strategy))
    }
  }

  // That cost is the one that the search found for this very arrangement.
  claim if result is some(plan) and plan.strategy != :move_sound {
    cheapest(job, plan.strategy) is some(found)
      and found.arrangement == plan.arrangement
      and found.cost == plan.cost
  }

  // The report compares what the search found for each strategy.
  claim if result is some(plan) {
    every strategy: Strategy {
      strategy == :move_sound
        or plan.quotes.get(Int(strategy)) == Quote { strategy, cost: cheapest(job, strategy)?.cost }
    }
  }

  // A copy has no filler that it could simply leave out, and adds no padding.
  claim if result is some(plan) and plan.strategy == :move_sound {
    is_packed(job, plan.arrangement) and not has_padding(job, plan.arrangement)
  }

  // A second opinion agrees that a copy is needed, and on its room and its size.
  claim if result is some(plan) and plan.strategy == :move_sound {
    is_best_copy(job, plan.arrangement)
  }

  // It also agrees with a refusal.
  claim if result is none {
    fit.least_size(job, :stays) is none and fit.least_size(job, :moves(0)) is none
  }

  in_place = cheapest(job, :in_place)
  shift = cheapest(job, :shift)
  relocate = cheapest(job, :relocate)
  var quotes: List<Quote> = [
    Quote { strategy: :in_place, cost: in_place?.cost },
    Quote { strategy: :shift, cost: shift?.cost },
    Quote { strategy: :relocate, cost: relocate?.cost },
  ]

  if cheaper(cheaper(in_place, shift), relocate) is some(best) {
    if not best.arrangement.is_valid(job) or not leaves_sound(job, best.arrangement) {
      panic("the search broke a rule")
    }

    return Plan { strategy: best.strategy, arrangement: best.arrangement, cost: best.cost, quotes }
  }

  last_resort = cheapest(job, :move_sound, headroom) else cheapest(job, :move_sound) else {
    if (fit.least_size(job, :stays) else fit.least_size(job, :moves(0))) is not none {
      panic("the search missed a plan")
    }

    return none
  }

  arrangement = last_resort.arrangement
  if not (arrangement.is_valid(job)
      and is_packed(job, arrangement)
      and not has_padding(job, arrangement)
      and is_best_copy(job, arrangement)) {
    panic("the search broke a rule")
  }

  cost = last_resort.cost
  quotes.push(Quote { strategy: :move_sound, cost })
  Plan { strategy: :move_sound, arrangement, cost, quotes }
}

fn cheaper(take first: search.Found?, take second: search.Found?) -> search.Found? {
  if first is some(a) and second is some(b) and b.cost < a.cost { return second }
  first else second
}

pub fn leaves_sound(job: Job, arrangement: Arrangement) -> Bool {
  arrangement.spots.all(spot => {
    job.pieces.get(spot.piece) is some(piece)
      and (piece.kind != :sound or piece.home() == spot.offset)
  })
}

fn has_padding(job: Job, arrangement: Arrangement) -> Bool {
  arrangement.spots.any(spot => spot.is_padded(job.pieces[spot.piece]))
}

// Whether the only filler behind the last fixed chunk, if there's any, is the sound's headroom.
fn is_packed(job: Job, arrangement: Arrangement) -> Bool {
  var waste = 0
  for index, spot in arrangement.spots {
    kind = job.pieces[spot.piece].kind
    gap = spot.offset - arrangement.gap_start(index)
    if kind.role == :fixed { waste = 0 } else if kind != :sound or gap != headroom { waste += gap }
  }

  waste == 0 and arrangement.gap_start(arrangement.spots.size) == arrangement.end
}

// Whether the sound has to move, has its room unless that can't fit, and is in no larger a file
// than it then needs.
fn is_best_copy(job: Job, arrangement: Arrangement) -> Bool {
  has_room = any index, spot in arrangement.spots {
    job.pieces[spot.piece].kind == :sound and spot.offset - arrangement.gap_start(index) == headroom
  }

  least = fit.least_size(job, :moves(if has_room { headroom } else { 0 }))
  fit.least_size(job, :stays) is none
    and (has_room or fit.least_size(job, :moves(headroom)) is none)
    and not (least is some(size) and size < arrangement.end)
}
