import ./riff
import ./samples { chunk, filler, format, noise, sound, tags, wave }

// A title that takes 120 bytes with its list, and `extra` more.
fn title(extra: Int) -> List<u8> { tags([("INAM", "x".repeat(99 + extra))]) }

fn neighbor(size: Size) -> List<u8> { chunk("bext", noise(size - 8)) }

fn job_to_grow(chunks: List<List<u8>>, extra: Int) -> Job {
  file = wave([format()] + chunks)
  layout = riff.scan(file.size, (at, size) => copy file[at..at + size])
  revision = jobs.Revision { name: "LIST/INFO", kind: :tags, bytes: title(extra) }
  jobs.new(layout, [revision], (at, size) => copy file[at..at + size])
}

// The strategy, and the bytes written and moved.
fn outcome(job: Job) -> (Strategy, Int, Int)? {
  plan = try choose(job)
  (plan.strategy, plan.cost.written, plan.cost.moved)
}

// Growing the title by 10 where it is writes 24 bytes: 13 from one size to the other, and 11 of
// text.
test "a label grows into the filler behind it" {
  expect outcome(job_to_grow([title(0), filler(18), sound(500)], 10)) == (:in_place, 24 + 8, 0)
  expect outcome(job_to_grow([title(0), filler(10), sound(500)], 10)) == (:in_place, 24, 0)
}

test "filler doesn't fit if what's left of it couldn't hold a header" {
  job = job_to_grow([title(0), filler(each(12, 14, 16)), sound(500)], 10)
  expect outcome(job) == (:relocate, 130 + 8 + 8, 130)
}

test "a small neighbor is shifted, but for a large one the label goes to the end" {
  expect outcome(job_to_grow([title(0), neighbor(112), filler(18), sound(500)], 10))
    == (:shift, 24 + 112 + 8, 112)
  expect outcome(job_to_grow([title(0), neighbor(116), filler(18), sound(500)], 10))
    == (:relocate, 146, 130)
}

test "a label passes a fixed chunk to reach other filler" {
  job = job_to_grow([title(0), chunk("isle", ""), filler(200), sound(500)], 10)
  expect outcome(job) == (:relocate, 146, 130)
  expect choose(job)?.arrangement.end == job.end
}

test "the last chunk grows and shrinks with the file" {
  extra = each(-2, 10)
  job = job_to_grow([sound(500), title(0)], extra)
  expect choose(job) is some(plan)
    and plan.strategy == :in_place
    and plan.arrangement.end == job.end + extra
}

test "even a tiny sound stays while another plan fits" {
  expect outcome(job_to_grow([title(0), sound(2), filler(18)], 10)) == (:relocate, 146, 130)
}

test "in a file that can't grow, the sound moves, unless a fixed chunk is in its way" {
  job = job_to_grow([title(0), sound(500), filler(18)], 10)
  expect outcome(Job { ..job, max_end: job.end }) == (:move_sound, job.end - 8, 508)
  pinned = job_to_grow([title(0), sound(500), chunk("isle", ""), filler(18)], 10)
  expect outcome(Job { ..pinned, max_end: pinned.end }) is none
}

fn room_before_sound(job: Job) -> Int? {
  arrangement = (try choose(job)).arrangement
  index = try arrangement.spots.find_where(spot => job.pieces[spot.piece].kind == :sound)
  arrangement.gap_end(index) - arrangement.gap_start(index)
}

test "a copy has its room if the size limit allows all of it" {
  var job = job_to_grow([sound(500), title(0)], 0)
  job.put_labels_first()
  expect room_before_sound(Job { ..job, max_end: job.end + 4096 }) == 4096
  expect room_before_sound(Job { ..job, max_end: job.end + 4094 }) == 0
}

test "a copy has its room if that leaves no gap, or one for a header, before a fixed chunk" {
  for (spare, room) in [(4094, 0), (4096, 4096), (4098, 0), (4102, 0), (4104, 4096)] {
    var job = job_to_grow([sound(500), title(0), filler(spare), chunk("isle", "")], 0)
    job.put_labels_first()
    expect room_before_sound(job) == room

    // Without the room, the sound fits behind the title, which then needn't move.
    expect outcome(job) == (:move_sound, job.end, if room == 0 { 508 } else { 508 + 120 })
  }
}

test "a shifted neighbor leaves the rest of the filler beside the label" {
  plan = choose(job_to_grow([title(0), neighbor(20), filler(50), sound(500)], 10))
  expect plan is some(found)
    and found.arrangement.spots.map(spot => spot.offset) == [12, 36, 206, 226]
}
