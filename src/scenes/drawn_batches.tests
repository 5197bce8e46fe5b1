// Runs drawn batches on drawn recordings, and checks each result with the tests' own parser.
import server/scenarios { run_command }
import ../drawn { Clutter, Sketch, Wish }
import ../main { with_recording }
import ./machine { refusal, stored }
import ./reports { bytes_sent_to_disk, totals_in }

fn shown() -> Map<Text, Text> { drawn.listed(run_command("show a.wav").stdout) }

fn drop_line(seen: drawn.Seen) -> Text {
  "'{seen.name}' is dropped from byte {seen.offset} ({seen.bytes.size} bytes)."
}

// Runs a batch on a.wav, whose labels are in `model`. Returns false if no plan fits.
fn run_checked_batch(
  edit model: Map<Text, Text>,
  wishes: [Wish],
  labels_first: Bool,
  names_to_drop: [Text] = [],
) -> Bool {
  lines = drawn.ask_all(edit model, wishes)
  drop_lines = names_to_drop.map(name => "drop={name}")
  batch = (lines[..lines.size / 2] + drop_lines + lines[lines.size / 2..]).join("\n")
  option = if labels_first { "--labels-first" } else { "" }
  file = stored()
  before = drawn.walk(file)
  sent = bytes_sent_to_disk()
  result = run_command("set a.wav --from - {option}", input: batch)
  if result.exit_code != 0 {
    expect result == refusal(1, "a.wav: no plan fits its fixed chunks and size limit")
    expect labels_first and drawn.behind_sound(before).any(seen => seen.is_fixed())
    expect stored() == file
    return false
  }

  // A last pad byte may only stay missing if nothing is written.
  expect drawn.recorded_size(stored()) == stored().size.round_up(2)
  expect stored().size % 2 == 0 or stored() == file
  short_size = Int(stored().load_le32(4))
  expect short_size == 0xffff_ffff or 8 + short_size == stored().size.round_up(2)
  kept_header = if file.load_le32(4) == 0xffff_ffff { 12 } else { 4 }
  expect stored().starts_with(file[..kept_header])

  after = drawn.walk(stored())
  is_copy = result.stdout.contains("as a new copy")
  expect drawn.labels_in(after) == model
  expect shown() == drawn.printable(model)
  drawn.expect_unedited_labels_survive(before, after, batch)
  drawn.expect_padding_by_the_rule(before, after, batch, is_copy)
  drawn.expect_customary_order(before, after)
  spared = drawn.with_filler_for(names_to_drop, before)
  drawn.expect_others_survive(spared, after, may_move_sound: labels_first and is_copy)
  expect not after.any(seen => names_to_drop.has(seen.name))
  expect result.stdout.lines().filter(line => line.contains("dropped")).map(line => "{line}")
    == before.filter(seen => names_to_drop.has(seen.name)).map(seen => drop_line(seen))
  if labels_first {
    expect not drawn.behind_sound(after).any(seen => seen.is_label())
  }

  (moved, written, undo) = totals_in(result.stdout)
  expect moved == drawn.bytes_moved(before, after)
  expect written + undo == bytes_sent_to_disk() - sent
  if is_copy {
    drawn.expect_no_waste(after)
    expect written == stored().size
  }

  true
}

test "batch after batch, the labels say what was asked, and all else survives" (
  sketch: Sketch,
  batches: List<(List<Wish>, Bool)>,
) with scenarios {
  with_recording(sketch.file(), () => {
    var model = drawn.labels_in(drawn.walk(stored()))
    for (wishes, labels_first) in batches {
      if not run_checked_batch(edit model, wishes, labels_first) { return }
    }
  })
}

test "batch after batch, dropped chunks are gone, and all else survives" (
  sketch: Sketch,
  clutter: [Clutter; 5],
  batches: [(List<Wish>, Bool, [u8; 2]); 3],
) with scenarios {
  with_recording(sketch.cluttered_file(clutter), () => {
    var model = drawn.labels_in(drawn.walk(stored()))
    for (wishes, labels_first, picks) in batches {
      names = drawn.pick_droppable(stored(), picks)
      if not run_checked_batch(edit model, wishes, labels_first, names) { return }
    }
  })
}
