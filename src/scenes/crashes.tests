// A batch happens completely or not at all, under kills, power cuts and a failing disk.
import io
import system { FakeDisk }
import unix { FakeProcess }
import server/scenarios { check_all_or_nothing, main_host, read_file_bytes, run_command }
import ../drawn { Clutter, Sketch, Wish }
import ../drawn_fields { DrawnFields, Model }
import ../main { look_directly, set_directly, with_recording }
import ../retag
import ../samples { broadcast, cluttered, format, sound, tags, wave }
import ./machine { Way, drop_and_grow }

test "whatever fails, the recording is the old one or the new one" with scenarios {
  set_time_limit(120s)
  way = each(Way.all)
  with_recording(broadcast(), () => check_all_or_nothing(way.command, reads: [
    "show a.wav", "chunks a.wav",
  ]))
}

test "whatever fails, a drop happens with its batch or not at all" with scenarios {
  set_time_limit(120s)
  command = each(drop_and_grow, "set a.wav drop=levl")
  with_recording(cluttered(), () => check_all_or_nothing(command, reads: [
    "show a.wav", "chunks a.wav",
  ]))
}

test "a file that can't grow is put back at once" with scenarios {
  with_recording(broadcast(), () => {
    main_host().edit_disk(disk => { disk.max_file_size = broadcast().size + 10 })
    expect run_command(Way.to_the_end.command).exit_code == 3
    expect read_file_bytes("a.wav") == broadcast() and read_file_bytes("a.wav.retag-undo") is none
  })
}

// Cuts the power at each step of the edit. `seed` decides which unsynced changes are lost.
fn expect_power_cuts_are_safe(
  before: List<u8>,
  batch: [Text],
  seed: Int,
  labels_first: Bool = false,
  everywhere: Bool = false,
) {
  with Fs, Disk, FileInfo, FileControl = FakeDisk.new(), Process = FakeProcess.new() {
    io.save("a.wav", before)
    first_change = Disk.changes_tried
    set_directly(batch, labels_first, everywhere) catch retag.NoPlanFits(_) { return }
    change_count = Disk.changes_tried - first_change
    after = io.read("a.wav")

    for cut in 0..=change_count {
      io.save("a.wav", before)
      Disk.power_loss_after = cut
      var is_done = true
      set_directly(batch, labels_first, everywhere) catch io.Error(_) { is_done = false }
      Disk.restart(seed)

      // Looking changes nothing, and sees what the next edit then leaves.
      left = copy Fs.files
      seen = look_directly()
      expect Fs.files == left
      set_directly([])
      expect seen == look_directly()

      mended = io.read("a.wav")
      expect mended == after or (not is_done and mended == drawn.with_pad_counted(before))
      expect not io.exists("a.wav.retag-undo")
    }
  }
}

test "after a power cut, a drawn recording is the old one or the new one, to the byte" (
  sketch: Sketch,
  wishes: List<Wish>,
  labels_first: Bool,
  seed: u8,
) {
  set_time_limit(120s)
  before = sketch.file()
  expect_power_cuts_are_safe(before, drawn.batch_for(before, wishes), seed, labels_first)
}

test "after a power cut, the drops have happened with their batch or not at all" (
  sketch: Sketch,
  clutter: [Clutter; 3],
  picks: [u8; 2],
  wishes: List<Wish>,
  labels_first: Bool,
  seed: u8,
) {
  set_time_limit(120s)
  before = sketch.cluttered_file(clutter)
  batch =
    drawn.batch_for(before, wishes) + drawn.pick_droppable(before, picks).map(name => "drop={name}")
  expect_power_cuts_are_safe(before, batch, seed, labels_first)
}

test "after a power cut, a title has changed everywhere or nowhere" (
  sketch: Sketch,
  drawn_chunks: DrawnFields,
  size: drawn.Small,
  labels_first: Bool,
  seed: u8,
) {
  set_time_limit(120s)
  before = Model.new(drawn_chunks).file(sketch)
  batch: List<Text> = ["title={"t".repeat(size)}"]
  expect_power_cuts_are_safe(before, batch, seed, labels_first, everywhere: true)
}

test "even two bytes that an edit cut off the end come back after a power cut" {
  before = wave([format(), sound(2), tags([("INAM", "Tides")])])
  expect_power_cuts_are_safe(before, ["title=Tid"], seed: each(0..4))
}
