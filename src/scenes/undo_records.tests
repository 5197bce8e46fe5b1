// How large an undo record is, which recording it's applied to, and whose records are trusted.
import codec
import file_details
import io
import system { FakeDisk }
import unix { FakeProcess }
import server/scenarios { main_host, read_file_bytes, run_command, write_file }
import ../drawn { Sketch, Wish }
import ../main { set_directly, with_recording }
import ../recording
import ../samples { broadcast, chunk, format, live, sound, tags, title_of, wave, zeros }
import ../undo
import ./machine {
  Way, all_files, first_operation_after, has_undo_record, leave_undo_record, put_back, refusal,
  run_interrupted,
}
import ./reports { totals_in }

test "a large last filler doesn't end up in the undo record" with scenarios {
  var file = wave([format(), sound(2), title_of(3), chunk("JUNK", samples.noise(100_001))])
  file[4..8].copy_from(samples.le32(file.size - 9))  // The pad byte isn't counted.
  with_recording(file, () => {
    (_, written, undo) = totals_in(run_command("set a.wav title=Ferries").stdout)
    expect written + undo < 300
  })
}

test "zeros behind the sound don't fill the undo record" with scenarios {
  with_recording(wave([format(), title_of(3), sound(2), zeros(80_000)]), () => {
    (_, written, undo) = totals_in(run_command("set a.wav title=xxy").stdout)
    expect written == 1 and undo < 200
  })
}

// At both scales, an offset behind a run is between 2^16 and 2^24, and so is saved in as many
// bytes.
test "longer runs of zeros make no more chunks, and no larger an undo record" (
  drawn_sketch: Sketch,
  wishes: List<Wish>,
  is_in_front: Bool,
) with scenarios {
  var sketch = copy drawn_sketch
  edit extras = if is_in_front { sketch.front } else { sketch.back }
  extras.insert(extras.size / 2 % 8, :zeros(1))
  batch = drawn.batch_for(sketch.file(), wishes).join("\n")
  with_recording(sketch.file(zeros_scale: 8192), () => {
    write_file("b.wav", sketch.file(zeros_scale: 16_387))
    expect run_command("chunks a.wav").stdout.count("\n")
      == run_command("chunks b.wav").stdout.count("\n")
    expect totals_in(run_command("set a.wav --from -", input: batch).stdout)
      == totals_in(run_command("set b.wav --from -", input: batch).stdout)
  })
}

// The command leaves its undo record behind, and then `other` takes the file's name.
fn expect_undo_is_refused(file: [u8], command: Str, other: List<u8>) {
  with_recording(file, () => {
    leave_undo_record(command)
    write_file("a.wav", other)
    result = run_command("set a.wav title=A")
    expect result.exit_code == 1 and result.stderr.contains("a.wav.retag-undo doesn't match a.wav")
    expect read_file_bytes("a.wav") == other
  })
}

test "an undo record isn't applied to a file that has been replaced" with scenarios {
  other = wave([format(), sound(broadcast().size - 44)])
  expect_undo_is_refused(broadcast(), Way.into_filler.command, other)
}

test "an undo record isn't applied to another day's broadcast of the same length" with scenarios {
  monday = wave([format(), chunk("data", "surf".repeat(500).into_bytes())])
  friday = wave([format(), sound(2000), tags([("INAM", "Friday")])])
  expect_undo_is_refused(monday, "set a.wav title=Monday", friday)
}

test "no undo record is applied to a recording that differs only in its sound" (
  sketch: Sketch,
  wishes: List<Wish>,
) {
  set_time_limit(120s)
  before = sketch.file()
  batch = drawn.batch_for(before, wishes)
  with Fs, Disk, FileInfo, FileControl = FakeDisk.new(), Process = FakeProcess.new() {
    io.save("a.wav", drawn.with_another_sound(before))
    first_change = Disk.changes_tried
    set_directly(batch)
    change_count = Disk.changes_tried - first_change
    other = io.read("a.wav")

    for cut in 0..change_count {
      io.save("a.wav", before)
      Disk.power_loss_after = cut
      set_directly(batch) catch io.Error(_) {}
      Disk.restart(0)
      if not io.exists("a.wav.retag-undo") { continue }

      io.save("a.wav", other)
      expect set_directly(batch) fails recording.StrayUndoRecord { .. }
      expect io.read("a.wav") == other
      io.remove("a.wav.retag-undo")
    }
  }
}

test "a file that only has an undo record's name stops even chunks" with scenarios {
  with_recording(live("Tides", 16), () => {
    write_file("a.wav.retag-undo", "left by mistake\n")
    advice = "if the recording is good, delete that undo record"
    expect run_command("chunks a.wav")
      == refusal(1, "a.wav.retag-undo doesn't match a.wav: {advice}")
  })
}

test "another user's undo record stops every command, and neither file changes" with scenarios {
  with_recording(live("Tides", 80_000), () => {
    // It says that the file had 44 bytes.
    record =
      codec.from_hex("51f57a4084e02fa4a83cd79de0182c60601d000000000001") else panic("not hex")
    write_file("a.wav.retag-undo", record)
    file_details.chown("a.wav.retag-undo", user: 1002, group: none)
    file_details.chmod("a.wav", 0o600)
    files = all_files()
    result = run_command(
      each("set a.wav title=New", "set a.wav", "set a.wav -n", "show a.wav", "chunks a.wav")
    )
    expect all_files() == files
    expect result == refusal(
      1,
      "a.wav.retag-undo doesn't match a.wav's owner and permissions: if the recording is good, delete that undo record",
    )
  })
}

table User | id: Int {
  root     | 0
  owner    | 1000
  runner   | 1001
  stranger | 1002
}

// The stranger is in group 50, and not in 60.
data Rights { owner: User, group: Int, mode: Int }

fn Rights.give_to(self, path: Path) {
  file_details.chown(path, user: @owner.id, group: @group)
  file_details.chmod(path, @mode)
}

fn Rights.let_stranger_write(self) -> Bool {
  @owner == :stranger or @mode & (if @group == 50 { 0o020 } else { 0o002 }) != 0
}

// The stranger may have made either kind of link, to a file that was never meant for this name.
type Placing = directly | by_symlink | by_hard_link

test "nobody who can't write a recording can change it through an undo record" {
  of_recording = Rights {
    owner: :owner,
    group: each(50, 60),
    mode: each(0o600, 0o664, 0o646, 0o666),
  }

  of_record = Rights {
    owner: each(User.all),
    group: each(50, 60),
    mode: each(0o644, 0o664, 0o646, 0o666),
  }

  placing = each(Placing.all)
  (was, now) = (live("Tydes", 20), live("Tides", 20))
  at = was.find('y') else panic("no title")
  patches: List<undo.Patch> = [undo.Patch { offset: at, before: "y", after: "i" }]
  record = undo.Record { old_size: was.size, new_size: was.size, patches, landmarks: [] }.encode()

  with Fs, Disk, FileInfo, FileControl = FakeDisk.new(),
      Process = FakeProcess { own_user: User.runner.id } {
    io.save("a.wav", now)
    of_recording.give_to("a.wav")
    io.save("record", record)
    of_record.give_to("record")
    match placing {
      :directly => io.rename("record", "a.wav.retag-undo")
      :by_symlink => file_details.make_symlink("record", at: "a.wav.retag-undo")
      :by_hard_link => file_details.make_hard_link("record", at: "a.wav.retag-undo")
    }

    var is_refused = false
    set_directly([]) catch _ { is_refused = true }
    expect io.read("a.wav") == if is_refused { now } else { was }
    expect io.exists("a.wav.retag-undo") == is_refused

    could_forge = placing != :directly or of_record.let_stranger_write()
    if of_record.owner == :stranger or (could_forge and not of_recording.let_stranger_write()) {
      expect is_refused
    }

    // The second is all that there is on a disk with no modes, such as FAT.
    is_usual = of_record.mode == 0o644
      or (of_record.mode == of_recording.mode and of_record.group == of_recording.group)
    if is_usual and placing == :directly and of_record.owner != :stranger { expect not is_refused }
  }
}

test "only its maker can write an undo record, whatever the umask" with scenarios {
  with_recording(broadcast(), () => {
    main_host().edit_disk(disk => { disk.default_umask = 0 })
    leave_undo_record(Way.into_filler.command)
    expect file_details.metadata("a.wav.retag-undo", follow: false)?.mode == 0o644
  })
}

test "a record that's planted while set runs is neither applied nor written into" with scenarios {
  planted = undo.Record { old_size: 44, new_size: 1 << 40, patches: [], landmarks: [] }.encode()
  command = Way.into_filler.command
  with_recording(broadcast(), () => {
    files = all_files()
    for operation in 1..first_operation_after(command, has_undo_record) {
      put_back(files)
      result = run_interrupted(command, operation, () => {
        write_file("a.wav.retag-undo", planted)
        file_details.chown("a.wav.retag-undo", user: User.stranger.id, group: none)
      })

      expect result?.exit_code is some(1 | 3)
      expect all_files() == Map.of_pairs([("a.wav", broadcast()), ("a.wav.retag-undo", planted)])
    }
  })
}
