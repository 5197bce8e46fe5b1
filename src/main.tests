// These tests run the real main on a simulated machine.
import codec
import file_details
import shlex
import system { FakeDisk }
import unix { FakeProcess }
import server/scenarios {
  check_all_or_nothing, check_concurrent, main_host, read_file_bytes, run_command, write_file,
}
import ./drawn { Clutter, Sketch, Wish }
import ./drawn_fields { DrawnFields, Model }
import ./samples {
  broadcast, chunk, cluttered, format, live, sound, tags, three_cues_numbered_0, title_of, wave,
  zeros,
}
import ./undo
import ./scenes/machine {
  Way, all_files, first_operation_after, has_undo_record, put_back, refusal, run_interrupted,
  stored,
}
import ./scenes/reports { in_place_preview, totals_in }

// Runs a test's commands on a machine that has this recording as a.wav.
pub fn with_recording(file: [u8], scene: fn()) {
  scenarios.run(main, autostart: false, files: [("a.wav", file)], scene)
}

test "a file that can't be used is reported" with scenarios {
  with_recording(wave([format(), sound(100)]), () => {
    write_file("notes", "not a recording")
    expect run_command("chunks notes") == refusal(1, "notes: it isn't a WAVE file")
    expect run_command("chunks b.wav") == refusal(3, "./b.wav: no such file or folder")
    expect run_command("chunks").exit_code == 2
  })
}

test "one bad edit stops the whole batch" with scenarios {
  with_recording(broadcast(), () => {
    expect run_command("set a.wav title=A artist") == refusal(2, "'artist': expected NAME=VALUE")
    expect run_command("set a.wav title=A cue.5=3")
      == refusal(1, "a.wav: cue 5 would be past the end of the sound")
    expect run_command("set a.wav --from -", input: [0xff])
      == refusal(2, "the batch of edits isn't UTF-8")
    expect read_file_bytes("a.wav") == broadcast()
    expect run_command("set b.wav title=A").exit_code == 3 and read_file_bytes("b.wav") is none
  })
}

test "an edit that isn't UTF-8 is refused on the command line too" with scenarios {
  with_recording(broadcast(), () => {
    title = system.decode_file_name(['M', 0xf2, 'd'])
    expect run_command("set a.wav title={title}") == refusal(2, "the batch of edits isn't UTF-8")
    expect stored() == broadcast()
  })
}

test "an edit does the same as an argument and as a line of a batch" (parts: List<(Text, u8?)>)
    with scenarios {
  bytes = parts.flat_map(((text, byte)) => concat([text, [byte else ' ']]))

  // An argument can't hold a zero byte, nor a line a line break.
  line = concat(["title=", bytes.filter(byte => byte is not 0 | '\n' | '\r')])
  with_recording(broadcast(), () => {
    by_argument =
      (run_command(shlex.join(["set", "a.wav", system.decode_file_name(line)])), stored())
    write_file("a.wav", broadcast())
    expect by_argument == (run_command("set a.wav --from -", input: line), stored())
  })
}

test "a second batch is refused, and doesn't take the place of the first" with scenarios {
  with_recording(broadcast(), () => {
    write_file("tags", "title=Ferries")
    write_file("cues", "cue.3=1")
    result = run_command("set a.wav --from tags --from cues")
    expect result.exit_code == 2 and result.stderr.contains("--from was given twice")
    expect stored() == broadcast()
  })
}

test "a flag that takes no value may be given twice" with scenarios {
  with_recording(three_cues_numbered_0(), () => {
    expect run_command("set a.wav -n -n cue.0= cue.0=2.5") == in_place_preview(37)
    flag = each("--dry-run", "--labels-first", "--everywhere")
    once = run_command("set a.wav -n {flag} cue.0= cue.0=2.5")
    expect once.exit_code == 0
    expect run_command("set a.wav -n -n {flag} {flag} cue.0= cue.0=2.5") == once
    expect run_command("show a.wav --everywhere --everywhere").exit_code == 0
  })
}

test "whatever fails, the recording is the old one or the new one" with scenarios {
  set_time_limit(120s)
  way = each(Way.all)
  with_recording(broadcast(), () => check_all_or_nothing(way.command, reads: [
    "show a.wav", "chunks a.wav",
  ]))
}

test "two commands at once act as if one ran after the other" with scenarios {
  way = each(Way.all)
  other = each("show a.wav", "set a.wav artist=Ann")
  (first, second) = each((way.command, other), (other, way.command))
  with_recording(broadcast(), () => check_concurrent(first, second))
}

test "a file that can't grow is put back at once" with scenarios {
  with_recording(broadcast(), () => {
    main_host().edit_disk(disk => { disk.max_file_size = broadcast().size + 10 })
    expect run_command(Way.to_the_end.command).exit_code == 3
    expect read_file_bytes("a.wav") == broadcast() and read_file_bytes("a.wav.retag-undo") is none
  })
}

// The command leaves its undo record behind, and then `other` takes the file's name.
fn expect_undo_is_refused(file: [u8], command: Str, other: List<u8>) {
  with_recording(file, () => {
    // Syncs fail once the record is saved, so that it can't be rolled back and removed.
    main_host().edit_disk(disk => { disk.syncs_before_failure = 3 })
    expect run_command(command).exit_code == 3
    main_host().edit_disk(disk => { disk.syncs_before_failure = none })

    write_file("a.wav", other)
    result = run_command("set a.wav title=A")
    expect result.exit_code == 1 and result.stderr.contains("a.wav.retag-undo doesn't match a.wav")
    expect read_file_bytes("a.wav") == other
  })
}

test "an undo record isn't applied to a file that has been replaced" with scenarios {
  other = wave([format(), sound(broadcast().size - 44)])
  expect_undo_is_refused(broadcast(), Way.into_filler.command, other)
}

test "nor to another day's broadcast of the same length" with scenarios {
  monday = wave([format(), chunk("data", "surf".repeat(500).into_bytes())])
  friday = wave([format(), sound(2000), tags([("INAM", "Friday")])])
  expect_undo_is_refused(monday, "set a.wav title=Monday", friday)
}

test "a large last filler doesn't end up in the undo record" with scenarios {
  var file = wave([format(), sound(2), title_of(3), chunk("JUNK", samples.noise(100_001))])
  file[4..8].copy_from(samples.le32(file.size - 9))  // The pad byte isn't counted.
  with_recording(file, () => {
    (_, written, undo) = totals_in(run_command("set a.wav title=Ferries").stdout)
    expect written + undo < 300
  })
}

// Cuts the power at each step of the edit. `seed` decides which unsynced changes are lost.
fn expect_power_cuts_are_safe(before: List<u8>, request: retag.Request, seed: Int) {
  with Fs, Disk, FileInfo, FileControl = FakeDisk.new(), Process = FakeProcess.new() {
    io.save("a.wav", before)
    first_change = Disk.changes_tried
    _ = apply_batch("a.wav", request) catch retag.NoPlanFits(_) { return }
    change_count = Disk.changes_tried - first_change
    after = io.read("a.wav")

    for cut in 0..=change_count {
      io.save("a.wav", before)
      Disk.power_loss_after = cut
      var is_done = true
      _ = apply_batch("a.wav", request) catch io.Error(_) { is_done = false }
      Disk.restart(seed)

      // Looking changes nothing, and sees what the next edit then leaves.
      left = copy Fs.files
      seen = (show_labels("a.wav"), list_chunks("a.wav"))
      expect Fs.files == left
      _ = apply_batch("a.wav", retag.Request { batch: [], labels_first: false })
      expect seen == (show_labels("a.wav"), list_chunks("a.wav"))

      mended = io.read("a.wav")
      expect mended == after or (not is_done and mended == drawn.with_pad_counted(before))
      expect not io.exists("a.wav.retag-undo")
    }
  }
}

test "after a power cut, a drawn recording is the old one or the new one, to the byte" (
  sketch: Sketch,
  wishes: List<Wish>,
  labels_first: Bool,
  seed: u8,
) {
  set_time_limit(120s)
  before = sketch.file()
  var model = drawn.labels_in(drawn.walk(before))
  batch = wishes.filter_map(wish => drawn.ask(edit model, wish)).map(line => edits.parse(line))
  expect_power_cuts_are_safe(before, retag.Request { batch, labels_first }, seed)
}

test "after a power cut, the drops have happened with their batch or not at all" (
  sketch: Sketch,
  clutter: [Clutter; 3],
  picks: [u8; 2],
  wishes: List<Wish>,
  labels_first: Bool,
  seed: u8,
) {
  set_time_limit(120s)
  before = sketch.cluttered_file(clutter)
  var model = drawn.labels_in(drawn.walk(before))
  lines = wishes.filter_map(wish => drawn.ask(edit model, wish))
    + drawn.pick_droppable(before, picks).map(name => "drop={name}")
  batch = lines.map(line => edits.parse(line))
  expect_power_cuts_are_safe(before, retag.Request { batch, labels_first }, seed)
}

test "no undo record is applied to a recording that differs only in its sound" (
  sketch: Sketch,
  wishes: List<Wish>,
) {
  set_time_limit(120s)
  before = sketch.file()
  var model = drawn.labels_in(drawn.walk(before))
  batch = wishes.filter_map(wish => drawn.ask(edit model, wish)).map(line => edits.parse(line))
  request = retag.Request { batch, labels_first: false }
  with Fs, Disk, FileInfo, FileControl = FakeDisk.new(), Process = FakeProcess.new() {
    io.save("a.wav", drawn.with_another_sound(before))
    first_change = Disk.changes_tried
    _ = apply_batch("a.wav", request)
    change_count = Disk.changes_tried - first_change
    other = io.read("a.wav")

    for cut in 0..change_count {
      io.save("a.wav", before)
      Disk.power_loss_after = cut
      _ = apply_batch("a.wav", request) catch io.Error(_) {}
      Disk.restart(0)
      if not io.exists("a.wav.retag-undo") { continue }

      io.save("a.wav", other)
      expect apply_batch("a.wav", request) fails recording.StrayUndoRecord { .. }
      expect io.read("a.wav") == other
      io.remove("a.wav.retag-undo")
    }
  }
}

test "even two bytes that an edit cut off the end come back after a power cut" {
  request = retag.Request { batch: [edits.parse("title=Tid")], labels_first: false }
  expect_power_cuts_are_safe(
    wave([format(), sound(2), tags([("INAM", "Tides")])]),
    request,
    each(0..4),
  )
}

test "zeros behind the sound don't fill the undo record" with scenarios {
  with_recording(wave([format(), title_of(3), sound(2), zeros(80_000)]), () => {
    (_, written, undo) = totals_in(run_command("set a.wav title=xxy").stdout)
    expect written == 1 and undo < 200
  })
}

// At both scales, an offset behind a run is between 2^16 and 2^24, and so is saved in as many
// bytes.
test "longer runs of zeros make no more chunks, and no larger an undo record" (
  drawn_sketch: Sketch,
  wishes: List<Wish>,
  is_in_front: Bool,
) with scenarios {
  var sketch = copy drawn_sketch
  edit extras = if is_in_front { sketch.front } else { sketch.back }
  extras.insert(extras.size / 2 % 8, :zeros(1))
  var model = drawn.labels_in(drawn.walk(sketch.file()))
  batch = wishes.filter_map(wish => drawn.ask(edit model, wish)).join("\n")
  with_recording(sketch.file(zeros_scale: 8192), () => {
    write_file("b.wav", sketch.file(zeros_scale: 16_387))
    expect run_command("chunks a.wav").stdout.count("\n")
      == run_command("chunks b.wav").stdout.count("\n")
    expect totals_in(run_command("set a.wav --from -", input: batch).stdout)
      == totals_in(run_command("set b.wav --from -", input: batch).stdout)
  })
}

test "after a power cut, a title has changed everywhere or nowhere" (
  sketch: Sketch,
  drawn_chunks: DrawnFields,
  size: drawn.Small,
  labels_first: Bool,
  seed: u8,
) {
  set_time_limit(120s)
  batch: List<Edit> = [edits.parse("title={"t".repeat(size)}")]
  request = retag.Request { batch, labels_first, everywhere: true }
  expect_power_cuts_are_safe(Model.new(drawn_chunks).file(sketch), request, seed)
}

const drop_and_grow = "set a.wav 'title=Tides and weather' drop=DISP"

test "whatever fails, a drop happens with its batch or not at all" with scenarios {
  set_time_limit(120s)
  command = each(drop_and_grow, "set a.wav drop=levl")
  with_recording(cluttered(), () => check_all_or_nothing(command, reads: [
    "show a.wav", "chunks a.wav",
  ]))
}

test "a drop and another command at once act as if one ran after the other" with scenarios {
  set_time_limit(120s)
  other = each("chunks a.wav", "set a.wav drop=DISP drop=levl")
  with_recording(cluttered(), () => check_concurrent(drop_and_grow, other))
}

const correct_title = "set a.wav 'title=Morning news'"

const changed_meanwhile = "a.wav: it has changed since it was read"

test "sound that a recorder adds just after a title is corrected stays" with scenarios {
  with_recording(live("Mornign news", 8000), () => {
    operation = first_operation_after(correct_title, () => stored().contains("Morning"))
    result = run_interrupted(correct_title, operation, () => {
      write_file("a.wav", live("Morning news", 9920))
    })

    expect result?.exit_code == 0 and stored() == live("Morning news", 9920)
  })
}

test "a recording that's copied over the file as the undo record appears stays" with scenarios {
  other = wave([format(), sound(80_000)])
  with_recording(live("Mornign news", 8000), () => {
    operation = first_operation_after(correct_title, has_undo_record)
    expect run_interrupted(correct_title, operation, () => write_file("a.wav", other))
      == refusal(3, changed_meanwhile)
    expect stored() == other and not has_undo_record()
  })
}

// What a program that ignores the lock may do to a.wav.
type Intrusion =
  | append
  | copy_longer
  | copy_shorter
  | retitle
  | retitle_and_keep_time
  | replace
  | delete
  | rename
  | rename_and_link
  | link_to_another

fn Intrusion.act(self) {
  match self {
    :append => write_file("a.wav", wave([copy stored()[12..], chunk("isle", "more")]))
    :copy_longer => write_file("a.wav", wave([format(), sound(3000)]))
    :copy_shorter => write_file("a.wav", wave([format(), sound(30)]))
    :retitle => write_file("a.wav", stored().replace("Recorder", "Splicers"))
    :retitle_and_keep_time => {
      time = (io.stat("a.wav") else panic("the recording is gone")).modified
      Intrusion.retitle.act()
      file_details.set_times("a.wav", modified: time, accessed: time)
    }
    :replace => {
      write_file("b.wav", wave([format(), sound(30)]))
      io.rename("b.wav", "a.wav")
    }
    :delete => io.remove("a.wav")
    :rename => io.rename("a.wav", "b.wav")
    :rename_and_link => {
      io.rename("a.wav", "b.wav")
      file_details.make_symlink("b.wav", at: "a.wav")
    }
    :link_to_another => {
      write_file("b.wav", wave([format(), sound(30)]))
      io.remove("a.wav")
      file_details.make_symlink("b.wav", at: "a.wav")
    }
  }
}

// Whenever the other program acts, short of the moment before the first write, the command either
// gives up and leaves no trace, or does just what it would have done if it had started afterwards.
fn expect_intrusion_survives(command: Str, intrusion: Intrusion) {
  (files, file) = (all_files(), stored())

  // A copy's rename takes three operations, since the library first looks at both files itself.
  steps = if command == Way.copying.command { 3 } else { 1 }
  first_write = first_operation_after(command, () => stored() != file) - steps
  intrusion.act()
  left = all_files()
  in_turn = (run_command(command), all_files())

  for operation in 1..first_write {
    put_back(files)
    result = run_interrupted(command, operation, () => intrusion.act()) else panic("it had ended")
    if (result, all_files()) == in_turn { continue }

    // The library may be the first to notice a link, and won't open or replace it.
    is_link = intrusion is :rename_and_link | :link_to_another
    expect result == refusal(3, changed_meanwhile)
      or (is_link and result == refusal(3, "a.wav: access is denied"))
    expect all_files() == left
  }
}

test "what another program does before set's first write is never undone" with scenarios {
  set_time_limit(120s)
  way = each(Way.all)
  with_recording(broadcast(), () => expect_intrusion_survives(way.command, each(Intrusion.all)))
}

// Leaves the command's writes in the file, and its undo record beside it.
fn leave_unfinished(command: Str) {
  // It takes three syncs to open the recording and save the record.
  main_host().edit_disk(disk => { disk.syncs_before_failure = 3 })
  expect run_command(command).exit_code == 3
  main_host().edit_disk(disk => { disk.syncs_before_failure = none })
  record = io.read("a.wav.retag-undo")
  expect run_command(command).exit_code == 0
  write_file("a.wav.retag-undo", record)
}

test "nor is it undone along with an unfinished edit" with scenarios {
  with_recording(broadcast(), () => {
    leave_unfinished(each(Way.into_filler, Way.to_the_end).command)
    expect_intrusion_survives("set a.wav", each(Intrusion.all))
  })
}

type Fate = made | failed | undone_later

test "an edit that keeps the file's size never loses what's appended, however it ends" (
  sketch: Sketch,
  wishes: List<Wish>,
  fate: Fate,
) with scenarios {
  set_time_limit(120s)
  var model = drawn.labels_in(drawn.walk(sketch.file()))
  lines: List<Text> = wishes.filter_map(wish => drawn.ask(edit model, wish))
  command = "set a.wav {lines.join(" ")}"
  with_recording(sketch.file(), () => {
    (files, file) = (all_files(), stored())
    expect run_command(command).exit_code == 0
    if stored().size != file.size or stored() == file { return }
    put_back(files)
    if fate == :undone_later { leave_unfinished(command) }

    start = all_files()
    var operation = 1
    loop {
      put_back(start)
      main_host().edit_disk(disk => {
        disk.syncs_before_failure = if fate == :failed { 3 } else { none }
      })

      result = run_interrupted(command, operation, () => write_file("a.wav", stored() + [7; 20]))
      main_host().edit_disk(disk => { disk.syncs_before_failure = none })
      if result is none { break }
      expect stored()[file.size..] == [7; 20]
      operation += 1
    }
  })
}

test "a new take that's moved over a recording while it's copied stays" with scenarios {
  new_take = wave([format(), sound(30)])
  with_recording(broadcast(), () => {
    operation = first_operation_after(Way.copying.command, () => all_files().size == 2)
    result = run_interrupted(Way.copying.command, operation, () => io.save("a.wav", new_take))
    expect result == refusal(3, changed_meanwhile)
    expect all_files().size == 1 and stored() == new_take
  })
}

test "a recording that's deleted while it's copied doesn't come back" with scenarios {
  with_recording(broadcast(), () => {
    operation = first_operation_after(Way.copying.command, () => all_files().size == 2)
    result = run_interrupted(Way.copying.command, operation, () => io.remove("a.wav"))
    expect result == refusal(3, changed_meanwhile) and all_files().is_empty()
  })
}

test "a recording isn't edited through a link that has stopped leading to it" with scenarios {
  command = each(Way.into_filler, Way.copying).command.replace("a.wav", "links/a.wav")
  with_recording(broadcast(), () => {
    io.make_folders("links")
    file_details.make_symlink("../a.wav", at: "links/a.wav")
    write_file("links/b.wav", broadcast())
    operation = first_operation_after(command, () => all_files().size == 2)
    result = run_interrupted(command, operation, () => io.rename("links/b.wav", "links/a.wav"))
    expect result?.exit_code == 3 and io.read("links/a.wav") == broadcast()
    expect all_files().size == 1 and stored() == broadcast()
  })
}

test "another user's undo record stops every command, and neither file changes" with scenarios {
  with_recording(live("Tides", 80_000), () => {
    // It says that the file had 44 bytes.
    record =
      codec.from_hex("51f57a4084e02fa4a83cd79de0182c60601d000000000001") else panic("not hex")
    write_file("a.wav.retag-undo", record)
    file_details.chown("a.wav.retag-undo", user: 1002, group: none)
    file_details.chmod("a.wav", 0o600)
    files = all_files()
    result = run_command(
      each("set a.wav title=New", "set a.wav", "set a.wav -n", "show a.wav", "chunks a.wav")
    )
    expect all_files() == files
    expect result == refusal(
      1,
      "a.wav.retag-undo doesn't match a.wav's owner and permissions: if the recording is good, delete that undo record",
    )
  })
}

table User | id: Int {
  root     | 0
  owner    | 1000
  runner   | 1001
  stranger | 1002
}

// The stranger is in group 50, and not in 60.
data Rights { owner: User, group: Int, mode: Int }

fn Rights.give_to(self, path: Path) {
  file_details.chown(path, user: @owner.id, group: @group)
  file_details.chmod(path, @mode)
}

fn Rights.let_stranger_write(self) -> Bool {
  @owner == :stranger or @mode & (if @group == 50 { 0o020 } else { 0o002 }) != 0
}

// The stranger may have made either kind of link, to a file that was never meant for this name.
type Placing = directly | by_symlink | by_hard_link

test "nobody who can't write a recording can change it through an undo record" {
  of_recording = Rights {
    owner: :owner,
    group: each(50, 60),
    mode: each(0o600, 0o664, 0o646, 0o666),
  }

  of_record = Rights {
    owner: each(User.all),
    group: each(50, 60),
    mode: each(0o644, 0o664, 0o646, 0o666),
  }

  placing = each(Placing.all)
  (was, now) = (live("Tydes", 20), live("Tides", 20))
  at = was.find('y') else panic("no title")
  patches: List<undo.Patch> = [undo.Patch { offset: at, before: "y", after: "i" }]
  record = undo.Record { old_size: was.size, new_size: was.size, patches, landmarks: [] }.encode()

  with Fs, Disk, FileInfo, FileControl = FakeDisk.new(),
      Process = FakeProcess { own_user: User.runner.id } {
    io.save("a.wav", now)
    of_recording.give_to("a.wav")
    io.save("record", record)
    of_record.give_to("record")
    match placing {
      :directly => io.rename("record", "a.wav.retag-undo")
      :by_symlink => file_details.make_symlink("record", at: "a.wav.retag-undo")
      :by_hard_link => file_details.make_hard_link("record", at: "a.wav.retag-undo")
    }

    var is_refused = false
    request = retag.Request { batch: [], labels_first: false }
    _ = apply_batch("a.wav", request) catch _ { is_refused = true }
    expect io.read("a.wav") == if is_refused { now } else { was }
    expect io.exists("a.wav.retag-undo") == is_refused

    could_forge = placing != :directly or of_record.let_stranger_write()
    if of_record.owner == :stranger or (could_forge and not of_recording.let_stranger_write()) {
      expect is_refused
    }

    // The second is all that there is on a disk with no modes, such as FAT.
    is_usual = of_record.mode == 0o644
      or (of_record.mode == of_recording.mode and of_record.group == of_recording.group)
    if is_usual and placing == :directly and of_record.owner != :stranger { expect not is_refused }
  }
}

test "only its maker can write an undo record, whatever the umask" with scenarios {
  with_recording(broadcast(), () => {
    main_host().edit_disk(disk => {
      disk.default_umask = 0
      disk.syncs_before_failure = 3
    })

    expect run_command(Way.into_filler.command).exit_code == 3
    expect file_details.metadata("a.wav.retag-undo", follow: false)?.mode == 0o644
  })
}

test "a record that's planted while set runs is neither applied nor written into" with scenarios {
  planted = undo.Record { old_size: 44, new_size: 1 << 40, patches: [], landmarks: [] }.encode()
  command = Way.into_filler.command
  with_recording(broadcast(), () => {
    files = all_files()
    for operation in 1..first_operation_after(command, has_undo_record) {
      put_back(files)
      result = run_interrupted(command, operation, () => {
        write_file("a.wav.retag-undo", planted)
        file_details.chown("a.wav.retag-undo", user: User.stranger.id, group: none)
      })

      expect result?.exit_code is some(1 | 3)
      expect all_files() == Map.of_pairs([("a.wav", broadcast()), ("a.wav.retag-undo", planted)])
    }
  })
}

test "no undo record stays behind in a folder that's renamed during an edit" with scenarios {
  command = Way.into_filler.command.replace("a.wav", "today/a.wav")
  with_recording(broadcast(), () => {
    var operation = 1
    loop {
      write_file("today/a.wav", broadcast())
      result = run_interrupted(command, operation, () => io.rename("today", "monday")) else break
      expect io.list_names("monday") == ["a.wav"]
      expect result.exit_code == if io.read("monday/a.wav") == broadcast() { 3 } else { 0 }
      io.remove_tree("monday")
      operation += 1
    }
  })
}
