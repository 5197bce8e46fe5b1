// These tests run the real main on a simulated machine.
import codec
import file_details
import shlex
import system { FakeDisk }
import unix { FakeProcess }
import server/scenarios {
  CommandResult, check_all_or_nothing, check_concurrent, main_host, read_file_bytes, run_command,
  write_file,
}
import ./drawn { Clutter, Sketch, Wish }
import ./drawn_fields { DrawnFields, Model, Name, Wording, is_id3 }
import ./samples {
  bext, broadcast, cart, chunk, cluttered, filler, format, frame, id3_tag, live, misspelled_news,
  sound, tags, three_cues_numbered_0, title_of, wave, zeros,
}
import ./undo
import ./scenes/machine {
  Way, all_files, first_operation_after, has_undo_record, put_back, refusal, run_interrupted,
  stored,
}
import ./scenes/reports { bytes_sent_to_disk, copy_report, in_place_preview, totals_in }

// Runs a test's commands on a machine that has this recording as a.wav.
pub fn with_recording(file: [u8], scene: fn()) {
  scenarios.run(main, autostart: false, files: [("a.wav", file)], scene)
}

test "a file that can't be used is reported" with scenarios {
  with_recording(wave([format(), sound(100)]), () => {
    write_file("notes", "not a recording")
    expect run_command("chunks notes") == refusal(1, "notes: it isn't a WAVE file")
    expect run_command("chunks b.wav") == refusal(3, "./b.wav: no such file or folder")
    expect run_command("chunks").exit_code == 2
  })
}

test "one bad edit stops the whole batch" with scenarios {
  with_recording(broadcast(), () => {
    expect run_command("set a.wav title=A artist") == refusal(2, "'artist': expected NAME=VALUE")
    expect run_command("set a.wav title=A cue.5=3")
      == refusal(1, "a.wav: cue 5 would be past the end of the sound")
    expect run_command("set a.wav --from -", input: [0xff])
      == refusal(2, "the batch of edits isn't UTF-8")
    expect read_file_bytes("a.wav") == broadcast()
    expect run_command("set b.wav title=A").exit_code == 3 and read_file_bytes("b.wav") is none
  })
}

test "an edit that isn't UTF-8 is refused on the command line too" with scenarios {
  with_recording(broadcast(), () => {
    title = system.decode_file_name(['M', 0xf2, 'd'])
    expect run_command("set a.wav title={title}") == refusal(2, "the batch of edits isn't UTF-8")
    expect stored() == broadcast()
  })
}

test "an edit does the same as an argument and as a line of a batch" (parts: List<(Text, u8?)>)
    with scenarios {
  bytes = parts.flat_map(((text, byte)) => concat([text, [byte else ' ']]))

  // An argument can't hold a zero byte, nor a line a line break.
  line = concat(["title=", bytes.filter(byte => byte is not 0 | '\n' | '\r')])
  with_recording(broadcast(), () => {
    by_argument =
      (run_command(shlex.join(["set", "a.wav", system.decode_file_name(line)])), stored())
    write_file("a.wav", broadcast())
    expect by_argument == (run_command("set a.wav --from -", input: line), stored())
  })
}

test "a second batch is refused, and doesn't take the place of the first" with scenarios {
  with_recording(broadcast(), () => {
    write_file("tags", "title=Ferries")
    write_file("cues", "cue.3=1")
    result = run_command("set a.wav --from tags --from cues")
    expect result.exit_code == 2 and result.stderr.contains("--from was given twice")
    expect stored() == broadcast()
  })
}

test "a flag that takes no value may be given twice" with scenarios {
  with_recording(three_cues_numbered_0(), () => {
    expect run_command("set a.wav -n -n cue.0= cue.0=2.5") == in_place_preview(37)
    flag = each("--dry-run", "--labels-first", "--everywhere")
    once = run_command("set a.wav -n {flag} cue.0= cue.0=2.5")
    expect once.exit_code == 0
    expect run_command("set a.wav -n -n {flag} {flag} cue.0= cue.0=2.5") == once
    expect run_command("show a.wav --everywhere --everywhere").exit_code == 0
  })
}

test "whatever fails, the recording is the old one or the new one" with scenarios {
  set_time_limit(120s)
  way = each(Way.all)
  with_recording(broadcast(), () => check_all_or_nothing(way.command, reads: [
    "show a.wav", "chunks a.wav",
  ]))
}

test "two commands at once act as if one ran after the other" with scenarios {
  way = each(Way.all)
  other = each("show a.wav", "set a.wav artist=Ann")
  (first, second) = each((way.command, other), (other, way.command))
  with_recording(broadcast(), () => check_concurrent(first, second))
}

test "a file that can't grow is put back at once" with scenarios {
  with_recording(broadcast(), () => {
    main_host().edit_disk(disk => { disk.max_file_size = broadcast().size + 10 })
    expect run_command(Way.to_the_end.command).exit_code == 3
    expect read_file_bytes("a.wav") == broadcast() and read_file_bytes("a.wav.retag-undo") is none
  })
}

// The command leaves its undo record behind, and then `other` takes the file's name.
fn expect_undo_is_refused(file: [u8], command: Str, other: List<u8>) {
  with_recording(file, () => {
    // Syncs fail once the record is saved, so that it can't be rolled back and removed.
    main_host().edit_disk(disk => { disk.syncs_before_failure = 3 })
    expect run_command(command).exit_code == 3
    main_host().edit_disk(disk => { disk.syncs_before_failure = none })

    write_file("a.wav", other)
    result = run_command("set a.wav title=A")
    expect result.exit_code == 1 and result.stderr.contains("a.wav.retag-undo doesn't match a.wav")
    expect read_file_bytes("a.wav") == other
  })
}

test "an undo record isn't applied to a file that has been replaced" with scenarios {
  other = wave([format(), sound(broadcast().size - 44)])
  expect_undo_is_refused(broadcast(), Way.into_filler.command, other)
}

test "nor to another day's broadcast of the same length" with scenarios {
  monday = wave([format(), chunk("data", "surf".repeat(500).into_bytes())])
  friday = wave([format(), sound(2000), tags([("INAM", "Friday")])])
  expect_undo_is_refused(monday, "set a.wav title=Monday", friday)
}

fn shown() -> Map<Text, Text> { drawn.listed(run_command("show a.wav").stdout) }

fn drop_line(seen: drawn.Seen) -> Text {
  "'{seen.name}' is dropped from byte {seen.offset} ({seen.bytes.size} bytes)."
}

// Runs a batch on a.wav, whose labels are in `model`. Returns false if no plan fits.
fn run_checked_batch(
  edit model: Map<Text, Text>,
  wishes: [Wish],
  labels_first: Bool,
  names_to_drop: [Text] = [],
) -> Bool {
  lines = wishes.filter_map(wish => drawn.ask(edit model, wish))
  drop_lines = names_to_drop.map(name => "drop={name}")
  batch = (lines[..lines.size / 2] + drop_lines + lines[lines.size / 2..]).join("\n")
  option = if labels_first { "--labels-first" } else { "" }
  file = stored()
  before = drawn.walk(file)
  sent = bytes_sent_to_disk()
  result = run_command("set a.wav --from - {option}", input: batch)
  if result.exit_code != 0 {
    expect result == refusal(1, "a.wav: no plan fits its fixed chunks and size limit")
    expect labels_first and drawn.behind_sound(before).any(seen => seen.is_fixed())
    expect stored() == file
    return false
  }

  // A last pad byte may only stay missing if nothing is written.
  expect drawn.recorded_size(stored()) == stored().size.round_up(2)
  expect stored().size % 2 == 0 or stored() == file
  short_size = Int(stored().load_le32(4))
  expect short_size == 0xffff_ffff or 8 + short_size == stored().size.round_up(2)
  kept_header = if file.load_le32(4) == 0xffff_ffff { 12 } else { 4 }
  expect stored().starts_with(file[..kept_header])

  after = drawn.walk(stored())
  is_copy = result.stdout.contains("as a new copy")
  expect drawn.labels_in(after) == model
  expect shown() == drawn.printable(model)
  drawn.expect_unedited_labels_survive(before, after, batch)
  drawn.expect_padding_by_the_rule(before, after, batch, is_copy)
  drawn.expect_customary_order(before, after)
  spared = drawn.with_filler_for(names_to_drop, before)
  drawn.expect_others_survive(spared, after, may_move_sound: labels_first and is_copy)
  expect not after.any(seen => names_to_drop.has(seen.name))
  expect result.stdout.lines().filter(line => line.contains("dropped")).map(line => "{line}")
    == before.filter(seen => names_to_drop.has(seen.name)).map(seen => drop_line(seen))
  if labels_first {
    expect not drawn.behind_sound(after).any(seen => seen.is_label())
  }

  (moved, written, undo) = totals_in(result.stdout)
  expect moved == drawn.bytes_moved(before, after)
  expect written + undo == bytes_sent_to_disk() - sent
  if is_copy {
    drawn.expect_no_waste(after)
    expect written == stored().size
  }

  true
}

test "batch after batch, the rules hold" (sketch: Sketch, batches: List<(List<Wish>, Bool)>)
    with scenarios {
  with_recording(sketch.file(), () => {
    var model = drawn.labels_in(drawn.walk(stored()))
    for (wishes, labels_first) in batches {
      if not run_checked_batch(edit model, wishes, labels_first) { return }
    }
  })
}

test "they hold for batches that drop chunks too" (
  sketch: Sketch,
  clutter: [Clutter; 5],
  batches: [(List<Wish>, Bool, [u8; 2]); 3],
) with scenarios {
  with_recording(sketch.cluttered_file(clutter), () => {
    var model = drawn.labels_in(drawn.walk(stored()))
    for (wishes, labels_first, picks) in batches {
      names = drawn.pick_droppable(stored(), picks)
      if not run_checked_batch(edit model, wishes, labels_first, names) { return }
    }
  })
}

test "a large last filler doesn't end up in the undo record" with scenarios {
  var file = wave([format(), sound(2), title_of(3), chunk("JUNK", samples.noise(100_001))])
  file[4..8].copy_from(samples.le32(file.size - 9))  // The pad byte isn't counted.
  with_recording(file, () => {
    (_, written, undo) = totals_in(run_command("set a.wav title=Ferries").stdout)
    expect written + undo < 300
  })
}

// Cuts the power at each step of the edit. `seed` decides which unsynced changes are lost.
fn expect_power_cuts_are_safe(before: List<u8>, request: retag.Request, seed: Int) {
  with Fs, Disk, FileInfo, FileControl = FakeDisk.new(), Process = FakeProcess.new() {
    io.save("a.wav", before)
    first_change = Disk.changes_tried
    _ = apply_batch("a.wav", request) catch retag.NoPlanFits(_) { return }
    change_count = Disk.changes_tried - first_change
    after = io.read("a.wav")

    for cut in 0..=change_count {
      io.save("a.wav", before)
      Disk.power_loss_after = cut
      var is_done = true
      _ = apply_batch("a.wav", request) catch io.Error(_) { is_done = false }
      Disk.restart(seed)

      // Looking changes nothing, and sees what the next edit then leaves.
      left = copy Fs.files
      seen = (show_labels("a.wav"), list_chunks("a.wav"))
      expect Fs.files == left
      _ = apply_batch("a.wav", retag.Request { batch: [], labels_first: false })
      expect seen == (show_labels("a.wav"), list_chunks("a.wav"))

      mended = io.read("a.wav")
      expect mended == after or (not is_done and mended == drawn.with_pad_counted(before))
      expect not io.exists("a.wav.retag-undo")
    }
  }
}

test "after a power cut, a drawn recording is the old one or the new one, to the byte" (
  sketch: Sketch,
  wishes: List<Wish>,
  labels_first: Bool,
  seed: u8,
) {
  set_time_limit(120s)
  before = sketch.file()
  var model = drawn.labels_in(drawn.walk(before))
  batch = wishes.filter_map(wish => drawn.ask(edit model, wish)).map(line => edits.parse(line))
  expect_power_cuts_are_safe(before, retag.Request { batch, labels_first }, seed)
}

test "after a power cut, the drops have happened with their batch or not at all" (
  sketch: Sketch,
  clutter: [Clutter; 3],
  picks: [u8; 2],
  wishes: List<Wish>,
  labels_first: Bool,
  seed: u8,
) {
  set_time_limit(120s)
  before = sketch.cluttered_file(clutter)
  var model = drawn.labels_in(drawn.walk(before))
  lines = wishes.filter_map(wish => drawn.ask(edit model, wish))
    + drawn.pick_droppable(before, picks).map(name => "drop={name}")
  batch = lines.map(line => edits.parse(line))
  expect_power_cuts_are_safe(before, retag.Request { batch, labels_first }, seed)
}

test "no undo record is applied to a recording that differs only in its sound" (
  sketch: Sketch,
  wishes: List<Wish>,
) {
  set_time_limit(120s)
  before = sketch.file()
  var model = drawn.labels_in(drawn.walk(before))
  batch = wishes.filter_map(wish => drawn.ask(edit model, wish)).map(line => edits.parse(line))
  request = retag.Request { batch, labels_first: false }
  with Fs, Disk, FileInfo, FileControl = FakeDisk.new(), Process = FakeProcess.new() {
    io.save("a.wav", drawn.with_another_sound(before))
    first_change = Disk.changes_tried
    _ = apply_batch("a.wav", request)
    change_count = Disk.changes_tried - first_change
    other = io.read("a.wav")

    for cut in 0..change_count {
      io.save("a.wav", before)
      Disk.power_loss_after = cut
      _ = apply_batch("a.wav", request) catch io.Error(_) {}
      Disk.restart(0)
      if not io.exists("a.wav.retag-undo") { continue }

      io.save("a.wav", other)
      expect apply_batch("a.wav", request) fails recording.StrayUndoRecord { .. }
      expect io.read("a.wav") == other
      io.remove("a.wav.retag-undo")
    }
  }
}

test "even two bytes that an edit cut off the end come back after a power cut" {
  request = retag.Request { batch: [edits.parse("title=Tid")], labels_first: false }
  expect_power_cuts_are_safe(
    wave([format(), sound(2), tags([("INAM", "Tides")])]),
    request,
    each(0..4),
  )
}

test "zeros behind the sound don't fill the undo record" with scenarios {
  with_recording(wave([format(), title_of(3), sound(2), zeros(80_000)]), () => {
    (_, written, undo) = totals_in(run_command("set a.wav title=xxy").stdout)
    expect written == 1 and undo < 200
  })
}

// At both scales, an offset behind a run is between 2^16 and 2^24, and so is saved in as many
// bytes.
test "longer runs of zeros make no more chunks, and no larger an undo record" (
  drawn_sketch: Sketch,
  wishes: List<Wish>,
  is_in_front: Bool,
) with scenarios {
  var sketch = copy drawn_sketch
  edit extras = if is_in_front { sketch.front } else { sketch.back }
  extras.insert(extras.size / 2 % 8, :zeros(1))
  var model = drawn.labels_in(drawn.walk(sketch.file()))
  batch = wishes.filter_map(wish => drawn.ask(edit model, wish)).join("\n")
  with_recording(sketch.file(zeros_scale: 8192), () => {
    write_file("b.wav", sketch.file(zeros_scale: 16_387))
    expect run_command("chunks a.wav").stdout.count("\n")
      == run_command("chunks b.wav").stdout.count("\n")
    expect totals_in(run_command("set a.wav --from -", input: batch).stdout)
      == totals_in(run_command("set b.wav --from -", input: batch).stdout)
  })
}

test "show --everywhere prints the fields that aren't empty, before its usual lines"
    with scenarios {
  frames: List<List<u8>> = [
    frame(3, "TALB", "\0Archive"),
    frame(3, "TPE1", "\0"),
    frame(3, "TIT2", "\0Ebb"),
  ]
  id3 = chunk(each("id3 ", "ID3 "), id3_tag(3, frames))
  file =
    wave([format(), id3, tags([("INAM", "Tides")]), cart("", "Ann"), sound(2), bext("High\nLow")])
  with_recording(file, () => {
    expect run_command("show a.wav --everywhere").stdout == """
      bext.description=High\u{fffd}Low
      cart.artist=Ann
      id3.title=Ebb
      id3.album=Archive
      title=Tides

      """
    expect run_command("show a.wav").stdout == "title=Tides\n"
  })
}

test "a chunk that's repeated or flawed stops only a command that reads it" with scenarios {
  (label, chunks, message): (Text, List<u8>, Text) = each(
    ("bext.description", bext("a") + bext("a"), "it has more than one 'bext' chunk"),
    ("cart.title", chunk("cart", zeros(131)), "its 'cart' chunk is too short for its fields"),
    (
      "id3.album",
      chunk("id3 ", id3_tag(3, [])) + chunk("ID3 ", id3_tag(3, [])),
      "it has more than one 'id3 ' chunk",
    ),
    (
      "id3.title",
      chunk("ID3 ", id3_tag(2, [])),
      "its 'ID3 ' chunk has a tag whose version isn't 2.3 or 2.4",
    ),
  )

  with_recording(wave([format(), chunks, sound(2)]), () => {
    expect run_command("show a.wav --everywhere") == refusal(1, "a.wav: {message}")
    expect run_command("set a.wav artist=Ann {label}={each("", "a")}")
      == refusal(1, "a.wav: {message}")
    other = if label == "cart.title" { "id3.title" } else { "cart.title" }
    expect run_command("set a.wav title=Tides {other}=").exit_code == 0
    expect run_command("show a.wav") == CommandResult { stdout: "title=Tides\n" }
  })
}

fn id3_of(title: Text, spare: Size = 0) -> List<u8> {
  chunk(
    "id3 ",
    id3_tag(3, [frame(3, "TIT2", concat([[0], title])), frame(3, "TYER", "\02019")], spare),
  )
}

test "fields are edited where they are, at the cost of their changes" with scenarios {
  with_recording(
    wave([format(), bext("Tydes"), cart("Tydes", "Ann"), id3_of("Tydes"), sound(2)]),
    () => {
      result = run_command("set a.wav bext.description=Tides cart.artist= id3.title=Tides")
      expect totals_in(result.stdout) is (0, 5, _)
      expect stored()
        == wave([format(), bext("Tides"), cart("Tydes", ""), id3_of("Tides"), sound(2)])
    },
  )
}

test "an ID3 chunk grows into filler, but is never padded" with scenarios {
  with_recording(wave([format(), id3_of("Ebb"), filler(10), sound(2)]), () => {
    expect run_command("set a.wav -n 'id3.title=Ebb tide'").stdout
      .contains("'id3 ' moves from byte 36 to the end")
    expect run_command("set a.wav 'id3.title=Ebb and flood'").exit_code == 0
    expect stored() == wave([format(), id3_of("Ebb and flood"), sound(2)])
  })
}

test "fields follow the old rules for texts" with scenarios {
  file =
    wave([format(), bext("High\nLow"), cart(['R', 0xe9, 0, 'x'], ""), id3_of("Ebb\t\0"), sound(2)])
  with_recording(file, () => {
    listing = run_command("show a.wav --everywhere").stdout
    expect run_command("set a.wav --from -", input: listing)
      == CommandResult { stdout: "Nothing to change.\n" }

    label = each("bext.description", "cart.title", "id3.title")
    result = run_command("set a.wav title=A {label}=Hi\u{fffd}")
    expect result.exit_code == 1 and result.stderr.contains("{label} holds U+FFFD")
    expect stored() == file
  })
}

test "a text that's too long, or has no chunk to go in, stops the whole batch" with scenarios {
  file = wave([format(), cart("Tides", "Ann"), sound(2)])
  with_recording(file, () => {
    expect run_command("set a.wav title=A cart.title=A cart.artist={"x".repeat(65)}")
      == refusal(1, "a.wav: the text for cart.artist takes 65 bytes, and its field holds 64")
    expect run_command("set a.wav title=A cart.title=A id3.title=A")
      == refusal(1, "a.wav: it has no id3 chunk to hold id3.title")
    expect stored() == file
  })
}

test "--everywhere reads only the chunks that hold namesakes of the tags that it names"
    with scenarios {
  (flawed, spared, stopped): (Text, Text, Text) =
    each(("bext", "artist", "title"), ("cart", "album", "artist"), ("id3 ", "comment", "album"))

  with_recording(wave([format(), chunk(flawed, "ab"), sound(2)]), () => {
    expect run_command("set a.wav --everywhere {spared}=A").exit_code == 0
    result = run_command("set a.wav --everywhere {stopped}={each("", "A")}")
    expect result.exit_code == 1 and result.stderr.contains("'{flawed}' chunk is too short")
  })
}

test "a title is corrected in all four places, or in none" with scenarios {
  with_recording(misspelled_news(), () => {
    expect run_command("show a.wav --everywhere").stdout == """
      bext.description=Mornign news
      cart.title=Mornign news
      cart.artist=Isle FM
      id3.title=Mornign news
      id3.artist=Island FM
      title=Mornign news
      artist=Isle FM

      """
    expect run_command("set a.wav -n --everywhere 'title=Morning news'") == in_place_preview(8)

    long = "Morning news, with the tides and the ferry times for Sìde island"
    expect run_command("set a.wav --everywhere artist=Nobody 'title={long}'")
      == refusal(1, "a.wav: the text for cart.title takes 65 bytes, and its field holds 64")
    expect stored() == misspelled_news()

    expect run_command("set a.wav --everywhere 'title=Morning news'").exit_code == 0
    expect stored() == misspelled_news().replace("Mornign", "Morning")
  })
}

test "a copy has the edited fields, and leaves an ID3 chunk behind the sound" with scenarios {
  with_recording(misspelled_news(), () => {
    moves = """
      'data' moves from byte 2752 to byte 6874 (4,360 bytes).
      'id3 ' moves from byte 7112 to the end (128 bytes).
      """
    batch = "'title=Morning news – Sìde' album=Archive cart.artist="
    expect run_command("set a.wav --everywhere --labels-first {batch}")
      == copy_report("11,362", moves, "4,488")
    expect run_command("show a.wav --everywhere").stdout == """
      bext.description=Morning news – Sìde
      cart.title=Morning news – Sìde
      id3.title=Morning news – Sìde
      id3.artist=Island FM
      id3.album=Archive
      title=Morning news – Sìde
      artist=Isle FM
      album=Archive

      """
  })
}

test "an ID3 chunk that grows goes to the end, and a description with other notes stays"
    with scenarios {
  id3 = chunk("id3 ", id3_tag(4, [frame(4, "TIT2", "\u{3}Tides"), frame(4, "TDRC", "\u{3}2019")]))
  file =
    wave([format(), tags([("INAM", "Tides and weather")]), bext("Desk 2, take 1"), id3, sound(34)])
  with_recording(file, () => {
    expect run_command("set a.wav -n --everywhere 'title=Tides and weather'").stdout == """
      edit in place    doesn't fit
      shift neighbors  doesn't fit
      relocate labels  78 bytes (chosen)

      'id3 ' moves from byte 684 to the end (62 bytes).
      Would move 62 bytes and write 78 bytes.

      """
  })
}

test "an ID3 2.2 tag stops --everywhere, but not an edit of the description" with scenarios {
  id3 = chunk("id3 ", id3_tag(2, [concat(["TT2", [0, 0, 6, 0], "Tides"])]))
  with_recording(wave([format(), bext("Tides"), tags([("INAM", "Tides")]), sound(66), id3]), () => {
    expect run_command("set a.wav --everywhere title=Tydes")
      == refusal(1, "a.wav: its 'id3 ' chunk has a tag whose version isn't 2.3 or 2.4")
    expect run_command("set a.wav -n 'bext.description=Tides at noon' cart.title=")
      == in_place_preview(8)
  })
}

fn edit_line(name: Name, wording: Wording) -> Text { "{name.label}={wording.text()}" }

test "batch after batch, the fields say what was asked, and all around them survives" (
  sketch: Sketch,
  drawn_chunks: DrawnFields,
  batches: [([(Name, Wording); 3], Bool, Bool); 12],
) with scenarios {
  set_time_limit(120s)
  var model = Model.new(drawn_chunks)
  with_recording(model.file(sketch), () => {
    for index, (drawn_wishes, everywhere, labels_first) in batches {
      wishes = drawn_wishes[..1 + index % 3]
      var next = copy model, is_allowed = true
      var followers = Map<Name, Name>()  // from each namesake to the tag that it has to match
      for (name, wording) in wishes {
        namesakes: List<Name> = if everywhere and name.is_tag() { next.namesakes(name) } else { [] }
        followers.retain((namesake, tag) => namesake != name and tag != name)
        for namesake in namesakes { followers[namesake] = name }
        for target in namesakes + [name] {
          if not next.set(target, wording) { is_allowed = false }
        }
      }

      file = stored()
      before = drawn.walk(file)
      sent = bytes_sent_to_disk()
      options = "{if everywhere { "--everywhere" } else { "" }} {if labels_first { "--labels-first" } else { "" }}"
      batch = wishes.map(((name, wording)) => edit_line(name, wording)).join("\n")
      result = run_command("set a.wav --from - {options}", input: batch)
      if not is_allowed or result.exit_code != 0 {
        expect result.exit_code == 1 and stored() == file
        expect result.stderr.contains("no plan fits") == is_allowed
        expect not is_allowed
          or (labels_first and drawn.behind_sound(before).any(seen => seen.is_fixed()))
        continue
      }

      model = next
      model.end_batch()
      listing = drawn.listed(run_command("show a.wav --everywhere").stdout)
      for name in Name.all {
        expect (listing.get(name.label) else "") == model.shown(name)
      }

      for namesake, tag in followers {
        expect listing.get(namesake.label) == listing.get(tag.label)
      }

      after = drawn.walk(stored())
      model.expect_chunks(
        before,
        after,
        may_move_sound: labels_first and result.stdout.contains("as a new copy"),
      )
      if before.first_where(is_id3) is some(id3) {
        expect drawn.comes_before(before, id3.name, "fmt ")
          or drawn.comes_before(after, "fmt ", id3.name)
        if labels_first and drawn.comes_before(before, id3.name, "data") {
          expect drawn.comes_before(after, id3.name, "data")
        }
      }

      (moved, written, undo) = totals_in(result.stdout)
      expect moved == drawn.bytes_moved(before, after)
      expect written + undo == bytes_sent_to_disk() - sent
    }
  })
}

test "after a power cut, a title has changed everywhere or nowhere" (
  sketch: Sketch,
  drawn_chunks: DrawnFields,
  size: drawn.Small,
  labels_first: Bool,
  seed: u8,
) {
  set_time_limit(120s)
  batch: List<Edit> = [edits.parse("title={"t".repeat(size)}")]
  request = retag.Request { batch, labels_first, everywhere: true }
  expect_power_cuts_are_safe(Model.new(drawn_chunks).file(sketch), request, seed)
}

const drop_and_grow = "set a.wav 'title=Tides and weather' drop=DISP"

test "whatever fails, a drop happens with its batch or not at all" with scenarios {
  set_time_limit(120s)
  command = each(drop_and_grow, "set a.wav drop=levl")
  with_recording(cluttered(), () => check_all_or_nothing(command, reads: [
    "show a.wav", "chunks a.wav",
  ]))
}

test "a drop and another command at once act as if one ran after the other" with scenarios {
  set_time_limit(120s)
  other = each("chunks a.wav", "set a.wav drop=DISP drop=levl")
  with_recording(cluttered(), () => check_concurrent(drop_and_grow, other))
}

test "a description that was emptied with its title doesn't follow the next one" with scenarios {
  with_recording(wave([format(), bext("Tydes"), tags([("INAM", "Tydes")]), sound(2)]), () => {
    expect run_command("set a.wav --everywhere title= title=Tides").exit_code == 0
    expect stored() == wave([format(), bext(""), tags([("INAM", "Tides")]), sound(2)])
  })
}

const correct_title = "set a.wav 'title=Morning news'"

const changed_meanwhile = "a.wav: it has changed since it was read"

test "sound that a recorder adds just after a title is corrected stays" with scenarios {
  with_recording(live("Mornign news", 8000), () => {
    operation = first_operation_after(correct_title, () => stored().contains("Morning"))
    result = run_interrupted(correct_title, operation, () => {
      write_file("a.wav", live("Morning news", 9920))
    })

    expect result?.exit_code == 0 and stored() == live("Morning news", 9920)
  })
}

test "a recording that's copied over the file as the undo record appears stays" with scenarios {
  other = wave([format(), sound(80_000)])
  with_recording(live("Mornign news", 8000), () => {
    operation = first_operation_after(correct_title, has_undo_record)
    expect run_interrupted(correct_title, operation, () => write_file("a.wav", other))
      == refusal(3, changed_meanwhile)
    expect stored() == other and not has_undo_record()
  })
}

// What a program that ignores the lock may do to a.wav.
type Intrusion =
  | append
  | copy_longer
  | copy_shorter
  | retitle
  | retitle_and_keep_time
  | replace
  | delete
  | rename
  | rename_and_link
  | link_to_another

fn Intrusion.act(self) {
  match self {
    :append => write_file("a.wav", wave([copy stored()[12..], chunk("isle", "more")]))
    :copy_longer => write_file("a.wav", wave([format(), sound(3000)]))
    :copy_shorter => write_file("a.wav", wave([format(), sound(30)]))
    :retitle => write_file("a.wav", stored().replace("Recorder", "Splicers"))
    :retitle_and_keep_time => {
      time = (io.stat("a.wav") else panic("the recording is gone")).modified
      Intrusion.retitle.act()
      file_details.set_times("a.wav", modified: time, accessed: time)
    }
    :replace => {
      write_file("b.wav", wave([format(), sound(30)]))
      io.rename("b.wav", "a.wav")
    }
    :delete => io.remove("a.wav")
    :rename => io.rename("a.wav", "b.wav")
    :rename_and_link => {
      io.rename("a.wav", "b.wav")
      file_details.make_symlink("b.wav", at: "a.wav")
    }
    :link_to_another => {
      write_file("b.wav", wave([format(), sound(30)]))
      io.remove("a.wav")
      file_details.make_symlink("b.wav", at: "a.wav")
    }
  }
}

// Whenever the other program acts, short of the moment before the first write, the command either
// gives up and leaves no trace, or does just what it would have done if it had started afterwards.
fn expect_intrusion_survives(command: Str, intrusion: Intrusion) {
  (files, file) = (all_files(), stored())

  // A copy's rename takes three operations, since the library first looks at both files itself.
  steps = if command == Way.copying.command { 3 } else { 1 }
  first_write = first_operation_after(command, () => stored() != file) - steps
  intrusion.act()
  left = all_files()
  in_turn = (run_command(command), all_files())

  for operation in 1..first_write {
    put_back(files)
    result = run_interrupted(command, operation, () => intrusion.act()) else panic("it had ended")
    if (result, all_files()) == in_turn { continue }

    // The library may be the first to notice a link, and won't open or replace it.
    is_link = intrusion is :rename_and_link | :link_to_another
    expect result == refusal(3, changed_meanwhile)
      or (is_link and result == refusal(3, "a.wav: access is denied"))
    expect all_files() == left
  }
}

test "what another program does before set's first write is never undone" with scenarios {
  set_time_limit(120s)
  way = each(Way.all)
  with_recording(broadcast(), () => expect_intrusion_survives(way.command, each(Intrusion.all)))
}

// Leaves the command's writes in the file, and its undo record beside it.
fn leave_unfinished(command: Str) {
  // It takes three syncs to open the recording and save the record.
  main_host().edit_disk(disk => { disk.syncs_before_failure = 3 })
  expect run_command(command).exit_code == 3
  main_host().edit_disk(disk => { disk.syncs_before_failure = none })
  record = io.read("a.wav.retag-undo")
  expect run_command(command).exit_code == 0
  write_file("a.wav.retag-undo", record)
}

test "nor is it undone along with an unfinished edit" with scenarios {
  with_recording(broadcast(), () => {
    leave_unfinished(each(Way.into_filler, Way.to_the_end).command)
    expect_intrusion_survives("set a.wav", each(Intrusion.all))
  })
}

type Fate = made | failed | undone_later

test "an edit that keeps the file's size never loses what's appended, however it ends" (
  sketch: Sketch,
  wishes: List<Wish>,
  fate: Fate,
) with scenarios {
  set_time_limit(120s)
  var model = drawn.labels_in(drawn.walk(sketch.file()))
  lines: List<Text> = wishes.filter_map(wish => drawn.ask(edit model, wish))
  command = "set a.wav {lines.join(" ")}"
  with_recording(sketch.file(), () => {
    (files, file) = (all_files(), stored())
    expect run_command(command).exit_code == 0
    if stored().size != file.size or stored() == file { return }
    put_back(files)
    if fate == :undone_later { leave_unfinished(command) }

    start = all_files()
    var operation = 1
    loop {
      put_back(start)
      main_host().edit_disk(disk => {
        disk.syncs_before_failure = if fate == :failed { 3 } else { none }
      })

      result = run_interrupted(command, operation, () => write_file("a.wav", stored() + [7; 20]))
      main_host().edit_disk(disk => { disk.syncs_before_failure = none })
      if result is none { break }
      expect stored()[file.size..] == [7; 20]
      operation += 1
    }
  })
}

test "a new take that's moved over a recording while it's copied stays" with scenarios {
  new_take = wave([format(), sound(30)])
  with_recording(broadcast(), () => {
    operation = first_operation_after(Way.copying.command, () => all_files().size == 2)
    result = run_interrupted(Way.copying.command, operation, () => io.save("a.wav", new_take))
    expect result == refusal(3, changed_meanwhile)
    expect all_files().size == 1 and stored() == new_take
  })
}

test "a recording that's deleted while it's copied doesn't come back" with scenarios {
  with_recording(broadcast(), () => {
    operation = first_operation_after(Way.copying.command, () => all_files().size == 2)
    result = run_interrupted(Way.copying.command, operation, () => io.remove("a.wav"))
    expect result == refusal(3, changed_meanwhile) and all_files().is_empty()
  })
}

test "a recording isn't edited through a link that has stopped leading to it" with scenarios {
  command = each(Way.into_filler, Way.copying).command.replace("a.wav", "links/a.wav")
  with_recording(broadcast(), () => {
    io.make_folders("links")
    file_details.make_symlink("../a.wav", at: "links/a.wav")
    write_file("links/b.wav", broadcast())
    operation = first_operation_after(command, () => all_files().size == 2)
    result = run_interrupted(command, operation, () => io.rename("links/b.wav", "links/a.wav"))
    expect result?.exit_code == 3 and io.read("links/a.wav") == broadcast()
    expect all_files().size == 1 and stored() == broadcast()
  })
}

test "another user's undo record stops every command, and neither file changes" with scenarios {
  with_recording(live("Tides", 80_000), () => {
    // It says that the file had 44 bytes.
    record =
      codec.from_hex("51f57a4084e02fa4a83cd79de0182c60601d000000000001") else panic("not hex")
    write_file("a.wav.retag-undo", record)
    file_details.chown("a.wav.retag-undo", user: 1002, group: none)
    file_details.chmod("a.wav", 0o600)
    files = all_files()
    result = run_command(
      each("set a.wav title=New", "set a.wav", "set a.wav -n", "show a.wav", "chunks a.wav")
    )
    expect all_files() == files
    expect result == refusal(
      1,
      "a.wav.retag-undo doesn't match a.wav's owner and permissions: if the recording is good, delete that undo record",
    )
  })
}

table User | id: Int {
  root     | 0
  owner    | 1000
  runner   | 1001
  stranger | 1002
}

// The stranger is in group 50, and not in 60.
data Rights { owner: User, group: Int, mode: Int }

fn Rights.give_to(self, path: Path) {
  file_details.chown(path, user: @owner.id, group: @group)
  file_details.chmod(path, @mode)
}

fn Rights.let_stranger_write(self) -> Bool {
  @owner == :stranger or @mode & (if @group == 50 { 0o020 } else { 0o002 }) != 0
}

// The stranger may have made either kind of link, to a file that was never meant for this name.
type Placing = directly | by_symlink | by_hard_link

test "nobody who can't write a recording can change it through an undo record" {
  of_recording = Rights {
    owner: :owner,
    group: each(50, 60),
    mode: each(0o600, 0o664, 0o646, 0o666),
  }

  of_record = Rights {
    owner: each(User.all),
    group: each(50, 60),
    mode: each(0o644, 0o664, 0o646, 0o666),
  }

  placing = each(Placing.all)
  (was, now) = (live("Tydes", 20), live("Tides", 20))
  at = was.find('y') else panic("no title")
  patches: List<undo.Patch> = [undo.Patch { offset: at, before: "y", after: "i" }]
  record = undo.Record { old_size: was.size, new_size: was.size, patches, landmarks: [] }.encode()

  with Fs, Disk, FileInfo, FileControl = FakeDisk.new(),
      Process = FakeProcess { own_user: User.runner.id } {
    io.save("a.wav", now)
    of_recording.give_to("a.wav")
    io.save("record", record)
    of_record.give_to("record")
    match placing {
      :directly => io.rename("record", "a.wav.retag-undo")
      :by_symlink => file_details.make_symlink("record", at: "a.wav.retag-undo")
      :by_hard_link => file_details.make_hard_link("record", at: "a.wav.retag-undo")
    }

    var is_refused = false
    request = retag.Request { batch: [], labels_first: false }
    _ = apply_batch("a.wav", request) catch _ { is_refused = true }
    expect io.read("a.wav") == if is_refused { now } else { was }
    expect io.exists("a.wav.retag-undo") == is_refused

    could_forge = placing != :directly or of_record.let_stranger_write()
    if of_record.owner == :stranger or (could_forge and not of_recording.let_stranger_write()) {
      expect is_refused
    }

    // The second is all that there is on a disk with no modes, such as FAT.
    is_usual = of_record.mode == 0o644
      or (of_record.mode == of_recording.mode and of_record.group == of_recording.group)
    if is_usual and placing == :directly and of_record.owner != :stranger { expect not is_refused }
  }
}

test "only its maker can write an undo record, whatever the umask" with scenarios {
  with_recording(broadcast(), () => {
    main_host().edit_disk(disk => {
      disk.default_umask = 0
      disk.syncs_before_failure = 3
    })

    expect run_command(Way.into_filler.command).exit_code == 3
    expect file_details.metadata("a.wav.retag-undo", follow: false)?.mode == 0o644
  })
}

test "a record that's planted while set runs is neither applied nor written into" with scenarios {
  planted = undo.Record { old_size: 44, new_size: 1 << 40, patches: [], landmarks: [] }.encode()
  command = Way.into_filler.command
  with_recording(broadcast(), () => {
    files = all_files()
    for operation in 1..first_operation_after(command, has_undo_record) {
      put_back(files)
      result = run_interrupted(command, operation, () => {
        write_file("a.wav.retag-undo", planted)
        file_details.chown("a.wav.retag-undo", user: User.stranger.id, group: none)
      })

      expect result?.exit_code is some(1 | 3)
      expect all_files() == Map.of_pairs([("a.wav", broadcast()), ("a.wav.retag-undo", planted)])
    }
  })
}

test "no undo record stays behind in a folder that's renamed during an edit" with scenarios {
  command = Way.into_filler.command.replace("a.wav", "today/a.wav")
  with_recording(broadcast(), () => {
    var operation = 1
    loop {
      write_file("today/a.wav", broadcast())
      result = run_interrupted(command, operation, () => io.rename("today", "monday")) else break
      expect io.list_names("monday") == ["a.wav"]
      expect result.exit_code == if io.read("monday/a.wav") == broadcast() { 3 } else { 0 }
      io.remove_tree("monday")
      operation += 1
    }
  })
}
