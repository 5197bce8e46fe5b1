// The plans that `set` compares, and what it reports of them.
import server/scenarios { CommandResult, read_file_bytes, run_command }
import ../drawn
import ../main { with_recording }
import ../samples { broadcast, chunk, filler, format, sound, tags, title_of, wave }
import ./machine { stored }

test "set reports the plans that it compared, and a dry run changes nothing" with scenarios {
  with_recording(broadcast(), () => {
    edit_title = "set a.wav 'title=The tides and the ferry times for Monday morning'"
    comparison = """
      edit in place    doesn't fit
      shift neighbors  doesn't fit
      relocate labels  104 bytes (chosen)

      'LIST/INFO' moves from byte 36 to the end (88 bytes).
      """
    expect run_command("{edit_title} -n").stdout
      == "{comparison}\nWould move 88 bytes and write 104 bytes.\n"
    expect read_file_bytes("a.wav") == broadcast()
    expect run_command(edit_title).stdout
      .starts_with("{comparison}\nMoved 88 bytes and wrote 104 bytes, plus")
    expect run_command("show a.wav").stdout
      .starts_with("title=The tides and the ferry times for Monday morning\n")
    expect run_command(edit_title) == CommandResult { stdout: "Nothing to change.\n" }
    expect read_file_bytes("a.wav.retag-undo") is none
  })
}

test "the report gives each dearer plan's cost, and says which would save nothing" with scenarios {
  // The title takes 24 bytes to grow, and 8 more go to the filler's header.
  (neighbor, comparison) = each(
    (104, "shift neighbors  144 bytes (chosen)\nrelocate labels  saves nothing"),
    (108, "shift neighbors  148 bytes\nrelocate labels  146 bytes (chosen)"),
  )

  bext = chunk("bext", samples.noise(neighbor))
  with_recording(wave([format(), title_of(99), bext, filler(18), sound(2)]), () => {
    expect run_command("set a.wav title={"x".repeat(109)}").stdout
      .starts_with("edit in place    doesn't fit\n{comparison}\n\n")
  })
}

test "a neighbor that's shifted is reported at the far side of the filler" with scenarios {
  title = "Morning news, with the tides and the ferry times"
  list = tags([("ICMT", "Recorded at the harbour office"), ("INAM", title)])
  file = wave([format(rate: 8000), list, chunk("iXML", "<BWFXML/>\n"), filler(48), sound(44)])
  with_recording(file, () => {
    stdout = """
      edit in place    doesn't fit
      shift neighbors  40 bytes (chosen)
      relocate labels  saves nothing

      'iXML' moves from byte 146 to byte 194 (18 bytes).
      Would move 18 bytes and write 40 bytes.

      """
    expect run_command("set a.wav -n 'title={title} for Monday'") == CommandResult { stdout }
  })
}

test "the report says where a new chunk goes" with scenarios {
  with_recording(wave([format(), sound(100)]), () => {
    expect run_command("set a.wav title=A").stdout
      .contains("'LIST/INFO' is added at the end (22 bytes).")
  })
}

test "every kind of filler is spent, and every movable chunk slides to bring it" with scenarios {
  neighbor = chunk(each(drawn.movable_ids), "ab")
  spare = chunk(each(drawn.filler_ids), "cd")
  with_recording(wave([format(), title_of(99), neighbor, spare, sound(2)]), () => {
    expect run_command("set a.wav title={"x".repeat(109)}").exit_code == 0
    expect stored() == wave([format(), title_of(109), neighbor, sound(2)])
  })
}

fn rf64_with_two_sizes(sound_size: Size) -> List<u8> {
  var file = samples.rf64(sound_size, [])
  file[4..8].copy_from(samples.le32(file.size - 8))
  file
}

test "an RF64 file that grows isn't left with its old size in bytes 4 to 7" with scenarios {
  with_recording(rf64_with_two_sizes(100), () => {
    expect run_command("set a.wav title=A").exit_code == 0
    expect stored() == samples.rf64(100, [tags([("INAM", "A")])])
  })
}

test "the cost of growing an RF64 file counts its size in bytes 4 to 7 too" with scenarios {
  with_recording(rf64_with_two_sizes(16), () => {
    stdout = """
      edit in place    doesn't fit
      shift neighbors  doesn't fit
      relocate labels  34 bytes (chosen)

      'LIST/INFO' is added at the end (22 bytes).
      Would move 0 bytes and write 34 bytes.

      """
    expect run_command("set a.wav -n title=A") == CommandResult { stdout }
  })
}
