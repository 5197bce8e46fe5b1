// The last resort, which moves the sound into a new copy of the file.
import server/scenarios { CommandResult, read_file_bytes, run_command }
import ../main { with_recording }
import ../samples { broadcast, chunk, cue_points, cue_texts, filler, format, sound, tags, wave }
import ./machine { refusal, stored }
import ./reports { copy_report }

test "with --labels-first, the sound moves if the labels don't fit before it" with scenarios {
  with_recording(broadcast(), () => {
    listing = run_command("show a.wav").stdout
    summary = run_command("set a.wav --labels-first").stdout
    expect summary.count("doesn't fit") == 3 and summary.contains("'data' moves from byte 178")
    expect read_file_bytes("a.wav") is some(file) and file.ends_with(sound(2000))
    expect run_command("show a.wav").stdout == listing

    // The copy has room for more.
    later = run_command("set a.wav comment={"x".repeat(3000)} --labels-first")
    expect later.exit_code == 0 and not later.stdout.contains("move the sound")
  })
}

test "a copy has the labels, the room and the sound, and nothing more" with scenarios {
  with_recording(wave([format(), sound(8192), tags([("INAM", "Tides")])]), () => {
    moves = """
      'LIST/INFO' moves from byte 8236 to byte 36 (26 bytes).
      'data' moves from byte 36 to byte 4158 (8,200 bytes).
      """
    expect run_command("set a.wav --labels-first") == copy_report("12,358", moves, "8,226")
    expect run_command("chunks a.wav").stdout == """
      offset  size  chunk      role
          12    24  fmt        fixed
          36    26  LIST/INFO  label
          62  4096  JUNK       filler
        4158  8200  data       sound

      """
  })
}

test "a copy leaves out the old filler, and a label that can stay does" with scenarios {
  file = wave([
    format(),
    tags([("INAM", "Tides")]),
    filler(20),
    sound(8192),
    chunk("iXML", "<BWFXML/>\n"),
    cue_points([(1, 0)]),
    cue_texts([("labl", 1, "News")]),
    filler(620),
  ])

  with_recording(file, () => {
    moves = """
      'cue ' moves from byte 8300 to byte 62 (60 bytes).
      'LIST/adtl' moves from byte 8336 to byte 122 (30 bytes).
      'data' moves from byte 82 to byte 4248 (8,200 bytes).
      'iXML' moves from byte 8282 to the end (18 bytes).
      """
    expect run_command("set a.wav cue.2=1 --labels-first") == copy_report("12,466", moves, "8,308")
    expect run_command("chunks a.wav").stdout == """
      offset  size  chunk      role
          12    24  fmt        fixed
          36    26  LIST/INFO  label
          62    60  cue        label
         122    30  LIST/adtl  label
         152  4096  JUNK       filler
        4248  8200  data       sound
       12448    18  iXML       movable

      """
    expect run_command("show a.wav").stdout
      == "title=Tides\ncue.1=0:00:00.000\ncue.1.label=News\ncue.2=0:00:01.000\n"
  })
}

test "a copy has the cues that a Windows editor's batch removes and adds" with scenarios {
  texts = cue_texts([("labl", 1, "News"), ("note", 1, "Take 2"), ("labl", 2, "Tides")])
  file = wave([format(rate: 8000), sound(4216), cue_points([(1, 0), (2, 4096)]), texts])
  with_recording(file, () => {
    batch = "\u{feff}# Monday\r\n\r\ncue.1=\r\ncue.7=0.00037\r\ncue.7.label=Pips\r\n"
    moves = """
      'cue ' moves from byte 4260 to byte 36 (60 bytes).
      'LIST/adtl' moves from byte 4320 to byte 96 (48 bytes).
      'data' moves from byte 36 to byte 4240 (4,224 bytes).
      """
    expect run_command("set a.wav --labels-first --from -", input: batch)
      == copy_report("8,464", moves, "4,332")
    stdout = "cue.7=0:00:00.0004\ncue.7.label=Pips\ncue.2=0:00:00.512\ncue.2.label=Tides\n"
    expect run_command("show a.wav") == CommandResult { stdout }
  })
}

test "a copy goes without the room if a fixed chunk rules it out" with scenarios {
  rock = chunk("isle", "rock")
  with_recording(wave([format(), sound(8192), tags([("INAM", "Tides")]), rock, filler(40)]), () => {
    moves = """
      'LIST/INFO' moves from byte 8236 to byte 36 (26 bytes).
      'data' moves from byte 36 to byte 62 (8,200 bytes).
      """
    expect run_command("set a.wav --labels-first") == copy_report("8,274", moves, "8,226")
    expect run_command("chunks a.wav").stdout == """
      offset  size  chunk      role
          12    24  fmt        fixed
          36    26  LIST/INFO  label
          62  8200  data       sound
        8262    12  isle       fixed

      """
  })
}

test "old fillers that happen to lie just where a copy's room goes serve as it" with scenarios {
  fillers: List<List<u8>> = [filler(8), filler(4088)]
  with_recording(wave([format(), sound(27)] + fillers), () => {
    expect run_command("set a.wav cue.1=0.001 --labels-first").exit_code == 0
    expect stored() == wave([format(), cue_points([(1, 1)])] + fillers + [sound(27)])
  })
}

test "a file isn't copied just to shrink it" with scenarios {
  file = wave([format(), filler(8200), tags([("INAM", "Tides")]), filler(4104), sound(8192)])
  with_recording(file, () => {
    expect run_command("set a.wav --labels-first")
      == CommandResult { stdout: "Nothing to change.\n" }
    expect read_file_bytes("a.wav") == file
  })
}

test "a sound with a fixed chunk right behind it can't move" with scenarios {
  pinned = wave([format(), sound(100), chunk("isle", "")])
  with_recording(pinned, () => {
    expect run_command("set a.wav title=A --labels-first")
      == refusal(1, "a.wav: no plan fits its fixed chunks and size limit")
    expect read_file_bytes("a.wav") == pinned
  })
}

test "the room for a ds64 isn't spent on labels, even if nothing else fits" with scenarios {
  file = wave([filler(36), format(rate: 8000), sound(16), chunk("minf", "rock")])
  with_recording(file, () => {
    expect run_command("set a.wav --labels-first title=Tides")
      == refusal(1, "a.wav: no plan fits its fixed chunks and size limit")
    expect stored() == file
  })
}
