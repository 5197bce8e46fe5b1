// Batches that drop chunks.
import server/scenarios { CommandResult, run_command }
import ../main { with_recording }
import ../samples { chunk, cluttered, disp, format, levl, misspelled_news, sound, tags, wave }
import ./machine { refusal, stored }
import ./reports { copy_report, in_place_report }

// The same bytes, under a filler's header.
fn as_filler(bytes: [u8]) -> List<u8> { chunk("JUNK", copy bytes[8..]) }

test "a dropped chunk becomes filler, and isn't wiped" with scenarios {
  rest = tags([("INAM", "Tides")]) + sound(86)
  with_recording(wave([format(), levl(100), rest]), () => {
    batch = each("drop=levl", "drop=levl 'drop=levl  '")
    dropped = "'levl' is dropped from byte 36 (108 bytes)."
    expect run_command("set a.wav -n {batch}")
      == in_place_report(8, "{dropped}\nWould move 0 bytes and write 8 bytes.")
    expect run_command("set a.wav drop=LEVL drop=_PMX drop=bext drop=JUNK")
      == CommandResult { stdout: "Nothing to change.\n" }
    expect stored() == wave([format(), levl(100), rest])

    expect run_command("set a.wav {batch}").stdout.contains("{dropped}\nMoved 0 bytes and wrote 8")
    expect stored() == wave([format(), as_filler(levl(100)), rest])
    expect run_command("set a.wav {batch}") == CommandResult { stdout: "Nothing to change.\n" }
  })
}

test "a dropped chunk that ends the file becomes filler, even without its pad byte" with scenarios {
  file = wave([format(), sound(2), levl(1001)])
  with_recording(file[..file.size - each(0, 1)], () => {
    expect run_command("set a.wav drop=levl").stdout.contains("from byte 46 (1,010 bytes).")
    expect stored() == wave([format(), sound(2), as_filler(levl(1001))])
  })
}

test "a drop makes room for the labels, and spares the sound" with scenarios {
  title = tags([("INAM", "Morning news")])
  with_recording(wave([format(), disp("Mornign news at nine"), sound(256), title]), () => {
    expect run_command("set a.wav -n --labels-first drop=DISP").stdout == """
      edit in place    doesn't fit
      shift neighbors  doesn't fit
      relocate labels  42 bytes (chosen)

      'DISP' is dropped from byte 36 (34 bytes).
      'LIST/INFO' moves from byte 334 to byte 36 (34 bytes).
      Would move 34 bytes and write 42 bytes.

      """
  })
}

test "a title grows into a drop that comes later, and drops are reported in the file's order"
    with scenarios {
  with_recording(cluttered(), () => {
    batch = "title=Tides and weather\ndrop=levl \ndrop=DISP\ndrop=_PMX\n"
    lines = """
      'DISP' is dropped from byte 62 (26 bytes).
      'levl' is dropped from byte 106 (28 bytes).
      'DISP' is dropped from byte 246 (18 bytes).
      Would move 0 bytes and write 58 bytes.
      """
    expect run_command("set a.wav -n --from - drop=levl", input: batch)
      == in_place_report(58, lines)
  })
}

test "a drop that's refused, or has no name, stops the whole batch" with scenarios {
  with_recording(cluttered(), () => {
    expect run_command("set a.wav title=Ferry drop=DISP drop=minf")
      == refusal(1, "a.wav: its 'minf' chunk can't be dropped: its role is fixed, not movable")
    expect run_command("set a.wav drop=DISP drop=")
      == refusal(2, "'drop=': expected the name of a chunk to drop, as in drop=levl")
    expect run_command("set a.wav drop=DISP cue.1=9").exit_code == 1
    expect stored() == cluttered()
  })
}

test "a drop of a bext, a cart or an ID3 chunk stops the whole batch" with scenarios {
  with_recording(misspelled_news(), () => {
    name = each("bext", "cart", "id3")
    reason = "a bext, cart or ID3 chunk is never removed"
    expect run_command("set a.wav title=Ferry drop={name}")
      == refusal(1, "a.wav: its '{name}' chunk can't be dropped: {reason}")
    expect stored() == misspelled_news()
  })
}

test "a copy leaves a dropped chunk out" with scenarios {
  front = format() + chunk("iXML", "<BWFXML></BWFXML>") + chunk("_PMX", "<x>Tydes</x>")
  with_recording(wave([front, sound(4352), tags([("INAM", "Morning news")])]), () => {
    lines = """
      '_PMX' is dropped from byte 62 (20 bytes).
      'LIST/INFO' moves from byte 4442 to byte 62 (34 bytes).
      'data' moves from byte 82 to byte 4192 (4,360 bytes).
      """
    expect run_command("set a.wav --labels-first drop=_PMX") == copy_report("8,552", lines, "4,394")
    expect run_command("chunks a.wav").stdout == """
      offset  size  chunk      role
          12    24  fmt        fixed
          36    26  iXML       movable
          62    34  LIST/INFO  label
          96  4096  JUNK       filler
        4192  4360  data       sound

      """
  })
}
