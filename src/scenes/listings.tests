// What `chunks` and `show` print, and what happens when a listing is given back to `set`.
import shlex
import server/scenarios { CommandResult, run_command, write_file }
import ../main { with_recording }
import ../samples {
  broadcast, cart, chunk, cue_points, cue_texts, filler, format, frame, id3_tag, sound, tags,
  three_cues_numbered_0, wave, zeros,
}
import ./machine { refusal, stored }

test "chunks lists each chunk with its role" with scenarios {
  with_recording(wave([format(), filler(20), chunk("odd\n", "x"), sound(100)]), () => {
    expect run_command("chunks a.wav").stdout == """
      offset  size  chunk  role
          12    24  fmt    fixed
          36    20  JUNK   filler
          56    10  odd\u{fffd}   fixed
          66   108  data   sound

      """
  })
}

test "chunks lists a run of zeros on one line" with scenarios {
  title = tags([("INAM", "Tides")])
  file = wave([format(), zeros(8), title, sound(106), zeros(40), filler(24), zeros(16)])
  with_recording(file, () => {
    expect run_command("chunks a.wav").stdout == """
      offset  size  chunk      role
          12    24  fmt        fixed
          36     8  zeros      fixed
          44    26  LIST/INFO  label
          70   114  data       sound
         184    40  zeros      fixed
         224    24  JUNK       filler
         248    16  zeros      fixed

      """
  })
}

test "show prints the tags, and the cues in order of time" with scenarios {
  with_recording(broadcast(), () => {
    expect run_command("show a.wav").stdout == """
      title=Tides
      ISFT=Recorder
      cue.2=0:00:00.250
      cue.1=0:00:01.500
      cue.1.label=Weather

      """
  })
}

test "what show prints is a batch that labels another file alike" with scenarios {
  with_recording(broadcast(), () => {
    listing = run_command("show a.wav").stdout
    write_file("b.wav", wave([format(), sound(2000)]))
    write_file("batch", listing)
    expect run_command("set b.wav --from {each("batch", "-")}", input: listing).exit_code == 0
    expect run_command("show b.wav").stdout == listing
  })
}

test "correcting one line of what show printed leaves the other labels alone" with scenarios {
  others: List<(Text, Text)> = [("ICMT", "High\r\nLow"), ("IART", "Ann"), ("IART", "Ian")]
  points = cue_points([(0, 5), (0, 9)])
  with_recording(wave([format(), tags(others + [("INAM", "Tides")]), points, sound(20)]), () => {
    batch = run_command("show a.wav").stdout.replace("Tides", "Tidal")
    expect run_command("set a.wav --from -", input: batch).exit_code == 0
    expect stored() == wave([format(), tags(others + [("INAM", "Tidal")]), points, sound(20)])
  })
}

fn gale() -> List<u8> {
  wave([format(), tags([("INAM", "Tides"), ("ICMT", "Gale warnign\r\nFerry off")]), sound(16)])
}

test "a corrected line of show's that stands for a line break is refused" with scenarios {
  with_recording(gale(), () => {
    corrected = "comment=Gale warning\u{fffd}\u{fffd}Ferry off"
    how = each("--from -", "-n --from -", "title=Tydes '{corrected}'")
    result = run_command("set a.wav {how}", input: "title=Tydes\n{corrected}\n")
    expect result.exit_code == 1 and result.stdout == ""
    expect result.stderr.contains("comment") and result.stderr.contains("U+FFFD")
    expect stored() == gale()

    listing = "title=Tides\ncomment=Gale warnign\u{fffd}\u{fffd}Ferry off\n"
    expect run_command("set a.wav --from -", input: listing)
      == CommandResult { stdout: "Nothing to change.\n" }
  })
}

test "a line break can be given in an argument" with scenarios {
  with_recording(gale(), () => {
    comment = "Gale warning\r\nFerry off"
    expect run_command(shlex.join(["set", "a.wav", "comment={comment}"])).exit_code == 0
    expect stored() == wave([format(), tags([("INAM", "Tides"), ("ICMT", comment)]), sound(16)])
  })
}

test "a cue that shares its number can't be corrected or labeled" with scenarios {
  with_recording(three_cues_numbered_0(), () => {
    corrected = "title=Tides\ncue.0=0:00:01.000\ncue.0=0:00:02.500\ncue.0=0:00:03.000\n"
    expect run_command("set a.wav {each("--from -", "cue.0.label=Weather")}", input: corrected)
      == refusal(1, "a.wav: several cues have the number 0, so cue.0 doesn't say which to change")
    expect stored() == three_cues_numbered_0()
  })
}

test "cues that share a number can be given back as they're shown, or all removed" with scenarios {
  with_recording(three_cues_numbered_0(), () => {
    listing = "cue.0=0:00:01.000\ncue.0=0:00:02.000\ncue.0=0:00:03.000\n"
    expect run_command("set a.wav --from -", input: listing)
      == CommandResult { stdout: "Nothing to change.\n" }
    expect run_command("show a.wav") == CommandResult { stdout: listing }
    expect run_command("set a.wav cue.0= cue.0=2.5").exit_code == 0
    expect run_command("show a.wav").stdout == "cue.0=0:00:02.500\n"
  })
}

test "an empty title isn't shown, so an unchanged listing wipes no namesake" with scenarios {
  file = wave([
    format(),
    cart("Tides", ""),
    chunk("id3 ", id3_tag(4, [frame(4, "TIT2", "\u{3}Tides")])),
    tags([("INAM", ""), ("IENG", "Ann")]),
    sound(2000),
    cue_points([(1, 1000)]),
    cue_texts([("labl", 1, "")]),
  ])

  with_recording(file, () => {
    listing = run_command("show a.wav --everywhere").stdout
    expect run_command("set a.wav --everywhere --from -", input: listing)
      == CommandResult { stdout: "Nothing to change.\n" }
    expect listing == "cart.title=Tides\nid3.title=Tides\nengineer=Ann\ncue.1=0:00:01.000\n"

    // An empty value that's given still removes the label and its namesakes.
    expect run_command("set a.wav --everywhere title= cue.1.label=").exit_code == 0
    expect run_command("show a.wav --everywhere").stdout == "engineer=Ann\ncue.1=0:00:01.000\n"
    expect stored().contains(tags([("IENG", "Ann")]))
    expect not run_command("chunks a.wav").stdout.contains("LIST/adtl")
  })
}
