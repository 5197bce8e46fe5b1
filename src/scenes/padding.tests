// Lists that take up the bytes which are too few for a filler.
import server/scenarios { CommandResult, run_command, write_file }
import ../drawn { Squeeze }
import ../main { with_recording }
import ../samples {
  chunk, cue_points, cue_texts, filler, format, levl, sound, tags, title_of, wave,
}
import ./machine { stored }
import ./reports { bytes_sent_to_disk, in_place_preview, in_place_report, totals_in }

fn news(title: Text) -> List<u8> {
  wave([format(), tags([("INAM", title), ("IART", "Isle FM")]), sound(16)])
}

test "a title that's four bytes shorter is padded, and nothing moves" with scenarios {
  with_recording(news("Morning newscast"), () => {
    expect run_command("set a.wav {each("--labels-first", "")} 'title=Morning news'")
      == in_place_report(4, "Moved 0 bytes and wrote 4 bytes, plus 108 in an undo record.")
    expect stored() == news("Morning news\0\0\0\0")
    expect run_command("show a.wav").stdout == "title=Morning news\nartist=Isle FM\n"
    expect run_command("set a.wav -n title=Morning") == in_place_preview(47)
  })
}

test "a padded text that's written afresh is padded again only if it has to be" with scenarios {
  padded = tags([("INAM", "Tid\0\0")])
  with_recording(wave([format(), padded, sound(2)]), () => {
    expect run_command("set a.wav title= title=Tid")
      == CommandResult { stdout: "Nothing to change.\n" }
    write_file("a.wav", wave([format(), sound(2), padded]))
    expect run_command("set a.wav title= title=Tid").exit_code == 0
    expect stored() == wave([format(), sound(2), tags([("INAM", "Tid")])])
  })
}

test "a list that grows into filler takes up the last of it" with scenarios {
  with_recording(wave([format(), tags([("INAM", "Tides")]), filler(8), sound(16)]), () => {
    expect run_command("set a.wav -n --labels-first 'title=Tides 2'") == in_place_preview(30)
  })
}

test "both lists are padded at once" with scenarios {
  file = wave([
    format(),
    tags([("INAM", "Tides at noon")]),
    cue_points([(1, 0), (2, 8)]),
    cue_texts([("labl", 1, "Weather today"), ("labl", 2, "Ferry times and the fares")]),
    sound(50),
  ])

  with_recording(file, () => {
    expect run_command("set a.wav -n 'title=Tides at 12' cue.1.label=Weather")
      == in_place_preview(10)
  })
}

test "a list is padded over a dropped chunk, but not up to one" with scenarios {
  with_recording(wave([format(), title_of(99), levl(2), sound(2)]), () => {
    expect run_command("set a.wav drop=levl title={"x".repeat(105)}").exit_code == 0
    expect stored() == wave([format(), tags([("INAM", "{"x".repeat(105)}\0\0\0\0")]), sound(2)])

    write_file("a.wav", wave([format(), title_of(99), levl(2), sound(2)]))
    expect run_command("set a.wav drop=levl title={"x".repeat(95)}").exit_code == 0
    expect stored().starts_with(wave([format(), title_of(95), filler(14), sound(2)])[..160])
  })
}

test "bytes that are too few for a filler go in a list's last changed text, whatever follows it" (
  for_tags: Squeeze,
  for_cues: Squeeze,
  neighbors: [u8; 2],
  labels_first: Bool,
) with scenarios {
  choices: List<List<u8>> = [[], chunk("bext", "ab"), chunk("isle", "")]
  next = neighbors.map(number => choices[Int(number) % choices.size])
  front = format() + cue_points([(1, 0), (2, 0), (3, 0)])
  info = for_tags.of_list(is_tags: true)
  adtl = for_cues.of_list(is_tags: false)
  option = if labels_first { "--labels-first" } else { "" }
  with_recording(wave([front, info.before, next[0], adtl.before, next[1], sound(20)]), () => {
    sent = bytes_sent_to_disk()
    result = run_command("set a.wav --from - {option}", input: (info.batch + adtl.batch).join("\n"))
    expect stored() == wave([front, info.after, next[0], adtl.after, next[1], sound(20)])
    (moved, written, undo) = totals_in(result.stdout)
    expect moved == 0 and written + undo == bytes_sent_to_disk() - sent
  })
}
