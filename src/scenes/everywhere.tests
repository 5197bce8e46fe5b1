// The labels in bext, cart and ID3, whether they're named or set by --everywhere.
import server/scenarios { CommandResult, run_command }
import ../drawn { Sketch }
import ../drawn_fields { DrawnFields, Model, Name, Wording, is_id3 }
import ../main { with_recording }
import ../samples {
  bext, cart, chunk, filler, format, frame, id3_tag, misspelled_news, sound, tags, wave, zeros,
}
import ./machine { refusal, stored }
import ./reports { bytes_sent_to_disk, copy_report, in_place_preview, totals_in }

test "show --everywhere prints the fields that aren't empty, before its usual lines"
    with scenarios {
  frames: List<List<u8>> = [
    frame(3, "TALB", "\0Archive"),
    frame(3, "TPE1", "\0"),
    frame(3, "TIT2", "\0Ebb"),
  ]
  id3 = chunk(each("id3 ", "ID3 "), id3_tag(3, frames))
  file =
    wave([format(), id3, tags([("INAM", "Tides")]), cart("", "Ann"), sound(2), bext("High\nLow")])
  with_recording(file, () => {
    expect run_command("show a.wav --everywhere").stdout == """
      bext.description=High\u{fffd}Low
      cart.artist=Ann
      id3.title=Ebb
      id3.album=Archive
      title=Tides

      """
    expect run_command("show a.wav").stdout == "title=Tides\n"
  })
}

test "a chunk that's repeated or flawed stops only a command that reads it" with scenarios {
  (label, chunks, message): (Text, List<u8>, Text) = each(
    ("bext.description", bext("a") + bext("a"), "it has more than one 'bext' chunk"),
    ("cart.title", chunk("cart", zeros(131)), "its 'cart' chunk is too short for its fields"),
    (
      "id3.album",
      chunk("id3 ", id3_tag(3, [])) + chunk("ID3 ", id3_tag(3, [])),
      "it has more than one 'id3 ' chunk",
    ),
    (
      "id3.title",
      chunk("ID3 ", id3_tag(2, [])),
      "its 'ID3 ' chunk has a tag whose version isn't 2.3 or 2.4",
    ),
  )

  with_recording(wave([format(), chunks, sound(2)]), () => {
    expect run_command("show a.wav --everywhere") == refusal(1, "a.wav: {message}")
    expect run_command("set a.wav artist=Ann {label}={each("", "a")}")
      == refusal(1, "a.wav: {message}")
    other = if label == "cart.title" { "id3.title" } else { "cart.title" }
    expect run_command("set a.wav title=Tides {other}=").exit_code == 0
    expect run_command("show a.wav") == CommandResult { stdout: "title=Tides\n" }
  })
}

test "--everywhere reads only the chunks that hold namesakes of the tags that it names"
    with scenarios {
  (flawed, spared, stopped): (Text, Text, Text) =
    each(("bext", "artist", "title"), ("cart", "album", "artist"), ("id3 ", "comment", "album"))

  with_recording(wave([format(), chunk(flawed, "ab"), sound(2)]), () => {
    expect run_command("set a.wav --everywhere {spared}=A").exit_code == 0
    result = run_command("set a.wav --everywhere {stopped}={each("", "A")}")
    expect result.exit_code == 1 and result.stderr.contains("'{flawed}' chunk is too short")
  })
}

fn id3_of(title: Text, spare: Size = 0) -> List<u8> {
  chunk(
    "id3 ",
    id3_tag(3, [frame(3, "TIT2", concat([[0], title])), frame(3, "TYER", "\02019")], spare),
  )
}

test "fields are edited where they are, at the cost of their changes" with scenarios {
  with_recording(
    wave([format(), bext("Tydes"), cart("Tydes", "Ann"), id3_of("Tydes"), sound(2)]),
    () => {
      result = run_command("set a.wav bext.description=Tides cart.artist= id3.title=Tides")
      expect totals_in(result.stdout) is (0, 5, _)
      expect stored()
        == wave([format(), bext("Tides"), cart("Tydes", ""), id3_of("Tides"), sound(2)])
    },
  )
}

test "an ID3 chunk grows into filler, but is never padded" with scenarios {
  with_recording(wave([format(), id3_of("Ebb"), filler(10), sound(2)]), () => {
    expect run_command("set a.wav -n 'id3.title=Ebb tide'").stdout
      .contains("'id3 ' moves from byte 36 to the end")
    expect run_command("set a.wav 'id3.title=Ebb and flood'").exit_code == 0
    expect stored() == wave([format(), id3_of("Ebb and flood"), sound(2)])
  })
}

test "a field is left alone if it's set to what show prints, and refuses any other U+FFFD"
    with scenarios {
  file =
    wave([format(), bext("High\nLow"), cart(['R', 0xe9, 0, 'x'], ""), id3_of("Ebb\t\0"), sound(2)])
  with_recording(file, () => {
    listing = run_command("show a.wav --everywhere").stdout
    expect run_command("set a.wav --from -", input: listing)
      == CommandResult { stdout: "Nothing to change.\n" }

    label = each("bext.description", "cart.title", "id3.title")
    result = run_command("set a.wav title=A {label}=Hi\u{fffd}")
    expect result.exit_code == 1 and result.stderr.contains("{label} holds U+FFFD")
    expect stored() == file
  })
}

test "a text that's too long, or has no chunk to go in, stops the whole batch" with scenarios {
  file = wave([format(), cart("Tides", "Ann"), sound(2)])
  with_recording(file, () => {
    expect run_command("set a.wav title=A cart.title=A cart.artist={"x".repeat(65)}")
      == refusal(1, "a.wav: the text for cart.artist takes 65 bytes, and its field holds 64")
    expect run_command("set a.wav title=A cart.title=A id3.title=A")
      == refusal(1, "a.wav: it has no id3 chunk to hold id3.title")
    expect stored() == file
  })
}

test "a title is corrected in all four places, or in none" with scenarios {
  with_recording(misspelled_news(), () => {
    expect run_command("show a.wav --everywhere").stdout == """
      bext.description=Mornign news
      cart.title=Mornign news
      cart.artist=Isle FM
      id3.title=Mornign news
      id3.artist=Island FM
      title=Mornign news
      artist=Isle FM

      """
    expect run_command("set a.wav -n --everywhere 'title=Morning news'") == in_place_preview(8)

    long = "Morning news, with the tides and the ferry times for Sìde island"
    expect run_command("set a.wav --everywhere artist=Nobody 'title={long}'")
      == refusal(1, "a.wav: the text for cart.title takes 65 bytes, and its field holds 64")
    expect stored() == misspelled_news()

    expect run_command("set a.wav --everywhere 'title=Morning news'").exit_code == 0
    expect stored() == misspelled_news().replace("Mornign", "Morning")
  })
}

test "a copy has the edited fields, and leaves an ID3 chunk behind the sound" with scenarios {
  with_recording(misspelled_news(), () => {
    moves = """
      'data' moves from byte 2752 to byte 6874 (4,360 bytes).
      'id3 ' moves from byte 7112 to the end (128 bytes).
      """
    batch = "'title=Morning news – Sìde' album=Archive cart.artist="
    expect run_command("set a.wav --everywhere --labels-first {batch}")
      == copy_report("11,362", moves, "4,488")
    expect run_command("show a.wav --everywhere").stdout == """
      bext.description=Morning news – Sìde
      cart.title=Morning news – Sìde
      id3.title=Morning news – Sìde
      id3.artist=Island FM
      id3.album=Archive
      title=Morning news – Sìde
      artist=Isle FM
      album=Archive

      """
  })
}

test "an ID3 chunk that grows goes to the end, and a description with other notes stays"
    with scenarios {
  id3 = chunk("id3 ", id3_tag(4, [frame(4, "TIT2", "\u{3}Tides"), frame(4, "TDRC", "\u{3}2019")]))
  file =
    wave([format(), tags([("INAM", "Tides and weather")]), bext("Desk 2, take 1"), id3, sound(34)])
  with_recording(file, () => {
    expect run_command("set a.wav -n --everywhere 'title=Tides and weather'").stdout == """
      edit in place    doesn't fit
      shift neighbors  doesn't fit
      relocate labels  78 bytes (chosen)

      'id3 ' moves from byte 684 to the end (62 bytes).
      Would move 62 bytes and write 78 bytes.

      """
  })
}

test "an ID3 2.2 tag stops --everywhere, but not an edit of the description" with scenarios {
  id3 = chunk("id3 ", id3_tag(2, [concat(["TT2", [0, 0, 6, 0], "Tides"])]))
  with_recording(wave([format(), bext("Tides"), tags([("INAM", "Tides")]), sound(66), id3]), () => {
    expect run_command("set a.wav --everywhere title=Tydes")
      == refusal(1, "a.wav: its 'id3 ' chunk has a tag whose version isn't 2.3 or 2.4")
    expect run_command("set a.wav -n 'bext.description=Tides at noon' cart.title=")
      == in_place_preview(8)
  })
}

test "a description that was emptied with its title doesn't follow the next one" with scenarios {
  with_recording(wave([format(), bext("Tydes"), tags([("INAM", "Tydes")]), sound(2)]), () => {
    expect run_command("set a.wav --everywhere title= title=Tides").exit_code == 0
    expect stored() == wave([format(), bext(""), tags([("INAM", "Tides")]), sound(2)])
  })
}

fn edit_line(name: Name, wording: Wording) -> Text { "{name.label}={wording.text()}" }

test "batch after batch, the fields say what was asked, and all around them survives" (
  sketch: Sketch,
  drawn_chunks: DrawnFields,
  batches: [([(Name, Wording); 3], Bool, Bool); 12],
) with scenarios {
  set_time_limit(120s)
  var model = Model.new(drawn_chunks)
  with_recording(model.file(sketch), () => {
    for index, (drawn_wishes, everywhere, labels_first) in batches {
      wishes = drawn_wishes[..1 + index % 3]
      var next = copy model, is_allowed = true
      var followers = Map<Name, Name>()  // from each namesake to the tag that it has to match
      for (name, wording) in wishes {
        namesakes: List<Name> = if everywhere and name.is_tag() { next.namesakes(name) } else { [] }
        followers.retain((namesake, tag) => namesake != name and tag != name)
        for namesake in namesakes { followers[namesake] = name }
        for target in namesakes + [name] {
          if not next.set(target, wording) { is_allowed = false }
        }
      }

      file = stored()
      before = drawn.walk(file)
      sent = bytes_sent_to_disk()
      options = "{if everywhere { "--everywhere" } else { "" }} {if labels_first { "--labels-first" } else { "" }}"
      batch = wishes.map(((name, wording)) => edit_line(name, wording)).join("\n")
      result = run_command("set a.wav --from - {options}", input: batch)
      if not is_allowed or result.exit_code != 0 {
        expect result.exit_code == 1 and stored() == file
        expect result.stderr.contains("no plan fits") == is_allowed
        expect not is_allowed
          or (labels_first and drawn.behind_sound(before).any(seen => seen.is_fixed()))
        continue
      }

      model = next
      model.end_batch()
      listing = drawn.listed(run_command("show a.wav --everywhere").stdout)
      for name in Name.all {
        expect (listing.get(name.label) else "") == model.shown(name)
      }

      for namesake, tag in followers {
        expect listing.get(namesake.label) == listing.get(tag.label)
      }

      after = drawn.walk(stored())
      model.expect_chunks(
        before,
        after,
        may_move_sound: labels_first and result.stdout.contains("as a new copy"),
      )
      if before.first_where(is_id3) is some(id3) {
        expect drawn.comes_before(before, id3.name, "fmt ")
          or drawn.comes_before(after, "fmt ", id3.name)
        if labels_first and drawn.comes_before(before, id3.name, "data") {
          expect drawn.comes_before(after, id3.name, "data")
        }
      }

      (moved, written, undo) = totals_in(result.stdout)
      expect moved == drawn.bytes_moved(before, after)
      expect written + undo == bytes_sent_to_disk() - sent
    }
  })
}
