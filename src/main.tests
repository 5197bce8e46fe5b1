// These tests run the real main on a simulated machine, and try its arguments and exit codes. Each
// other topic has a file in scenes/, which gets to main through the helpers here.
import shlex
import server/scenarios { read_file_bytes, run_command, write_file }
import ./samples { broadcast, format, live, sound, three_cues_numbered_0, wave }
import ./scenes/machine { refusal, stored }
import ./scenes/reports { in_place_preview }

// Runs a test's commands on a machine that has this recording as a.wav.
pub fn with_recording(file: [u8], scene: fn()) {
  scenarios.run(main, autostart: false, files: [("a.wav", file)], scene)
}

// These two skip the command line, for tests that bring a fake disk of their own.
pub fn set_directly(batch: [Text], labels_first: Bool = false, everywhere: Bool = false) {
  request = retag.Request { batch: batch.map(line => edits.parse(line)), labels_first, everywhere }
  _ = apply_batch("a.wav", request)
}

// What `show` and `chunks` print.
pub fn look_directly() -> (Text, Text) { (show_labels("a.wav"), list_chunks("a.wav")) }

test "a file that can't be used is reported" with scenarios {
  with_recording(wave([format(), sound(100)]), () => {
    write_file("notes", "not a recording")
    expect run_command("chunks notes") == refusal(1, "notes: it isn't a WAVE file")
    expect run_command("chunks b.wav") == refusal(3, "./b.wav: no such file or folder")
    expect run_command("chunks").exit_code == 2
  })
}

test "a recording with an ID3v1 tag behind its chunks is refused" with scenarios {
  with_recording(concat([live("Tides", 16), "TAGTides".pad_end(128)]), () => {
    expect run_command("show a.wav")
      == refusal(1, "a.wav: its size isn't the one that its header gives")
  })
}

test "a batch file that's missing stops the edits in the arguments too" with scenarios {
  with_recording(live("Tides", 16), () => {
    expect run_command("set a.wav --from monday.txt title=Ferries")
      == refusal(3, "monday.txt: no such file or folder")
    expect stored() == live("Tides", 16)
  })
}

test "one bad edit stops the whole batch" with scenarios {
  with_recording(broadcast(), () => {
    expect run_command("set a.wav title=A artist") == refusal(2, "'artist': expected NAME=VALUE")
    expect run_command("set a.wav title=A cue.5=3")
      == refusal(1, "a.wav: cue 5 would be past the end of the sound")
    expect run_command("set a.wav --from -", input: [0xff])
      == refusal(2, "the batch of edits isn't UTF-8")
    expect read_file_bytes("a.wav") == broadcast()
    expect run_command("set b.wav title=A").exit_code == 3 and read_file_bytes("b.wav") is none
  })
}

test "an edit that isn't UTF-8 is refused on the command line too" with scenarios {
  with_recording(broadcast(), () => {
    title = system.decode_file_name(['M', 0xf2, 'd'])
    expect run_command("set a.wav title={title}") == refusal(2, "the batch of edits isn't UTF-8")
    expect stored() == broadcast()
  })
}

test "an edit does the same as an argument and as a line of a batch" (parts: List<(Text, u8?)>)
    with scenarios {
  bytes = parts.flat_map(((text, byte)) => concat([text, [byte else ' ']]))

  // An argument can't hold a zero byte, nor a line a line break.
  line = concat(["title=", bytes.filter(byte => byte is not 0 | '\n' | '\r')])
  with_recording(broadcast(), () => {
    by_argument =
      (run_command(shlex.join(["set", "a.wav", system.decode_file_name(line)])), stored())
    write_file("a.wav", broadcast())
    expect by_argument == (run_command("set a.wav --from -", input: line), stored())
  })
}

test "a second batch is refused, and doesn't take the place of the first" with scenarios {
  with_recording(broadcast(), () => {
    write_file("tags", "title=Ferries")
    write_file("cues", "cue.3=1")
    result = run_command("set a.wav --from tags --from cues")
    expect result.exit_code == 2 and result.stderr.contains("--from was given twice")
    expect stored() == broadcast()
  })
}

test "a flag that takes no value may be given twice" with scenarios {
  with_recording(three_cues_numbered_0(), () => {
    expect run_command("set a.wav -n -n cue.0= cue.0=2.5") == in_place_preview(37)
    flag = each("--dry-run", "--labels-first", "--everywhere")
    once = run_command("set a.wav -n {flag} cue.0= cue.0=2.5")
    expect once.exit_code == 0
    expect run_command("set a.wav -n -n {flag} {flag} cue.0= cue.0=2.5") == once
    expect run_command("show a.wav --everywhere --everywhere").exit_code == 0
  })
}
