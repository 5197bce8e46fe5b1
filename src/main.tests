// These tests run the real main on a simulated machine.
import server/scenarios { CommandResult, run_command, write_file }
import ./samples { broadcast, chunk, filler, format, sound, wave }

// Runs a test's commands on a machine that has this recording as a.wav.
fn with_recording(file: [u8], scene: fn()) {
  scenarios.run(main, autostart: false, files: [("a.wav", file)], scene)
}

fn refusal(exit_code: u8, message: Str) -> CommandResult {
  CommandResult { exit_code, stderr: "retag: {message}\n" }
}

test "chunks lists each chunk with its role" with scenarios {
  with_recording(wave([format(), filler(20), chunk("odd\n", "x"), sound(100)]), () => {
    expect run_command("chunks a.wav").stdout == """
      offset  size  chunk  role
          12    24  fmt    fixed
          36    20  JUNK   filler
          56    10  odd\u{fffd}   fixed
          66   108  data   sound

      """
  })
}

test "a file that can't be used is reported" with scenarios {
  with_recording(wave([format(), sound(100)]), () => {
    write_file("notes", "not a recording")
    expect run_command("chunks notes") == refusal(1, "notes: it isn't a WAVE file")
    expect run_command("chunks b.wav") == refusal(3, "./b.wav: no such file or folder")
    expect run_command("chunks").exit_code == 2
  })
}

test "show prints the tags, and the cues in order of time" with scenarios {
  with_recording(broadcast(), () => {
    expect run_command("show a.wav").stdout == """
      title=Tides
      ISFT=Recorder
      cue.2=0:00:00.250
      cue.1=0:00:01.500
      cue.1.label=Weather

      """
  })
}
