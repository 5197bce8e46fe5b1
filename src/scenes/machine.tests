// What the scenes do on the simulated machine, whose recording is a.wav.
import io
import sim
import server/scenarios { CommandResult, main_host, read_file_bytes, run_command, write_file }

pub fn refusal(exit_code: u8, message: Str) -> CommandResult {
  CommandResult { exit_code, stderr: "retag: {message}\n" }
}

// A command for each way that the broadcast can change.
pub table Way | command: Str {
  into_filler | "set a.wav title=Ferries cue.2=1"
  padding     | "set a.wav 'title=The tides and the ferry times for Monday'"
  shifting    | "set a.wav cue.3=1"
  to_the_end  | "set a.wav 'title=The tides and the ferry times for Monday morning'"
  shrinking   | "set a.wav cue.1.label=Rain"
  copying     | "set a.wav title=Ferries --labels-first"
}

pub fn stored() -> List<u8> { read_file_bytes("a.wav") else panic("the recording is gone") }

pub fn has_undo_record() -> Bool { read_file_bytes("a.wav.retag-undo") is not none }

// The next edit in place saves its undo record, and can then neither finish nor be rolled back. It
// takes three syncs to get that far: of the folder as the recording is opened, of the record's
// bytes, and of its name.
pub fn fail_disk_after_undo_record() {
  main_host().edit_disk(disk => { disk.syncs_before_failure = 3 })
}

pub fn mend_disk() {
  main_host().edit_disk(disk => { disk.syncs_before_failure = none })
}

// Runs an edit in place that fails, and leaves its undo record beside the recording.
pub fn leave_undo_record(command: Str) {
  fail_disk_after_undo_record()
  expect run_command(command).exit_code == 3
  mend_disk()
}

// The files in the recording's folder, hidden ones included.
pub fn all_files() -> Map<Text, List<u8>> {
  entries = io.list(".").filter(entry => entry.stat.kind != :folder)
  Map.of(entries, entry => (entry.name, io.read("./{entry.name}")))
}

pub fn put_back(files: Map<Text, List<u8>>) {
  for name, _ in all_files() { io.remove("./{name}") }
  for name, bytes in files { write_file(name, bytes) }
}

// Runs a command, and lets another program act just before that one of its file operations. Returns
// none if the command ended first.
pub fn run_interrupted(command: Str, operation: Int, act: concurrent fn()) -> CommandResult? {
  (result, acted) =
    sim.pause_at_file_operation(operation, 1m, () => run_command(command), _ => act())
  if acted is none { none } else { result }
}

// Returns the command's first file operation before which `has_happened` is true, and leaves the
// files as they were.
pub fn first_operation_after(command: Str, has_happened: concurrent fn() -> Bool) -> Int {
  files = all_files()
  var operation = 0
  loop {
    operation += 1
    (_, some(seen)) = sim.pause_at_file_operation(
      operation,
      1m,
      () => run_command(command),
      _ => has_happened(),
    ) else panic("it never happened")
    put_back(files)
    if seen { return operation }
  }
}

pub const drop_and_grow = "set a.wav 'title=Tides and weather' drop=DISP"
