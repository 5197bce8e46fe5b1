// The command line, and the exit codes.
import cli
import io
import system
import ./drops
import ./edits { Edit }
import ./fields
import ./id3
import ./labels
import ./recording { Recording }
import ./report
import ./retag
import ./riff
import ./undo_files

// Edits the titles and cue lists of WAVE recordings, and writes as little as it can.
type Command =
  | show(file: cli.File, ShowOptions)  // print the tags and cues
  | chunks(file: cli.File)             // list the chunks, and which of them may move
  // edit them, as in title=Tides cue.3=1:30 cue.3.label=News artist= drop=levl
  | set(file: cli.File, edits: List<Text>, SetOptions)

data ShowOptions {
  everywhere: Bool,  // also print the labels in bext, cart and ID3
}

data SetOptions {
  from: cli.FileOrDash?,  // read edits from this file first, one on each line
  dry_run: Bool,          // compare the plans, and change nothing
  labels_first: Bool,     // put all labels before the sound, even if that means copying it
  everywhere: Bool,       // set each title, artist or album in bext, cart and ID3 too
}

Command is cli.Cli
ShowOptions is cli.Cli
SetOptions is cli.Cli { from as "--from BATCH", dry_run as "-n --dry-run" }

data BatchNotUtf8 {}

// Nothing else changes a file.
claim never uses files except [files.read, io.File.lock, apply_batch]

fn Command.file_name(self) -> Str {
  match self {
    :show(file, _) | :chunks(file) | :set(file, _, _) => file.text()
  }
}

fn scan(file: Recording) -> riff.Layout {
  riff.scan(file.size(), (at, size) => file.read(at, size))
}

fn show_labels(path: Path, everywhere: Bool = false) -> Text {
  file = recording.open_to_read(path)
  field_kinds: List<riff.Kind> = if everywhere { fields.all_kinds } else { [] }
  labels.load(scan(file), (at, size) => file.read(at, size), field_kinds).listing()
}

fn list_chunks(path: Path) -> Text { report.chunk_table(scan(recording.open_to_read(path))) }

fn read_batch(lines: [Text], from: cli.FileOrDash?) -> List<Edit> {
  var batch = List<Edit>()
  if from is some(source) {
    reader = io.reader_or_stdin(source.path())
    batch = edits.parse_batch(as_text(reader.read_all()))
  }

  batch + lines.map(line => edits.parse(as_text(system.raw_name_bytes(line))))
}

fn as_text(take bytes: List<u8>) -> Text { bytes.into_text() else fail BatchNotUtf8 {} }

fn plan_batch(file: Recording, request: retag.Request) -> retag.Change {
  retag.prepare(request, file.size(), (at, size) => file.read(at, size))
}

fn preview_batch(path: Path, request: retag.Request) -> Text {
  change = plan_batch(recording.open_to_read(path), request)
  if change.writes.is_empty() { return report.nothing_to_change }
  report.edit_summary(change, :dry_run)
}

fn apply_batch(path: Path, request: retag.Request) -> Text {
  // What's carried out is what was planned, and only the last resort makes a copy.
  claim before Recording.patch(_, writes, size, _) {
    last retag.prepare returned planned
      and planned.plan.strategy != :move_sound
      and writes == planned.writes
      and size == planned.plan.arrangement.end
  }

  claim before Recording.replace_with_copy(_, writes, size) {
    last retag.prepare returned planned
      and planned.plan.strategy == :move_sound
      and writes == planned.writes
      and size == planned.plan.arrangement.end
  }

  // It doesn't succeed without carrying out its writes.
  claim if succeeds {
    (last retag.prepare returned planned and planned.writes.is_empty())
      or Recording.patch returned _
      or Recording.replace_with_copy returned _
  }

  file = recording.open_to_edit(path)
  change = plan_batch(file, request) catch failure {
    // A file that changes while it's read may only seem to be damaged.
    file.check_unchanged()
    fail failure
  }

  if change.writes.is_empty() { return report.nothing_to_change }
  new_size = change.plan.arrangement.end
  if change.plan.strategy == :move_sound {
    file.replace_with_copy(change.writes, new_size)
    return report.edit_summary(change, :copied)
  }

  undo_size = file.patch(change.writes, new_size, change.landmarks())
  report.edit_summary(change, :patched(undo_size))
}

// Returns what to print.
fn run(command: Command) -> Text {
  claim if command is not :set(_, _, SetOptions { dry_run: false, .. }) { apply_batch never called }

  match command {
    :show(file, options) => show_labels(file.path(), options.everywhere)
    :chunks(file) => list_chunks(file.path())
    :set(file, lines, options) => {
      batch = read_batch(lines, options.from)
      request = retag.Request {
        batch,
        labels_first: options.labels_first,
        everywhere: options.everywhere,
      }

      if options.dry_run {
        preview_batch(file.path(), request)
      } else {
        apply_batch(file.path(), request)
      }
    }
  }
}

fn report_error(exit_code: u8, message: Str) -> u8 {
  io.report(exit_code, "retag: {system.unquoted_line(message)}")
}

fn main() -> u8 {
  command = cli.read<Command>("retag", reject_repeats: true) catch e { return cli.report(e) }
  output = run(command) catch failure {
    name = command.file_name()
    return match failure {
      riff.Damaged(e) => report_error(1, "{name}: {e}")
      labels.BadCue(e) => report_error(1, "{name}: {e}")
      labels.LossyText(e) => report_error(1, "{name}: {e}")
      fields.Refusal(e) => report_error(1, "{name}: {e}")
      drops.Refusal(e) => report_error(1, "{name}: {e}")
      id3.TooLarge(_) => report_error(1, "{name}: the id3 labels are too large for an ID3 tag")
      riff.ChunkTooLarge(_) => report_error(1, "{name}: the labels are too large for a chunk")
      retag.NoPlanFits(_) => report_error(1, "{name}: no plan fits its fixed chunks and size limit")
      recording.StrayUndoRecord(e) => report_error(
        1,
        "{e.path} doesn't match {name}: if the recording is good, delete that undo record",
      )
      undo_files.Untrusted(e) => report_error(
        1,
        "{e.path} doesn't match {name}'s owner and permissions: if the recording is good, delete that undo record",
      )
      edits.BadEdit(e) => report_error(2, "{e}")
      BatchNotUtf8(_) => report_error(2, "the batch of edits isn't UTF-8")
      io.Error(e) => report_error(3, "{e.unquoted()}")
    }
  }

  io.write_stdout(output) catch e { return report_error(4, "the output was lost: {e}") }
  0
}
