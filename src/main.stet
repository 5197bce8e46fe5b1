// The command line, and the exit codes.
import cli
import io
import system
import ./labels
import ./recording
import ./report
import ./riff

// Edits the titles and cue lists of WAVE recordings, and writes as little as it can.
type Command =
  | show(file: cli.File)    // print the tags and cues
  | chunks(file: cli.File)  // list the chunks, and which of them may move

Command is cli.Cli

fn Command.file_name(self) -> Str {
  match self {
    :show(file) | :chunks(file) => file.text()
  }
}

fn show_labels(path: Path) -> Text {
  file = recording.open_to_read(path)
  layout = riff.scan(file.size, (at, size) => file.read(at, size))
  labels.load(layout, (at, size) => file.read(at, size)).listing()
}

fn list_chunks(path: Path) -> Text {
  file = recording.open_to_read(path)
  report.chunk_table(riff.scan(file.size, (at, size) => file.read(at, size)))
}

// Returns what to print.
fn run(command: Command) -> Text {
  match command {
    :show(file) => show_labels(file.path())
    :chunks(file) => list_chunks(file.path())
  }
}

fn report_error(exit_code: u8, message: Str) -> u8 {
  io.report(exit_code, "retag: {system.unquoted_line(message)}")
}

fn main() -> u8 {
  command = cli.read<Command>("retag") catch e { return cli.report(e) }
  output = run(command) catch failure {
    name = command.file_name()
    return match failure {
      riff.Damaged(e) => report_error(1, "{name}: {e}")
      io.Error(e) => report_error(3, "{e.unquoted()}")
    }
  }

  io.write_stdout(output) catch e { return report_error(4, "the output was lost: {e}") }
  0
}
