// The command line, and the exit codes.
import cli
import file_details
import io
import system
import ./report
import ./riff

// Edits the titles and cue lists of WAVE recordings, and writes as little as it can.
type Command =
  | chunks(file: cli.File)  // list the chunks, and which of them may move

Command is cli.Cli

fn list_chunks(path: Path) -> Text {
  file = file_details.open_regular_file(path)
  layout =
    riff.scan(file.size(), (at, size) => file.read_exact(at, size) else fail file.error(:changed))
  report.chunk_table(layout)
}

fn report_error(exit_code: u8, message: Str) -> u8 {
  io.report(exit_code, "retag: {system.unquoted_line(message)}")
}

fn main() -> u8 {
  :chunks(file) = cli.read<Command>("retag") catch e { return cli.report(e) }
  output = list_chunks(file.path()) catch failure {
    return match failure {
      riff.Damaged(e) => report_error(1, "{file.text()}: {e}")
      io.Error(e) => report_error(3, "{e.unquoted()}")
    }
  }

  io.write_stdout(output) catch e { return report_error(4, "the output was lost: {e}") }
  0
}
