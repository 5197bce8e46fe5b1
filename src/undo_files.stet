// Where a recording's undo record is kept, and whose records are trusted.
import file_details
import io
import unix { Metadata, Process }

const root = 0
const group_and_others_write = 0o022

pub data Untrusted { path: Text }

pub fn path_beside(recording: Path) -> Path { "{recording}.retag-undo" }

// Returns what's saved at that path, or none if nothing is.
pub fn read_trusted(path: Path, recording: Metadata) -> List<u8>? {
  // This is what has the name, even if it's a link or can't be opened. The name is invalid if it's
  // too long, and then no record can have been saved under it.
  entry = file_details.metadata(path, follow: false) catch io.Error { reason: :invalid, .. } {
    none
  }

  named = try entry
  if is_trusted(named, recording, Process.user()) {
    // Something else may have taken the name since.
    file = file_details.open_regular_file(path)
    opened = file_details.metadata_of(file)
    if opened.is_same_file(named) and is_trusted(opened, recording, Process.user()) {
      return file.read_all()
    }
  }

  fail Untrusted { path: path.display() }
}

// A record can change any of its recording, so it has to come from someone who could do that
// anyway. Anyone may have made a link, to a file that was never meant to be this record.
fn is_trusted(record: Metadata, recording: Metadata, runner: Int) -> Bool {
  writers = record.mode & group_and_others_write
  (record.user == recording.user or record.user == runner or record.user == root)
    and record.kind == :file
    and record.links == 1
    and (writers == 0 or (record.group == recording.group and recording.mode & writers == writers))
}
