// A recording on the disk, which changes completely or not at all. This file opens and reads it.
//
// If an undo record is there when the file is opened, its edit never finished. An editor then puts
// the old bytes back, and a reader sees them without changing anything.
part locking, patching, copying

import file_details
import io
import ./undo
import ./undo_files

// The file is locked for as long as this is kept.
pub type Recording {
  name: Path,  // as it was given, which may be a link to `path`
  path: Path,
  file: io.File,
  found: Look,  // from just after the file was locked, or after an unfinished edit was undone
  unfinished: undo.Record?,
}

pub data StrayUndoRecord { path: Text }

pub fn open_to_read(path: Path) -> Recording {
  open(path, is_shared: true, target => file_details.open_regular_file(target))
}

pub fn open_to_edit(path: Path) -> Recording {
  claim before Recording.overwrite(_, _, _, _) { Recording.check_unchanged returned _ }

  var recording = open(path, is_shared: false, target => io.open_to_write(target, create: false))
  if recording.unfinished.take() is some(record) { recording = recording.undo_unfinished(record) }

  // An earlier run may have been killed before its last step was durable, and this one builds on
  // it.
  io.sync_parent(recording.path)
  recording
}

fn open(name: Path, is_shared: Bool, open_file: fn(Path) -> io.File fails io.Error) -> Recording {
  // A link and its target have to share one undo record.
  path = file_details.resolve_link(name)
  file = open_locked(path, is_shared, open_file)
  found = look_at(file)
  var recording = Recording { name, path, file, found, unfinished: none }
  recording.unfinished = recording.load_undo_record()
  recording
}

fn Recording.undo_path(self) -> Path { undo_files.path_beside(@path) }

fn Recording.load_undo_record(self) -> undo.Record? {
  saved = try undo_files.read_trusted(@undo_path(), @found)
  if undo.decode(saved) is some(record)
      and record.describes(@size_on_disk(), (at, size) => @read(at, size)) {
    return record
  }

  // A file that changes while it's read may only seem not to match.
  @check_unchanged()
  fail StrayUndoRecord { path: @undo_path().display() }
}

fn Recording.size_on_disk(self) -> Size { Size(@found.size) }

pub fn Recording.size(self) -> Size { @unfinished?.old_size else @size_on_disk() }

// Past the end of the file this gives zeros, as the file would hold if it were extended.
pub fn Recording.read(self, offset: Size, size: Size) -> List<u8> {
  stored = (min(@size(), @size_on_disk()) - offset).clamp(0, size)
  var bytes = @file.read_exact(offset, stored) else fail @file.error(:changed)
  bytes.grow_to(size, 0)
  if @unfinished is some(record) { record.restore(offset, edit bytes) }
  bytes
}
