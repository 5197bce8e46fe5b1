// A recording on the disk, which changes completely or not at all.
//
// An edit saves an undo record beside the file, writes and syncs, and then removes the record. If a
// record is still there when the file is opened, an editor puts the old bytes back, and a reader
// sees them without changing anything.
//
// Other programs ignore the lock. So an editor takes a last look at the file just before it changes
// it, with nothing slow in between, and gives up if it isn't as it was found.
import file_changes
import file_details
import io
import system
import unix { Metadata }
import ./undo
import ./undo_files
import ./writes { Write, are_in_order }

const copy_block_size = 8 << 20

// The file is locked for as long as this is kept.
pub type Recording {
  name: Path,  // as it was given, which may be a link to `path`
  path: Path,
  file: io.File,
  found: Metadata,  // from before any of the file was read
  size_on_disk: Size,
  unfinished: undo.Record?,
}

pub data StrayUndoRecord { path: Text }

pub fn open_to_read(path: Path) -> Recording {
  open(path, is_shared: true, target => file_details.open_regular_file(target))
}

pub fn open_to_edit(path: Path) -> Recording {
  claim before Recording.overwrite(_, _, _, _) { Recording.check_unchanged returned _ }

  var recording = open(path, is_shared: false, target => io.open_to_write(target, create: false))
  if recording.unfinished.take() is some(record) {
    file_details.with_parent(recording.undo_path(), (folder, name) => {
      recording.check_unchanged()
      recording.roll_back(record, folder, name)
    })

    recording.found = file_details.metadata_of(recording.file)
    recording.size_on_disk = recording.file.size()
  }

  // An earlier run may have been killed before its last step was durable, and this one builds on
  // it.
  io.sync_parent(recording.path)
  recording
}

fn open(name: Path, is_shared: Bool, open_file: fn(Path) -> io.File fails io.Error) -> Recording {
  // A link and its target have to share one undo record.
  path = file_details.resolve_link(name)
  var file = open_file(path)
  loop {
    // The run that had the lock may have replaced the file with a copy.
    file.lock(shared: is_shared)
    if io.stat(path) is some(named) and named.is_same_file(file.stat()) { break }
    file = open_file(path)
  }

  found = file_details.metadata_of(file)
  size_on_disk = file.size()
  var recording = Recording { name, path, file, found, size_on_disk, unfinished: none }
  recording.unfinished = recording.load_undo_record()
  recording
}

// Fails if another program has changed the file, or its name no longer leads to it.
pub fn Recording.check_unchanged(self) {
  is_unchanged = is_as_found(file_details.metadata(@name, follow: true), @found)
    and is_as_found(file_details.metadata(@path, follow: false), @found)
  if not is_unchanged { fail @file.error(:changed) }
}

// A program may put `modified` back, as `cp -p` does, but it can't do that to `changed`.
fn is_as_found(named: Metadata?, found: Metadata) -> Bool {
  now = named else return false
  now.is_same_file(found)
    and (now.size, now.modified, now.changed) == (found.size, found.modified, found.changed)
}

fn Recording.undo_path(self) -> Path { undo_files.path_beside(@path) }

fn Recording.load_undo_record(self) -> undo.Record? {
  saved = try undo_files.read_trusted(@undo_path(), @found)
  if undo.decode(saved) is some(record)
      and record.describes(@size_on_disk, (at, size) => @read(at, size)) {
    return record
  }

  // A file that changes while it's read may only seem not to match.
  @check_unchanged()
  fail StrayUndoRecord { path: @undo_path().display() }
}

pub fn Recording.size(self) -> Size { @unfinished?.old_size else @size_on_disk }

// Past the end of the file this gives zeros, as the file would hold if it were extended.
pub fn Recording.read(self, offset: Size, size: Size) -> List<u8> {
  stored = (min(@size(), @size_on_disk) - offset).clamp(0, size)
  var bytes = @file.read_exact(offset, stored) else fail @file.error(:changed)
  bytes.grow_to(size, 0)
  if @unfinished is some(record) { record.restore(offset, edit bytes) }
  bytes
}

// `landmarks` has the offsets of bytes that stay as they are. Returns the undo record's size.
pub fn Recording.patch(take self, writes: [Write], new_size: Size, landmarks: [Size]) -> Size {
  proved require are_in_order(writes, 0, new_size)

  // Nothing is overwritten or cut off until the undo record is safe, where the next run will look.
  claim before file_details.with_parent(path, _) { identical(path, @undo_path()) }
  claim before io.File.write_at(_, _, _) { io.Folder.save_new returned _ }
  claim before io.File.resize(_, _) { io.Folder.save_new returned _ }

  // The last look comes after the slow work of saving it.
  claim before Recording.overwrite(_, _, _, _) {
    after io.Folder.save_new returned _ { Recording.check_unchanged returned _ }
  }

  // An edit that keeps the file's size can't cut off what another program appends.
  claim before io.File.resize(_, _) { new_size != @size() }

  // Once the file is touched, the record stays until all of the new bytes, or all of the old ones,
  // are on the disk.
  claim before io.Folder.remove(_, _, _) {
    last Recording.overwrite returned _ or Recording.overwrite never called
  }

  claim before Recording.overwrite(_, _, _, _) { io.Folder.remove never called }

  // An edit that has succeeded won't be undone.
  claim if succeeds {
    last Recording.overwrite returned _
      and last io.Folder.remove(_, name, _) returned _
      and io.Folder.save_new(path: name) returned _
  }

  contents = writes.map(write => (write.offset, @contents_of(write)))
  record = undo.for_edit(contents, @size(), new_size, landmarks, (at, size) => @read(at, size))
  saved = record.encode()

  // The record is removed through its open folder, which may be renamed meanwhile.
  file_details.with_parent(@undo_path(), (folder, name) => {
    // Saving over a file that someone has planted would keep that one's owner or permissions.
    folder.save_new(name, saved, mode: 0o644)
    @check_unchanged() catch failure {
      folder.remove(name)
      fail failure
    }

    @overwrite(contents, record.old_size, record.new_size) catch failure {
      // If this fails too, the record stays, and the next run finishes the job.
      @roll_back(record, folder, name) catch _ {}
      fail failure
    }

    folder.remove(name)
  })

  saved.size
}

fn Recording.contents_of(self, write: Write) -> List<u8> {
  match write.source {
    :new_bytes(bytes) => bytes
    :old_bytes(offset, size) => @read(offset, size)
  }
}

fn Recording.overwrite(self, contents: [(Size, List<u8>)], from_size: Size, size: Size) {
  claim if succeeds { io.File.sync returned _ }
  claim before io.File.write_at(_, _, _) { io.File.sync never called }
  claim before io.File.sync(_) {
    io.File.write_at.calls.size == contents.size
      and (size == from_size or io.File.resize(_, size) returned _)
  }

  // This cuts off whatever has been appended since the last look, so it comes first, or not at all.
  if size != from_size { @file.resize(size) }
  for (offset, bytes) in contents { @file.write_at(offset, bytes) }
  @file.sync()
}

// The record is saved in that folder, under that name.
fn Recording.roll_back(self, record: undo.Record, folder: io.Folder, name: Str) {
  claim before io.Folder.remove(_, _, _) { last Recording.overwrite returned _ }

  contents = record.patches.map(patch => (patch.offset, patch.before))
  @overwrite(contents, record.new_size, record.old_size)
  folder.remove(name)
}

// Streams the edited file into a new one, which then takes the old one's name. Sliding the sound
// over itself would write it twice, since it would have to go in the undo record too.
pub fn Recording.replace_with_copy(take self, writes: [Write], new_size: Size) {
  proved require are_in_order(writes, 0, new_size)

  // The last look comes after all of the copy is synced, which may take seconds.
  claim before system.OpenFile.write_at(_, _, _) { system.OpenFile.sync never called }
  claim before file_changes.PendingFile.commit_unsynced(_) {
    system.OpenFile.sync returned _
      and after system.OpenFile.sync(_) returned _ { Recording.check_unchanged returned _ }
  }

  claim before file_changes.PendingFile.commit(_) {
    file_changes.PendingFile.commit_unsynced returned _
  }

  claim if succeeds { file_changes.PendingFile.commit returned _ }

  file_details.with_parent(@path, (folder, name) => {
    file_changes.with_uncommitted_file_in(folder, name, file_changes.SaveOptions {}, draft => {
      @write_copy(writes, new_size, draft.file)
      draft.file.sync()
      @check_unchanged()
      draft.commit_unsynced()
      draft.commit()  // This makes the new name durable.
    })
  })
}

fn Recording.write_copy(self, writes: [Write], new_size: Size, target: system.OpenFile) {
  proved require are_in_order(writes, 0, new_size)

  var done: Size = 0
  for write in writes {
    @stream(done, write.offset, target, at: done)
    match write.source {
      :new_bytes(bytes) => target.write_at(write.offset, bytes)
      :old_bytes(offset, size) => @stream(offset, offset + size, target, at: write.offset)
    }

    done = write.offset + write.size()
  }

  @stream(done, new_size, target, at: done)
}

fn Recording.stream(self, start: Size, end: Size, target: system.OpenFile, at: Size) {
  require start <= end

  for offset in start..end by copy_block_size {
    target.write_at(at + offset - start, @read(offset, min(copy_block_size, end - offset)))
  }
}
