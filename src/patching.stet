// Makes an edit in the file itself. It saves an undo record beside the file, writes and syncs, and
// then removes the record.
part of recording

import file_details
import io
import ./undo
import ./writes { Write, are_in_order }

// `landmarks` has the offsets of bytes that stay as they are. Returns the undo record's size.
pub fn Recording.patch(take self, writes: [Write], new_size: Size, landmarks: [Size]) -> Size {
  proved require are_in_order(writes, 0, new_size)

  // Nothing is overwritten or cut off until the undo record is safe, where the next run will look.
  claim before file_details.with_parent(path, _) { identical(path, @undo_path()) }
  claim before io.File.write_at(_, _, _) { io.Folder.save_new returned _ }
  claim before io.File.resize(_, _) { io.Folder.save_new returned _ }

  // The last look comes after the slow work of saving it.
  claim before Recording.overwrite(_, _, _, _) {
    after io.Folder.save_new returned _ { Recording.check_unchanged returned _ }
  }

  // An edit that keeps the file's size can't cut off what another program appends.
  claim before io.File.resize(_, _) { new_size != @size() }

  // Once the file is touched, the record stays until all of the new bytes, or all of the old ones,
  // are on the disk.
  claim before io.Folder.remove(_, _, _) {
    last Recording.overwrite returned _ or Recording.overwrite never called
  }

  claim before Recording.overwrite(_, _, _, _) { io.Folder.remove never called }

  // An edit that has succeeded won't be undone.
  claim if succeeds {
    last Recording.overwrite returned _
      and last io.Folder.remove(_, name, _) returned _
      and io.Folder.save_new(path: name) returned _
  }

  contents = writes.map(write => (write.offset, @contents_of(write)))
  record = undo.for_edit(contents, @size(), new_size, landmarks, (at, size) => @read(at, size))
  saved = record.encode()

  // The record is removed through its open folder, which may be renamed meanwhile.
  file_details.with_parent(@undo_path(), (folder, name) => {
    // What's saved and removed is that very path: its last name, in its folder.
    claim before io.Folder.save_new(saved_in, saved_as, _) {
      identical(saved_in, folder) and saved_as == name
    }

    claim before io.Folder.remove(removed_from, removed, _) {
      identical(removed_from, folder) and removed == name
    }

    // Saving over a file that someone has planted would keep that one's owner or permissions.
    folder.save_new(name, saved, mode: 0o644)
    @check_unchanged() catch failure {
      folder.remove(name)
      fail failure
    }

    @overwrite(contents, record.old_size, record.new_size) catch failure {
      // If this fails too, the record stays, and the next run finishes the job.
      @roll_back(record, folder, name) catch _ {}
      fail failure
    }

    folder.remove(name)
  })

  saved.size
}

fn Recording.contents_of(self, write: Write) -> List<u8> {
  match write.source {
    :new_bytes(bytes) => bytes
    :old_bytes(offset, size) => @read(offset, size)
  }
}

fn Recording.overwrite(self, contents: [(Size, List<u8>)], from_size: Size, size: Size) {
  claim if succeeds { io.File.sync returned _ }
  claim before io.File.write_at(_, _, _) { io.File.sync never called }
  claim before io.File.sync(_) {
    io.File.write_at.calls.size == contents.size
      and (size == from_size or io.File.resize(_, size) returned _)
  }

  // This cuts off whatever has been appended since the last look, so it comes first, or not at all.
  if size != from_size { @file.resize(size) }
  for (offset, bytes) in contents { @file.write_at(offset, bytes) }
  @file.sync()
}

// Puts back what an earlier run's edit overwrote. Returns the recording as that leaves it.
fn Recording.undo_unfinished(take self, record: undo.Record) -> Recording {
  file_details.with_parent(@undo_path(), (folder, name) => {
    @check_unchanged()
    @roll_back(record, folder, name)
  })

  found = look_at(@file)
  Recording { ..self, found, unfinished: none }
}

// The record is saved in that folder, under that name.
fn Recording.roll_back(self, record: undo.Record, folder: io.Folder, name: Str) {
  claim before io.Folder.remove(_, _, _) { last Recording.overwrite returned _ }

  contents = record.patches.map(patch => (patch.offset, patch.before))
  @overwrite(contents, record.new_size, record.old_size)
  folder.remove(name)
}
