// Makes an edit in a new copy of the file.
part of recording

import file_changes
import file_details
import system
import ./writes { Write, are_in_order }

const copy_block_size = 8 << 20

// Streams the edited file into a new one, which then takes the old one's name. Sliding the sound
// over itself would write it twice, since it would have to go in the undo record too.
pub fn Recording.replace_with_copy(take self, writes: [Write], new_size: Size) {
  proved require are_in_order(writes, 0, new_size)

  // The last look comes after all of the copy is synced, which may take seconds.
  claim before system.OpenFile.write_at(_, _, _) { system.OpenFile.sync never called }
  claim before file_changes.PendingFile.commit_unsynced(_) {
    system.OpenFile.sync returned _
      and after system.OpenFile.sync(_) returned _ { Recording.check_unchanged returned _ }
  }

  claim before file_changes.PendingFile.commit(_) {
    file_changes.PendingFile.commit_unsynced returned _
  }

  claim if succeeds { file_changes.PendingFile.commit returned _ }

  file_details.with_parent(@path, (folder, name) => {
    file_changes.with_uncommitted_file_in(folder, name, file_changes.SaveOptions {}, draft => {
      @write_copy(writes, new_size, draft.file)
      draft.file.sync()
      @check_unchanged()
      draft.commit_unsynced()
      draft.commit()  // This makes the new name durable.
    })
  })
}

fn Recording.write_copy(self, writes: [Write], new_size: Size, target: system.OpenFile) {
  proved require are_in_order(writes, 0, new_size)

  var done: Size = 0
  for write in writes {
    @stream(done, write.offset, target, at: done)
    match write.source {
      :new_bytes(bytes) => target.write_at(write.offset, bytes)
      :old_bytes(offset, size) => @stream(offset, offset + size, target, at: write.offset)
    }

    done = write.offset + write.size()
  }

  @stream(done, new_size, target, at: done)
}

fn Recording.stream(self, start: Size, end: Size, target: system.OpenFile, at: Size) {
  require start <= end

  for offset in start..end by copy_block_size {
    target.write_at(at + offset - start, @read(offset, min(copy_block_size, end - offset)))
  }
}
