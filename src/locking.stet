// Shares the file with other runs and other programs.
//
// Runs take turns by a lock, which other programs ignore. So an editor takes a last look at the
// file just before it changes it, with nothing slow in between, and gives up if it isn't as it was
// found.
part of recording

import file_details
import io
import unix { Metadata }

// The metadata of a file that isn't too large to work with.
type Look = Metadata where Size.of(it.size) is not none

fn look_at(file: io.File) -> Look {
  Look.of(file_details.metadata_of(file)) else fail file.error(:too_large)
}

fn open_locked(
  path: Path,
  is_shared: Bool,
  open_file: fn(Path) -> io.File fails io.Error,
) -> io.File {
  loop {
    file = open_file(path)
    file.lock(shared: is_shared)

    // The run that had the lock may have replaced the file with a copy.
    if io.stat(path) is some(named) and named.is_same_file(file.stat()) { return file }
  }
}

// Fails if another program has changed the file, or its name no longer leads to it.
pub fn Recording.check_unchanged(self) {
  is_unchanged = is_as_found(file_details.metadata(@name, follow: true), @found)
    and is_as_found(file_details.metadata(@path, follow: false), @found)
  if not is_unchanged { fail @file.error(:changed) }
}

// A program may put `modified` back, as `cp -p` does, but it can't do that to `changed`.
fn is_as_found(named: Metadata?, found: Metadata) -> Bool {
  now = named else return false
  now.is_same_file(found)
    and (now.size, now.modified, now.changed) == (found.size, found.modified, found.changed)
}
