// An undo record holds what an edit is about to overwrite. While one exists, the edit hasn't
// happened. It's saved as a CRC-32 and then the encoded record.
import bytes { Bytes }
import crc
import ./riff

// Bytes that the edit cuts off the end of the file count as becoming zeros.
pub data Patch { offset: Size, before: List<u8>, after: List<u8> } where before.size == after.size

// Bytes that the edit leaves alone, by which the file is recognized.
pub data Landmark { offset: Size, bytes: List<u8> }

pub data Record { old_size: Size, new_size: Size, patches: List<Patch>, landmarks: List<Landmark> }

Record is Bytes { is_saved = true }

// The record of an edit that writes each of `contents` at its offset, and leaves the file alone at
// `landmark_offsets`. `read(offset, size)` returns that part of the file, as it is before the edit.
pub fn for_edit<E>(
  contents: [(Size, List<u8>)],
  old_size: Size,
  new_size: Size,
  landmark_offsets: [Size],
  read: fn(Size, Size) -> List<u8> fails E,
) -> Record {
  var patches = List<Patch>()
  for (offset, written) in contents {
    if offset >= old_size { continue }
    after = written.first_items(old_size - offset)
    patches.push(Patch { offset, before: read(offset, after.size), after })
  }

  if new_size < old_size {
    before = read(new_size, old_size - new_size)
    patches.push(Patch { offset: new_size, after: List.filled(before.size, 0), before })
  }

  landmarks =
    landmark_offsets.map(offset => Landmark { offset, bytes: read(offset, riff.header_size) })
  Record { old_size, new_size, patches, landmarks }
}

pub fn Record.encode(self) -> List<u8> {
  body = bytes.encode(self)
  concat([crc.crc32(0, body).le_bytes(), body])
}

pub fn decode(saved: [u8]) -> Record? {
  checksum = try saved.le32(0)
  if checksum != crc.crc32(0, saved[4..]) { return none }
  bytes.try_decode<Record>(saved[4..])
}

// Whether the edit could have left the file like this. It couldn't if the file has been replaced
// since, and undoing would then damage it. `read` gives zeros past the end of the file.
pub fn Record.describes<E>(
  self,
  file_size: Size,
  read: fn(Size, Size) -> List<u8> fails E,
) -> Bool {
  min(@old_size, @new_size) <= file_size <= max(@old_size, @new_size)
    and @landmarks.all(mark => read(mark.offset, mark.bytes.size) == mark.bytes)
    and @patches.all(patch => patch.could_leave(read(patch.offset, patch.before.size)))
}

fn Patch.could_leave(self, found: [u8]) -> Bool {
  every at, byte in found { byte == @before[at] or byte == @after[at] }
}

// Puts the old bytes back into a part of the file that was read from `offset`.
pub fn Record.restore(self, offset: Size, edit part: [u8]) {
  for patch in @patches {
    start = max(offset, patch.offset)
    end = min(offset + part.size, patch.offset + patch.before.size)
    if start >= end { continue }
    part[start - offset..end - offset].copy_from(
      patch.before[start - patch.offset..end - patch.offset]
    )
  }
}
