// A recording on the disk.
import file_details
import io

pub type Recording { file: io.File, pub readonly size: Size }

pub fn open_to_read(path: Path) -> Recording {
  file = file_details.open_regular_file(path)
  size = file.size()
  Recording { file, size }
}

pub fn Recording.read(self, offset: Size, size: Size) -> List<u8> {
  @file.read_exact(offset, size) else fail @file.error(:changed)
}
