// An earlier copy of the file, which is only read. A missing one counts as empty.
import file_details
import io
import system { FileTime }
import /share/protocol { FileSize }

pub type OldCopy {
  pub readonly file: io.File?,
  pub readonly size: FileSize,
  pub readonly version: FileTime?,  // when its status last changed
}

pub fn missing() -> OldCopy { OldCopy { file: none, size: 0, version: none } }

pub fn open(path: Path) -> OldCopy {
  file = file_details.open_regular_file(path) catch io.Error { reason: :missing, .. } {
    return missing()
  }

  size = FileSize.of(file.size()) else fail file.error(:too_large)
  version = file_details.metadata_of(file).changed
  OldCopy { file, size, version }
}

pub fn OldCopy.read(self, offset: Size, size: Size) -> List<u8> {
  require offset + size <= @size

  file = @file else return []
  file.read_exact(offset, size) else fail file.error(:changed)
}
