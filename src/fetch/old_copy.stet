// The member's old copy, which is only read. A missing one counts as empty.
import file_details
import io
import system { FileTime }
import /share/protocol { BlockSize, FileSize }

const chunk_size = 1 << 20

pub type OldCopy {
  pub readonly file: io.File?,
  pub readonly size: FileSize,
  pub readonly version: FileTime?,  // when its status last changed
}

pub fn open(path: Path) -> OldCopy {
  file = file_details.open_regular_file(path) catch io.Error { reason: :missing, .. } {
    return OldCopy { file: none, size: 0, version: none }
  }

  size = FileSize.of(file.size()) else fail file.error(:too_large)
  version = file_details.metadata_of(file).changed
  OldCopy { file, size, version }
}

// Passes on `count` blocks from `start`, several whole ones at a time.
pub fn OldCopy.read_blocks<E>(
  self,
  start: Size,
  count: Size,
  block_size: BlockSize,
  use: fn([u8]) fails E | io.Error,
) fails E | io.Error {
  require start + count * block_size <= @size

  file = @file else return
  end = start + count * block_size
  step = chunk_size.round_up(block_size)
  var offset: Int = start
  while offset < end {
    use(file.read_exact(offset, min(step, end - offset)) else fail file.error(:changed))
    offset += step
  }
}
