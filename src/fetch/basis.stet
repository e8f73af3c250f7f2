// All that a script may copy from, which the server takes for one old copy: the spare, and then the
// member's old copy. The spare is a draft that was set aside, and usually there's none.
//
// The spare comes first since it's the start of a file. The rest of that file is then looked for at
// the end of the basis, which is where the old copy has it.
import io
import /share/protocol { BlockSize, OldSize }
import ./old_copy { OldCopy }

const chunk_size = 1 << 20

pub data Basis { spare: OldCopy, old_copy: OldCopy }

pub fn Basis.size(self) -> OldSize { @spare.size + @old_copy.size }

// Passes on `count` blocks from `start`, several whole ones at a time.
pub fn Basis.read_blocks<E>(
  self,
  start: Size,
  count: Size,
  block_size: BlockSize,
  use: fn([u8]) fails E | io.Error,
) fails E | io.Error {
  require start + count * block_size <= @size()

  end = start + count * block_size
  step = chunk_size.round_up(block_size)
  var offset: Int = start
  while offset < end {
    use(@read(offset, min(step, end - offset)))
    offset += step
  }
}

pub fn Basis.read(self, offset: Size, size: Size) -> List<u8> {
  claim if succeeds { result.size <= size }

  if offset >= @spare.size { return @old_copy.read(offset - @spare.size, size) }
  in_spare = min(size, @spare.size - offset)
  @spare.read(offset, in_spare) + @old_copy.read(0, size - in_spare)
}
