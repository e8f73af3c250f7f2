// Searches stretches of the served file for a caller's blocks, a chunk at a time.
import /share/instruction { Instruction }
import ./index { Index, Match }
import ./script { Script, total_size }
import ./served { ServedFile }

// Each byte that `later` copies is one that `earlier` copied from the same place, or else one that
// the index vouches for at that very offset of the file.
pub spec fn adds_only_vouched(earlier: Script, later: Script, index: Index, file: [u8]) -> Bool {
  every offset in 0..later.size {
    if later.origin_of(offset) is some(from) {
      earlier.origin_of(offset) == from or index.vouches_for_byte(file, offset, from)
    }
  }
}

// Searches the inserts at these positions of `earlier`, and keeps its other instructions. It starts
// on no more chunks once it has `quota` instructions.
pub fn improve(
  earlier: Script,
  inserts: Set<Int>,
  file: ServedFile,
  index: Index,
  quota: Size,
) -> Script {
  claim if succeeds { result.size == earlier.size }
  claim every contents: List<u8> {
    if succeeds and file.holds(contents) { adds_only_vouched(earlier, result, index, contents) }
  }

  var script = Script()
  for position, instruction in earlier.instructions {
    invariant script.size == total_size(earlier.instructions[..position])

    proof earlier.follows_instruction(position)
    if inserts.has(position) {
      extend(edit script, instruction.size, file, index, quota)
    } else {
      script.add(instruction)
    }
  }

  script
}

// Extends `script` over the next `size` bytes of the file.
fn extend(edit script: Script, size: Size, file: ServedFile, index: Index, quota: Size) {
  claim if succeeds { script.size == old script.size + size }
  claim every contents: List<u8> {
    if succeeds and file.holds(contents) { adds_only_vouched(old script, script, index, contents) }
  }

  end = script.size + size
  while end - script.size >= index.block_size and script.instructions.size < quota {
    invariant every contents: List<u8> {
      if file.holds(contents) { adds_only_vouched(old script, script, index, contents) }
    }

    chunk = file.read(script.size, min(end - script.size, served.chunk_size + index.block_size))
    search_chunk(edit script, chunk, index)
  }

  script.add(Instruction { size: end - script.size })
}

// Leaves out the last bytes if a block could still begin among them. The next chunk starts there.
fn search_chunk(edit script: Script, chunk: [u8], index: Index) {
  claim script.size <= old script.size + chunk.size

  // A block is only copied to a place whose bytes have that block's strong checksum.
  claim before Script.add(so_far, next) {
    at = so_far.size - old script.size
    if next.from is some(from) {
      next.size == index.block_size
        and 0 <= at
        and at + next.size <= chunk.size
        and index.vouches_for(chunk[at..at + next.size], from)
    }
  }

  claim every contents: List<u8> {
    if appears_at(contents, chunk, old script.size) {
      adds_only_vouched(old script, script, index, contents)
    }
  }

  var rest = chunk
  while rest.size >= index.block_size {
    invariant script.size + rest.size == old script.size + chunk.size

    Match { at, from } = index.first_match(rest, script.expected_from())
      else return script.add(Instruction { size: rest.size - index.block_size + 1 })

    script.add(Instruction { size: at })
    script.add(Instruction { size: index.block_size, from })
    rest = rest[at + index.block_size..]
  }
}
