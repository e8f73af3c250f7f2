// Works out a script, by asking the caller for checksums and searching the file for them.
import /share/checksum { Scheme }
import /share/instruction { Instruction }
import /share/protocol { BlockSize, FileSize, Question, Run }
import ./attempt { Attempt }
import ./index { Block, Index }
import ./refine { Round, block_size_step }
import ./script { Script }
import ./search
import ./served { ServedFile }

const finest_block_size = 64

// `ask` returns the caller's checksums.
pub fn make_script<E>(
  file: ServedFile,
  old_size: FileSize,
  attempt: Attempt,
  ask: fn(Question) -> List<u8> fails E,
) -> Script {
  claim if succeeds { result.size == file.size }
  claim if succeeds and attempt.scheme is none { result.saved == 0 }

  var script = Script()
  script.add(Instruction { size: file.size })
  scheme = attempt.scheme else return script
  for number, block_size in block_sizes(max(old_size, file.size)) {
    invariant script.size == file.size

    round = if number == 0 {
      first_round(file.size, old_size, scheme, block_size)
    } else {
      refine.next_round(script, old_size, scheme, block_size)
    }

    Round { question, inserts } = round else continue
    script = search.improve(script, inserts, file, index_of(question, ask(question)))
  }

  script
}

// Asks about every block, to search the whole file, unless a block wouldn't fit in both files.
fn first_round(
  new_size: FileSize,
  old_size: FileSize,
  scheme: Scheme,
  block_size: BlockSize,
) -> Round? {
  if min(old_size, new_size) < block_size { return none }
  whole = Run { offset: 0, count: old_size / block_size }
  Round { question: Question { scheme, block_size, runs: [whole] }, inserts: Set.of([0]) }
}

// Each round's block size. The first is about the square root of the file's size, which balances
// the checksums' cost against what one edit spoils.
fn block_sizes(file_size: FileSize) -> List<BlockSize> {
  var sizes: List<BlockSize> = [finest_block_size]
  while sizes[0] * sizes[0] < file_size { sizes.insert(0, sizes[0] * block_size_step) }

  sizes
}

fn index_of(question: Question, answer: [u8]) -> Index {
  require answer.size == question.answer_size()

  pair_size = question.scheme.pair_size()
  var blocks = List<Block>()
  for run in question.runs {
    for number in 0..run.count {
      (quick, strong) = question.scheme.read_pair(answer.chunk(blocks.size, pair_size))
      blocks.push(Block { quick, strong, offset: run.offset + number * question.block_size })
    }
  }

  Index(question.scheme, question.block_size, blocks)
}
