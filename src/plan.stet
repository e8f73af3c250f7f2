// Works out a script, by asking the caller for checksums and searching the file for them.
import /share/checksum { Scheme }
import /share/instruction { Instruction }
import /share/protocol { FileSize, Question, Run }
import ./index { Block, Index }
import ./script { Script }
import ./search
import ./served { ServedFile }

const finest_block_size = 64
const block_size_step = 4

pub const scheme: Scheme = Scheme { seed: 0x9e3779b97f4a7c15, strong_size: 8 }

// `ask` returns the caller's checksums.
pub fn make_script<E>(
  file: ServedFile,
  old_size: FileSize,
  ask: fn(Question) -> List<u8> fails E,
) -> Script {
  claim if succeeds { result.size == file.size }

  var script = Script()
  block_size = first_block_size(max(old_size, file.size))
  if min(old_size, file.size) < block_size {
    script.add(Instruction { size: file.size })
    return script
  }

  question = Question {
    scheme,
    block_size,
    runs: [Run { offset: 0, count: old_size / block_size }],
  }

  search.extend(edit script, file.size, file, index_of(question, ask(question)))
  script
}

// About the square root, which balances the checksums' size against what one edit spoils.
fn first_block_size(file_size: FileSize) -> Size {
  var size: Size = finest_block_size
  while size * size < file_size { size *= block_size_step }
  size
}

fn index_of(question: Question, answer: [u8]) -> Index {
  require answer.size == question.answer_size()

  pair_size = question.scheme.pair_size()
  var blocks = List<Block>()
  for run in question.runs {
    for number in 0..run.count {
      (quick, strong) = question.scheme.read_pair(answer.chunk(blocks.size, pair_size))
      blocks.push(Block { quick, strong, offset: run.offset + number * question.block_size })
    }
  }

  Index(question.scheme, question.block_size, blocks)
}
