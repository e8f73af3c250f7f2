// Works out a script, by asking the caller for checksums and searching the file for them.
import /share/checksum { Scheme }
import /share/instruction { Instruction }
import /share/protocol { BlockSize, FileSize, Question, Run }
import ./attempt { Attempt }
import ./index { Block, Index }
import ./refine { Round, block_size_step }
import ./script { Script }
import ./search
import ./served { ServedFile }

const finest_block_size = 64

// Call `next_round` and `apply` in turn until there's no round left.
pub type Planner {
  pub readonly script: Script,
  pub readonly attempt: Attempt,
  old_size: FileSize,
  sizes_tried: Size = 0,
}

pub fn Planner.new(new_size: FileSize, old_size: FileSize, attempt: Attempt) -> Planner {
  claim result.script.size == new_size and result.script.saved == 0

  var script = Script()
  script.add(Instruction { size: new_size })
  Planner { script, attempt, old_size }
}

pub fn Planner.next_round(edit self) -> Round? {
  claim if result is some(round) { @attempt.scheme == round.question.scheme }

  scheme = try @attempt.scheme
  sizes = block_sizes(max(@old_size, @script.size))
  for block_size in sizes[@sizes_tried..] {
    round = if @sizes_tried == 0 {
      first_round(@script.size, @old_size, scheme, block_size)
    } else {
      refine.next_round(@script, @old_size, scheme, block_size)
    }

    @sizes_tried += 1
    if round is not none { return round }
  }

  none
}

// Searches the file for the blocks whose checksums the caller sent.
pub fn Planner.apply(edit self, round: Round, answer: [u8], file: ServedFile) {
  claim @script.size == old @script.size

  @script = search.improve(@script, round.inserts, file, index_of(round.question, answer))
}

// Asks about every block, to search the whole file, unless a block wouldn't fit in both files.
fn first_round(
  new_size: FileSize,
  old_size: FileSize,
  scheme: Scheme,
  block_size: BlockSize,
) -> Round? {
  if min(old_size, new_size) < block_size { return none }
  whole = Run { offset: 0, count: old_size / block_size }
  Round { question: Question { scheme, block_size, runs: [whole] }, inserts: Set.of([0]) }
}

// Each round's block size. The first is about the square root of the file's size, which balances
// the checksums' cost against what one edit spoils.
fn block_sizes(file_size: FileSize) -> List<BlockSize> {
  var sizes: List<BlockSize> = [finest_block_size]
  while sizes[0] * sizes[0] < file_size { sizes.insert(0, sizes[0] * block_size_step) }

  sizes
}

fn index_of(question: Question, answer: [u8]) -> Index {
  require answer.size == question.answer_size()

  pair_size = question.scheme.pair_size()
  var blocks = List<Block>()
  for run in question.runs {
    for number in 0..run.count {
      (quick, strong) = question.scheme.read_pair(answer.chunk(blocks.size, pair_size))
      blocks.push(Block { quick, strong, offset: run.offset + number * question.block_size })
    }
  }

  Index(question.scheme, question.block_size, blocks)
}
