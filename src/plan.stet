// Works out a script, by asking the caller for checksums and searching the file for them.
import cores
import /share/checksum { Scheme }
import /share/instruction { Instruction }
import /share/protocol { BlockSize, Coding, FileSize, OldSize, Question, Refusal, Run }
import ./attempt { Attempt }
import ./estimate
import ./evidence { block_offsets, strong_position, vouches_for_byte, was_sent }
import ./index { Block, Index }
import ./refine { Round, block_size_step }
import ./script { Script }
import ./search
import ./served { ServedFile }

const finest_block_size = 64

// Bounds a script's memory. Once it's this long, what hasn't been found yet is sent as it is.
const instruction_quota = 1 << 20

// Call `next_round` and `apply` in turn until there's no round left. Both may sort a million items,
// which they do on a helper thread so as not to hold up other callers.
pub type Planner {
  pub readonly script: Script,
  pub readonly attempt: Attempt,
  old_size: OldSize,
  coding: Coding,
  quota: Size,
  last_block_size: BlockSize? = none,
}

pub fn Planner.new(
  new_size: FileSize,
  old_size: OldSize,
  attempt: Attempt,
  coding: Coding,
  quota: Size = instruction_quota,
) -> Planner {
  claim result.script.size == new_size and result.script.saved == 0
  claim every offset: Int { result.script.origin_of(offset) is none }

  var script = Script()
  script.add(Instruction { size: new_size })
  Planner { script, attempt, old_size, coding, quota }
}

pub fn Planner.next_round(self, file: ServedFile) -> Round? {
  claim if succeeds and result is some(round) { @attempt.scheme == round.question.scheme }

  scheme = try @attempt.scheme
  if @script.instructions.size >= @quota { return none }
  for number, block_size in block_sizes(max(@old_size, @script.size)) {
    if @last_block_size is some(last) and block_size >= last { continue }
    round = if number == 0 {
      first_round(@script.size, @old_size, scheme, block_size)
    } else {
      @finer_round(scheme, block_size, file)
    }

    if round is not none { return round }
  }

  none
}

fn Planner.finer_round(self, scheme: Scheme, block_size: BlockSize, file: ServedFile) -> Round? {
  cheap_inserts = if @coding is :plain {
    Set<Int>()
  } else {
    prospects = cores.compute(
      () => Frozen.of(refine.prospects(@script, @old_size, scheme, block_size))
    ) else fail Refusal.busy
    estimate.cheap_inserts(prospects.value, file)
  }

  cores.compute(
    () => refine.next_round(@script, @old_size, scheme, block_size, cheap_inserts: cheap_inserts)
  ) else fail Refusal.busy
}

// Searches the file for the blocks whose checksums the caller sent.
pub fn Planner.apply(edit self, round: Round, answer: [u8], file: ServedFile) {
  claim @script.size == old @script.size

  // Each copied byte is either kept from an earlier round, or vouched for by this answer.
  claim every contents: List<u8> {
    if succeeds and file.holds(contents) {
      every offset in 0..@script.size {
        if @script.origin_of(offset) is some(from) {
          (old @script).origin_of(offset) == from
            or vouches_for_byte(round.question, answer, contents, offset, from)
        }
      }
    }
  }

  blocks = cores.compute(() => Frozen.of(index_of(round.question, answer))) else fail Refusal.busy
  prove has_only_what_was_sent(blocks.value, round.question, answer)
  @script = search.improve(@script, round.inserts, file, blocks.value, @quota)
  @last_block_size = round.question.block_size
}

// Asks about every block, to search the whole file, unless a block wouldn't fit in both files.
fn first_round(
  new_size: FileSize,
  old_size: OldSize,
  scheme: Scheme,
  block_size: BlockSize,
) -> Round? {
  if min(old_size, new_size) < block_size { return none }
  whole = Run { offset: 0, count: old_size / block_size }
  Round { question: Question { scheme, block_size, runs: [whole] }, inserts: Set.of([0]) }
}

// Each round's block size. The first is about the square root of the file's size, which balances
// the checksums' cost against what one edit spoils.
fn block_sizes(file_size: OldSize) -> List<BlockSize> {
  var sizes: List<BlockSize> = [finest_block_size]
  while sizes[0] * sizes[0] < file_size { sizes.insert(0, sizes[0] * block_size_step) }

  sizes
}

// Each of the index's strong checksums is one that the caller sent, for that very block.
spec fn has_only_what_was_sent(index: Index, question: Question, answer: [u8]) -> Bool {
  index.scheme == question.scheme
    and index.block_size == question.block_size
    and every block in index.blocks {
      was_sent(question, answer, block.offset, question.scheme.bytes_of(block.strong))
    }
}

proof fn index_speaks_for_answer(
  index: Index,
  question: Question,
  answer: [u8],
  file: [u8],
  offset: Int,
  from: Int,
) {
  about has_only_what_was_sent(index, question, answer), index.vouches_for_byte(file, offset, from)

  require has_only_what_was_sent(index, question, answer)
  require index.vouches_for_byte(file, offset, from)

  claim vouches_for_byte(question, answer, file, offset, from)
}

fn index_of(question: Question, answer: [u8]) -> Index {
  require answer.size == question.answer_size()
  claim has_only_what_was_sent(result, question, answer)

  pair_size = question.scheme.pair_size()
  var blocks = List<Block>()
  for position, run in question.runs {
    invariant are_in_order(blocks, question.scheme, answer)

    for number in 0..run.count {
      invariant blocks.map(block => Int(block.offset))
        == block_offsets(question.runs[..position], question.block_size)
          + range_list(0, number).map(each => run.offset + each * question.block_size)

      (quick, strong) = question.scheme.read_pair(answer.chunk(blocks.size, pair_size))
      blocks.push(Block { quick, strong, offset: run.offset + number * question.block_size })
    }
  }

  Index(question.scheme, question.block_size, blocks)
}

// Each block has the strong checksum that's at its own position in the answer.
spec fn are_in_order(blocks: [Block], scheme: Scheme, answer: [u8]) -> Bool {
  every number, block in blocks {
    appears_at(answer, scheme.bytes_of(block.strong), strong_position(scheme, number))
  }
}
