// What a caller's answer says about its old copy, read straight from its bytes as PROTOCOL.md lays
// them out. Only claims use this, so it shares nothing with the code that indexes an answer.
import /share/checksum { Scheme, quick_size }
import /share/protocol { Question, Run }

// Where each block of these runs is in the old copy, in the order of the answer.
pub spec fn block_offsets(runs: [Run], block_size: Int) -> [Int] {
  runs.flat_map(run => range_list(0, run.count).map(number => run.offset + number * block_size))
}

// Where the strong checksum of the block with this number is in an answer.
pub spec fn strong_position(scheme: Scheme, number: Int) -> Int {
  number * (quick_size + scheme.strong_size) + quick_size
}

// The caller sent `strong` as the strong checksum of its block at `from`.
pub spec fn was_sent(question: Question, answer: [u8], from: Int, strong: [u8]) -> Bool {
  any number, offset in block_offsets(question.runs, question.block_size) {
    offset == from and appears_at(answer, strong, strong_position(question.scheme, number))
  }
}

// The byte of `file` at `offset` may be copied from `from`. It's in a block-sized window whose
// strong checksum the caller sent, for the block that has the matching byte at `from`.
pub spec fn vouches_for_byte(
  question: Question,
  answer: [u8],
  file: [u8],
  offset: Int,
  from: Int,
) -> Bool {
  any start in 0..=file.size - question.block_size {
    strong = question.scheme.strong_bytes(file[start..start + question.block_size])
    start <= offset < start + question.block_size
      and was_sent(question, answer, from - (offset - start), strong)
  }
}

// The answer has the true strong checksum of each block of `old_copy` that was asked about.
pub spec fn is_honest(question: Question, answer: [u8], old_copy: [u8]) -> Bool {
  every number, from in block_offsets(question.runs, question.block_size) {
    0 <= from <= old_copy.size - question.block_size
      and appears_at(
        answer,
        question.scheme.strong_bytes(old_copy[from..from + question.block_size]),
        strong_position(question.scheme, number),
      )
  }
}

// Some window of the file differs from one of the old copy, and yet has its strong checksum.
pub spec fn has_collision(question: Question, old_copy: [u8], file: [u8]) -> Bool {
  any start in 0..=file.size - question.block_size {
    any from in 0..=old_copy.size - question.block_size {
      window = file[start..start + question.block_size]
      block = old_copy[from..from + question.block_size]
      window != block
        and question.scheme.strong_bytes(window) == question.scheme.strong_bytes(block)
    }
  }
}

proof fn vouched_byte_is_right(
  question: Question,
  answer: [u8],
  old_copy: [u8],
  file: [u8],
  offset: Int,
  from: Int,
) {
  about vouches_for_byte(question, answer, file, offset, from),
    is_honest(question, answer, old_copy)

  require vouches_for_byte(question, answer, file, offset, from)
  require is_honest(question, answer, old_copy), not has_collision(question, old_copy, file)

  claim 0 <= offset < file.size and 0 <= from < old_copy.size and old_copy[from] == file[offset]

  size = question.block_size
  prove every start in 0..=file.size - size {
    window = file[start..start + size]
    if start <= offset < start + size
        and was_sent(
          question,
          answer,
          from - (offset - start),
          question.scheme.strong_bytes(window),
        ) {
      0 <= from < old_copy.size and old_copy[from] == file[offset]
    }
  }
}
