// What a caller's answer says about its old copy, read straight from its bytes as PROTOCOL.md lays
// them out. Only claims use this, so it shares nothing with the code that indexes an answer.
import /share/checksum { quick_size }
import /share/protocol { Question, Run }

// Where each block of these runs is in the old copy, in the order of the answer.
pub spec fn block_offsets(runs: [Run], block_size: Int) -> [Int] {
  runs.flat_map(run => range_list(0, run.count).map(number => run.offset + number * block_size))
}

// The caller sent `strong` as the strong checksum of its block at `from`.
pub spec fn was_sent(question: Question, answer: [u8], from: Int, strong: [u8]) -> Bool {
  any number, offset in block_offsets(question.runs, question.block_size) {
    offset == from
      and appears_at(
        answer,
        strong,
        number * (quick_size + question.scheme.strong_size) + quick_size,
      )
  }
}

// The byte of `file` at `offset` may be copied from `from`. It's in a block-sized window whose
// strong checksum the caller sent, for the block that has the matching byte at `from`.
pub spec fn vouches_for_byte(
  question: Question,
  answer: [u8],
  file: [u8],
  offset: Int,
  from: Int,
) -> Bool {
  any start in 0..=file.size - question.block_size {
    strong = question.scheme.strong_bytes(file[start..start + question.block_size])
    start <= offset < start + question.block_size
      and was_sent(question, answer, from - (offset - start), strong)
  }
}
