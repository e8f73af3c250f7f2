import random
import /share/checksum { Scheme }
import /share/protocol { Question }
import ./attempt { Attempt }

pub fn scheme_of(attempt: Attempt) -> Scheme { attempt.scheme else panic("it has no checksums") }

pub fn noise(seed: Int, size: Size) -> List<u8> {
  var generator = random.new(seed)
  generator.bytes(size)
}

// What an honest caller sends.
pub fn answer(question: Question, old_copy: [u8]) -> List<u8> {
  var pairs = List<u8>()
  for run in question.runs {
    bytes = old_copy[run.offset..run.offset + run.count * question.block_size]
    for block in bytes.chunks(question.block_size) { question.scheme.write_pair(block, edit pairs) }
  }

  pairs
}
