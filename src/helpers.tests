import random
import /share/checksum { Scheme }
import /share/packet
import /share/protocol { Question }
import ./attempt { Attempt }

pub fn scheme_of(attempt: Attempt) -> Scheme { attempt.scheme else panic("it has no checksums") }

pub fn noise(seed: Int, size: Size) -> List<u8> {
  var generator = random.new(seed)
  generator.bytes(size)
}

// Changes one byte in every `spacing`, which by default is in every other KiB.
pub fn marked(take file: List<u8>, start: Size = 500, spacing: Size = 2048) -> List<u8> {
  for offset in start..file.size by spacing { file[offset] ^= 1 }
  file
}

// What an honest caller sends.
pub fn answer(question: Question, old_copy: [u8]) -> List<u8> {
  var pairs = List<u8>()
  for run in question.runs {
    bytes = old_copy[run.offset..run.offset + run.count * question.block_size]
    for block in bytes.chunks(question.block_size) { question.scheme.write_pair(block, edit pairs) }
  }

  pairs
}

// What a caller makes of these bytes. It drops heartbeats, and a last packet that was cut short.
pub fn unpacked(wire: [u8]) -> List<u8> {
  var contents = List<u8>(), rest = wire
  while rest.cut('\n') is (line, some(after)) {
    rest = after
    if protocol.parse_reply(line) is some(:packet(size)) {
      body = after.slice(0, size) else break
      contents.append(packet.unpack(body) else panic("a packet is damaged"))
      rest = after[size..]
    } else if not line.is_empty() {
      expect line.starts_with("error ")
      contents.extend(concat([line, "\n"]))
    }
  }

  contents
}
