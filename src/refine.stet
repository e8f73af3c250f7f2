// Decides where finer checksums should pay.
//
// One changed byte spoils a whole block. What's left of that block is in an insert, and in the old
// copy it lies unused, beside the blocks that were copied on either side of that insert.
import /share/checksum { Scheme }
import /share/instruction { Instruction }
import /share/protocol { BlockSize, OldSize, Question, Run }
import ./script { Script }
import ./spans { Span }

// Each round's blocks are this many times smaller than the last round's.
pub const block_size_step = 4

const typical_run_line_size = 20
const compressed_run_line_size = 4

// A question, and the positions in the script of the inserts to search with its answer.
pub data Round { question: Question, inserts: Set<Int> }

// Returns none if no insert is worth searching for blocks of this size. The script's copies have to
// be made of whole blocks of this size.
pub fn next_round(
  script: Script,
  old_size: OldSize,
  scheme: Scheme,
  block_size: BlockSize,
  max_blocks: Size = protocol.max_question_blocks,
  cheap_inserts: Set<Int> = Set(),
) -> Round? {
  used = used_blocks(script, block_size)
  var wanted = List<Span>(), inserts = Set<Int>(), room: Int = max_blocks
  var left_out: (Int, List<Span>)? = none
  for position in 0..script.instructions.size {
    if cheap_inserts.has(position) { continue }
    nearby = blocks_to_ask(script, position, used, old_size, scheme, block_size) else continue
    count = nearby.sum(span => span.size())
    if count <= room {
      wanted.append(nearby)
      inserts.add(position)
      room -= count
    } else if left_out is none {
      left_out = (position, nearby)
    }
  }

  // A stretch that's too long gets the room that's left, so it doesn't crowd out the short ones.
  if left_out is some((position, nearby)) and room > 0 {
    wanted.append(spans.first(nearby, room))
    inserts.add(position)
  }

  if inserts.is_empty() { return none }
  runs =
    spans.union(wanted).map(span => Run { offset: span.start * block_size, count: span.size() })
  Round { question: Question { scheme, block_size, runs }, inserts }
}

// An insert that would be worth searching, if it weren't going to be compressed.
pub data Prospect {
  position: Int,  // in the script
  bytes: Span,    // in the file
  at_most: Int,   // how many of them might be found
  cost: Int,      // of asking about it, with compression
}

// If there are too few old blocks to cover the insert, they're likeliest to be found at its ends.
pub fn Prospect.might_save(self) -> List<Span> {
  spans.union([
    Span { start: @bytes.start, end: @bytes.start + @at_most / 2 },
    Span { start: @bytes.end - @at_most.ceil_div(2), end: @bytes.end },
  ])
}

pub fn prospects(
  script: Script,
  old_size: OldSize,
  scheme: Scheme,
  block_size: BlockSize,
) -> List<Prospect> {
  used = used_blocks(script, block_size)
  var found = List<Prospect>(), end = 0
  for position, instruction in script.instructions {
    end += instruction.size
    nearby = blocks_to_ask(script, position, used, old_size, scheme, block_size) else continue
    count = nearby.sum(span => span.size())
    found.push(Prospect {
      position,
      bytes: Span { start: end - instruction.size, end },
      at_most: min(instruction.size, count * block_size),
      cost: count * scheme.pair_size() + nearby.size * compressed_run_line_size,
    })
  }

  found
}

// Returns the unused old blocks around an insert, if asking about them should pay.
fn blocks_to_ask(
  script: Script,
  position: Int,
  used: [Span],
  old_size: OldSize,
  scheme: Scheme,
  block_size: BlockSize,
) -> List<Span>? {
  instruction = script.instructions[position]
  if instruction.from is not none or instruction.size < block_size { return none }
  nearby =
    blocks_around(script, position, old_size, block_size).flat_map(span => span.without(used))
  count = nearby.sum(span => span.size())
  cost = count * scheme.pair_size() + nearby.size * typical_run_line_size
  if cost >= likely_saving(min(instruction.size, count * block_size), block_size) { return none }
  nearby
}

// Guesses how much of `at_most` bytes will be found. Each end of an unmatched stretch hides half of
// one of the last round's blocks, on average. Its middle is probably new, but it may be pages that
// each changed a little, and that chance is worth a small bet.
fn likely_saving(at_most: Int, block_size: BlockSize) -> Int {
  min(at_most / 2, block_size * block_size_step) + at_most / 32
}

fn used_blocks(script: Script, block_size: BlockSize) -> List<Span> {
  spans.union(script.instructions.filter_map(step => copied_blocks(step, block_size)))
}

fn copied_blocks(instruction: Instruction, block_size: BlockSize) -> Span? {
  from = try instruction.from
  Span { start: from / block_size, end: (from + instruction.size) / block_size }
}

// Returns the old blocks that follow the copy before an insert, and those that lead up to the copy
// after it, as far as the insert is long. The old copy's ends stand in for a missing neighbor.
fn blocks_around(
  script: Script,
  position: Int,
  old_size: OldSize,
  block_size: BlockSize,
) -> List<Span> {
  block_count = old_size / block_size
  reach = script.instructions[position].size.ceil_div(block_size)
  start = copied_at(script, position - 1, block_size)?.end else 0
  end = copied_at(script, position + 1, block_size)?.start else block_count
  spans.union([
    Span { start, end: min(start + reach, block_count) },
    Span { start: max(end - reach, 0), end },
  ])
}

fn copied_at(script: Script, position: Int, block_size: BlockSize) -> Span? {
  copied_blocks(try script.instructions.get(position), block_size)
}
