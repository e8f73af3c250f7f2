// The instructions that build a new file, from its first byte to its last.
import /share/instruction { Instruction }

pub type Script {
  pub readonly instructions: List<Instruction> = [],
  pub readonly size: Size = 0,   // of the file that it builds
  pub readonly saved: Size = 0,  // the bytes that needn't be sent
}
  claim @size == total_size(@instructions)
  claim @saved == @size - inserted_size(@instructions)
  claim every instruction in @instructions { instruction.size > 0 }

pub spec fn total_size(instructions: [Instruction]) -> Int {
  instructions.sum(instruction => instruction.size)
}

pub spec fn inserted_size(instructions: [Instruction]) -> Int {
  instructions.sum(instruction => if instruction.from is none { instruction.size } else { 0 })
}

// The offset in the old copy that the new file's byte at `offset` is copied from, if it's copied.
spec fn origin(instructions: [Instruction], offset: Int) -> Int? {
  last = instructions.last() else return none
  earlier = instructions[..instructions.size - 1]
  if offset < total_size(earlier) { return origin(earlier, offset) }
  from = last.from else return none
  from + offset - total_size(earlier)
}

// The same of a script, and none for an offset that's outside it.
pub spec fn Script.origin_of(self, offset: Int) -> Int? {
  if 0 <= offset < @size { origin(@instructions, offset) } else { none }
}

// Each of an instruction's bytes comes from where that instruction says.
pub proof fn Script.follows_instruction(self, position: Int) {
  require 0 <= position < @instructions.size

  spec start = total_size(@instructions[..position])
  claim every offset in start..start + @instructions[position].size {
    @origin_of(offset) == origin_within(@instructions[position], offset - start)
  }

  origin_in_part(@instructions, position)
}

proof fn origin_in_part(instructions: [Instruction], position: Int) {
  require 0 <= position < instructions.size

  spec start = total_size(instructions[..position])
  claim every offset in start..start + instructions[position].size {
    origin(instructions, offset) == origin_within(instructions[position], offset - start)
  }

  if position < instructions.size - 1 {
    origin_in_part(instructions[..instructions.size - 1], position)
  }
}

pub spec fn origin_within(instruction: Instruction, distance: Int) -> Int? {
  from = instruction.from else return none
  from + distance
}

pub fn Script.new() -> Script { Script {} }

// Appends an instruction, or lengthens the last one if this just carries it on.
pub fn Script.add(edit self, next: Instruction) {
  claim @size == old @size + next.size

  // Joining never makes a byte come from somewhere else, or turns a fresh one into a copy.
  claim every offset in 0..@size {
    origin(@instructions, offset) == origin(old @instructions + [next], offset)
  }

  claim every offset: Int {
    @origin_of(offset)
      == if old @size <= offset < @size {
        origin_within(next, offset - old @size)
      } else {
        (old self).origin_of(offset)
      }
  }

  if next.size == 0 { return }
  if @instructions.last() is some(last) and continues(last, next) {
    @instructions[@instructions.size - 1].size += next.size
  } else {
    @instructions.push(next)
  }

  @size += next.size
  if next.from is not none { @saved += next.size }
}

fn continues(last: Instruction, next: Instruction) -> Bool {
  match (last.from, next.from) {
    (none, none) => true
    (some(start), some(from)) => from == start + last.size
    else => false
  }
}

// Returns where the next byte is in the old copy, if nothing has moved since the last copy.
pub fn Script.expected_from(self) -> Size {
  var distance: Size = 0
  for instruction in reverse @instructions {
    distance += instruction.size
    if instruction.from is some(from) { return from + distance }
  }

  distance
}

// The end of a script. Instructions are numbered from 1.
pub data Remainder { first_number: Int, instructions: List<Instruction> }

// `rest` has each instruction of `whole` that reaches past `offset`, less any part before that.
pub spec fn is_rest_of(rest: [Instruction], whole: [Instruction], offset: Int) -> Bool {
  skipped = whole.size - rest.size
  skipped >= 0 and total_size(whole[..skipped]) <= offset and every index, instruction in rest {
    original = whole[skipped + index]
    cut = max(offset - total_size(whole[..skipped + index]), 0)
    instruction.size > 0
      and instruction.size == original.size - cut
      and instruction.from == origin_within(original, cut)
  }
}

// Returns what's left for a caller who has the new file up to `offset`. If that's partway through
// an instruction, the rest of it comes first and keeps its number.
pub fn Script.remainder(self, offset: Size) -> Remainder {
  require offset <= @size
  claim offset + total_size(result.instructions) == @size
  claim result.first_number + result.instructions.size == @instructions.size + 1
  claim is_rest_of(result.instructions, @instructions, offset)

  var instructions = List<Instruction>(), to_skip = offset
  for at, instruction in @instructions {
    invariant total_size(instructions) + offset - to_skip == total_size(@instructions[..at])
    invariant is_rest_of(instructions, @instructions[..at], offset)
    invariant instructions.is_empty() or to_skip == 0

    if to_skip >= instruction.size {
      to_skip -= instruction.size
    } else {
      instructions.push(without_first(to_skip, instruction))
      to_skip = 0
    }
  }

  Remainder { first_number: @instructions.size - instructions.size + 1, instructions }
}

fn without_first(count: Size, instruction: Instruction) -> Instruction {
  size = instruction.size - count
  from = instruction.from else return Instruction { size }
  Instruction { size, from: from + count }
}
