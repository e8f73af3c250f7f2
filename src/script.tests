fn script_of(instructions: [Instruction]) -> Script {
  var script = Script()
  for instruction in instructions { script.add(instruction) }
  script
}

// Lists where each byte comes from.
fn origins(instructions: [Instruction]) -> List<Int?> {
  instructions.flat_map(step => List.filled_by(step.size, i => step.from.map(from => from + i)))
}

test "neighbors are joined only if one carries the other on" {
  script = script_of([
    Instruction { size: 4, from: 8 },
    Instruction { size: 4, from: 12 },
    Instruction { size: 0 },
    Instruction { size: 4, from: 12 },
    Instruction { size: 1 },
    Instruction { size: 2 },
  ])
  expect script.instructions == [
    Instruction { size: 8, from: 8 },
    Instruction { size: 4, from: 12 },
    Instruction { size: 3 },
  ]
  expect script.size == 15 and script.saved == 12
  expect [0, 7, 8, 14, 15].map(offset => script.remainder(offset).first_number) == [1, 1, 2, 3, 4]
}

// It has few values, so that one copy often ends where the next begins.
type Small = Int where 0 <= it <= 4

test "from any offset, each byte comes from where it was found" (steps: List<(Small, Small?)>) {
  added = steps.map(((size, from)) => Instruction { size, from })
  script = script_of(added)
  for offset in 0..=script.size {
    expect origins(script.remainder(offset).instructions) == origins(added)[offset..]
  }
}
