import system { FakeDisk }
import ./helpers { answer, noise }

with Fs, Disk, FileInfo, FileControl = FakeDisk.new()

data Outcome { script: Script, questions: List<Question> }

fn Outcome.fresh_bytes(self) -> Int { @script.size - @script.saved }

// Makes a script, and checks that following it gives the new file.
fn refresh(old_copy: [u8], new_file: [u8]) -> Outcome {
  Fs.files["files/db"] = copy new_file
  var questions = List<Question>()
  script = make_script(served.open("files", "db"), old_copy.size, question => {
    questions.push(question)
    answer(question, old_copy)
  })

  var built = List<u8>()
  for step in script.instructions {
    source = if step.from is some(from) { old_copy[from..] } else { new_file[built.size..] }
    built.extend(source[..step.size])
  }

  expect built == new_file
  Outcome { script, questions }
}

test "an unchanged file is one copy, after one question" {
  bytes = if each(true, false) { noise(1, 1 << 16) } else { List.filled(1 << 16, u8(0)) }
  outcome = refresh(bytes, bytes)
  expect outcome.script.instructions == [Instruction { size: bytes.size, from: 0 }]
  expect outcome.questions.size == 1
}

test "blocks are found wherever they moved, and as often as they appear" {
  (first, second) = (noise(1, 4096), noise(2, 4096))
  outcome = refresh(first + second, concat(["abc", second, "d", first, first]))
  expect outcome.script.instructions == [
    Instruction { size: 3 },
    Instruction { size: 4096, from: 4096 },
    Instruction { size: 1 },
    Instruction { size: 4096, from: 0 },
    Instruction { size: 4096, from: 0 },
  ]
}

test "a block is found where two chunks meet" {
  block = noise(1, 4096)
  padding = List.filled(served.chunk_size + each(-1, 0, 1, 2), u8(7))
  expect refresh(block, padding + block).fresh_bytes() == padding.size
}

test "nothing is asked if either file is shorter than any block" {
  (old_size, new_size) = each((0, 0), (0, 5000), (5000, 0), (63, 5000), (5000, 63))
  expect refresh(noise(1, old_size), noise(1, new_size)).questions.is_empty()
}

type Length = Int where 0 <= it <= 3000
type Piece = kept(start: Length, size: Length) | fresh(Length) | zeros(Length)

test "the script builds the new file, however it was edited" (extra: Length, pieces: List<Piece>) {
  old_copy = noise(1, 2500) + List.filled(1000, u8(0)) + noise(2, 2500 + extra)
  new_file = pieces.flat_map(piece => match piece {
    :kept(start, size) => copy old_copy[start..start + size]
    :fresh(size) => noise(size + 3, size)
    :zeros(size) => List.filled(size, u8(0))
  })

  _ = refresh(old_copy, new_file)
}
