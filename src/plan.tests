import system { FakeDisk }
import ./helpers { answer, noise, scheme_of }

with Fs, Disk, FileInfo, FileControl = FakeDisk.new()

data Outcome { script: Script, questions: List<Question> }

fn Outcome.fresh_bytes(self) -> Int { @script.size - @script.saved }

fn Outcome.checksum_bytes(self) -> Int { @questions.sum(question => question.answer_size()) }

// Makes a script, and checks that following it gives the new file.
fn refresh(
  old_copy: [u8],
  new_file: [u8],
  quota: Size = instruction_quota,
  coding: Coding = :plain,
) -> Outcome {
  Fs.files["files/db"] = copy new_file
  var questions = List<Question>()
  file = served.open("files", "db")
  var planner = Planner(file.size, old_copy.size, :first, coding, quota)
  while planner.next_round(file) is some(round) {
    questions.push(round.question)
    planner.apply(round, answer(round.question, old_copy), file)
  }

  script = planner.script
  var built = List<u8>()
  for step in script.instructions {
    source = if step.from is some(from) { old_copy[from..] } else { new_file[built.size..] }
    built.extend(source[..step.size])
  }

  expect built == new_file
  Outcome { script, questions }
}

test "an unchanged file is one copy, after one question" {
  bytes = if each(true, false) { noise(1, 1 << 16) } else { List.filled(1 << 16, u8(0)) }
  outcome = refresh(bytes, bytes)
  expect outcome.script.instructions == [Instruction { size: bytes.size, from: 0 }]
  expect outcome.questions.size == 1
}

test "blocks are found wherever they moved, and as often as they appear" {
  (first, second) = (noise(1, 4096), noise(2, 4096))
  outcome = refresh(first + second, concat(["abc", second, "d", first, first]))
  expect outcome.script.instructions == [
    Instruction { size: 3 },
    Instruction { size: 4096, from: 4096 },
    Instruction { size: 1 },
    Instruction { size: 4096, from: 0 },
    Instruction { size: 4096, from: 0 },
  ]
}

test "a block is found where two chunks meet" {
  block = noise(1, 4096)
  padding = List.filled(served.chunk_size + each(-1, 0, 1, 2), u8(7))
  expect refresh(block, padding + block).fresh_bytes() == padding.size
}

test "nothing is asked if either file is shorter than any block" {
  (old_size, new_size) = each((0, 0), (0, 5000), (5000, 0), (63, 5000), (5000, 63))
  expect refresh(noise(1, old_size), noise(1, new_size)).questions.is_empty()
}

test "finer checksums close in on a changed byte" {
  old_copy = noise(1, 1 << 17)
  var new_file = copy old_copy
  new_file[5000] ^= 1
  outcome = refresh(old_copy, new_file)
  expect outcome.fresh_bytes() == 64
  expect outcome.questions.map(question => question.block_size) == [1024, 256, 64]
  expect outcome.questions.flat_map(question => question.runs) == [
    Run { offset: 0, count: 128 },
    Run { offset: 4096, count: 4 },
    Run { offset: 4864, count: 4 },
  ]
}

test "only the edges of a large insertion or deletion are asked about again" {
  short = noise(1, 1 << 17)
  long = concat([short[..5000], noise(2, 64_000), short[5000..]])

  insertion = refresh(short, long)
  expect insertion.fresh_bytes() == 64_000 + 64
  expect insertion.checksum_bytes() == (128 + 4 + 4) * 13

  // A last round would cost 144 bytes for the two edges, and be expected to save 136.
  deletion = refresh(long, short)
  expect deletion.fresh_bytes() == 256
  expect deletion.questions[1..].all(question => question.answer_size() <= 18 * 13)
}

test "nothing more is asked about bytes that were appended" {
  old_copy = noise(1, 1 << 17)
  outcome = refresh(old_copy, old_copy + noise(2, 50_000))
  expect outcome.questions.size == 1 and outcome.fresh_bytes() == 50_000
}

test "an unrelated old copy costs under 2% in checksums" {
  outcome = refresh(noise(1, 2 << 20), noise(2, 2 << 20))
  expect outcome.script.saved == 0 and outcome.checksum_bytes() * 50 < 2 << 20
}

test "a database whose every page changed a little is still mostly copied" {
  old_copy = noise(1, 2 << 20)
  var new_file = copy old_copy
  for page in 0..512 { new_file[page * 4096 + 8] ^= 1 }

  expect refresh(old_copy, new_file).fresh_bytes() == 512 * 64
}

fn numbered_page(number: Int) -> List<u8> { concat([number.zero_pad(8), List.filled(4088, u8(0))]) }

fn marked(take file: List<u8>) -> List<u8> {
  for offset in 2000..file.size by 4096 { file[offset] ^= 1 }
  file
}

test "finer checksums aren't asked for if they'd cost more than the bytes, compressed" {
  old_copy = List.filled_by(512, numbered_page).join([])
  expect refresh(old_copy, marked(old_copy)).questions.size == 2
  expect refresh(old_copy, marked(old_copy), coding: :compressed).questions.size == 1
}

test "compression changes no question about bytes that don't shrink" {
  old_copy = noise(1, 1 << 19)
  new_file = marked(old_copy[..100_000] + noise(2, 30_000) + old_copy[100_000..400_000])
  expect refresh(old_copy, new_file, coding: :compressed) == refresh(old_copy, new_file)
}

test "each insert is judged by its own bytes" {
  pages =
    List.filled_by(512, page => if page % 8 == 0 { noise(page, 4096) } else { numbered_page(page) })
  old_copy = pages.join([])
  var new_file = copy old_copy
  for page in 0..512 by 2 { new_file[page * 4096 + 2000] ^= 1 }

  asked = refresh(old_copy, new_file, coding: :compressed).questions[1].runs
  expect asked == List.filled_by(64, eighth => Run { offset: eighth * 8 * 4096, count: 4 })
}

test "noise that an earlier insert has just sent is cheap" {
  repeated = noise(0, 1024)
  old_copy = List.filled_by(64, number => noise(number + 1, 2048)).join([])
  new_file = old_copy.chunks(2048).map(pair => pair[..1024] + repeated).join([])
  expect refresh(old_copy, new_file, coding: :compressed).questions[1].runs.size == 1
}

test "a long insertion is judged by its ends, which are all that might be found" {
  old_copy = noise(1, 1 << 17)
  new_file = concat([old_copy[..5000], List.filled(500_000, u8(0)), old_copy[5000..]])
  expect refresh(old_copy, new_file, coding: :compressed).fresh_bytes() <= 500_000 + 256
}

test "a question stays within its quota of blocks" {
  var script = Script()
  for page in 0..10 {
    script.add(Instruction { size: 1024, from: page * 2048 })
    script.add(Instruction { size: 1024 })
  }

  expect refine.next_round(script, 20_480, scheme_of(:first), 256)?.inserts.size == 10
  limited = refine.next_round(script, 20_480, scheme_of(:first), 256, max_blocks: 11)
  expect limited?.inserts == Set.of([1, 3, 5]) and block_count(limited) == 11
  for size in [protocol.max_file_size, 2 * protocol.max_file_size] {
    expect size / block_sizes(size)[0] <= protocol.max_question_blocks
  }
}

test "a stretch with more blocks than a question may have is still searched" {
  var script = Script()
  script.add(Instruction { size: 11 * 1024 })
  round = refine.next_round(script, script.size, scheme_of(:first), 1024, max_blocks: 10)
  expect round?.question.runs == [Run { offset: 0, count: 10 }]
}

type BlockCount = Int where 1 <= it <= 40

fn block_count(round: Round?) -> Int { round?.question.runs.sum(run => run.count) else 0 }

test "a question asks about all the blocks that should pay, or as many as its quota allows" (
  stretches: List<BlockCount>,
  max_blocks: BlockCount,
) {
  block_size = each(64, 256, 1024)
  var script = Script()
  for count in stretches {
    script.add(Instruction { size: count * block_size })
    script.add(Instruction { size: block_size, from: script.size })
  }

  unlimited = refine.next_round(script, script.size, scheme_of(:first), block_size)
  limited = refine.next_round(script, script.size, scheme_of(:first), block_size, max_blocks)
  expect block_count(limited) == min(block_count(unlimited), max_blocks)
}

test "at its quota of instructions, a script stops getting finer but is still right" {
  old_copy = noise(1, 1 << 17)
  var new_file = copy old_copy
  for page in 0..32 { new_file[page * 4096] ^= 1 }

  // Each page takes two instructions, however fine the blocks are.
  expect refresh(old_copy, new_file, quota: 65).fresh_bytes() == 32 * 64
  limited = refresh(old_copy, new_file, quota: 64)
  expect limited.fresh_bytes() == 32 * 1024 and limited.questions.size == 1

  block = noise(1, 4096)
  expect refresh(block, List.filled(512, block).join([]), quota: 2).script.saved
    == served.chunk_size + 4096
}

type Length = Int where 0 <= it <= 3000
type Piece = kept(start: Length, size: Length) | fresh(Length) | zeros(Length)

test "the script builds the new file, however it was edited" (extra: Length, pieces: List<Piece>) {
  old_copy = noise(1, 2500) + List.filled(1000, u8(0)) + noise(2, 2500 + extra)
  new_file = pieces.flat_map(piece => match piece {
    :kept(start, size) => copy old_copy[start..start + size]
    :fresh(size) => noise(size + 3, size)
    :zeros(size) => List.filled(size, u8(0))
  })

  _ = refresh(old_copy, new_file, coding: each(Coding.all))
}
