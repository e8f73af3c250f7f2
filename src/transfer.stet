// Sends a script's instructions, with the bytes of its inserts.
import server/listener { Connection, EndReason }
import /share/instruction { Instruction }
import /share/protocol { Reply }
import ./outbox { Outbox }
import ./script { Script, total_size }
import ./served { ServedFile }

// What PROTOCOL.md says is sent of these instructions, to a caller who has `file` up to `start`.
spec fn wire_form(instructions: [Instruction], start: Int, file: [u8]) -> [u8] {
  last = instructions.last() else return []
  earlier = instructions[..instructions.size - 1]
  begin = max(total_size(earlier), start)
  end = total_size(instructions)
  if end <= start { return [] }
  if not 0 <= begin <= end <= file.size { return [] }

  number_and_size = signed_decimal(instructions.size) + " ".bytes + signed_decimal(end - begin)
  wire_form(earlier, start, file) + match last.from {
    some(from) => "copy ".bytes
      + number_and_size
      + " ".bytes
      + signed_decimal(from + begin - total_size(earlier))
      + "\n".bytes
    none => "insert ".bytes + number_and_size + "\n".bytes + file[begin..end]
  }
}

proof fn wire_form_grows(instructions: [Instruction], count: Int, start: Int, file: [u8]) {
  require 0 <= count <= instructions.size and total_size(instructions) <= file.size
  claim wire_form(instructions[..count], start, file)
    .is_prefix_of(wire_form(instructions, start, file))

  if count < instructions.size {
    wire_form_grows(instructions[..instructions.size - 1], count, start, file)
  }
}

// It never fails with a Refusal, since the caller would take an error line for part of the file.
pub fn send_instructions(
  edit connection: Connection,
  edit outbox: Outbox,
  file: ServedFile,
  script: Script,
  start: Size,
) fails EndReason {
  proved require script.size == file.size and start <= file.size

  // Exactly the rest of the script is sent, and each insert has the file's bytes at its place.
  claim every contents: List<u8> {
    if succeeds and file.holds(contents) {
      outbox.sent == (old outbox).taken() + wire_form(script.instructions, start, contents)
    }
  }

  // If it's cut off, the caller has a true beginning of that, and so can resume after it.
  claim every contents: List<u8> {
    if file.holds(contents) {
      outbox.taken()
        .is_prefix_of((old outbox).taken() + wire_form(script.instructions, start, contents))
    }
  }

  // No error follows a beginning, since the server has no last words after `aborted`.
  claim if fails { fails :aborted }

  // Nothing is sent that this outbox leaves out, and no write makes `holds` false.
  claim never uses network.io except [Outbox.add, Outbox.flush]
  claim Outbox.new never called
  claim never uses files except [files.read]

  remainder = script.remainder(start)
  var offset: Size = start
  for index, instruction in remainder.instructions {
    spec done = script.instructions[..remainder.first_number - 1 + index]

    invariant offset == max(total_size(done), start)
    invariant every contents: List<u8> {
      if file.holds(contents) {
        outbox.taken() == (old outbox).taken() + wire_form(done, start, contents)
      }
    }

    prove every contents: List<u8> {
      if contents.size == script.size {
        wire_form(script.instructions[..done.size + 1], start, contents)
          .is_prefix_of(wire_form(script.instructions, start, contents))
      }
    } by {
      wire_form_grows(script.instructions, done.size + 1, start, contents)
    }

    outbox.add(
      edit connection,
      Reply.instruction(remainder.first_number + index, instruction).line(),
    )
    if instruction.from is none {
      send_fresh_bytes(edit connection, edit outbox, file, offset, instruction.size)
    }

    offset += instruction.size
  }

  outbox.flush(edit connection)
}

fn send_fresh_bytes(
  edit connection: Connection,
  edit outbox: Outbox,
  file: ServedFile,
  start: Size,
  size: Size,
) {
  proved require start + size <= file.size
  claim every contents: List<u8> {
    if succeeds and file.holds(contents) {
      outbox.taken() == (old outbox).taken() + contents[start..start + size]
    }
  }

  claim every contents: List<u8> {
    if file.holds(contents) {
      outbox.taken().is_prefix_of((old outbox).taken() + contents[start..start + size])
    }
  }

  end = start + size
  var offset = start
  while offset < end {
    invariant every contents: List<u8> {
      if file.holds(contents) {
        outbox.taken() == (old outbox).taken() + contents[start..offset]
      }
    }

    bytes = file.read(offset, min(served.chunk_size, end - offset)) catch _ {
      fail EndReason.aborted
    }

    outbox.add(edit connection, bytes)
    offset += bytes.size
  }
}
