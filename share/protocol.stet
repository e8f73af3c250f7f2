// The lines that a caller and the server exchange. PROTOCOL.md says what they mean.
import codec
import sha256 { Sha256 }
import ./checksum { Scheme, StrongSize }
import ./instruction { Instruction }
import ./packet { BodySize }

pub const max_line_size = 1024
pub const max_file_size = 64 << 30
pub const max_question_blocks = 1 << 20

// A size of a file, or an offset in one.
pub type FileSize = Int where 0 <= it <= max_file_size

// The same of what a caller has to copy from, which may be two files end to end.
pub type OldSize = Int where 0 <= it <= 2 * max_file_size

pub type BlockSize = Int where 1 <= it <= 1 << 20

// Names that begin with a dot are kept for unfinished files, at both ends.
pub type FileName = Text
  where is_file_name(it), "must be a file's name, with no folder or leading dot"

fn is_file_name(name: Str) -> Bool {
  1 <= name.size <= 240
    and not name.starts_with(".")
    and name.bytes.all(byte => byte >= ' ' and byte != '/' and byte != '\\')
}

// The SHA-256 of a whole file.
pub type Digest = Text where is_hex(it, 64)

// Names a script or unfinished rounds that the server remembers.
pub type Ticket = Text where is_hex(it, 32)

pub fn new_ticket() -> Ticket { codec.hex(Random.bytes(16)) }

fn is_hex(text: Str, size: Int) -> Bool {
  text.size == size and text.bytes.all(byte => byte is '0'..='9' | 'a'..='f')
}

pub fn digest_of(hash: Sha256) -> Digest { codec.hex(hash.digest()) }

pub data Wanted { name: FileName, old_size: OldSize, ticket: Ticket? }

// How the server sends its lines and fresh bytes.
pub type Coding = plain | compressed

// How many bytes a second may go each way.
pub type Limit = Int where 1000 <= it <= 1_000_000_000

pub type Request =
  | hello(token: Text)
  | limit(Limit)
  | compress
  | fetch(Wanted)
  | from(offset: FileSize)
  | check(Digest)

pub fn Request.line(self) -> Text {
  match self {
    :hello(token) => "hello {token}\n"
    :limit(limit) => "limit {limit}\n"
    :compress => "compress deflate\n"
    :fetch(wanted) => "fetch {wanted.old_size} {wanted.ticket else "-"} {wanted.name}\n"
    :from(offset) => "from {offset}\n"
    :check(digest) => "check {digest}\n"
  }
}

pub fn parse_request(line: [u8]) -> Request? {
  (verb, arguments) = try first_word(try line.utf8())
  match verb {
    "hello" => :hello(arguments)
    "limit" => :limit(try Limit.of(try arguments.parse_digits(10)))
    "compress" if arguments == "deflate" => :compress
    "fetch" => {
      (old_size, rest) = try first_word(arguments)
      (word, name) = try first_word(rest)
      ticket: Ticket? = if word == "-" { none } else { try Ticket.of(word) }
      :fetch(Wanted { name: try FileName.of(name), old_size: try parse_old_size(old_size), ticket })
    }
    "from" => :from(try parse_size(arguments))
    "check" => :check(try Digest.of(arguments))
    else => none
  }
}

// Blocks that follow one another in the old copy.
pub data Run { offset: OldSize, count: FileSize }

// Asks for the checksums of some blocks of the old copy.
pub data Question { scheme: Scheme, block_size: BlockSize, runs: List<Run> }

pub fn Question.answer_size(self) -> Int { @runs.sum(run => run.count) * @scheme.pair_size() }

// Leaves out the first `count` blocks.
pub fn Question.after(self, count: Size) -> Question {
  var runs = List<Run>(), to_skip = count
  for run in @runs {
    skipped = min(to_skip, run.count)
    to_skip -= skipped
    if skipped < run.count {
      runs.push(Run { offset: run.offset + skipped * @block_size, count: run.count - skipped })
    }
  }

  Question { scheme: @scheme, block_size: @block_size, runs }
}

// What the server says of a script before it sends the instructions.
pub data Offer {
  size: FileSize,
  instruction_count: Size,
  saved: FileSize,
  digest: Digest,
  ticket: Ticket,
}

pub table Refusal | explanation: Literal {
  bad_request     | "the server didn't understand the request"
  denied          | "the token isn't a member's"
  not_found       | "the server has no such file"
  too_large       | "the server's file is too large to serve"
  unreadable      | "the server can't read its file"
  changed         | "the server's file changed while it was being read"
  busy            | "the server is busy or stopping"
  check_failed    | "the final check failed, even with literal bytes"
}

Refusal is Shown {
  fn text(self) -> LogLine { "{@explanation}" }
}

pub type Reply =
  | checksums(Scheme, BlockSize, run_count: FileSize)
  | run(Run)
  | script(Offer)
  | instruction(number: Int, Instruction)
  | done
  | retry
  | error(Refusal)
  | packet(BodySize)

pub fn Reply.line(self) -> Text {
  match self {
    :checksums(scheme, block_size, run_count) =>
      "checksums {scheme.seed} {scheme.strong_size} {block_size} {run_count}\n"
    :run(run) => "run {run.offset} {run.count}\n"
    :script(offer) =>
      "script {offer.size} {offer.instruction_count} {offer.saved} {offer.digest} {offer.ticket}\n"
    :instruction(number, Instruction { size, from: some(from) }) => "copy {number} {size} {from}\n"
    :instruction(number, Instruction { size, from: none }) => "insert {number} {size}\n"
    :done => "done\n"
    :retry => "retry\n"
    :error(refusal) => "error {refusal.name}\n"
    :packet(size) => "packet {size}\n"
  }
}

pub fn parse_reply(line: [u8]) -> Reply? {
  match (try line.utf8()).words().list() {
    ["checksums", seed, strong_size, block_size, run_count] => {
      scheme = Scheme {
        seed: try seed.to_u64(),
        strong_size: try StrongSize.of(try parse_size(strong_size)),
      }

      :checksums(scheme, try BlockSize.of(try parse_size(block_size)), try parse_size(run_count))
    }
    ["run", offset, count] =>
      :run(Run { offset: try parse_old_size(offset), count: try parse_size(count) })
    ["script", size, count, saved, digest, ticket] => :script(Offer {
      size: try parse_size(size),
      instruction_count: try parse_size(count),
      saved: try parse_size(saved),
      digest: try Digest.of(digest),
      ticket: try Ticket.of(ticket),
    })
    ["copy", number, size, from] => :instruction(try parse_size(number), Instruction {
      size: try parse_size(size),
      from: try parse_old_size(from),
    })
    ["insert", number, size] =>
      :instruction(try parse_size(number), Instruction { size: try parse_size(size) })
    ["done"] => :done
    ["retry"] => :retry
    ["error", name] => :error(try Refusal.from_name(name))
    ["packet", size] => :packet(try BodySize.of(try parse_size(size)))
    else => none
  }
}

fn first_word(text: Str) -> (Str, Str)? {
  (word, rest) = text.cut(' ')
  (word, try rest)
}

fn parse_size(word: Str) -> FileSize? { FileSize.of(try word.parse_digits(10)) }

fn parse_old_size(word: Str) -> OldSize? { OldSize.of(try word.parse_digits(10)) }
