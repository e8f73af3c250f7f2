const digest: Digest = "0f".repeat(32)
const ticket: Ticket = "a1".repeat(16)

fn without_end(line: Str) -> Str { line.trim_suffix("\n") }

test "a request is read as it was written" (
  name: FileName,
  size: FileSize,
  old_size: OldSize,
  has_ticket: Bool,
  limit: Limit,
) {
  wanted = Wanted { name, old_size, ticket: if has_ticket { ticket } else { none } }
  requests: List<Request> = [
    :hello("a b"),
    :limit(limit),
    :compress,
    :fetch(wanted),
    :from(size),
    :check(digest),
  ]
  for request in requests { expect parse_request(without_end(request.line())) == request }
}

test "a reply is read as it was written" (
  scheme: Scheme,
  block: BlockSize,
  sizes: [FileSize; 3],
  old_offset: OldSize,
  refusal: Refusal,
  body_size: BodySize,
) {
  [a, b, c] = sizes
  replies: List<Reply> = [
    :checksums(scheme, block, a),
    :run(Run { offset: old_offset, count: b }),
    :script(Offer { size: a, instruction_count: b, saved: c, digest, ticket }),
    :instruction(a, Instruction { size: b, from: old_offset }),
    :instruction(a, Instruction { size: b }),
    :done,
    :retry,
    :error(refusal),
    :packet(body_size),
  ]
  for reply in replies { expect parse_reply(without_end(reply.line())) == reply }
}

// This is why a resumed round's many parts add nothing to what compression may cost.
test "a question of 16 runs is shorter as a packet" (runs: [Run; 16]) {
  lines = runs.map(run => Reply.run(run).line()).join("")
  body = packet.pack(lines)
  expect Reply.packet(body.size).line().size + body.size < lines.size
}

test "a malformed or out-of-range request is refused" {
  line = each(
    "",
    "from",
    "from -1",
    "from 1 2",
    "from 68719476737",
    "from 99999999999999999999",
    "check 0f",
    "limit",
    "limit 999",
    "limit 1000000001",
    "limit 1500.5",
    "compress",
    "compress zstd",
    "fetch 1 x db",
    "fetch 1 -",
    "fetch 137438953473 - db",
  )
  expect parse_request(line) is none
}

test "a name has at most 240 bytes, and no folder, leading dot or control byte" {
  for name in ["a", "a b.db", "a..b", "é", "x".repeat(240)] { expect FileName.of(name) is not none }
  for name in ["", ".a", "a/b", `a\b`, "a\nb", "a\0", "x".repeat(241)] {
    expect FileName.of(name) is none
  }
}

test "the opening lines are no longer than README.md says" {
  wanted = Wanted { name: "x".repeat(240), old_size: 2 * max_file_size, ticket: "a".repeat(32) }
  token = "x".repeat(max_line_size - "hello ".size)
  requests: List<Request> = [:hello(token), :limit(1_000_000_000), :compress, :fetch(wanted)]
  expect requests.sum(request => request.line().size) == 94 + token.size + 240
  expect 94 + token.size + 240 == 1352

  // The longest first question has 16 runs, and takes three packets.
  scheme = Scheme { seed: u64.max_value(), strong_size: 16 }
  run = Run { offset: 2 * max_file_size, count: max_question_blocks }
  expect Reply.checksums(scheme, 1 << 20, 16).line().size + 16 * Reply.run(run).line().size + 3 * 22
    == 511
}
