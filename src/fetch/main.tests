// These tests play the server by hand, against the real client.
import codec
import crc
import gzip
import server/scenarios {
  HostProcess, becomes_true, close, listen_at, main_host, power_loss, read_file, set_disk_fault,
  start_command, wait, write_bytes, write_file,
}
import /share/checksum { Scheme }
import /share/packet
import /share/protocol { Question, Run }
import ../helpers { answer, noise }
import ./by_hand {
  command, digest, expect_refreshed, first_request, offer, offer_line, request_with_spare,
  restart_by, resumed_request, retry_ticket, send, start_fetch, ticket, with_client,
}

with scenarios

test "a download carries on from its last byte, after a lost connection or a kill" {
  with_client(first_run => {
    expect offer("newer rows") == "from 0\n"
    _ = send("insert 1 5\nnew")
    is_killed = each(false, true)
    if is_killed { first_run.signal(:kill) }
    close("server")
    client = if is_killed { start_fetch() } else { first_run }

    expect send("") == resumed_request
    expect offer("newer rows") == "from 3\n"
    expect send("insert 1 2\ner\n\ncopy 2 5 3\n") == "check {digest("newer rows")}\n"
    expect_refreshed(client, "newer rows")
  })
}

test "a download that the last release left unfinished is carried on" {
  with_client(first_run => {
    header = codec.from_hex("836509f9acf2d6e0") else panic("it's hex")
    write_file("copies/.db.label", concat([header, "X@{digest("newer rows")}X {ticket}"]))
    client = run_again_with_draft(first_run, "new")
    expect send("") == resumed_request and offer("newer rows") == "from 3\n"
    _ = send("insert 1 7\ner rows")
    expect_refreshed(client, "newer rows")
  })
}

test "a retry that was left unfinished before labels had their own module is carried on" {
  with_client(first_run => {
    header = codec.from_hex("856509b272f9ac0dc6f2d6e0e0") else panic("it's hex")
    write_file("copies/.db.label", concat([header, "X@{digest("newer rows")}", [1], "X {ticket}"]))
    _ = run_again_with_draft(first_run, "new")
    expect send("") == resumed_request
    expect send("script 10 1 0 {digest("newer rows")} {retry_ticket}\n") == "from 3\n"
    use_old_copy()
    expect reconnect() == "hello secret\nfetch 8 {retry_ticket} db\n"
  })
}

// Changes the old copy in place, as a program that uses the database does.
fn use_old_copy() {
  main_host().run_function(() => io.open_to_write("copies/db").write_at(4, "R"))
}

test "once the old copy has changed, the draft is carried on by a new script" {
  with_client(first_run => {
    _ = offer("newer rows")
    _ = send("insert 1 5\nnew")
    is_killed = each(false, true)
    if is_killed { first_run.signal(:kill) }
    use_old_copy()
    close("server")
    client = if is_killed { start_fetch() } else { first_run }

    expect send("") == first_request
    expect offer("newer rows") == "from 3\n"
    _ = send("insert 1 7\ner rows")
    expect_refreshed(client, "newer rows")
  })
}

test "a retry is resumed by its ticket, however often the old copy changes" {
  with_client(_ => {
    _ = offer("new")
    expect restart_by("copy 1 3 0\nretry\n") == request_with_spare(3, ticket)
    for _ in 0..2 {
      expect send("script 3 1 0 {digest("new")} {retry_ticket}\n") == "from 0\n"
      use_old_copy()
      close("server")
      expect send("") == request_with_spare(3, retry_ticket)
    }
  })
}

test "a retry's rounds are resumed, unless the old copy has changed since they were answered" {
  with_client(first_run => {
    _ = offer("new")
    _ = restart_by("copy 1 3 0\nretry\n")
    _ = send("checksums 2 16 4 1\nrun 0 2\n")
    (is_killed, is_used) = (each(false, true), each(false, true))
    if is_killed { first_run.signal(:kill) }
    if is_used { use_old_copy() }
    close("server")
    if is_killed { _ = start_fetch() }
    expect send("") == request_with_spare(3, if is_used { "CHOSEN" } else { ticket })
    if is_used { return }

    // Its script is then a retry's, though this connection didn't see the check fail.
    _ = send("script 3 1 0 {digest("new")} {retry_ticket}\n")
    use_old_copy()
    expect reconnect() == request_with_spare(3, retry_ticket)
  })
}

test "a connection that drops after every byte still gets there" {
  with_client(client => {
    file = "x".repeat(30)
    for offset in 0..29 {
      expect offer(file) == "from {offset}\n"
      _ = send("insert 1 {30 - offset}\nx")
      close("server")
      expect send("") == resumed_request
    }

    _ = offer(file)
    _ = send("insert 1 1\nx")
    expect_refreshed(client, file)
  })
}

test "checksums may wait nearly ten minutes for room in a slow tunnel" {
  with_client(client => {
    set_disk_fault(:stalled("copies/db"))  // Otherwise this `send` would read them all.
    expect send("checksums 1 16 1 1000\n" + "run 0 8\n".repeat(1000)) == ""
    set_disk_fault(:ok)
    wait(590s)
    expect client.stderr() == ""
    expect write_bytes("server", "", 5s).bytes().size == 1000 * 8 * 21
    expect offer("new") == "from 0\n"
  })
}

test "the server hears heartbeats while a script takes its time" {
  with_client(client => {
    _ = offer("new")
    _ = send("insert 1 3\nn")
    wait(40s)
    expect send("e") == "\n"
    expect send("w") == "check {digest("new")}\n"
    expect_refreshed(client, "new")
  })
}

test "the server hears heartbeats during a slow copy" {
  with_client(client => {
    _ = offer("rows")
    set_disk_fault(:stalled("copies"))
    _ = send("copy 1 4 4\n")
    wait(15s)
    set_disk_fault(:ok)
    expect send("") == "\ncheck {digest("rows")}\n"
    expect_refreshed(client, "rows")
  })
}

test "the server hears heartbeats during a slow check" {
  with_client(client => {
    _ = offer("new")
    _ = send("insert 1 3\nn")

    // The next run finds a whole draft, so reading it back is all that can stall.
    client.signal(:kill)
    close("server")
    write_file("copies/.db.part", "new")
    next_run = start_fetch()
    expect send("") == resumed_request
    set_disk_fault(:stalled("copies/.db.part"))
    expect offer("new") == "from 3\n"
    wait(15s)
    set_disk_fault(:ok)
    expect send("") == "\ncheck {digest("new")}\n"
    expect_refreshed(next_run, "new")
  })
}

test "a draft starts over if its label is damaged, or if it's longer than the file" {
  with_client(first_run => {
    _ = offer("new")
    _ = send("insert 1 3\nn")
    first_run.signal(:kill)
    close("server")
    is_label_damaged = each(true, false)
    write_file(if is_label_damaged { "copies/.db.label" } else { "copies/.db.part" }, "news")

    client = start_fetch()
    expect send("") == if is_label_damaged { request_with_spare(1) } else { resumed_request }
    if not is_label_damaged {
      expect restart_by(offer_line("new")) == request_with_spare(4, ticket)
    }

    expect offer("new") == "from 0\n"
    _ = send("insert 1 3\nnew")
    expect_refreshed(client, "new")
  })
}

// Stops the client, leaves it a draft with no label, and runs it again.
fn run_again_with_draft(client: HostProcess, draft: Str) -> HostProcess {
  client.signal(:kill)
  close("server")
  write_file("copies/.db.part", draft)
  start_fetch()
}

test "a draft with no label is searched and copied as if the old copy followed it" {
  with_client(first_run => {
    client = run_again_with_draft(first_run, "new")
    expect send("") == request_with_spare(3)
    scheme = Scheme { seed: 1, strong_size: 8 }
    question = Question { scheme, block_size: 2, runs: [Run { offset: 0, count: 5 }] }
    expect write_bytes("server", "checksums 1 8 2 1\nrun 0 5\n", 5s).bytes()
      == answer(question, "newold rows")

    _ = offer("new rowswo")
    _ = send("copy 1 3 0\ncopy 2 5 6\ncopy 3 2 2\n")
    expect_refreshed(client, "new rowswo")
  })
}

test "of the drafts that were given up, the latest of the longest is kept" (
  sizes: [BytesBuilt; 3],
) {
  with_client(first_run => {
    var client = first_run, longest = ""
    for number, size in sizes {
      contents = "{number}".repeat(size)
      if size >= longest.size { longest = contents }
      client = run_again_with_draft(client, contents)
      expect send("") == request_with_spare(longest.size)
      expect read_file("copies/.db.spare") == longest and read_file("copies/.db.part") == ""
    }
  })
}

test "a ticket isn't used once the spare has changed" {
  with_client(first_run => {
    _ = run_again_with_draft(first_run, "new")
    _ = send("")
    _ = offer("newer rows")
    expect reconnect() == request_with_spare(3, ticket)
    write_file("copies/.db.spare", "few")
    expect reconnect() == request_with_spare(3)
  })
}

test "the final check is of what's on the disk, and not of what arrived" {
  with_client(client => {
    _ = offer("new")
    _ = send("insert 1 3\nn")
    main_host().run_function(() => io.open_to_write("copies/.db.part").write_at(0, "f"))

    expect send("ew") == "check {digest("few")}\n"

    // Nor does a server's word make it right.
    _ = send("done\n")
    expect client.wait_for_exit(1s) == 1 and read_file("copies/db") == "old rows"
  })
}

test "the start of one version isn't carried on as another, but is set aside" {
  with_client(_ => {
    _ = offer("newer rows")
    _ = send("insert 1 5\nnew")
    close("server")
    expect send("") == resumed_request
    expect restart_by(offer_line("other rows")) == request_with_spare(3, ticket)
    expect offer("other rows") == "from 0\n" and read_file("copies/.db.spare") == "new"
  })
}

test "with a draft, checksums are only sent once another connection has learned the version" {
  with_client(client => {
    (question, probe) = ("checksums 1 8 4 1\nrun 0 1\n", "hello secret\nfetch 0 - db\n")
    _ = offer("newer rows")
    _ = send("insert 1 10\nnew")
    expect reconnect() == resumed_request

    // What it has learned lasts until the next script.
    for _ in 0..2 {
      expect restart_by(question) == probe and reconnect() == probe
      expect restart_by(offer_line("newer rows")) == resumed_request
      expect send(question) != "" and reconnect() == resumed_request
      expect send(question) != "" and offer("newer rows") == "from 3\n"
      expect reconnect() == resumed_request
    }

    expect client.stderr() == "the connection was lost, with 3 bytes built\n".repeat(7)
    _ = send("checksums 1 8 4 {protocol.max_question_blocks + 1}\n")
    expect client.wait_for_exit(1s) == 1 and client.stderr().ends_with("broke the protocol\n")
  })
}

test "a power cut doesn't bring back the bytes of a draft that was given up" {
  with_client(_ => {
    // An unfinished draft is emptied, and not set aside, if the spare is longer.
    spare = each("", "a long spare")
    write_file("copies/.db.spare", spare)
    _ = reconnect()
    _ = offer("newer rows")
    _ = send("insert 1 10\nwrong")
    main_host().run_function(() => io.sync("copies/.db.part"))

    // The draft is given up either for another version, or after a failed check.
    file = each("other rows", "newer rows")
    if file == "other rows" {
      expect reconnect() == request_with_spare(spare.size, ticket)
      _ = restart_by(offer_line(file))
    } else {
      expect send(" rows") == "check {digest("wrong rows")}\n"
      expect restart_by("retry\n").starts_with("hello secret\nfetch 18 ")
    }

    expect offer(file) == "from 0\n"
    power_loss()
    close("server")
    client = start_fetch()

    // A draft that has just become the spare wasn't synced, so it may not be what was searched.
    is_spare_unsure = file == "other rows" and spare == ""
    expect send("").ends_with(" {if is_spare_unsure { "CHOSEN" } else { ticket }} db\n")
    expect offer(file) == "from 0\n"
    _ = send("insert 1 10\n{file}")
    expect_refreshed(client, file)
  })
}

test "a draft that failed its check is set aside even if `retry` never arrives" {
  with_client(_ => {
    _ = offer("new")
    _ = send("insert 1 3\nfew")
    expect reconnect() == request_with_spare(3, ticket) and offer("new") == "from 0\n"
  })
}

test "a file that fails its check is built again, and never replaces the old copy" {
  with_client(client => {
    _ = offer("new rows")
    expect send("copy 1 8 0\n") == "check {digest("old rows")}\n"
    expect restart_by("retry\n") == request_with_spare(8, ticket)
    expect offer("new rows") == "from 0\n"
    if each(true, false) {
      _ = send("insert 1 8\nnew rows")
      expect_refreshed(client, "new rows")
    } else {
      _ = send("insert 1 8\nbad rowserror check_failed\n")
      expect client.wait_for_exit(1s) == 1 and read_file("copies/db") == "old rows"
    }
  })
}

test "a server that oversteps either file or skips a number is refused" {
  with_client(client => {
    if each(true, false) {
      _ = send("checksums 1 8 4 1\nrun 1 2\n")
    } else {
      _ = offer("new")
      _ = send(each("copy 1 3 6\n", "insert 1 4\nnews", "copy 1 1 0\ncopy 3 1 0\n", "done\n"))
    }

    expect client.wait_for_exit(1s) == 1 and read_file("copies/db") == "old rows"
    expect client.stderr() == "fetch: the server broke the protocol\n"
  })
}

test "a busy server or a changed file is tried again, and silence is given up on in the end" {
  with_client(client => {
    _ = send(each("error busy\n", "error changed\n"))
    close("server")
    expect send("") == first_request
    expect client.wait_for_exit(30m) == 1
  })
}

// Cuts the connection, and returns what the client sends on its next one.
fn reconnect() -> Text {
  close("server")
  send("", 61s)
}

test "the report counts heartbeats, half a line and lost connections, even if the run fails" {
  with_client(client => {
    var up = resumed_request + offer("new")
    up += send("\ninsert 1 3\r\nn")
    wait(20s)
    up += send("e")
    expect up.ends_with("from 0\n\n")

    up += reconnect()
    _ = send("scri")
    if each(true, false) { close("server") } else { expect send("", 2m) == "" }
    up += send("", 61s)
    _ = send("error not_found\n")

    down = "{offer_line("new")}\ninsert 1 3\r\nnescrierror not_found\n"
    expect client.wait_for_exit(1s) == 1
    expect client.stdout() == "sent {up.size} bytes, received {down.size}, in 3 connections\n"
  })
}

test "it says why it tries again, and why it gives up" {
  with_client(client => {
    (ending, reason) = each(
      ("error busy\n", "the server is busy or stopping"),
      ("error changed\n", "the server's file changed while it was being read"),
      ("", "the connection was lost"),
    )
    for _ in 0..12 {
      _ = write_bytes("server", ending, 10ms)
      _ = reconnect()
    }

    expect client.stderr() == "{reason}, with 0 bytes built\n".repeat(12) + "fetch: {reason}\n"
  })
}

test "it gives up after 12 connections in a row that build nothing" {
  with_client(client => {
    for _ in 1..12 { expect reconnect() == first_request }

    close("server")
    expect client.wait_for_exit(1s) == 1 and read_file("copies/db") == "old rows"
  })
}

test "a connection that builds the start of a new version counts as progress" {
  with_client(client => {
    _ = offer("first version")
    _ = send("insert 1 13\nfirst")
    for _ in 0..11 { expect reconnect() == resumed_request }

    _ = restart_by(offer_line("second version"))
    _ = offer("second version")
    _ = send("insert 1 14\nsec")
    expect reconnect() == request_with_spare(5, ticket) and client.exit_code() is none
  })
}

test "it gives up after 12 connections whose downloads all fail their check" {
  with_client(client => {
    for number in 1..=12 {
      expect send("script 8 1 0 {digest("new rows")} {number.hex(32)}\n") == "from 0\n"
      expect send("insert 1 8\nbad rows") == "check {digest("bad rows")}\n"
      _ = write_bytes("server", "retry\n", 10ms)
      expect (reconnect() != "") == (number < 12)
    }

    expect client.exit_code() == 1 and read_file("copies/db") == "old rows"
    expect client.stderr()
      == "the final check failed, so the server is trying again\n".repeat(12)
        + "fetch: the download keeps having to start again\n"
  })
}

type EmptyConnections = Int where 0 <= it < 12
type BytesBuilt = Int where 1 <= it <= 5

test "whatever came before, it gives up at the 12th connection in a row that builds nothing" (
  history: List<(EmptyConnections, BytesBuilt)>,
) {
  set_time_limit(120s)
  with_client(client => {
    for version, (empty, progress) in history.first_items(3) {
      for _ in 0..empty { expect reconnect() != "" }
      if version > 0 { _ = restart_by(offer_line("version {version}")) }
      expect offer("version {version}") == "from 0\n"
      _ = send("insert 1 9\n{"version".first_bytes(progress)}")
      expect reconnect().ends_with(" {ticket} db\n")
    }

    for _ in 1..12 { expect reconnect() != "" }
    expect reconnect() == "" and client.exit_code() == 1
  })
}

type Offset = Int where 0 <= it <= 3

test "only a question that's further on than all before it counts as progress" (
  offsets: [Offset; 4],
  is_retry: Bool,
) {
  set_time_limit(120s)
  with_client(client => {
    var asked = List<Int>(), empty = 0
    for offset in offsets {
      _ = send("checksums 1 8 2 1\nrun {offset} 1\n")
      empty = if asked.all(earlier => earlier < offset) { 0 } else { empty + 1 }
      asked.push(offset)
      expect reconnect() == first_request
    }

    // A later round and a retry both begin at the start of the old copy.
    for _ in empty..11 { expect reconnect() == first_request }
    question = if is_retry {
      "checksums 2 16 4 1\nrun 0 1\n"
    } else {
      "checksums 1 8 1 1\nrun 0 1\n"
    }

    for repeats in 0..=12 {
      expect send(question) != ""
      expect (reconnect() != "") == (repeats < 12)
    }

    expect client.exit_code() == 1
  })
}

// The ways in which a connection can leave the member no further on.
type Waste = silence | refusal | bare_offer | bad_insert | bad_copy

fn waste_connection(waste: Waste) {
  if waste is :bare_offer | :bad_insert | :bad_copy { expect offer("new rows") == "from 0\n" }
  ending = match waste {
    :silence | :bare_offer => ""
    :refusal => "error busy\n"
    :bad_insert => "insert 1 8\nbad rowsretry\n"
    :bad_copy => "copy 1 8 0\nretry\n"
  }

  _ = write_bytes("server", ending, 10ms)
}

test "however its connections are wasted, it gives up at the 12th" (wastes: [Waste; 12]) {
  set_time_limit(120s)
  with_client(client => {
    for earlier, waste in wastes {
      waste_connection(waste)
      expect (reconnect() != "") == (earlier < 11)
    }

    expect client.exit_code() == 1 and read_file("copies/db") == "old rows"
  })
}

// Sends up to `size` more bytes of a file, all wrong, and waits for the client's next connection.
fn send_some_of(file: Str, size: Size) {
  var reply = offer(file)
  if reply == "" {
    _ = send("", 61s)  // It has given up a draft of another version, or has ended.
    reply = offer(file)
  }

  offset = reply.trim().trim_prefix("from ").to_int() else return
  left = file.size - offset
  ending = if size < left { "?".repeat(size) } else { "{"?".repeat(left)}retry\n" }
  if not write_bytes("server", "insert 1 {left}\n{ending}", 10ms).is_closed() { close("server") }
  _ = send("", 61s)
}

test "it gives up if every download is overtaken by a new version, and gets no further" {
  with_client(client => {
    for version in 0..100 {
      if client.exit_code() is not none { break }
      send_some_of("version {version}", 3)
    }

    expect client.exit_code() == 1 and read_file("copies/db") == "old rows"
  })
}

data Turn { is_other_version: Bool, has_question: Bool, size: BytesBuilt }

test "whatever a server keeps repeating, fetch ends" (turns: [Turn; 3]) {
  set_time_limit(120s)
  with_client(client => {
    for number in 0..100 {
      if client.exit_code() is not none { break }
      turn = turns[number % turns.size]
      if turn.has_question and read_file("copies/.db.part") == "" {
        _ = send("checksums 1 8 4 1\nrun 0 1\n")
      }

      send_some_of(if turn.is_other_version { "other" } else { "first" }, turn.size)
    }

    expect client.exit_code() == 1 and read_file("copies/db") == "old rows"
  })
}

fn compressed_request(given: Str = "CHOSEN") -> Text {
  "hello secret\ncompress deflate\nfetch 8 {given} db\n"
}

// Like `with_client`, but without --plain.
fn with_compressing_client(scenario: fn(HostProcess)) {
  scenarios.run(main, autostart: false, files: [("copies/db", "old rows")], () => {
    listen_at("server", 9000)
    client = start_command(command)
    expect send("") == compressed_request()
    scenario(client)
  })
}

fn framed(body: [u8]) -> List<u8> { concat(["packet {body.size}\n", body]) }

fn packed(contents: [u8]) -> List<u8> { framed(packet.pack(contents)) }

test "packets may end anywhere in a script, and have heartbeats between them" {
  with_compressing_client(client => {
    expect send(packed(offer_line("newer rows"))) == "from 0\n"
    script = "insert 1 5\nnewercopy 2 5 3\n"
    cut = each(1..script.size)
    expect send(concat([packed(script[..cut]), "\n\n", packed(script[cut..])]))
      == "check {digest("newer rows")}\n"
    expect_refreshed(client, "newer rows")
  })
}

// Leaves the client with three bytes of ten, and waiting for the next packet.
fn begin_compressed_download() {
  expect send(packed(offer_line("newer rows"))) == "from 0\n"
  _ = send(packed("insert 1 10\nnew"))
}

fn expect_resumed_after_drop(client: HostProcess) {
  expect send("", 61s) == compressed_request(ticket)
  expect client.stderr() == "the connection was lost, with 3 bytes built\n"
  expect send(packed(offer_line("newer rows"))) == "from 3\n"
  _ = send(packed("insert 1 7\ner rows"))
  expect_refreshed(client, "newer rows")
}

test "a packet with any one byte damaged counts as a dropped line" {
  with_compressing_client(client => {
    begin_compressed_download()
    var wire = packed("er rows")
    wire[each(0..wire.size)] ^= 1
    expect write_bytes("server", wire, 61s).is_closed()
    expect_resumed_after_drop(client)
  })
}

test "a packet that's cut short, empty or too large counts as a dropped line" {
  with_compressing_client(client => {
    begin_compressed_download()
    zeros = List.filled(each(0, packet.max_contents + 1, 1 << 20), u8(0))
    wire = match each(0..3) {
      0 => framed(concat([gzip.compress(zeros, :raw), crc.crc32(0, zeros).be_bytes()]))
      1 => concat(["packet {zeros.size + 9}\n", zeros.first_items(8)])
      else => copy packed("er rows")[..15]
    }

    expect write_bytes("server", wire, 61s).is_closed()
    expect_resumed_after_drop(client)
  })
}

test "a packet that runs past the script counts as a dropped line, and the rest isn't kept" {
  with_compressing_client(client => {
    begin_compressed_download()
    expect restart_by(packed("er rows and more")) == compressed_request(ticket)
    expect read_file("copies/.db.part") == "newer rows" and read_file("copies/db") == "old rows"
  })
}

test "it gives up after 12 connections that bring only damage" {
  with_compressing_client(client => {
    for number in 1..=12 {
      expect (restart_by(framed(noise(number, 100))) != "") == (number < 12)
    }

    expect client.exit_code() == 1 and read_file("copies/db") == "old rows"
  })
}

test "the server hears heartbeats while a script's packet arrives, but not a question's" {
  with_compressing_client(_ => {
    is_script = each(true, false)
    if is_script { _ = send(packed(offer_line("new"))) }
    wire = packed(if is_script { "insert 1 3\nnew" } else { "checksums 1 8 4 1\nrun 0 1\n" })
    _ = send(wire[..12])
    wait(40s)
    expect send(wire[12..13]) == if is_script { "\n" } else { "" }
  })
}

test "a server from before compression costs one connection, which isn't a failure" {
  with_compressing_client(client => {
    expect restart_by("error bad_request\n") == first_request and client.stderr() == ""
    for _ in 1..12 { expect reconnect() == first_request }

    _ = offer("new")
    _ = send("insert 1 3\nnew")
    expect_refreshed(client, "new")
    expect client.stdout().ends_with(", in 13 connections\n")
  })
}

test "a bad request still ends the run, once compression can't be the reason" {
  with_compressing_client(client => {
    if each(true, false) {
      _ = restart_by("error bad_request\n")
    } else {
      _ = send(packed(offer_line("new")))
    }

    _ = send("error bad_request\n")
    expect client.wait_for_exit(1s) == 1
    expect client.stderr() == "fetch: the server didn't understand the request\n"
  })
}

test "with a limit, a server from before limits ends the run" {
  scenarios.run(main, autostart: false, files: [("copies/db", "old rows")], () => {
    listen_at("server", 9000)
    client = start_command("{command} --limit 1000{each("", " --plain")}")
    wait(1s)
    request = send("")
    expect request.starts_with("hello secret\nlimit 1000\n")
    _ = send("error bad_request\n")
    expect client.wait_for_exit(1s) == 1 and read_file("copies/db") == "old rows"
    expect client.stderr() == "fetch: the server is too old for --limit\n"
    expect client.stdout().ends_with(" bytes, received 18, in 1 connection\n")
  })
}

test "a server that has sent a heartbeat isn't taken for one from before limits" {
  scenarios.run(main, autostart: false, files: [("copies/db", "old rows")], () => {
    listen_at("server", 9000)
    client = start_command("{command} --limit 1000 --plain")
    wait(1s)
    _ = send("\nerror bad_request\n")
    expect client.wait_for_exit(1s) == 1
    expect client.stderr() == "fetch: the server didn't understand the request\n"
  })
}

test "a receipt that can't be sent doesn't cost the bytes that arrived before the drop" {
  scenarios.run(main, autostart: false, files: [("copies/db", "old rows")], () => {
    listen_at("server", 9000)
    _ = start_command("{command} --limit 1000 --plain")
    wait(1s)
    _ = send("")
    expect offer("x".repeat(700)) == "+\n+\nfrom 0\n"
    set_disk_fault(:stalled("copies"))
    for number in 1..=6 { _ = send("insert {number} 100\n{"x".repeat(100)}", 100ms) }
    close("server")
    set_disk_fault(:ok)
    wait(2s)
    expect read_file("copies/.db.part") == "x".repeat(600)
  })
}

test "a bad limit exits with 2, and makes no connection" {
  scenarios.run(main, autostart: false, files: [("copies/db", "old rows")], () => {
    listen_at("server", 9000)
    limit = each("999", "0", "1000000001", "1500.5", "fast", "-1000", "1e4", "64K", "")
    client = start_command("{command} --limit {limit}")
    expect client.wait_for_exit(1s) == 2 and client.stdout() == ""
    expect client.stderr().contains("--limit")
    expect send("") == "" and read_file("copies/db") == "old rows"
  })
}

test "Ctrl-C or a shutdown during the last step doesn't lose the download" {
  with_client(client => {
    _ = offer("new")
    set_disk_fault(:slow(20s))
    _ = send("insert 1 3\nnew")
    expect becomes_true(1m, () => read_file("copies/.db.label") is none)

    client.signal(each(:int, :term, :hup))
    set_disk_fault(:ok)
    wait(1m)
    expect_refreshed(client, "new")
  })
}
