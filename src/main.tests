// These tests speak the protocol by hand to the real main, on a simulated network, disk and clock.
import codec
import file_details
import sha256
import server/scenarios {
  checkpoint, close, kill, main_host, send_sigterm, set_disk_fault, start, wait, write_bytes,
  write_file,
}
import /share/protocol { Question, Run }
import ./attempt { Attempt }
import ./helpers { answer, noise, scheme_of, unpacked }
import ./rig { token }
import ./served

with scenarios

fn with_server(scenario: fn()) {
  scenarios.run(
    main,
    settings: ["TOKENS=ann:{token},bo:bo-{token}", "--listen", "127.0.0.1:8090", "--root", "files"],
    files: [
      ("files/a poem", "so much depends"),
      ("files/empty", ""),
      ("files/.draft", "x"),
      ("files/more/x", "x"),
      ("secret", "x"),
    ],
    scenario,
  )
}

// Sends bytes on the named connection, which stays open, and returns what arrives within a second.
fn exchange(connection: Str, bytes: [u8]) -> Text {
  write_bytes(connection, bytes, 1s).bytes().utf8_lossy()
}

// Like `exchange`, but keeps only the three counts of a `script` line.
fn send(connection: Str, bytes: [u8]) -> Text {
  exchange(connection, bytes).split('\n').map(line => abridged(line)).join("\n")
}

fn abridged(line: Str) -> Text {
  if line.starts_with("script ") { line.words().list()[..4].join(" ") } else { line }
}

fn digest(file: [u8]) -> Text { codec.hex(sha256.sha256(file)) }

fn fetch(connection: Str, arguments: Str) -> Text {
  send(connection, "hello {token}\nfetch {arguments}")
}

// What's asked about an old copy of 64 bytes.
fn one_block(attempt: Attempt) -> Question {
  Question { scheme: scheme_of(attempt), block_size: 64, runs: [Run { offset: 0, count: 1 }] }
}

test "a stranger gets nothing, and is disconnected" {
  with_server(() => {
    expect send("a", "fetch 0 - a poem\n") == "error bad_request\n"
    guess = each("{token}0", token[1..], "", "ann:{token}")
    reply = write_bytes("b", "hello {guess}\nfetch 0 - {each("a poem", "missing")}\n", 1s)
    expect reply.bytes() == "error denied\n" and reply.is_closed()
  })
}

test "a caller with no old copy gets one insert, from any offset" {
  with_server(() => {
    expect fetch("a", "0 - a poem\nfrom 0\n") == "script 15 1 0\ninsert 1 15\nso much depends"
    expect fetch("b", "0 - a poem\nfrom 8\n") == "script 15 1 0\ninsert 1 7\ndepends"
    expect fetch("c", "0 - a poem\nfrom 15\n") == "script 15 1 0\n"
    expect fetch("d", "0 - a poem\nfrom 16\n") == "script 15 1 0\nerror bad_request\n"
    expect fetch("e", "0 - empty\nfrom 0\n") == "script 0 0 0\n"
  })
}

test "a caller's checksums turn into copies, and a count of the bytes saved" {
  with_server(() => {
    old_copy = noise(1, 128)
    write_file("files/db", concat(["new", old_copy[64..], old_copy[..64], "end"]))
    expect fetch("a", "128 - db\n") == "checksums 11400714819323198485 8 64 1\nrun 0 2\n"
    question = Question {
      scheme: scheme_of(:first),
      block_size: 64,
      runs: [Run { offset: 0, count: 2 }],
    }

    expect send("a", answer(question, old_copy)) == "script 134 4 128\n"
    expect send("a", "from 0\n") == "insert 1 3\nnewcopy 2 64 64\ncopy 3 64 0\ninsert 4 3\nend"

    // The quick checksums are still right, but each strong one is off by a bit.
    var pairs = answer(question, old_copy)
    pairs[5] ^= 1
    pairs[25] ^= 1
    _ = fetch("b", "128 - db\n")
    expect send("b", pairs) == "script 134 1 0\n"
  })
}

test "the right digest is answered with done" {
  with_server(() => {
    poem = digest("so much depends")
    expect exchange("a", "hello {token}\nfetch 0 - a poem\n").starts_with("script 15 1 0 {poem}")
    reply = write_bytes("a", "from 15\ncheck {poem}\n", 1s)
    expect reply.bytes() == "done\n" and reply.is_closed()
  })
}

test "a failed check brings different checksums, and then literal bytes" {
  with_server(() => {
    file = "x".repeat(64)
    write_file("files/db", file)
    wrong = "check {digest("wrong")}\n"

    _ = fetch("a", "64 - db\n")
    expect send("a", answer(one_block(:first), file)) == "script 64 1 64\n"
    expect send("a", "from 0\n") == "copy 1 64 0\n"
    expect send("a", wrong) == "retry\nchecksums 15074714826142052245 16 64 1\nrun 0 1\n"
    expect send("a", answer(one_block(:second), file)) == "script 64 1 64\n"
    expect send("a", "from 0\n") == "copy 1 64 0\n"
    expect send("a", wrong) == "retry\nscript 64 1 0\n"
    expect send("a", "from 0\n") == "insert 1 64\n{file}"
    if each(true, false) {
      expect send("a", "check {digest(file)}\n") == "done\n"
    } else {
      expect send("a", wrong) == "error check_failed\n"
    }
  })
}

test "a file that's written in place isn't mixed with its earlier version" {
  with_server(() => {
    write_file("files/db", noise(1, 64))
    _ = fetch("searching", "64 - db\n")
    _ = fetch("sending", "0 - db\n")
    if each(true, false) {
      main_host().edit_disk(disk => { disk.files["files/db"] = noise(2, 65) })
    } else {
      main_host().run_function(() => io.open_to_write("files/db").write_at(0, "same size"))
    }

    expect send("searching", noise(3, 13)) == "error changed\n"
    reply = write_bytes("sending", "from 0\n", 1s)
    expect reply.bytes() == "insert 1 64\n" and reply.is_closed()
  })
}

test "renaming a new version into place doesn't disturb a download" {
  with_server(() => {
    _ = fetch("a", "0 - a poem\n")
    main_host().run_function(() => io.rename("files/.draft", "files/a poem"))
    expect send("a", "from 0\ncheck {digest("so much depends")}\n")
      == "insert 1 15\nso much dependsdone\n"
    expect fetch("b", "0 - a poem\nfrom 0\n") == "script 1 1 0\ninsert 1 1\nx"
  })
}

// Leaves a script of one copy and one insert unfinished, and returns its ticket.
fn abandon_download() -> Text {
  old_copy = "x".repeat(64)
  write_file("files/db", "{old_copy}fresh")
  _ = fetch("a", "64 - db\n")
  offer = exchange("a", answer(one_block(:first), old_copy))
  close("a")
  ticket_in(offer)
}

fn ticket_in(offer: Str) -> Text {
  offer.words().last() else panic("an offer ends with its ticket")
}

test "a ticket resumes a script without any checksums, until it's done" {
  with_server(() => {
    ticket = abandon_download()
    wait(23h)
    expect fetch("b", "64 {ticket} db\nfrom 60\n")
      == "script 69 2 64\ncopy 1 4 60\ninsert 2 5\nfresh"
    expect fetch("c", "64 {ticket} db\nfrom 66\n") == "script 69 2 64\ninsert 2 3\nesh"
    expect send("c", "check {digest("{"x".repeat(64)}fresh")}\n") == "done\n"
    expect fetch("d", "64 {ticket} db\n").starts_with("checksums ")
  })
}

test "a retry that's cut off is resumed by its ticket, and its own retry comes next" {
  with_server(() => {
    first_ticket = abandon_download()
    wrong = "from 69\ncheck {digest("wrong")}\n"
    _ = fetch("b", "64 {first_ticket} db\n")
    expect send("b", wrong) == "retry\nchecksums 15074714826142052245 16 64 1\nrun 0 1\n"
    second_ticket = ticket_in(exchange("b", answer(one_block(:second), "x".repeat(64))))
    close("b")

    expect fetch("c", "64 {second_ticket} db\nfrom 60\n")
      == "script 69 2 64\ncopy 1 4 60\ninsert 2 5\nfresh"
    literal_offer = exchange("c", "check {digest("wrong")}\n")
    expect literal_offer.starts_with("retry\nscript 69 1 0 ")
    close("c")

    expect fetch("d", "64 {ticket_in(literal_offer)} db\n") == "script 69 1 0\n"
    expect send("d", wrong) == "error check_failed\n"

    // A script that failed its check is never offered again.
    for ticket in [first_ticket, second_ticket, ticket_in(literal_offer)] {
      expect fetch(ticket, "64 {ticket} db\n").starts_with("checksums 11400714819323198485 ")
    }
  })
}

test "a ticket is ignored for another member, old copy or file" {
  with_server(() => {
    ticket = abandon_download()
    write_file("files/other", noise(1, 69))
    expect send("b", "hello bo-{token}\nfetch 64 {ticket} db\n").starts_with("checksums ")
    expect fetch("c", "65 {ticket} db\n").starts_with("checksums ")
    expect fetch("d", "64 {ticket} other\n").starts_with("checksums ")
  })
}

test "a ticket is ignored after a new version, a day or a restart" {
  with_server(() => {
    ticket = abandon_download()
    match each(0..3) {
      0 => write_file("files/db", noise(1, 69))
      1 => wait(25h)
      else => {
        kill()
        start([])
      }
    }

    expect fetch("b", "64 {ticket} db\n").starts_with("checksums ")
  })
}

// Overwrites a file and puts its times back, as `cp -p` does with the output of a repeatable build.
fn overwrite_keeping_times(path: Path, contents: [u8]) {
  file = io.open_to_write(path)
  earlier = file_details.metadata_of(file)
  file.write_at(0, contents)
  file_details.set_times(path, earlier.modified, earlier.accessed)
}

test "a ticket is ignored after a new version that has the same size and time" {
  with_server(() => {
    ticket = abandon_download()
    main_host().run_function(() => overwrite_keeping_times("files/db", "y".repeat(69)))

    expect fetch("b", "64 {ticket} db\n").starts_with("checksums ")
  })
}

test "an open session notices a write that keeps the file's size and time" {
  with_server(() => {
    write_file("files/db", "x".repeat(64))
    _ = fetch("a", "64 - db\n")
    main_host().run_function(() => overwrite_keeping_times("files/db", "y"))

    expect send("a", answer(one_block(:first), "x".repeat(64))) == "error changed\n"
  })
}

test "a ticket outlasts other callers' unfinished scripts" {
  with_server(() => {
    ticket = abandon_download()
    for _ in 0..50 {
      expect fetch("other", "0 - a poem\n") == "script 15 1 0\n"
      close("other")
    }

    expect fetch("b", "64 {ticket} db\n") == "script 69 2 64\n"
  })
}

test "callers that use one ticket at once each get the whole script" {
  with_server(() => {
    ticket = abandon_download()
    replies = simulate(
      only: [],
      () => tasks.map_index(3, i => fetch("caller {i}", "64 {ticket} db\nfrom 0\n")),
    )
    for reply in replies {
      expect reply == "script 69 2 64\ncopy 1 64 0\ninsert 2 5\nfresh"
    }
  })
}

const chosen_ticket: Text = "ab".repeat(16)

fn three_blocks() -> Question {
  Question { ..one_block(:first), runs: [Run { offset: 0, count: 3 }] }
}

fn three_pairs() -> List<u8> { answer(three_blocks(), noise(1, 192)) }

fn asks_for(run: Str) -> Text { "checksums 11400714819323198485 8 64 1\nrun {run}\n" }

// Sends one block's checksums and part of the next one's, and leaves the connection open.
fn abandon_round() {
  write_file("files/db", noise(1, 192))
  expect fetch("a", "192 {chosen_ticket} db\n") == asks_for("0 3")
  expect send("a", three_pairs()[..20]) == ""
}

test "a ticket that the caller chose resumes a round, until the caller has taken the script" {
  with_server(() => {
    abandon_round()
    if each(true, false) {
      close("a")
      wait(23h)
    }

    expect fetch("b", "192 {chosen_ticket} db\n") == asks_for("64 2")
    expect send("b", three_pairs()[13..]) == "script 192 1 192\n"
    expect fetch("c", "192 {chosen_ticket} db\nfrom 0\n") == "script 192 1 192\ncopy 1 192 0\n"
    expect fetch("d", "192 {chosen_ticket} db\n") == asks_for("0 3")
  })
}

test "rounds begin again for another old copy, file or version, or after a day or a restart" {
  with_server(() => {
    abandon_round()
    var arguments = "192 {chosen_ticket} db\n"
    match each(0..6) {
      0 => arguments = "193 {chosen_ticket} db\n"
      1 => arguments = "192 - db\n"
      2 => {
        write_file("files/other", noise(1, 192))
        arguments = "192 {chosen_ticket} other\n"
      }
      3 => write_file("files/db", noise(2, 192))
      4 => wait(25h)
      else => {
        kill()
        start([])
      }
    }

    expect fetch("b", arguments) == asks_for("0 3")
  })
}

test "another member neither gets nor disturbs a ticket's rounds" {
  with_server(() => {
    abandon_round()
    expect send("bo", "hello bo-{token}\nfetch 192 {chosen_ticket} db\n") == asks_for("0 3")
    expect send("bo", noise(2, 39) + "from 192\n".bytes) == "script 192 1 0\n"
    expect fetch("b", "192 {chosen_ticket} db\n") == asks_for("64 2")
  })
}

test "connections that answer one round at once don't garble it" {
  with_server(() => {
    abandon_round()
    for name in ["b", "c"] { _ = fetch(name, "192 {chosen_ticket} db\n") }

    pieces = [("a", 20, 30), ("b", 13, 39), ("c", 13, 26)]
    _ = simulate(
      only: [],
      () => tasks.map(pieces, ((name, from, to)) => send(name, three_pairs()[from..to])),
    )
    expect fetch("d", "192 {chosen_ticket} db\n") == "script 192 1 192\n"
  })
}

test "a drop in a retry's rounds resumes that attempt, by the ticket of the script that failed" {
  with_server(() => {
    abandon_round()
    ticket = ticket_in(exchange("a", three_pairs()[20..]))
    retry = "checksums 15074714826142052245 16 64 1\n"
    expect send("a", "from 192\ncheck {digest("wrong")}\n") == "retry\n{retry}run 0 3\n"
    pairs = answer(Question { ..three_blocks(), scheme: scheme_of(:second) }, noise(1, 192))
    _ = send("a", pairs[..30])
    close("a")

    expect fetch("b", "192 {ticket} db\n") == "{retry}run 64 2\n"
    match each(0..3) {
      0 => {
        expect send("b", pairs[21..]) == "script 192 1 192\n"
        expect send("b", "from 192\ncheck {digest("wrong")}\n") == "retry\nscript 192 1 0\n"
      }
      1 => expect fetch("c", "256 {ticket} db\n") == "{retry}run 0 4\n"
      else => {
        write_file("files/db", noise(2, 192))
        expect fetch("c", "192 {ticket} db\n") == asks_for("0 3")
      }
    }
  })
}

test "heartbeats keep a member's connection open, but not a stranger's" {
  with_server(() => {
    expect send("stranger", "\n") == "error bad_request\n"
    _ = fetch("busy", "0 - empty\nfrom 0\n")
    _ = fetch("silent", "0 - empty\nfrom 0\n")
    for _ in 0..10 {
      wait(30s)
      expect send("busy", "\n") == ""
    }

    expect send("busy", "check {digest("")}\n") == "done\n"
    expect write_bytes("silent", "", 1s).is_closed()
  })
}

// Makes the pass over the file that this message starts take 15 seconds, and returns the reply.
fn send_to_slow_disk(connection: Str, bytes: [u8]) -> Text {
  set_disk_fault(:stalled("files/db"))
  early = send(connection, bytes)
  wait(15s)
  set_disk_fault(:ok)
  early + send(connection, "")
}

test "a caller hears heartbeats during a slow search, or a slow digest" {
  with_server(() => {
    size = 2 * served.chunk_size
    write_file("files/db", List.filled(size, u8(0)))
    expect fetch("a", "1024 - db\n").ends_with(" 1024 1\nrun 0 1\n")
    question = Question { ..one_block(:first), block_size: 1024 }
    expect send_to_slow_disk("a", answer(question, List.filled(1024, u8(0))))
      == "\nscript {size} 512 {size}\n"

    _ = fetch("b", "0 - db\nfrom {size}\n")
    expect send_to_slow_disk("b", "check {digest("wrong")}\n") == "retry\n\nscript {size} 1 0\n"
  })
}

test "a caller hears heartbeats while its checksums are still arriving" {
  with_server(() => {
    write_file("files/db", "x".repeat(64))
    _ = fetch("a", "64 - db\n")
    pair = answer(one_block(:first), "x".repeat(64))
    for byte in pair[..4] {
      wait(30s)
      expect send("a", [byte]) == "\n"
    }

    expect send("a", pair[4..]) == "script 64 1 64\n"
  })
}

test "a caller has ten minutes to send its checksums, but only one for its next line" {
  with_server(() => {
    write_file("files/db", "x".repeat(64))
    _ = fetch("slow", "64 - db\n")
    _ = fetch("gone", "64 - db\n")
    wait(590s)
    expect send("slow", answer(one_block(:first), "x".repeat(64))) == "script 64 1 64\n"
    wait(61s)
    for name in ["slow", "gone"] { expect write_bytes(name, "", 1s).is_closed() }
  })
}

test "after a heartbeat, a caller has ten minutes for its line only if it was asked for checksums" {
  with_server(() => {
    write_file("files/db", "x".repeat(64))
    _ = fetch("never asked", "0 - db\n")
    _ = fetch("asked", "64 - db\n")
    expect send("asked", answer(one_block(:first), "x".repeat(64))) == "script 64 1 64\n"
    for name in ["asked", "never asked"] { _ = send(name, "\n") }
    expect write_bytes("never asked", "", 61s).is_closed()
    expect not write_bytes("asked", "", 8m).is_closed() and write_bytes("asked", "", 2m).is_closed()
  })
}

test "a caller may stop reading for nearly ten minutes, and gets every byte of a long insert" {
  with_server(() => {
    file = noise(1, 2 * served.chunk_size + 100)
    write_file("files/db", file)
    _ = fetch("a", "0 - db\n")
    set_disk_fault(:stalled("files/db"))  // Otherwise this `send` would read it all.
    expect send("a", "from 7\n") == "insert 1 {file.size - 7}\n"
    set_disk_fault(:ok)
    wait(590s)
    expect write_bytes("a", "", 1s).bytes() == file[7..]
  })
}

const compressed_hello: Text = "hello {token}\ncompress deflate\n"

// Like `send`, for a caller that has asked for compression.
fn send_for_packets(connection: Str, bytes: [u8]) -> Text {
  contents = unpacked(write_bytes(connection, bytes, 1s).bytes())
  contents.utf8_lossy().split('\n').map(line => abridged(line)).join("\n")
}

test "a caller that asks for compression gets packets in every attempt, and a plain error" {
  with_server(() => {
    file = "x".repeat(64)
    write_file("files/db", file)
    wrong = "check {digest("wrong")}\n"

    expect send_for_packets("a", "{compressed_hello}fetch 64 - db\n") == asks_for("0 1")
    expect send_for_packets("a", answer(one_block(:first), file)) == "script 64 1 64\n"
    expect send_for_packets("a", "from 0\n{wrong}")
      == "copy 1 64 0\nretry\nchecksums 15074714826142052245 16 64 1\nrun 0 1\n"
    expect send_for_packets("a", answer(one_block(:second), file)) == "script 64 1 64\n"
    expect send_for_packets("a", "from 64\n{wrong}") == "retry\nscript 64 1 0\n"
    expect send_for_packets("a", "from 4\n") == "insert 1 60\n{file[4..]}"
    if each(true, false) {
      expect send_for_packets("a", "check {digest(file)}\n") == "done\n"
    } else {
      expect send("a", wrong) == "error check_failed\n"
    }
  })
}

test "compression is only asked for once, between hello and fetch" {
  with_server(() => {
    expect send("a", "compress deflate\n") == "error bad_request\n"
    expect send("b", "{compressed_hello}compress deflate\n") == "error bad_request\n"
    expect fetch("c", "0 - empty\ncompress deflate\n") == "script 0 0 0\nerror bad_request\n"
  })
}

type FileLength = Int where 0 <= it <= 300_000

test "packets hold just what a plain caller gets, and add under 0.1% and 1 KB" (
  noise_size: FileLength,
  zeros_size: FileLength,
  start: u8,
) {
  with_server(() => {
    file = noise(1, 256 + noise_size) + List.filled(zeros_size, u8(0))
    write_file("files/db", file)
    ticket = ticket_in(exchange("a", "hello {token}\nfetch 0 - db\n"))
    request = "fetch 0 {ticket} db\nfrom {start}\n"

    plain = copy write_bytes("b", "hello {token}\n{request}", 1s).bytes()
    wire = copy write_bytes("c", "{compressed_hello}{request}", 1s).bytes()
    expect plain.ends_with(file[start..]) and unpacked(wire) == plain
    expect wire.size < plain.size + plain.size / 1000 + 1000
    expect wire.size < noise_size + zeros_size / 100 + 2000
  })
}

test "a caller hears heartbeats while a slow disk fills a packet" {
  with_server(() => {
    write_file("files/db", "{"x".repeat(64)}fresh")
    _ = send_for_packets("a", "{compressed_hello}fetch 64 - db\n")
    _ = send_for_packets("a", answer(one_block(:first), "x".repeat(64)))
    expect send_to_slow_disk("a", "from 0\n").starts_with("\npacket ")
  })
}

test "only the files in the served folder can be fetched" {
  with_server(() => {
    for name in ["../secret", "/secret", "..", ".draft", "more/x", "", "x".repeat(2000)] {
      expect fetch("bad {name.size} {name.first_bytes(9)}", "0 - {name}\n") == "error bad_request\n"
    }

    for name in ["secret", "more"] { expect fetch(name, "0 - {name}\n") == "error not_found\n" }
  })
}

test "a shutdown doesn't wait for an idle caller" {
  with_server(() => {
    _ = fetch("a", "0 - empty\n")
    since = checkpoint()
    send_sigterm()
    expect since.exit_codes() == [0] and checkpoint().at - since.at < 1000
    expect send("a", "") == "error busy\n"
  })
}

// Asks for a file of noise at 1,000 bytes a second, so a piece is 50 bytes. Returns the offer.
fn fetch_with_limit(connection: Str) -> Text {
  write_file("files/db", noise(1, 3000))
  offer = exchange(connection, "hello {token}\nlimit 1000\nfetch 0 - db\n")
  expect 100 <= offer.size < 150
  offer
}

fn size_of_reply(connection: Str, bytes: [u8]) -> Size {
  write_bytes(connection, bytes, 5s).bytes().size
}

test "with a limit, the server gets 16 pieces ahead of the receipts, and no further" {
  with_server(() => {
    unconfirmed = fetch_with_limit("a").size - 100
    expect 750 < unconfirmed + size_of_reply("a", "+\n+\nfrom 0\n") <= 800

    // A heartbeat is no receipt, but keeps the connection, as does a silence of under ten minutes.
    for _ in 0..2 {
      wait(590s)
      expect size_of_reply("a", "\n") == 0
    }

    expect size_of_reply("a", "+\n\n+\n") == 100
    expect fetch("b", "0 - a poem\nfrom 8\n") == "script 15 1 0\ninsert 1 7\ndepends"
  })
}

test "a caller that sends something else for a receipt, or nothing, is cut off" {
  with_server(() => {
    _ = fetch_with_limit("a")
    reply = write_bytes("a", each("from 0\n", "+\n++\n", "+\n"), 601s)
    expect reply.bytes().is_empty() and reply.is_closed()
  })
}

test "with a limit, each piece's worth of checksums gets a receipt" {
  with_server(() => {
    old_copy = noise(1, 64 * 10)
    write_file("files/db", old_copy)
    expect send("a", "hello {token}\nlimit 1000\nfetch 640 - db\n").ends_with("\nrun 0 10\n")
    pairs = answer(Question { ..one_block(:first), runs: [Run { offset: 0, count: 10 }] }, old_copy)
    expect send("a", pairs[..49]) == "" and send("a", pairs[49..50]) == "+\n"
    expect send("a", pairs[50..]) == "+\nscript 640 1 640\n"
  })
}

test "a limit comes once, right after hello" {
  with_server(() => {
    lines = each("limit 1000\nlimit 1000\n", "compress deflate\nlimit 1000\n", "limit 999\n")
    expect send("a", "hello {token}\n{lines}fetch 0 - a poem\n") == "error bad_request\n"
  })
}

type Receipts = Int where 0 <= it <= 20
type Milliseconds = Int where 0 <= it <= 1500

test "a server that stops partway through a script sends no error" (
  is_compressed: Bool,
  receipts: Receipts,
  delay: Milliseconds,
) {
  with_server(() => {
    write_file("files/db", noise(1, 3000))
    option = if is_compressed { "compress deflate\n" } else { "" }
    _ = exchange("a", "hello {token}\nlimit 1000\n{option}fetch 0 - db\n")
    early = write_bytes("a", "+\n+\nfrom 0\n" + "+\n".repeat(receipts), 10ms)
    wait(delay * 1ms)
    send_sigterm()
    late = write_bytes("a", "", 5s)
    expect late.is_closed() and not concat([early.bytes(), late.bytes()]).contains("error")
  })
}
