// Lets a test play the server by hand, against the real client, which runs on the main machine.
import codec
import file_details
import sha256
import server/scenarios { HostProcess, listen_at, main_host, read_file, start_command, write_bytes }
import ./main

pub const ticket: Text = "ab".repeat(16)
pub const retry_ticket: Text = "cd".repeat(16)
pub const first_request = "hello secret\nfetch 8 CHOSEN db\n"
pub const resumed_request: Text = "hello secret\nfetch 8 {ticket} db\n"

pub fn request_with_spare(size: Int, given: Str = "CHOSEN") -> Text {
  "hello secret\nfetch {size + 8} {given} db\n"
}

pub const command = "TOKEN=secret --server 127.0.0.1:9000 --into copies db"

pub fn start_fetch() -> HostProcess { start_command("{command} --plain") }

// Runs `scenario` once the client has asked for the file.
pub fn with_client(mode: Int = 0o644, scenario: fn(HostProcess)) {
  scenarios.run(main.main, autostart: false, files: [("copies/db", "old rows")], () => {
    main_host().run_function(() => file_details.chmod("copies/db", mode))
    listen_at("server", 9000)
    client = start_fetch()
    expect send("") == first_request
    scenario(client)
  })
}

// Sends text to the client, and returns its reply.
pub fn send(text: [u8], timeout: Duration = 5s) -> Text {
  reply = write_bytes("server", text, timeout).bytes().utf8_lossy()
  words = reply.words().list()
  ["fetch", _, given, _] = words.last_items(4) else return reply
  is_chosen = given.size == ticket.size and given != ticket and given != retry_ticket
  if is_chosen { reply.replace(given, "CHOSEN") } else { reply }
}

pub fn digest(file: Str) -> Text { codec.hex(sha256.sha256(file)) }

pub fn offer_line(file: Str) -> Text { "script {file.size} 2 5 {digest(file)} {ticket}\n" }

pub fn offer(file: Str) -> Text { send(offer_line(file)) }

// The client hangs up once it has given up a draft. Returns what it sends on its next connection.
pub fn restart_by(text: [u8]) -> Text {
  expect write_bytes("server", text, 5s).is_closed()
  send("", 61s)
}

pub fn expect_refreshed(client: HostProcess, file: Str) {
  expect client.wait_for_exit(1s) == 0
  expect read_file("copies/db") == file
  for kind in ["part", "label", "spare"] { expect read_file("copies/.db.{kind}") is none }
}
