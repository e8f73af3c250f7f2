// Runs the real server and the real fetch, each on a simulated machine of its own.
import server/scenarios { CommandResult, HostProcess, TestHost, host }
import /share/protocol { Coding, Limit }
import ./fetch/main as client
import ./helpers { noise }
import ./main
import ./tunnel

pub const token = "0123456789abcdef"

// The member's machine. A step that names no machine acts on the server's.
pub fn home() -> TestHost { host("home") }

// A pair of files for any test that needs no others.
pub fn old_db() -> List<u8> { noise(1, 8192) }

pub fn new_db() -> List<u8> { concat([old_db()[4096..], noise(2, 100), old_db()[..4000]]) }

// Serves `new_file` as files/db, to a member who has `old_copy` as copies/db.
pub fn with_files(old_copy: [u8], new_file: [u8], scenario: fn()) {
  scenarios.run(
    main.main,
    settings: ["TOKENS=ann:{token}", "--listen", "0.0.0.0:8090", "--root", "files"],
    files: [("files/db", new_file)],
    other_programs: _ => client.main(),
    () => {
      home().write_file("copies/db", old_copy)
      scenario()
    },
  )
}

// A command line of fetch, and the machine that it's run on.
pub data Fetch {
  machine: Text = "home",
  token: Text = token,
  by_tunnel: Bool = false,
  into: Text = "copies",
  name: Text = "db",
  coding: Coding = :compressed,
  limit: Limit? = none,
}

fn Fetch.arguments(self) -> Text {
  port = if @by_tunnel { tunnel.port } else { 8090 }
  var words = "TOKEN={@token} --server server:{port} --into {@into} {@name}"
  if @coding is :plain { words.add(" --plain") }
  if @limit is some(given) { words.add(" --limit {given}") }
  words
}

pub fn Fetch.start(self) -> HostProcess {
  host(@machine).start_command(@arguments(), program: "fetch")
}

pub fn Fetch.run(self) -> CommandResult {
  host(@machine).run_command(@arguments(), program: "fetch")
}

pub fn at_home<R>(work: fn() -> R) -> R { home().run_function(work) }

pub fn has_at_home(bytes: [u8]) -> Bool { home().read_file_bytes("copies/db") == copy bytes }

// A missing draft counts as empty.
pub fn draft_at_home() -> List<u8> { home().read_file_bytes("copies/.db.part") else [] }
