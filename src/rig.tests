// Runs the real server and the real fetch, each on a simulated machine of its own.
import io
import server/scenarios { CommandResult, HostProcess, TestHost, host }
import /share/protocol { Coding, Limit }
import ./fetch/main as client
import ./helpers { noise }
import ./main
import ./tunnel

pub const token = "0123456789abcdef"

// The member's machine. A step that names no machine acts on the server's.
pub fn home() -> TestHost { host("home") }

// A pair of files for any test that needs no others.
pub fn old_db() -> List<u8> { noise(1, 8192) }

pub fn new_db() -> List<u8> { concat([old_db()[4096..], noise(2, 100), old_db()[..4000]]) }

// Serves `new_file` as files/db, to a member who has `old_copy` as copies/db.
pub fn with_files(old_copy: [u8], new_file: [u8], scenario: fn()) {
  scenarios.run(
    main.main,
    settings: ["TOKENS=ann:{token}", "--listen", "0.0.0.0:8090", "--root", "files"],
    files: [("files/db", new_file)],
    other_programs: _ => client.main(),
    () => {
      home().write_file("copies/db", old_copy)
      scenario()
    },
  )
}

// A command line of fetch, and the machine that it's run on.
pub data Fetch {
  machine: Text = "home",
  token: Text? = token,
  by_tunnel: Bool = false,
  into: Text = "copies",
  name: Text = "db",
  coding: Coding = :compressed,
  limit: Limit? = none,
}

fn Fetch.arguments(self) -> Text {
  port = if @by_tunnel { tunnel.port } else { 8090 }
  var words = "--server server:{port} --into {@into} {@name}"
  if @token is some(given) { words = "TOKEN={given} {words}" }
  if @coding is :plain { words.add(" --plain") }
  if @limit is some(given) { words.add(" --limit {given}") }
  words
}

pub fn Fetch.start(self) -> HostProcess {
  host(@machine).start_command(@arguments(), program: "fetch")
}

pub fn Fetch.run(self) -> CommandResult {
  host(@machine).run_command(@arguments(), program: "fetch")
}

pub fn at_home<R>(work: fn() -> R) -> R { home().run_function(work) }

pub fn has_at_home(bytes: [u8]) -> Bool { home().read_file_bytes("copies/db") == copy bytes }

pub fn names_at_home(folder: Path = "copies") -> List<Text> {
  at_home(() => io.list_names(folder)).sorted()
}

// A missing draft counts as empty.
pub fn draft_at_home() -> List<u8> { home().read_file_bytes("copies/.db.part") else [] }

// Leaves out the report that ends its output, once that's found to be of one connection.
pub fn unreported(result: CommandResult) -> CommandResult {
  (earlier, some(report)) = result.stdout.cut_text("sent ") else panic("there's no report")
  expect report.ends_with(", in 1 connection\n") and report.count("\n") == 1
  CommandResult { ..result, stdout: earlier }
}

// Returns the bytes sent and received by a run that needed just one connection.
pub fn traffic(run: HostProcess) -> (Int, Int) {
  expect run.exit_code() == 0 and run.stderr() == ""
  expect run.stdout().ends_with(", in 1 connection\n")
  counts = run.stdout().lines()[1].replace(",", "").words().filter_map(word => word.to_int())
  (counts[0], counts[1])
}
