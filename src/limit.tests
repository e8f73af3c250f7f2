// These tests time the real programs under a limit, on a line that may pause or drop.
import server/scenarios { HostProcess, TestHost, close, host, listen_at, wait, write_bytes }
import /share/protocol { Coding, Limit }
import ./fetch/main as client
import ./helpers { noise }
import ./main

with scenarios

const token = "0123456789abcdef"

fn home() -> TestHost { host("home") }

fn with_files(old_copy: [u8], new_file: [u8], scenario: fn()) {
  scenarios.run(
    main.main,
    settings: ["TOKENS=ann:{token}", "--listen", "0.0.0.0:8090", "--root", "files"],
    files: [("files/db", new_file)],
    other_programs: _ => client.main(),
    () => {
      home().write_file("copies/db", old_copy)
      scenario()
    },
  )
}

fn start_fetch(machine: TestHost, coding: Coding, limit: Limit?, port: Int = 8090) -> HostProcess {
  var command = "TOKEN={token} --server server:{port} --into copies db"
  if coding is :plain { command.add(" --plain") }
  if limit is some(given) { command.add(" --limit {given}") }
  machine.start_command(command, program: "fetch")
}

// Returns the bytes sent and received by a run that needed just one connection.
fn traffic(run: HostProcess) -> (Int, Int) {
  expect run.exit_code() == 0 and run.stderr() == ""
  expect run.stdout().ends_with(", in 1 connection\n")
  counts = run.stdout().lines()[1].replace(",", "").words().filter_map(word => word.to_int())
  (counts[0], counts[1])
}

fn old_db() -> List<u8> { noise(1, 1 << 16) }

// Changes every other KiB, so that there's much to carry each way.
fn changed(take file: List<u8>) -> List<u8> {
  for offset in 500..file.size by 2048 { file[offset] ^= 1 }
  file
}

fn new_db() -> List<u8> { changed(old_db()) + noise(2, 3000) }

test "any limit gives the same file and script, at nearly that speed" (
  limit: Limit,
  coding: Coding,
) {
  set_time_limit(120s)
  with_files(old_db(), new_db(), () => {
    start = Clock.monotonic()
    limited = start_fetch(home(), coding, limit)

    // Another member isn't held up meanwhile.
    host("laptop").write_file("copies/db", old_db())
    unlimited = start_fetch(host("laptop"), coding, none)
    expect unlimited.wait_for_exit(200ms) == 0

    _ = limited.wait_for_exit(1m)
    elapsed = Clock.monotonic() - start
    (sent, received) = traffic(limited)
    expect elapsed >= max(sent, received) * 1000 / limit * 1ms
    expect elapsed <= (sent + received) * 1000 / limit * 1ms + 200ms
    expect limited.stdout().lines()[0] == unlimited.stdout().lines()[0]
    expect home().read_file_bytes("copies/db") == new_db()
  })
}

test "the lowest limit causes no timeout, though a packet or an answer takes over a minute" {
  set_time_limit(120s)

  // Each of the last two rounds asks for 5,120 checksums of 13 bytes.
  old_copy = noise(1, 1280 * 2048)
  file = changed(old_copy) + noise(2, 70_000)
  with_files(old_copy, file, () => {
    run = start_fetch(home(), each(Coding.all), 1000)
    _ = run.wait_for_exit(10m)
    (sent, received) = traffic(run)
    expect sent > 2 * 5120 * 13 and received > 70_000
    expect home().read_file_bytes("copies/db") == file
  })
}
