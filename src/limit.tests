// These tests time the real programs under a limit, on a line that may pause or drop.
import server/scenarios { becomes_true, host, kill, send_sigterm, start, wait }
import /share/protocol { Coding, Limit }
import ./helpers { marked, noise }
import ./rig { Fetch, draft_at_home, has_at_home, home, token, traffic, with_files }
import ./tunnel { Lane, Tunnel }

with scenarios

fn old_db() -> List<u8> { noise(1, 1 << 16) }

// There's much to carry each way.
fn new_db() -> List<u8> { marked(old_db()) + noise(2, 3000) }

test "any limit gives the same file and script, at nearly that speed" (
  limit: Limit,
  coding: Coding,
) {
  set_time_limit(120s)
  with_files(old_db(), new_db(), () => {
    began = Clock.monotonic()
    limited = Fetch { coding, limit }.start()

    // Another member isn't held up meanwhile.
    host("laptop").write_file("copies/db", old_db())
    unlimited = Fetch { machine: "laptop", coding }.start()
    expect unlimited.wait_for_exit(200ms) == 0

    _ = limited.wait_for_exit(1m)
    elapsed = Clock.monotonic() - began
    (sent, received) = traffic(limited)
    expect elapsed >= max(sent, received) * 1000 / limit * 1ms
    expect elapsed <= (sent + received) * 1000 / limit * 1ms + 200ms
    expect limited.stdout().lines()[0] == unlimited.stdout().lines()[0]
    expect has_at_home(new_db())
  })
}

test "the lowest limit causes no timeout, though a packet or an answer takes over a minute" {
  set_time_limit(120s)

  // Each of the last two rounds asks for 5,120 checksums of 13 bytes.
  old_copy = noise(1, 1280 * 2048)
  file = marked(old_copy) + noise(2, 70_000)
  with_files(old_copy, file, () => {
    run = Fetch { coding: each(Coding.all), limit: 1000 }.start()
    _ = run.wait_for_exit(10m)
    (sent, received) = traffic(run)
    expect sent > 2 * 5120 * 13 and received > 70_000
    expect has_at_home(file)
  })
}

fn Lane.expect_within(self, limit: Limit) {
  for first, (began, _) in @crossed {
    var total = 0
    for (end, bytes) in @crossed[first..] {
      total += bytes.size
      expect total * 1000 <= limit * (end - began + 1s).ms()
    }
  }
}

type Pause = nothing | up | down | both

fn Tunnel.carry_during(edit self, pause: Pause) {
  match pause {
    :nothing => @carry()
    :up => @carry(up: 0)
    :down => @carry(down: 0)
    :both => @carry(up: 0, down: 0)
  }
}

type Mishap = pause(Pause) | stalled_disk | drop
type LowLimit = Int where 1000 <= it <= 3000
type Turns = Int where 0 <= it <= 15

test "whatever pauses or drops, neither direction bursts, and the file is the same" (
  limit: LowLimit,
  coding: Coding,
  mishaps: [(Turns, Mishap); 4],
) {
  set_time_limit(120s)
  with_files(old_db(), new_db(), () => {
    var tunnel = Tunnel()
    run = Fetch { by_tunnel: true, coding, limit }.start()
    var drops = 0
    for (turns, mishap) in mishaps {
      for _ in 0..turns { tunnel.carry() }
      match mishap {
        :pause(pause) => for _ in 0..15 { tunnel.carry_during(pause) }
        :stalled_disk => {
          home().set_disk_fault(:stalled("copies"))
          for _ in 0..15 { tunnel.carry() }
          home().set_disk_fault(:ok)
        }
        :drop => if tunnel.is_connected {
          drops += 1
          tunnel.cut()
        }
      }
    }

    while run.exit_code() is none { tunnel.carry() }

    for lane in [tunnel.up, tunnel.down] { lane.expect_within(limit) }
    expect run.exit_code() == 0 and has_at_home(new_db())
    expect run.stderr() == "" or drops > 0
  })
}

test "the report counts receipts, and a long download has no heartbeats to add to its limit" {
  with_files([], noise(1, 50_000), () => {
    var tunnel = Tunnel()
    run = Fetch { by_tunnel: true, limit: 1000 }.start()
    while run.exit_code() is none { tunnel.carry() }

    wire = tunnel.down.bytes()
    expect traffic(run) == (tunnel.up.bytes().size, wire.size)

    var rest = wire[..]
    while rest.cut('\n') is (line, some(after)) {
      some(:packet(size)) = protocol.parse_reply(line) else panic("that's no packet")
      rest = after[size..]
    }
  })
}

test "the server waits minutes for a receipt, while fetch's disk is busy" {
  file = noise(2, 5000)
  with_files([], file, () => {
    run = Fetch { coding: each(Coding.all), limit: 1000 }.start()
    expect becomes_true(1m, () => not draft_at_home().is_empty())
    home().set_disk_fault(:stalled("copies"))
    wait(5m)
    expect run.exit_code() is none
    home().set_disk_fault(:ok)
    expect run.wait_for_exit(1m) == 0 and run.stderr() == ""
    expect has_at_home(file)
  })
}

test "adding, changing or removing the limit between runs keeps what was built" {
  file = noise(2, 9000)
  with_files([], file, () => {
    first_run = Fetch { coding: :plain, limit: 1000 }.start()
    wait(5s)
    first_run.signal(:kill)
    built = draft_at_home().size
    expect built > 4000

    run = Fetch { coding: :plain, limit: if each(true, false) { 3000 } else { none } }.start()
    _ = run.wait_for_exit(3s)
    expect traffic(run).1 < file.size - built + 200 and has_at_home(file)
  })
}

test "whatever fails, a run with a limit leaves the old file or the new one" {
  set_time_limit(120s)
  (old_copy, file) = (old_db()[..2048], new_db()[..2100])
  with_files(old_copy, file, () => {
    fetch = Fetch { limit: 4000 }
    result = simulate(() => fetch.run())
    expect has_at_home(file) or (result.exit_code != 0 and has_at_home(old_copy))
    expect fetch.run().exit_code == 0
    expect has_at_home(file)
  })
}

type StopTurns = Int where 0 <= it <= 55

test "however and whenever the server stops, fetch carries on, and builds no wrong byte" (
  coding: Coding,
  turns: StopTurns,
  pause: Pause,
  paused_turns: Turns,
  is_killed: Bool,
) {
  set_time_limit(120s)

  // Its questions and its last insert are each longer than the server may send ahead.
  old_copy = noise(1, 96 * 2048)
  file = marked(old_copy) + noise(2, 3000)
  with_files(old_copy, file, () => {
    var tunnel = Tunnel()
    run = Fetch { by_tunnel: true, coding, limit: 1500 }.start()
    while not tunnel.is_connected { tunnel.carry() }
    for _ in 0..turns { tunnel.carry() }
    for _ in 0..paused_turns { tunnel.carry_during(pause) }
    if not tunnel.is_connected {
      expect run.wait_for_exit(1s) == 0  // It was done before the stop.
      return
    }

    if is_killed { kill() } else { send_sigterm() }
    start([])

    // The line goes on, and brings all that the server had sent before it ends.
    last_words = tunnel.pass_up(0, 1s)
    if tunnel.pass_down().is_closed() { tunnel.cut_far_end() } else { tunnel.cut() }
    expect last_words.is_closed()
    expect file.starts_with(draft_at_home())

    while run.exit_code() is none { tunnel.carry() }
    expect run.exit_code() == 0 and has_at_home(file)
    expect not run.stderr().contains("the final check failed")
  })
}

// What README.md allows one connection's opening lines.
const max_opening_up = 94 + token.size + "db".size
const max_opening_down = 511

// Pauses the way down, and the way up too unless `is_up_moving`. The tunnel goes on accepting
// connections, and keeps their bytes even after fetch has hung up. Then they all cross at once.
fn Tunnel.stand_still(edit self, time: Duration, is_up_moving: Bool) {
  end = Clock.monotonic() + time
  var held_up = List<u8>(), held_down = List<u8>(), has_reconnected = false
  while Clock.monotonic() < end {
    near = @pass_down(0, 5s)
    if is_up_moving and @is_connected { _ = @pass_up() }
    if near.is_closed() {
      // The server will still answer what was held for it.
      @collect_answer()
      if has_reconnected { @excuse_opening() }
      held_up.extend(@up.waiting[@up.excused..])
      held_down.extend(@down.waiting[@down.excused..])
      @cut_far_end()
      has_reconnected = true
    }
  }

  if has_reconnected { @excuse_opening() }
  @up.crossed.push((Clock.monotonic(), held_up))
  @down.crossed.push((Clock.monotonic(), held_down))
}

// A connection that's made during a pause may only get as far as its opening lines.
fn Tunnel.excuse_opening(edit self) {
  verbs = ["hello ", "limit ", "compress ", "fetch "]
  expect @up.waiting.utf8_lossy().lines().all(line => verbs.any(verb => line.starts_with(verb)))
  expect @up.waiting.size <= max_opening_up and @down.waiting.size <= max_opening_down
  @up.excused = @up.waiting.size
  @down.excused = @down.waiting.size
}

test "the lowest limit holds after a tunnel has stood still for eight minutes" {
  set_time_limit(120s)
  old_copy = noise(1, 512 << 10)
  file = marked(old_copy, start: 2000, spacing: 4096)
  with_files(old_copy, file, () => {
    var tunnel = Tunnel()
    (run, began) = (Fetch { by_tunnel: true, limit: 1000 }.start(), Clock.monotonic())
    while Clock.monotonic() - began < 2s { tunnel.carry() }
    tunnel.stand_still(8m, is_up_moving: false)
    while run.exit_code() is none { tunnel.carry() }

    expect run.stdout().starts_with("db: 524,288 bytes, 516,096 saved, 257 instructions\n")
    expect has_at_home(file)
    for lane in [tunnel.up, tunnel.down] { lane.expect_within(1000) }
  })
}

type Seconds = Int where 0 <= it <= 600
data Standstill { turns: Turns, seconds: Seconds, is_up_moving: Bool }

test "however long a tunnel stands still, only the opening lines go over the limit" (
  limit: LowLimit,
  coding: Coding,
  standstills: [Standstill; 2],
) {
  set_time_limit(120s)
  old_copy = noise(1, 96 * 2048)
  file = marked(old_copy) + noise(2, 3000)
  with_files(old_copy, file, () => {
    var tunnel = Tunnel()
    run = Fetch { by_tunnel: true, coding, limit }.start()

    // With twelve minutes in all, fetch may rightly give up for lack of progress.
    var time_left = 10m
    for standstill in standstills {
      time = min(standstill.seconds * 1s, time_left)
      time_left -= time
      for _ in 0..3 + 2 * standstill.turns { tunnel.carry() }
      tunnel.stand_still(time, standstill.is_up_moving)
    }

    while run.exit_code() is none { tunnel.carry() }

    for lane in [tunnel.up, tunnel.down] { lane.expect_within(limit) }
    expect run.exit_code() == 0 and has_at_home(file)
  })
}
