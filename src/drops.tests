// These tests count what the real programs send each other over a line that drops.
import io
import server/scenarios { HostProcess, kill, start, wait, write_file }
import /share/protocol { Coding }
import ./helpers { marked, noise, unpacked }
import ./rig { Fetch, at_home, draft_at_home, has_at_home, home, names_at_home, with_files }
import ./tunnel { Tunnel }

with scenarios

// What a caller may send on a connection besides checksums, with one that's cut in two.
const upward_overhead = 190

// A member who fetches through the tunnel, in one run or several.
type Member {
  coding: Coding,
  tunnel: Tunnel,
  run: HostProcess,
  contents: List<u8> = [],  // what came down, unpacked
  connections: Int = 0,
}

fn Member.new(coding: Coding) -> Member {
  Member { coding, tunnel: Tunnel(), run: Fetch { by_tunnel: true, coding }.start() }
}

fn Member.run_again(edit self) { @run = Fetch { by_tunnel: true, coding: @coding }.start() }

fn Member.stop_and_run_again(edit self) {
  @run.signal(:kill)
  @run_again()
}

fn Member.connect(edit self, drop_after: Size) {
  wire = @tunnel.carry_connection(drop_after) else return
  @connections += 1
  @contents.append(if @coding is :plain { wire } else { unpacked(wire) })
  wait(500ms)  // If it has the whole file, it takes its last step.
}

fn Member.finish(edit self, new_file: [u8], drop_after: Size = 1 << 30) {
  while @run.exit_code() is none { @connect(drop_after) }

  expect @run.exit_code() == 0 and has_at_home(new_file)
}

fn Member.sent(self) -> List<u8> { @tunnel.up.bytes() }

fn Member.count(self, line_start: Str) -> Int { @contents.utf8_lossy().count(line_start) }

fn old_db() -> List<u8> { noise(1, 1 << 17) }

// Every other KiB has changed, so there are three rounds, and the last two have 64 runs.
fn new_db() -> List<u8> { marked(old_db()) }

const checksum_bytes = (128 + 256 + 256) * 13

// How many bytes cross before the line drops.
type DropPoint = Int where 1 <= it <= 8000
type EarlyDropPoint = Int where 450 <= it <= 800
type LateDropPoint = Int where 1 <= it <= 20_000

data Drop { point: DropPoint, is_stopped: Bool }

test "wherever the line drops or fetch is stopped, no checksum crosses it twice" (
  drops: List<Drop>,
  coding: Coding,
) {
  set_time_limit(120s)
  with_files(old_db(), new_db(), () => {
    var member = Member(coding)
    for drop in drops.first_items(6) {
      member.connect(drop.point)
      if member.run.exit_code() is not none { break }
      if drop.is_stopped { member.stop_and_run_again() }
    }

    member.finish(new_db())
    expect member.sent().size <= checksum_bytes + member.connections * upward_overhead
    expect member.count("retry\n") == 0
  })
}

test "checksums of an old copy that has changed since aren't used" (drop: Drop, coding: Coding) {
  set_time_limit(120s)
  with_files(old_db(), new_db(), () => {
    var member = Member(coding)
    member.connect(drop.point)
    if drop.is_stopped { member.run.signal(:kill) }
    home().write_file("copies/db", old_db()[64..] + old_db()[..64])
    if drop.is_stopped { member.run_again() }

    member.finish(new_db())
    expect member.count("retry\n") == 0
  })
}

// Half of its pages compress too well for finer checksums, so the two codings ask other questions.
fn mixed(take file: List<u8>) -> List<u8> {
  for at in 0..file.size {
    if at % 4096 < 2048 and at % 2048 != 500 { file[at] = 0 }
  }

  file
}

test "adding or removing --plain between runs fails no check, and keeps what was built" (
  drop_points: List<DropPoint>,
  coding: Coding,
) {
  set_time_limit(120s)
  with_files(mixed(old_db()), mixed(new_db()), () => {
    var member = Member(coding)
    for drop_point in drop_points.first_items(4) {
      member.connect(drop_point)
      if member.run.exit_code() is not none { break }
      member.coding = if member.coding is :plain { :compressed } else { :plain }
      member.stop_and_run_again()
    }

    member.finish(mixed(new_db()))
    expect member.count("retry\n") == 0
    starts = member.sent()
      .utf8_lossy()
      .split_text("from ")
      .list()[1..]
      .filter_map(rest => rest.cut('\n').0.to_int())
    expect starts.is_sorted()
  })
}

test "a line that never lasts through a whole question still gets there" (
  drop_point: EarlyDropPoint,
  coding: Coding,
) {
  set_time_limit(120s)
  with_files(old_db(), new_db(), () => {
    var member = Member(coding)
    member.finish(new_db(), drop_point)
    expect member.connections > 12
    expect member.sent().size <= checksum_bytes + member.connections * upward_overhead
  })
}

test "a new version's checksums are progress, though they're no further on than the last one's" {
  with_files(old_db(), new_db(), () => {
    var member = Member(each(Coding.all))
    member.connect(checksum_bytes + 3000)
    var file = new_db()
    file[0] ^= 1
    write_file("files/db", file)
    member.finish(file, 600)
  })
}

test "with no drop, each round is one question" {
  with_files(old_db(), new_db(), () => {
    var member = Member(each(Coding.all))
    member.finish(new_db())
    expect member.connections == 1 and member.count("checksums ") == 3
  })
}

test "the report counts what crossed the line" {
  with_files(old_db(), new_db(), () => {
    var member = Member(each(Coding.all))
    member.finish(new_db())

    // fetch doesn't wait for `done`, so the line never carried it.
    received = member.tunnel.down.bytes().size
    counts = "sent {member.sent().size.with_commas()} bytes, received {received.with_commas()}"
    expect member.run.stdout().lines()[1..] == ["{counts}, in 1 connection"]
  })
}

test "fetch ends if the server forgets its checksums every time" {
  with_files(old_db(), new_db(), () => {
    var member = Member(each(Coding.all))
    while member.run.exit_code() is none {
      member.connect(3000)
      kill()
      start([])
    }

    expect member.run.exit_code() == 1 and member.connections == 1 + 12
  })
}

// What may happen while fetch is stopped.
type Mishap = nothing | new_version(at: u16) | damaged_draft(at: u16) | lost_label

// What the server may send besides fresh bytes: a connection's lines, and a block around a change.
const downward_overhead = 700

fn damage_draft(at: u16) {
  var draft = draft_at_home()
  if draft.is_empty() { return }
  draft[at % draft.size] ^= 1
  home().write_file("copies/.db.part", draft)
}

test "whatever becomes of the file or the draft, nothing is downloaded twice" (
  stops: List<(LateDropPoint, Mishap)>,
  has_old_copy: Bool,
  coding: Coding,
) {
  set_time_limit(120s)
  var file = noise(1, 1 << 16)
  old_copy = if has_old_copy { file[40_000..] } else { file[..0] }
  lacking = file.size - old_copy.size
  with_files(copy old_copy, copy file, () => {
    var member = Member(coding), was_damaged = false
    for (drop_point, mishap) in stops.first_items(4) {
      member.connect(drop_point)
      if member.run.exit_code() is not none { break }
      member.run.signal(:kill)
      match mishap {
        :nothing => {}
        :new_version(at) => {
          file[at] ^= 1
          write_file("files/db", file)
        }
        // A second failed check would lead to the literal attempt, which sends everything.
        :damaged_draft(at) => if not replace(edit was_damaged, true) { damage_draft(at) }
        :lost_label => at_home(() => io.remove("copies/.db.label"))
      }

      member.run_again()
    }

    member.finish(file)
    expect member.contents.size <= lacking + member.connections * downward_overhead
    expect names_at_home() == [".db.lock", "db"]
  })
}

test "a draft costs only its own checksums, and only if there's a new version" {
  with_files(old_db(), new_db(), () => {
    var member = Member(each(Coding.all))
    member.connect(checksum_bytes + 3000)
    member.run.signal(:kill)
    built = draft_at_home().size
    expect 0 < built < new_db().size / 2

    var file = new_db()
    is_new_version = each(true, false)
    if is_new_version {
      file[0] ^= 1
      write_file("files/db", file)
    } else {
      kill()
      start([])
    }

    member = Member(member.coding)
    member.finish(file)
    draft_checksums = if is_new_version { built / 1024 * 13 } else { 0 }
    expect member.sent().size
      <= checksum_bytes + draft_checksums + member.connections * upward_overhead
  })
}
