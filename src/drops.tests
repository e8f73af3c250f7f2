// These tests count what the real programs send each other over a line that drops.
import io
import server/scenarios {
  HostProcess, close, kill, listen_at, start, wait, write_bytes, write_file,
}
import /share/protocol { Coding }
import ./helpers { noise, unpacked }
import ./rig { Fetch, at_home, draft_at_home, has_at_home, home, with_files }

with scenarios

// What a caller may send on a connection besides checksums, with one that's cut in two.
const upward_overhead = 190

// A run of fetch, and all that has crossed the line to it and from it.
type Line {
  coding: Coding,
  run: HostProcess,
  up: List<u8> = [],
  down: List<u8> = [],
  contents: List<u8> = [],  // what came down, unpacked
  connections: Int = 0,
}

fn Line.new(coding: Coding) -> Line {
  listen_at("near end", 9000)
  Line { coding, run: Fetch { port: 9000, coding }.start() }
}

// Carries one connection, until fetch hangs up or `limit` bytes have crossed, counting both ways.
fn Line.carry(edit self, limit: Size = 1 << 30) {
  var left = limit, near = write_bytes("near end", "", 61s)
  if near.bytes().is_empty() { return }
  @connections += 1
  earlier = @down.size
  loop {
    far = write_bytes("far end", pass(near.bytes(), edit left, edit @up), 1s)
    if near.is_closed() { break }
    near = write_bytes("near end", pass(far.bytes(), edit left, edit @down), 1s)
    if left == 0 { break }
  }

  @contents.append(
    if @coding is :plain { copy @down[earlier..] } else { unpacked(@down[earlier..]) }
  )
  close("far end")
  if not near.is_closed() { close("near end") }  // Otherwise this might close its next connection.
  wait(500ms)  // If it has the whole file, it takes its last step.
}

fn pass(bytes: [u8], edit left: Size, edit crossed: List<u8>) -> List<u8> {
  passed = bytes.first_items(left)
  left -= passed.size
  crossed.extend(passed)
  copy passed
}

fn Line.stop_and_run_again(edit self) {
  @run.signal(:kill)
  @run = Fetch { port: 9000, coding: @coding }.start()
}

fn Line.finish(edit self, new_file: [u8], limit: Size = 1 << 30) {
  while @run.exit_code() is none { @carry(limit) }

  expect @run.exit_code() == 0 and has_at_home(new_file)
}

fn Line.count(self, line_start: Str) -> Int { @contents.utf8_lossy().count(line_start) }

fn old_db() -> List<u8> { noise(1, 1 << 17) }

// Every other KiB has changed, so there are three rounds, and the last two have 64 runs.
fn new_db() -> List<u8> {
  var file = old_db()
  for offset in 500..file.size by 2048 { file[offset] ^= 1 }
  file
}

const checksum_bytes = (128 + 256 + 256) * 13

type Limit = Int where 1 <= it <= 8000
data Drop { limit: Limit, is_stopped: Bool }

test "wherever the line drops or fetch is stopped, no checksum crosses it twice" (
  drops: List<Drop>,
  coding: Coding,
) {
  set_time_limit(120s)
  with_files(old_db(), new_db(), () => {
    var line = Line(coding)
    for drop in drops.first_items(6) {
      line.carry(drop.limit)
      if line.run.exit_code() is not none { break }
      if drop.is_stopped { line.stop_and_run_again() }
    }

    line.finish(new_db())
    expect line.up.size <= checksum_bytes + line.connections * upward_overhead
    expect line.count("retry\n") == 0
  })
}

test "checksums of an old copy that has changed since aren't used" (drop: Drop, coding: Coding) {
  set_time_limit(120s)
  with_files(old_db(), new_db(), () => {
    var line = Line(coding)
    line.carry(drop.limit)
    if drop.is_stopped { line.run.signal(:kill) }
    home().write_file("copies/db", old_db()[64..] + old_db()[..64])
    if drop.is_stopped { line.run = Fetch { port: 9000, coding: line.coding }.start() }

    line.finish(new_db())
    expect line.count("retry\n") == 0
  })
}

// Half of its pages compress too well for finer checksums, so the two codings ask other questions.
fn mixed(take file: List<u8>) -> List<u8> {
  for at in 0..file.size {
    if at % 4096 < 2048 and at % 2048 != 500 { file[at] = 0 }
  }

  file
}

test "adding or removing --plain between runs fails no check, and keeps what was built" (
  limits: List<Limit>,
  coding: Coding,
) {
  set_time_limit(120s)
  with_files(mixed(old_db()), mixed(new_db()), () => {
    var line = Line(coding)
    for limit in limits.first_items(4) {
      line.carry(limit)
      if line.run.exit_code() is not none { break }
      line.coding = if line.coding is :plain { :compressed } else { :plain }
      line.stop_and_run_again()
    }

    line.finish(mixed(new_db()))
    expect line.count("retry\n") == 0
    starts = line.up.utf8_lossy()
      .split_text("from ")
      .list()[1..]
      .filter_map(rest => rest.cut('\n').0.to_int())
    expect starts.is_sorted()
  })
}

type ShortLimit = Int where 450 <= it <= 800

test "a line that never lasts through a whole question still gets there" (
  limit: ShortLimit,
  coding: Coding,
) {
  set_time_limit(120s)
  with_files(old_db(), new_db(), () => {
    var line = Line(coding)
    line.finish(new_db(), limit)
    expect line.connections > 12
    expect line.up.size <= checksum_bytes + line.connections * upward_overhead
  })
}

test "a new version's checksums are progress, though they're no further on than the last one's" {
  with_files(old_db(), new_db(), () => {
    var line = Line(each(Coding.all))
    line.carry(checksum_bytes + 3000)
    var file = new_db()
    file[0] ^= 1
    write_file("files/db", file)
    line.finish(file, 600)
  })
}

test "with no drop, each round is one question" {
  with_files(old_db(), new_db(), () => {
    var line = Line(each(Coding.all))
    line.finish(new_db())
    expect line.connections == 1 and line.count("checksums ") == 3
  })
}

test "the report counts what crossed the line" {
  with_files(old_db(), new_db(), () => {
    var line = Line(each(Coding.all))
    line.finish(new_db())

    // fetch doesn't wait for `done`, so the line never carried it.
    counts = "sent {line.up.size.with_commas()} bytes, received {line.down.size.with_commas()}"
    expect line.run.stdout().lines()[1..] == ["{counts}, in 1 connection"]
  })
}

test "fetch ends if the server forgets its checksums every time" {
  with_files(old_db(), new_db(), () => {
    var line = Line(each(Coding.all))
    while line.run.exit_code() is none {
      line.carry(3000)
      kill()
      start([])
    }

    expect line.run.exit_code() == 1 and line.connections == 1 + 12
  })
}

// What may happen while fetch is stopped.
type Mishap = nothing | new_version(at: u16) | damaged_draft(at: u16) | lost_label
type LongLimit = Int where 1 <= it <= 20_000

// What the server may send besides fresh bytes: a connection's lines, and a block around a change.
const downward_overhead = 700

fn files_at_home() -> List<Text> { at_home(() => io.list_names("copies")).sorted() }

fn damage_draft(at: u16) {
  var draft = draft_at_home()
  if draft.is_empty() { return }
  draft[at % draft.size] ^= 1
  home().write_file("copies/.db.part", draft)
}

test "whatever becomes of the file or the draft, nothing is downloaded twice" (
  stops: List<(LongLimit, Mishap)>,
  has_old_copy: Bool,
  coding: Coding,
) {
  set_time_limit(120s)
  var file = noise(1, 1 << 16)
  old_copy = if has_old_copy { file[40_000..] } else { file[..0] }
  lacking = file.size - old_copy.size
  with_files(copy old_copy, copy file, () => {
    var line = Line(coding), was_damaged = false
    for (limit, mishap) in stops.first_items(4) {
      line.carry(limit)
      if line.run.exit_code() is not none { break }
      line.run.signal(:kill)
      match mishap {
        :nothing => {}
        :new_version(at) => {
          file[at] ^= 1
          write_file("files/db", file)
        }
        // A second failed check would lead to the literal attempt, which sends everything.
        :damaged_draft(at) => if not replace(edit was_damaged, true) { damage_draft(at) }
        :lost_label => at_home(() => io.remove("copies/.db.label"))
      }

      line.run = Fetch { port: 9000, coding: line.coding }.start()
    }

    line.finish(file)
    expect line.contents.size <= lacking + line.connections * downward_overhead
    expect files_at_home() == [".db.lock", "db"]
  })
}

test "a draft costs only its own checksums, and only if there's a new version" {
  with_files(old_db(), new_db(), () => {
    var line = Line(each(Coding.all))
    line.carry(checksum_bytes + 3000)
    line.run.signal(:kill)
    built = draft_at_home().size
    expect 0 < built < new_db().size / 2

    var file = new_db()
    is_new_version = each(true, false)
    if is_new_version {
      file[0] ^= 1
      write_file("files/db", file)
    } else {
      kill()
      start([])
    }

    line = Line(line.coding)
    line.finish(file)
    draft_checksums = if is_new_version { built / 1024 * 13 } else { 0 }
    expect line.up.size <= checksum_bytes + draft_checksums + line.connections * upward_overhead
  })
}
