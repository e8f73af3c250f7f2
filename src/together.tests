// These tests run the real server and the real client together.
import io
import tasks
import server/scenarios { CommandResult, host, kill, wait, write_file }
import ./helpers { noise }
import ./rig {
  Fetch, at_home, draft_at_home, has_at_home, home, names_at_home, new_db, old_db, unreported,
  with_files,
}
import ./tunnel { Tunnel }

with scenarios

test "a member's copy is refreshed, and the saving is printed" {
  with_files(old_db(), new_db(), () => {
    expect unreported(Fetch {}.run())
      == CommandResult { stdout: "db: 8,196 bytes, 8,064 saved, 4 instructions\n" }
    expect has_at_home(new_db())

    first_time = Fetch { machine: "laptop" }.run()
    expect unreported(first_time)
      == CommandResult { stdout: "db: 8,196 bytes, 0 saved, 1 instruction\n" }
    expect host("laptop").read_file_bytes("copies/db") == new_db()

    write_file("files/db", "")
    expect Fetch {}.run().exit_code == 0 and has_at_home("")
  })
}

test "a refusal is explained, and leaves the old copy alone" {
  with_files(old_db(), new_db(), () => {
    expect unreported(Fetch { token: "guess" }.run())
      == CommandResult { exit_code: 1, stderr: "fetch: the token isn't a member's\n" }
    expect unreported(Fetch { name: "db2" }.run())
      == CommandResult { exit_code: 1, stderr: "fetch: the server has no such file\n" }
    expect Fetch { name: "db/.." }.run().exit_code == 2
    expect has_at_home(old_db())
  })
}

test "without a token, fetch exits with 2 and makes no file" {
  with_files("old rows", noise(1, 1000), () => {
    expect Fetch { token: none }.run()
      == CommandResult { exit_code: 2, stderr: "fetch: TOKEN isn't set\n" }
    expect names_at_home() == ["db"]
  })
}

test "a run that makes no connection prints no report" {
  with_files(old_db(), new_db(), () => {
    kill()
    result = Fetch {}.run()
    expect result.exit_code == 1 and result.stdout == ""
    expect result.stderr.ends_with("built\nfetch: the server can't be reached\n")
  })
}

test "two runs for one file both end with the right file" {
  with_files(old_db(), new_db(), () => {
    results = simulate(only: [], () => tasks.map_index(2, _ => Fetch {}.run()))
    expect results.all(result => result.exit_code == 0 and result.stderr == "")
    expect has_at_home(new_db())
  })
}

test "whatever fails, the member has the old file or the new one, and can finish later" {
  set_time_limit(120s)
  with_files(old_db(), new_db(), () => {
    result = simulate(() => Fetch {}.run())
    expect has_at_home(new_db()) or (result.exit_code != 0 and has_at_home(old_db()))
    if result.stdout.cut_text("sent ") is (_, some(report)) {
      expect report.replace(",", "").cut(' ').0.to_int() is some(sent) and sent < 12 * 4000
    }

    expect Fetch {}.run().exit_code == 0
    home().power_loss()
    expect has_at_home(new_db())
  })
}

test "a draft whose sync failed isn't installed by the next run" {
  with_files(old_db(), new_db(), () => {
    faults = "error(Disk.sync_yielding, {each(6, 7)}, failed(other))"
    expect simulate(replay: faults, () => Fetch {}.run()).stderr.contains(".db.part")
    expect Fetch {}.run().exit_code == 0
    home().power_loss()
    expect has_at_home(new_db())
  })
}

test "a draft that was damaged between two runs fails its check, and the retry mends it" {
  with_files(old_db(), new_db(), () => {
    expect simulate(replay: "error(Disk.write_at, 4, failed(full))", () => Fetch {}.run()).exit_code
      == 1
    expect home().read_file_bytes("copies/.db.part") is some(part) and part.size > 0
    home().write_file("copies/.db.part", "damaged")

    result = Fetch {}.run()
    expect result.exit_code == 0 and result.stderr.contains("the final check failed")
    expect has_at_home(new_db())
  })
}

test "whatever fails while a draft is set aside and searched, the member can finish later" {
  set_time_limit(120s)
  with_files(old_db(), new_db(), () => {
    _ = simulate(replay: "error(Disk.write_at, 4, failed(full))", () => Fetch {}.run())
    is_damaged = each(true, false)
    file = if is_damaged { new_db() } else { new_db() + old_db() }
    if is_damaged {
      home().write_file("copies/.db.part", "damaged")
    } else {
      write_file("files/db", file)
    }

    result = simulate(() => Fetch {}.run())
    expect has_at_home(file) or (result.exit_code != 0 and has_at_home(old_db()))
    expect Fetch {}.run().exit_code == 0
    home().power_loss()
    expect has_at_home(file) and home().read_file_bytes("copies/.db.spare") is none
  })
}

// How many bytes a line carries in five seconds.
type Pace = Int where 25 <= it <= 400

fn Tunnel.carry_slowly(edit self, up: Pace = 400, down: Pace = 400) {
  @carry(up, down)
  wait(5s)
}

test "however slow each direction is, a line that keeps moving is never given up on" (
  up_pace: Pace,
  down_pace: Pace,
) {
  set_time_limit(120s)
  new_file = concat([old_db()[..4000], noise(2, 600), old_db()[4000..]])
  with_files(old_db(), new_file, () => {
    var tunnel = Tunnel()
    run = Fetch { by_tunnel: true, limit: if each(false, true) { 1000 } else { none } }.start()
    while run.exit_code() is none and run.stderr() == "" { tunnel.carry_slowly(up_pace, down_pace) }

    expect run.stderr() == "" and run.exit_code() == 0 and has_at_home(new_file)
  })
}

// What a member may do with the old copy while a download is stopped.
type Use = write(at: u16) | cut_to(u16) | replace_by_copy | remove

fn use_old_copy(use: Use) {
  match use {
    :write(at) => io.open_to_write("copies/db").write_at(at % 9000, "a test's row")
    :cut_to(size) => io.open_to_write("copies/db").resize(size % 9000)
    :replace_by_copy => io.save("copies/db", old_db().reversed())
    :remove => io.remove("copies/db")
  }
}

test "whatever becomes of the old copy, a resumed download keeps what it built" (
  uses: List<Use>,
  is_killed: Bool,
) {
  set_time_limit(120s)
  new_file = noise(2, 600) + old_db()
  with_files(old_db(), new_file, () => {
    var tunnel = Tunnel()
    run = Fetch { by_tunnel: true }.start()
    while draft_at_home().is_empty() { tunnel.carry_slowly() }

    if is_killed { run.signal(:kill) }
    for use in uses { at_home(() => use_old_copy(use)) }
    tunnel.cut()

    next_run = if is_killed { Fetch { by_tunnel: true }.start() } else { run }
    while next_run.exit_code() is none {
      tunnel.carry_slowly()
      expect not draft_at_home().is_empty() or has_at_home(new_file)
    }

    expect not next_run.stderr().contains("the final check failed")
    expect next_run.exit_code() == 0 and has_at_home(new_file)
  })
}
