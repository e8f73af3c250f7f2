// These tests do what a member might to the folder that the real client is working in.
import file_details
import io
import server/scenarios { HostProcess, wait, write_file }
import ./helpers { noise }
import ./rig { Fetch, at_home, home, with_files }

with scenarios

fn old_db() -> List<u8> { noise(1, 2048) }

fn new_db() -> List<u8> { old_db()[..1024] + noise(2, 2000) }

// `--into` is a link, which leads to `copies` at first.
fn with_folder(scenario: fn()) {
  with_files(old_db(), new_db(), () => {
    at_home(() => file_details.make_symlink("copies", "link"))
    scenario()
  })
}

fn contents_of(path: Path) -> List<u8>? {
  at_home(() => io.read(path) catch _ { none })
}

fn expect_to_finish() {
  expect Fetch { into: "link" }.start().wait_for_exit(1m) == 0
    and contents_of("link/db") == new_db()
}

type Move =
  | swap_folder_for_copy
  | point_link_at_copy
  | move_to_new_folder(with_draft: Bool)
  | swap_draft_for_copy
  | swap_draft_for_link
  | remove_draft
  | overwrite_draft
  | remove_lock

fn copy_file(from: Path, to: Path) { io.save(to, io.read(from), durable: false) }

fn copy_folder(from: Path, to: Path) {
  io.make_folders(to, durable: false)
  for name in ["db", ".db.part", ".db.label", ".db.spare", ".db.lock"] {
    if io.stat("{from}/{name}") is not none { copy_file("{from}/{name}", "{to}/{name}") }
  }
}

// Returns the folder that `--into` names afterwards. `other` is a name that's free.
fn make_move(move: Move, folder: Path, other: Path) -> Path {
  draft: Path = "{folder}/.db.part"
  has_draft = file_details.metadata(draft, follow: false)?.kind == :file
  match move {
    :swap_folder_for_copy => {
      copy_folder(folder, other)
      _ = io.swap(folder, other, durable: false)
    }
    :point_link_at_copy => {
      copy_folder(folder, other)
      file_details.make_symlink(other, "next")
      io.rename("next", "link", durable: false)
      return other
    }
    :move_to_new_folder(with_draft) => {
      io.make_folders(other, durable: false)
      _ = io.swap(folder, other, durable: false)
      for name in ["db", ".db.part", ".db.label"].first_items(if with_draft { 3 } else { 1 }) {
        if io.exists("{other}/{name}") {
          io.rename("{other}/{name}", "{folder}/{name}", durable: false)
        }
      }
    }
    :swap_draft_for_copy => if has_draft { copy_file(draft, draft) }
    :swap_draft_for_link => if has_draft {
      io.remove(draft, durable: false)
      file_details.make_symlink("db", draft)
    }
    :remove_draft => io.remove(draft, durable: false)
    :overwrite_draft => if has_draft { io.open_to_write(draft, create: false).write_at(0, "wrong") }
    :remove_lock => io.remove("{folder}/.db.lock", durable: false)
  }

  folder
}

// The bytes of `db` in each folder that has one.
fn all_copies() -> List<List<u8>> {
  ["copies", "other0", "other1"].filter_map(folder => home().read_file_bytes("{folder}/db"))
}

type Tenths = Int where 0 <= it <= 30

// A run takes about three seconds, and spends a good part of that in its last step.
test "whatever is moved or replaced and whenever, every copy is whole, and the exit code is true" (
  moves: [(Tenths, Move); 2],
  has_second_run: Bool,
) {
  set_time_limit(120s)
  with_folder(() => {
    home().set_disk_fault(:slow(150ms))
    fetch = Fetch { into: "link", coding: :plain, limit: 2000 }
    var runs: List<HostProcess> = [fetch.start()], folder: Path = "copies"
    while home().read_file_bytes("copies/.db.part") is none { wait(10ms) }

    for number, (delay, move) in moves {
      wait(delay * 100ms)
      expect all_copies().all(found => found == old_db() or found == new_db())
      other: Path = if number == 0 { "other0" } else { "other1" }
      at_home(() => { folder = make_move(move, folder, other) })
      if has_second_run and number == 0 { runs.push(fetch.start()) }
    }

    codes = runs.map(run => run.wait_for_exit(1m))
    expect all_copies().all(found => found == old_db() or found == new_db())
    expect if codes.has(0) {
      contents_of("link/db") == new_db()
    } else {
      all_copies().all(found => found == old_db())
    }

    for run in runs.filter(each => each.exit_code() != 0) {
      expect run.exit_code() == 1 and not run.stdout().contains("db:")
      expect run.stderr().ends_with("fetch: the folder or the draft changed during the run\n")
    }

    expect_to_finish()
  })
}

test "a draft that's written to after its check isn't installed" {
  with_folder(() => {
    home().set_disk_fault(:slow(1s))
    run = Fetch { into: "link" }.start()
    for is_labeled in [true, false] {
      while (home().read_file_bytes("copies/.db.label") is not none) != is_labeled { wait(100ms) }
    }

    at_home(() => { _ = make_move(:overwrite_draft, "copies", "other0") })
    expect run.wait_for_exit(1m) == 1 and all_copies() == [old_db()]
    expect_to_finish()
  })
}

// Otherwise one could go on writing to the file that the other has installed.
test "two runs don't build in one draft, even if the lock is removed" {
  with_folder(() => {
    first_run = Fetch { into: "link", limit: 1000 }.start()
    wait(1s)
    at_home(() => io.remove("copies/.db.lock"))
    second_run = Fetch { into: "link" }.start()
    expect second_run.wait_for_exit(500ms) is none and all_copies() == [old_db()]
    expect first_run.wait_for_exit(1m) == 0 and all_copies() == [new_db()]
  })
}

test "a folder that the member may write to but not list will do" {
  with_folder(() => {
    at_home(() => file_details.chmod("copies", 0o300))
    expect_to_finish()
  })
}

fn mode_of(path: Path) -> Int? {
  at_home(() => file_details.metadata(path, follow: false))?.mode
}

test "making the spare private changes no file that it's linked to" {
  with_folder(() => {
    home().write_file("copies/other", "other rows")
    is_hard = each(true, false)
    at_home(() => {
      file_details.chmod("copies/db", 0o600)
      if is_hard {
        file_details.make_hard_link("copies/other", "copies/.db.spare")
      } else {
        file_details.make_symlink("other", "copies/.db.spare")
      }
    })

    run = Fetch { into: "link", limit: 1000 }.start()
    wait(1s)
    expect contents_of("copies/.db.spare") == "other rows".bytes
      and mode_of("copies/other") == 0o644
    expect not is_hard or mode_of("copies/.db.spare") == 0o600
    expect run.wait_for_exit(1m) == 0 and home().read_file("copies/other") == "other rows"
  })
}

test "whatever fails, nothing is added to a draft that's more open than the old copy" {
  set_time_limit(120s)
  with_folder(() => {
    home().write_file("copies/.db.part", "")
    at_home(() => {
      file_details.chmod("copies/db", 0o600)
      io.sync_tree(".")
    })

    _ = simulate(() => Fetch { into: "link" }.start().wait_for_exit(1h))
    if contents_of("copies/.db.part") is some(draft) and not draft.is_empty() {
      expect mode_of("copies/.db.part") == 0o600
    }

    expect_to_finish()
    expect mode_of("copies/db") == 0o600
  })
}

test "if the disk ignores a change of mode, nothing is added to the draft" {
  with_folder(() => {
    at_home(() => file_details.chmod("copies/db", 0o600))
    home().edit_disk(disk => { disk.fixed_mode = 0o644 })
    home().write_file("copies/.db.part", "")
    run = Fetch { into: "link" }.start()
    expect run.wait_for_exit(1m) == 1 and run.stderr().contains(".db.part")
    expect home().read_file("copies/.db.part") == "" and all_copies() == [old_db()]
  })
}

type Id = Int where 0 <= it <= 2  // 0 is root.

// Whether a mode gives this user all of these rights.
fn grants(path: Path, rights: Int, user: Int, groups: [Int]) -> Bool {
  found = at_home(() => file_details.metadata(path, follow: false)) else panic("it's missing")

  shift = if user == found.user { 6 } else if groups.has(found.group) { 3 } else { 0 }
  ((found.mode >> shift) & rights) == rights
}

test "whoever may write in the folder may take the lock that another user left" (
  owner: Id,
  group: Id,
  first_user: Id,
  first_group: Id,
) {
  set_time_limit(120s)
  with_folder(() => {
    mode = each(0o700, 0o755, 0o770, 0o775, 0o2775, 0o777)
    umask = each(0o002, 0o022)
    at_home(() => {
      io.remove("copies/db")
      file_details.chown("copies", owner, group)
      file_details.chmod("copies", mode)
    })

    if first_user != 0 and not grants("copies", 0o3, first_user, [first_group]) { return }
    home().edit_disk(disk => {
      disk.user = first_user
      disk.group = first_group
      disk.default_umask = umask
    })

    expect_to_finish()
    for user in 1..=3 {
      for memberships in 0..8 {
        groups = [0, 1, 2].filter(id => ((memberships >> id) & 1) == 1)
        may_lock = grants("copies/.db.lock", 0o6, user, groups)
        expect may_lock or not grants("copies", 0o3, user, groups)

        // In a folder of one's own, nobody else can hold it.
        expect (mode & 0o022) != 0
          or user == owner
          or not grants("copies/.db.lock", 0o4, user, groups)
      }
    }
  })
}

test "runs for one file take turns, and a run for another doesn't wait" {
  with_folder(() => {
    at_home(() => file_details.chmod("copies", 0o2775))
    write_file("files/notes", "a note")
    runs = [
      Fetch { into: "link", limit: 1000 }.start(),
      Fetch { into: "link", limit: 1000 }.start(),
    ]
    wait(500ms)
    expect Fetch { into: "link", name: "notes" }.start().wait_for_exit(500ms) == 0

    expect runs.all(run => run.wait_for_exit(1m) == 0) and all_copies() == [new_db()]
    expect runs.count(run => run.stdout().contains(" 1,024 saved")) == 1
  })
}

test "a disk without permissions will do" {
  with_folder(() => {
    at_home(() => {
      io.remove("copies/db")
      file_details.chmod("copies", 0o777)
    })

    home().edit_disk(disk => { disk.fixed_mode = 0o777 })
    expect_to_finish()
  })
}

test "two users of a group refresh one file in turn" {
  with_folder(() => {
    at_home(() => {
      io.remove("copies/db")
      file_details.chown("copies", 0, 9)
      file_details.chmod("copies", 0o2775)
    })

    for (user, saved) in [(1, "0"), (2, "3,008")] {
      home().edit_disk(disk => {
        disk.user = user
        disk.group = user
        disk.default_umask = 0o002
      })

      run = Fetch { into: "link" }.start()
      expect run.wait_for_exit(1m) == 0 and run.stdout().contains(" {saved} saved")
      expect grants("copies/db", 0o6, 3, [9]) and grants("copies/.db.lock", 0o6, 3, [9])
    }
  })
}
