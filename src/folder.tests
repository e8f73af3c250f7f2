// These tests do what a member might to the folder that the real client is working in.
import file_details
import io
import tasks
import server/scenarios { CommandResult, HostProcess, wait, write_file }
import ./helpers { noise }
import ./rig { Fetch, at_home, home, traffic, unreported, with_files }

with scenarios

pub fn old_db() -> List<u8> { noise(1, 2048) }

fn new_db() -> List<u8> { old_db()[..1024] + noise(2, 2000) }

// `--into` is a link, which leads to `copies` at first.
pub fn with_folder(scenario: fn()) {
  with_files(old_db(), new_db(), () => {
    at_home(() => file_details.make_symlink("copies", "link"))
    scenario()
  })
}

pub fn contents_of(path: Path) -> List<u8>? {
  at_home(() => io.read(path) catch _ { none })
}

pub fn expect_to_finish() {
  expect Fetch { into: "link" }.start().wait_for_exit(1m) == 0
    and contents_of("link/db") == new_db()
}

type Move =
  | swap_folder_for_copy
  | point_link_at_copy
  | move_to_new_folder(with_draft: Bool)
  | swap_draft_for_copy
  | swap_draft_for_link
  | remove_draft
  | overwrite_draft
  | remove_lock

fn copy_file(from: Path, to: Path) { io.save(to, io.read(from), durable: false) }

fn copy_folder(from: Path, to: Path) {
  io.make_folders(to, durable: false)
  for name in ["db", ".db.part", ".db.label", ".db.spare", ".db.lock"] {
    if io.stat("{from}/{name}") is not none { copy_file("{from}/{name}", "{to}/{name}") }
  }
}

// Returns the folder that `--into` names afterwards. `other` is a name that's free.
fn make_move(move: Move, folder: Path, other: Path) -> Path {
  draft: Path = "{folder}/.db.part"
  has_draft = file_details.metadata(draft, follow: false)?.kind == :file
  match move {
    :swap_folder_for_copy => {
      copy_folder(folder, other)
      _ = io.swap(folder, other, durable: false)
    }
    :point_link_at_copy => {
      copy_folder(folder, other)
      file_details.make_symlink(other, "next")
      io.rename("next", "link", durable: false)
      return other
    }
    :move_to_new_folder(with_draft) => {
      io.make_folders(other, durable: false)
      _ = io.swap(folder, other, durable: false)
      for name in ["db", ".db.part", ".db.label"].first_items(if with_draft { 3 } else { 1 }) {
        if io.exists("{other}/{name}") {
          io.rename("{other}/{name}", "{folder}/{name}", durable: false)
        }
      }
    }
    :swap_draft_for_copy => if has_draft { copy_file(draft, draft) }
    :swap_draft_for_link => if has_draft {
      io.remove(draft, durable: false)
      file_details.make_symlink("db", draft)
    }
    :remove_draft => io.remove(draft, durable: false)
    :overwrite_draft => if has_draft { io.open_to_write(draft, create: false).write_at(0, "wrong") }
    :remove_lock => io.remove("{folder}/.db.lock", durable: false)
  }

  folder
}

// The bytes of `db` in each folder that has one.
pub fn all_copies() -> List<List<u8>> {
  ["copies", "other0", "other1"].filter_map(folder => home().read_file_bytes("{folder}/db"))
}

type Tenths = Int where 0 <= it <= 30

// A run takes about three seconds, and spends a good part of that in its last step.
test "whatever is moved or replaced and whenever, every copy is whole, and the exit code is true" (
  moves: [(Tenths, Move); 2],
  has_second_run: Bool,
) {
  set_time_limit(120s)
  with_folder(() => {
    home().set_disk_fault(:slow(150ms))
    fetch = Fetch { into: "link", coding: :plain, limit: 2000 }
    var runs: List<HostProcess> = [fetch.start()], folder: Path = "copies"
    while home().read_file_bytes("copies/.db.part") is none { wait(10ms) }

    for number, (delay, move) in moves {
      wait(delay * 100ms)
      expect all_copies().all(found => found == old_db() or found == new_db())
      other: Path = if number == 0 { "other0" } else { "other1" }
      at_home(() => { folder = make_move(move, folder, other) })
      if has_second_run and number == 0 { runs.push(fetch.start()) }
    }

    codes = runs.map(run => run.wait_for_exit(1m))
    expect all_copies().all(found => found == old_db() or found == new_db())
    expect if codes.has(0) {
      contents_of("link/db") == new_db()
    } else {
      all_copies().all(found => found == old_db())
    }

    for run in runs.filter(each => each.exit_code() != 0) {
      expect run.exit_code() == 1 and not run.stdout().contains("db:")
      expect run.stderr().ends_with("fetch: the folder or the draft changed during the run\n")
    }

    expect_to_finish()
  })
}

test "a download whose folder was moved away is finished there, at almost no cost" {
  file = noise(1, 5000)
  with_files("old rows", file, () => {
    (result, _) = tasks.all(
      () => Fetch { limit: 1000 }.run(),
      () => {
        wait(2s)
        at_home(() => io.rename("copies", "moved"))
      },
    )

    stderr = "fetch: the folder or the draft changed during the run\n"
    expect unreported(result) == CommandResult { exit_code: 1, stderr }
    expect not at_home(() => io.exists("copies")) and home().read_file("moved/db") == "old rows"

    run = Fetch { into: "moved" }.start()
    _ = run.wait_for_exit(1m)
    expect traffic(run).1 < 300 and contents_of("moved/db") == file
  })
}

test "a draft that's written to after its check isn't installed" {
  with_folder(() => {
    home().set_disk_fault(:slow(1s))
    run = Fetch { into: "link" }.start()
    for is_labeled in [true, false] {
      while (home().read_file_bytes("copies/.db.label") is not none) != is_labeled { wait(100ms) }
    }

    at_home(() => { _ = make_move(:overwrite_draft, "copies", "other0") })
    expect run.wait_for_exit(1m) == 1 and all_copies() == [old_db()]
    expect_to_finish()
  })
}

// Otherwise one could go on writing to the file that the other has installed.
test "two runs don't build in one draft, even if the lock is removed" {
  with_folder(() => {
    first_run = Fetch { into: "link", limit: 1000 }.start()
    wait(1s)
    at_home(() => io.remove("copies/.db.lock"))
    second_run = Fetch { into: "link" }.start()
    expect second_run.wait_for_exit(500ms) is none and all_copies() == [old_db()]
    expect first_run.wait_for_exit(1m) == 0 and all_copies() == [new_db()]
  })
}

test "runs for one file take turns, and a run for another doesn't wait" {
  with_folder(() => {
    at_home(() => file_details.chmod("copies", 0o2775))
    write_file("files/notes", "a note")
    runs = [
      Fetch { into: "link", limit: 1000 }.start(),
      Fetch { into: "link", limit: 1000 }.start(),
    ]
    wait(500ms)
    expect Fetch { into: "link", name: "notes" }.start().wait_for_exit(500ms) == 0

    expect runs.all(run => run.wait_for_exit(1m) == 0) and all_copies() == [new_db()]
    expect runs.count(run => run.stdout().contains(" 1,024 saved")) == 1
  })
}
