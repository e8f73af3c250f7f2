// These tests are of links, and of who may use the files in the member's folder.
import file_details
import io
import unix
import server/scenarios { TestHost, close, main_host, read_file, wait }
import ./fetch/by_hand {
  expect_refreshed, first_request, offer, offer_line, restart_by, send, start_fetch, with_client,
}
import ./folder { all_copies, contents_of, expect_to_finish, with_folder }
import ./helpers { noise }
import ./rig { Fetch, at_home, has_at_home, home, names_at_home, new_db, old_db, with_files }

with scenarios

const to_read = 0o4
const to_read_and_write = 0o6
const to_add_files = 0o3

type Id = Int where 0 <= it <= 2  // 0 is root, which fetch runs as unless a test says otherwise.

fn metadata(machine: TestHost, path: Path) -> unix.Metadata? {
  machine.run_function(() => file_details.metadata(path, follow: false))
}

fn mode_of(machine: TestHost, path: Path) -> Int? { metadata(machine, path)?.mode }

// The new mode outlasts a power cut.
fn set_mode(machine: TestHost, path: Path, mode: Int) {
  machine.run_function(() => {
    file_details.chmod(path, mode)
    io.sync(path)
  })
}

data User { id: Int, groups: List<Int> }

// Three users who aren't root, each in every choice of three groups.
fn all_users() -> List<User> {
  var users = List<User>()
  for id in 1..=3 {
    for memberships in 0..8 {
      users.push(User { id, groups: [0, 1, 2].filter(group => ((memberships >> group) & 1) == 1) })
    }
  }

  users
}

// Whether a file's mode gives this user all of these rights.
fn grants(machine: TestHost, path: Path, user: User, rights: Int) -> Bool {
  found = metadata(machine, path) else panic("it's missing")
  shift = if user.id == found.user { 6 } else if user.groups.has(found.group) { 3 } else { 0 }
  ((found.mode >> shift) & rights) == rights
}

test "a link in the draft's place doesn't destroy the old copy" {
  with_files(old_db(), new_db(), () => {
    at_home(() => file_details.make_symlink("db", "copies/.db.part"))
    expect Fetch {}.run().exit_code == 0 and has_at_home(new_db())
  })
}

fn make_link(name: Str, target: Str, is_hard: Bool) {
  if is_hard {
    return file_details.make_hard_link("copies/{target}", "copies/{name}")
  }

  file_details.make_symlink(if target == "db" { "db" } else { "other" }, "copies/{name}")
}

test "whatever the hidden files are linked to, only the fetched file changes" {
  with_files(old_db(), new_db(), () => {
    home().write_file("copies/other", "other rows")
    name = each(".db.part", ".db.label", ".db.lock", ".db.spare")
    if name == ".db.spare" and each(true, false) { home().write_file("copies/.db.part", "a draft") }
    (target, is_hard) = (each("db", "other"), each(true, false))
    at_home(() => make_link(name, target, is_hard))

    is_refused = name == ".db.label" and not is_hard  // A save won't follow a link.
    expect Fetch {}.run().exit_code == if is_refused { 1 } else { 0 }
    expect has_at_home(if is_refused { old_db() } else { new_db() })
    expect home().read_file("copies/other") == "other rows"
  })
}

test "an old copy that's a link is read through it, and then the link is replaced" {
  with_files(old_db(), new_db(), () => {
    is_dangling = each(false, true)
    at_home(() => {
      io.rename("copies/db", "copies/v1")
      file_details.make_symlink(if is_dangling { "nothing" } else { "v1" }, "copies/db")
    })

    expect Fetch {}.run().stdout.contains(if is_dangling { " 0 saved" } else { " 8,064 saved" })
    expect has_at_home(new_db()) and home().read_file_bytes("copies/v1") == old_db()
  })
}

test "a served link is fetched as a plain file, into folders that are made for it" {
  file = noise(1, 1000)
  with_files("old rows", file, () => {
    main_host().run_function(() => file_details.make_symlink("db", "files/latest"))
    for counts in ["0 saved, 1 instruction", "960 saved, 2 instructions"] {
      result = Fetch { into: "a/b/c", name: "latest" }.run()
      expect result.exit_code == 0 and result.stdout.lines()[0] == "latest: 1,000 bytes, {counts}"
    }

    expect names_at_home("a/b/c") == [".latest.lock", "latest"]
    expect metadata(home(), "a/b/c/latest")?.kind == :file and contents_of("a/b/c/latest") == file
  })
}

test "making the spare private changes no file that it's linked to" {
  with_folder(() => {
    home().write_file("copies/other", "other rows")
    is_hard = each(true, false)
    at_home(() => {
      file_details.chmod("copies/db", 0o600)
      if is_hard {
        file_details.make_hard_link("copies/other", "copies/.db.spare")
      } else {
        file_details.make_symlink("other", "copies/.db.spare")
      }
    })

    run = Fetch { into: "link", limit: 1000 }.start()
    wait(1s)
    expect contents_of("copies/.db.spare") == "other rows".bytes
      and mode_of(home(), "copies/other") == 0o644
    expect not is_hard or mode_of(home(), "copies/.db.spare") == 0o600
    expect run.wait_for_exit(1m) == 0 and home().read_file("copies/other") == "other rows"
  })
}

test "whatever fails, the old copy's permissions hold, and don't stop the next run" {
  set_time_limit(120s)
  with_files(old_db(), new_db(), () => {
    mode = each(0o600, 0o440)
    set_mode(home(), "copies/db", mode)
    _ = simulate(() => Fetch {}.run())

    for name in [".db.part", ".db.spare"] {
      if mode_of(home(), "copies/{name}") is some(hidden_mode) {
        expect (hidden_mode & 0o077 & ~mode) == 0
      }
    }

    expect Fetch {}.run().exit_code == 0 and has_at_home(new_db())
    expect mode_of(home(), "copies/db") == mode
  })
}

test "a private old copy's rows aren't copied into a draft that others can read" {
  with_client(mode: 0o600, _ => {
    _ = offer("old rows and new")
    _ = send("copy 1 8 0\n")
    expect read_file("copies/.db.part") == "old rows"
      and mode_of(main_host(), "copies/.db.part") == 0o600

    _ = restart_by("copy 2 8 0\nretry\n")
    for kind in ["part", "spare"] { expect mode_of(main_host(), "copies/.db.{kind}") == 0o600 }
  })
}

test "a draft that was left with a read-only old copy's permissions doesn't stop the next run" {
  with_client(mode: 0o444, first_run => {
    first_run.signal(:kill)
    close("server")

    // The last step does this just before its rename.
    set_mode(main_host(), "copies/.db.part", 0o444)

    client = start_fetch()
    expect send("") == first_request
    _ = offer("new")
    _ = send("insert 1 3\nnew")
    expect_refreshed(client, "new")
    expect mode_of(main_host(), "copies/db") == 0o444
  })
}

type Rights = Int where 0 <= it <= 7
data Permissions { user: Id, group: Id, is_read_only: Bool, for_group: Rights, for_others: Rights }
data Change { permissions: Permissions, is_killed: Bool, is_new_version: Bool }

fn set_permissions(path: Path, given: Permissions) {
  main_host().run_function(() => file_details.chown(path, given.user, given.group))

  for_owner = if given.is_read_only { 0o400 } else { 0o600 }
  set_mode(main_host(), path, for_owner + given.for_group * 8 + given.for_others)
}

fn expect_as_private_as_old_copy(hidden: Path) {
  machine = main_host()
  mode = mode_of(machine, hidden) else return
  expect (mode & ~0o200 & ~(mode_of(machine, "copies/db") else 0)) == 0
  for user in all_users() {
    expect grants(machine, "copies/db", user, to_read) or not grants(machine, hidden, user, to_read)
  }
}

test "whoever can't read the old copy as a connection begins can't read the draft or the spare" (
  changes: [Change; 3],
) {
  set_time_limit(120s)
  with_client(first_run => {
    var client = first_run, version = 0, draft = "", spare = ""
    for change in changes {
      set_permissions("copies/db", change.permissions)
      if change.is_killed { client.signal(:kill) }
      close("server")
      if change.is_killed { client = start_fetch() }
      _ = send("", 61s)

      if change.is_new_version and draft != "" {
        version += 1
        _ = restart_by(offer_line("version {version}"))
        if draft.size >= spare.size { spare = draft }
        draft = ""
      }

      expect offer("version {version}") == "from {draft.size}\n"
      _ = send("copy 1 1 0\n")
      draft.add("o")
      expect read_file("copies/.db.part") == draft
      expect (read_file("copies/.db.spare") else "") == spare
      for kind in ["part", "spare"] { expect_as_private_as_old_copy("copies/.db.{kind}") }
    }
  })
}

test "a folder that the member may write to but not list will do" {
  with_folder(() => {
    at_home(() => file_details.chmod("copies", 0o300))
    expect_to_finish()
  })
}

test "whatever fails, nothing is added to a draft that's more open than the old copy" {
  set_time_limit(120s)
  with_folder(() => {
    home().write_file("copies/.db.part", "")
    at_home(() => {
      file_details.chmod("copies/db", 0o600)
      io.sync_tree(".")
    })

    _ = simulate(() => Fetch { into: "link" }.start().wait_for_exit(1h))
    if contents_of("copies/.db.part") is some(draft) and not draft.is_empty() {
      expect mode_of(home(), "copies/.db.part") == 0o600
    }

    expect_to_finish()
    expect mode_of(home(), "copies/db") == 0o600
  })
}

test "if the disk ignores a change of mode, nothing is added to the draft" {
  with_folder(() => {
    at_home(() => file_details.chmod("copies/db", 0o600))
    home().edit_disk(disk => { disk.fixed_mode = 0o644 })
    home().write_file("copies/.db.part", "")
    run = Fetch { into: "link" }.start()
    expect run.wait_for_exit(1m) == 1 and run.stderr().contains(".db.part")
    expect home().read_file("copies/.db.part") == "" and all_copies() == [folder.old_db()]
  })
}

test "whoever may write in the folder may take the lock that another user left" (
  owner: Id,
  group: Id,
  first_user: Id,
  first_group: Id,
) {
  set_time_limit(120s)
  with_folder(() => {
    mode = each(0o700, 0o755, 0o770, 0o775, 0o2775, 0o777)
    umask = each(0o002, 0o022)
    at_home(() => {
      io.remove("copies/db")
      file_details.chown("copies", owner, group)
      file_details.chmod("copies", mode)
    })

    first = User { id: first_user, groups: [first_group] }
    if first_user != 0 and not grants(home(), "copies", first, to_add_files) { return }
    home().edit_disk(disk => {
      disk.user = first_user
      disk.group = first_group
      disk.default_umask = umask
    })

    expect_to_finish()
    for user in all_users() {
      may_lock = grants(home(), "copies/.db.lock", user, to_read_and_write)
      expect may_lock or not grants(home(), "copies", user, to_add_files)

      // In a folder of one's own, nobody else can hold it.
      expect (mode & 0o022) != 0
        or user.id == owner
        or not grants(home(), "copies/.db.lock", user, to_read)
    }
  })
}

test "a disk without permissions will do" {
  with_folder(() => {
    at_home(() => {
      io.remove("copies/db")
      file_details.chmod("copies", 0o777)
    })

    home().edit_disk(disk => { disk.fixed_mode = 0o777 })
    expect_to_finish()
  })
}

test "two users of a group refresh one file in turn" {
  with_folder(() => {
    at_home(() => {
      io.remove("copies/db")
      file_details.chown("copies", 0, 9)
      file_details.chmod("copies", 0o2775)
    })

    for (user, saved) in [(1, "0"), (2, "3,008")] {
      home().edit_disk(disk => {
        disk.user = user
        disk.group = user
        disk.default_umask = 0o002
      })

      run = Fetch { into: "link" }.start()
      expect run.wait_for_exit(1m) == 0 and run.stdout().contains(" {saved} saved")
      for name in ["db", ".db.lock"] {
        expect grants(home(), "copies/{name}", User { id: 3, groups: [9] }, to_read_and_write)
      }
    }
  })
}
