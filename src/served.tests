import system { FakeDisk }

with Fs, Disk, FileInfo, FileControl = FakeDisk.new()

const path: Path = "files/db"

// What an operator may do to a file that's being served.
type Change = write(at: u8, keeps_time: Bool) | rename_over | move_aside | remove | back_up

fn apply(change: Change) {
  Fs.time += 1_000_000_000
  match change {
    :write(at, keeps_time) => {
      file = io.open_to_write(path)
      earlier = file_details.metadata_of(file)
      file.write_at(at % 8, "!")
      if keeps_time {
        file_details.set_times(path, earlier.modified, earlier.accessed)
      }
    }
    :rename_over => io.save(path, "second")
    :move_aside => if io.exists(path) { io.rename(path, "files/db.old") }
    :remove => io.remove(path)
    :back_up => if io.exists(path) { io.copy_file(path, "files/db.copy") }
  }
}

test "a read gives the version that was opened, and only fails if that was written to" (
  changes: List<Change>,
) {
  io.make_folders("files")
  io.save(path, "first")
  file = open("files", "db")
  var has_its_name = true
  for change in changes {
    apply(change)
    if change is :rename_over | :move_aside | :remove { has_its_name = false }
    if change is :write(..) and has_its_name {
      expect file.read(0, 5) fails :changed
      return
    }

    expect file.read(0, 5) == "first"
  }
}
