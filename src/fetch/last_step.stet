// Puts a draft that has passed its check in the old copy's place.
part of draft

// Replaces the old copy in one step, and keeps its permissions.
pub fn Draft.install(take self, replaced: OldCopy) {
  claim before io.File.sync {
    any Folder.remove(place, removed, durable) returned _ {
      @destination.is_label(place, removed) and durable
    }
  }

  claim before Folder.rename {
    any Folder.remove(place, removed, _) returned _ { @destination.is_spare(place, removed) }
  }

  // What's renamed is the draft, once that very file is synced, and it takes the old copy's name.
  claim before Folder.rename(place, from, to) {
    @destination.is_draft(place, from)
      and to == @destination.name
      and any io.File.sync(synced) returned _ { synced.name == @file.name }
  }

  // After the last sync, that name is found to have the file as it was when it was checked.
  claim before Folder.rename(_, from) {
    after io.File.sync returned _ {
      @was_found_at(from) and any io.File.stat returned now { @checked == now }
    }
  }

  // It only succeeds if the file is then found where the member asked for it.
  claim if succeeds {
    Folder.rename returned _ and after Folder.rename returned _ { @was_found_at(@destination.name) }
  }

  // The draft can't be resumed from here on, so stopping would lose the whole download.
  sockets.ignore_signals([:int, :term, :hup], () => @replace_old_copy(replaced))
}

fn Draft.replace_old_copy(self, replaced: OldCopy) {
  folder = @destination.folder
  @expect_in_place()
  folder.remove(@destination.spare_name(), durable: false)  // The next removal syncs the folder.

  // The label goes before the sync. After a failed sync, a draft still reads back whole though it
  // may never reach the disk, so no later run may resume it.
  folder.remove(@destination.label_name())
  @sync()
  if replaced.file is some(old_file) {
    _ = file_details.copy_permissions(old_file, @file)
    @sync()
  }

  // A rename can only go by name, so nothing slow may come between it and these checks.
  @expect_in_place()
  if @checked != @file.stat() { fail Moved {} }
  folder.rename(@destination.draft_name(), @destination.name, durable: false)
  @destination.expect_file_at(@destination.name, @file)
  @destination.sync()
}

spec fn Draft.was_found_at(self, name: Str) -> Bool {
  any Destination.expect_file_at(_, looked_at, file) returned _ {
    looked_at == name and identical(file, @file)
  }
}
