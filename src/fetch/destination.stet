// Where a download goes: the member's folder, and the names that one file has in it.
import file_details
import io { Folder }
import /share/protocol { FileName }
import ./old_copy { OldCopy }

// Something was moved or replaced, so what fetch has open isn't what the member sees.
pub data Moved {}

Moved is Shown {
  fn text(self) -> LogLine { "the folder or the draft changed during the run" }
}

// Files are changed through `folder`, which stays open, since `path` may come to name another.
// Only this module uses `path`, for two things that a Folder can't do. One is to notice such a
// move. The other is to follow a link, which the old copy and the lock may be.
pub type Destination { path: Path, pub readonly folder: Folder, pub readonly name: FileName }

// Makes the folder if it's missing.
pub fn Destination.open(path: Path, name: FileName) -> Destination {
  Destination { path, folder: Folder.open_or_create(path), name }
}

pub fn Destination.draft_name(self) -> Text { ".{@name}.part" }

pub fn Destination.label_name(self) -> Text { ".{@name}.label" }

pub fn Destination.spare_name(self) -> Text { ".{@name}.spare" }

pub fn Destination.lock_name(self) -> Text { ".{@name}.lock" }

pub spec fn Destination.is_draft(self, place: Folder, name: Str) -> Bool {
  place.name == @folder.name and name == @draft_name()
}

pub spec fn Destination.is_label(self, place: Folder, name: Str) -> Bool {
  place.name == @folder.name and name == @label_name()
}

pub spec fn Destination.is_spare(self, place: Folder, name: Str) -> Bool {
  place.name == @folder.name and name == @spare_name()
}

// Fails unless the path still names the open folder.
pub fn Destination.expect_unmoved(self) {
  if not is_same(io.stat(@path), @folder.stat()) { fail Moved {} }
}

// Also fails unless `name` there is this open file.
pub fn Destination.expect_file_at(self, name: Str, file: io.File) {
  @expect_unmoved()
  if not is_same(@folder.stat(name), file.stat()) { fail Moved {} }
}

fn is_same(first: io.Stat?, second: io.Stat?) -> Bool {
  first is some(one) and second is some(other) and one.is_same_file(other)
}

// Opens a file that scripts copy from. The spare is never a link, but is read like the old copy.
pub fn Destination.open_to_copy(self, name: Str) -> OldCopy { old_copy.open("{@path}/{name}") }

// The old copy's name once any link is followed. A link to nothing is a missing old copy.
pub fn Destination.resolved_name(self) -> Text? {
  file_details.resolve_inside_text(@path, @name, :follow) catch io.Error { reason: :missing, .. } {
    none
  }
}

pub fn Destination.lock(self) -> io.Lock { io.lock("{@path}/{@lock_name()}") }

// A folder that the member may not list can't be synced, and a durable rename would skip it too.
pub fn Destination.sync(self) {
  @folder.sync() catch io.Error { reason: :unsupported, .. } {}
}
