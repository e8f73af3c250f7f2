// Keeps the draft and the spare as private as the old copy, since they hold its bytes.
import file_details
import unix { Process }
import ./access { Access }
import ./destination { Destination }
import ./old_copy { OldCopy }
import ./spare

// Takes from both any right that the old copy doesn't grant.
pub fn restrict_to(destination: Destination, original: OldCopy) {
  claim if succeeds and original.file is not none {
    restrict(_, destination.draft_name(), _) returned _
      and (spare.exists returned false or restrict(_, destination.spare_name(), _) returned _)
  }

  claim never uses files except [files.read, restrict]

  old_file = original.file else return
  allowed = access.of(old_file)
  restrict(destination, destination.draft_name(), allowed)
  if spare.exists(destination) { restrict(destination, destination.spare_name(), allowed) }
}

// A file that's private enough isn't touched, since any change to the spare ends its ticket.
fn restrict(destination: Destination, name: Str, allowed: Access) {
  folder = destination.folder
  file = folder.open(name)
  found = access.of(file)
  wanted = found.narrowed_to(allowed, Process.user())
  if wanted == found { return }

  // Another file's mode isn't fetch's to change.
  if name == destination.spare_name() { spare.unshare(destination, file) }

  new_owner: Int? = if wanted.user == found.user { none } else { wanted.user }
  file_details.set_metadata(folder, name, mode: wanted.mode, user: new_owner)

  // Some disks ignore a change of mode, and report no error.
  now = access.of(folder.open(name))
  if now.narrowed_to(allowed, Process.user()) != now { fail folder.error(name, :denied) }
}
