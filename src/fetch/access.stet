// Who may use a file, and how open a draft or a spare may be, since they hold the old copy's bytes.
import file_details
import io

pub const owner_may_write = 0o200

type Mode = Int where 0 <= it <= 0o7777

pub data Access { mode: Mode, user: Int, group: Int, has_list: Bool }

pub fn of(file: io.File) -> Access {
  found = file_details.metadata_of(file)
  attributes = file_details.attributes(file) catch io.Error { reason: :unsupported, .. } { [] }
  has_list = attributes.any(name => name == "system.posix_acl_access".bytes)
  Access { mode: found.mode, user: found.user, group: found.group, has_list }
}

// What a file's mode grants to someone who isn't its owner.
spec fn Access.rights(self, is_in_group: Bool) -> Int {
  if is_in_group { (@mode >> 3) & 7 } else { @mode & 7 }
}

// Takes away whatever the old copy doesn't grant, except that the owner may go on writing.
pub fn Access.narrowed_to(self, old_copy: Access, this_user: Int) -> Access {
  // Whatever groups someone is in, they gain no right. An access list only grants within the mode.
  claim every is_in_group: Bool, is_in_old_group: Bool {
    if @group != old_copy.group or is_in_group == is_in_old_group {
      (result.rights(is_in_group) & ~old_copy.rights(is_in_old_group)) == 0
    }
  }

  claim if @has_list or old_copy.has_list { (result.mode & 0o077) == 0 }
  claim result.group == @group and (result.mode & 0o200) == (@mode & 0o200)

  // Nor does its owner gain the right to read. This user has the old copy open.
  claim result.user == old_copy.user
    or result.user == this_user
    or (not old_copy.has_list and (old_copy.mode & 0o044) == 0o044)

  // Under another group or an access list, the same mode would let in other people.
  has_list = @has_list or old_copy.has_list
  for_all = if has_list { 0 } else { (old_copy.mode >> 3) & old_copy.mode & 7 }
  granted = if @group == old_copy.group and not has_list {
    old_copy.mode
  } else {
    (old_copy.mode & 0o700) | (for_all << 3) | for_all
  }

  may_keep_owner = @user == this_user or (for_all & 0o4) != 0
  Access {
    ..self,
    mode: @mode & (granted | owner_may_write),
    user: if may_keep_owner { @user } else { old_copy.user },
  }
}
