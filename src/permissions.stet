// Making files that are no more open than the store whose contents they hold.
import file_details
import io
import system
import unix
import ./journal

type Mode = Int where 0 <= it <= 0o777

const all_read_write = 0o666
const owner_read_write = 0o600

// If a file has an access list (an ACL), the group's part of its mode isn't what its group may do,
// but the most that anyone on the list may. So that part is only safe along with the list.
pub type Permissions { pub readonly mode: Mode, access_list: List<u8>? = none }

pub spec fn is_within(mode: Mode, limit: Mode) -> Bool { (mode & limit) == mode }

const access_list_name = "system.posix_acl_access"
const default_list_name = "system.posix_acl_default"

// Returns what a store allows. Until it has its pages, its journal is the file that says who may
// use it, and with neither, it allows what any new file does.
pub fn of_store(folder: io.Folder, pages: io.File?) -> Permissions {
  if pages is some(file) { return of_file(file, folder) }
  file = folder.open(journal.file_name) catch io.Error { reason: :missing, .. } {
    return Permissions { mode: all_read_write }
  }

  of_file(file, folder)
}

// Returns what a new file in the folder may allow, if it's to hold what `file` does.
pub fn of_file(file: io.File, folder: io.Folder) -> Permissions {
  claim if succeeds {
    any file_details.metadata_of<io.File>(asked) returned details {
      identical(asked, file) and is_within(result.mode, details.mode & 0o777)
    }
  }

  mode = file_details.metadata_of(file).mode & all_read_write
  access_list = attribute(file.handle, access_list_name) catch reason { fail file.error(reason) }
  inherited = attribute(folder.handle, default_list_name) catch reason {
    fail folder.error("", reason)
  }

  // A new file gets the folder's list, whose users `file` only gives what everyone else has.
  if access_list is none and inherited is not none {
    return Permissions { mode: with_group_limited_to_others(mode) }
  }

  Permissions { mode, access_list }
}

// Takes away each of the group's permissions that everyone else lacks.
fn with_group_limited_to_others(mode: Mode) -> Mode {
  claim is_within(result, mode)

  (owner, group, others) = (mode >> 6, (mode >> 3) & 0o7, mode & 0o7)
  (owner << 6) | ((group & others) << 3) | others
}

fn attribute(file: system.OpenFile, name: Str) -> List<u8>? {
  match FileInfo.get_attribute(file, name) {
    :ok(value) => value
    :failed(:missing | :unsupported) => none
    :failed(reason) => fail reason
  }
}

// Returns permissions that allow nothing unless both of these do.
pub fn Permissions.common(self, other: Permissions) -> Permissions {
  claim is_within(result.mode, @mode) and is_within(result.mode, other.mode)

  if self == other { self } else { Permissions { mode: @first_mode() & other.first_mode() } }
}

// The mode that a file is created with, before it has any access list.
fn Permissions.first_mode(self) -> Mode {
  if @access_list is none { @mode } else { @mode & owner_read_write }
}

fn Permissions.give_access_list(self, file: io.File) {
  if @access_list is some(list)
      and FileControl.set_attribute(file.handle, access_list_name, list) is :failed(reason) {
    fail file.error(reason)
  }
}

// Creates a file, and opens it to write. Its name is durable.
pub fn Permissions.create(self, folder: io.Folder, name: Str) -> io.File {
  claim before io.Folder.open_to_write(_, _, _, mode, _) {
    mode is some(bits) and is_within(bits, @mode)
  }

  file = folder.open_to_write(name, mode: @first_mode())
  @give_access_list(file)
  file
}

// Begins a file that only gets its name once it's published, in place of any that has that name. It
// keeps that one's owners, but not its permissions.
pub fn Permissions.draft(self, folder: io.Folder, name: Str) -> io.File {
  // The file begins with no more than this mode, and inherits nothing from one that it replaces.
  claim before Disk.draft(_, _, overwrite, mode) {
    overwrite is :any_file and mode is some(bits) and is_within(bits, @mode)
  }

  draft = match take Disk.draft(folder.handle, name, :any_file, @first_mode()) {
    :ok(handle) => io.File.of(handle, folder.name_of(name))
    :failed(reason) => fail folder.error(name, reason)
  }

  {
    if file_details.metadata_in(folder, name) is some(replaced) { keep_owners(draft, replaced) }
    @give_access_list(draft)
  } catch e {
    _ = Disk.unlink(draft.handle)
    fail e
  }

  draft
}

// Only root may keep another user's ownership, and only a member the group.
fn keep_owners(draft: io.File, replaced: unix.Metadata) {
  file_details.set_metadata(draft, group: replaced.group) catch io.Error { reason: :denied, .. } {}
  file_details.set_metadata(draft, user: replaced.user) catch io.Error { reason: :denied, .. } {}
}
