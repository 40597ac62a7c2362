// In a folder with the sticky bit, only a thing's owner or the folder's may move, remove or replace
// it.
import file_details
import io
import unix
import ./trees

const root = 0
const sticky_bit = 0o1000
const others_write = 0o002
const ignores_owners = 1 << 3  // CAP_FOWNER

// Whether this user is kept from other users' things in `folder`.
pub fn restricts(folder: unix.Metadata) -> Bool {
  (folder.mode & sticky_bit) != 0 and folder.user != Process.user() and not is_privileged()
}

pub fn is_anothers(top: io.Folder, path: Str) -> Bool {
  metadata_at(top, path).user != Process.user()
}

// Whether what's at `path` can be given a new version, once it has been moved to `destination`.
pub fn may_replace(top: io.Folder, path: Str, destination: Str) -> Bool {
  not (restricts(metadata_at(top, destination)) and is_anothers(top, path))
    and not may_be_planted(top, path)
}

// Whatever the user's rights, `io.stage` makes no draft of such a file, in a folder like /tmp.
fn may_be_planted(top: io.Folder, path: Str) -> Bool {
  folder = metadata_at(top, trees.folder_of(path))
  if (folder.mode & sticky_bit) == 0 or (folder.mode & others_write) == 0 { return false }

  file = metadata_at(top, path)
  file.kind is :file and (file.links > 1 or not [root, Process.user(), folder.user].has(file.user))
}

// Root may have been denied that right, and another user given it.
fn is_privileged() -> Bool {
  status = io.read("/proc/self/status") catch io.Error { reason: :missing | :denied, .. } { [] }
  listed = status.split('\n')
    .filter_map(line => (try line.strip_prefix("CapEff:")).trim().parse_digits(16))
  [capabilities] = listed else return Process.user() == root
  (capabilities & ignores_owners) != 0
}

fn metadata_at(top: io.Folder, path: Str) -> unix.Metadata {
  if path.is_empty() { return file_details.metadata_of(top) }
  file_details.metadata_in(top, path) else fail top.error(path, :changed)
}
