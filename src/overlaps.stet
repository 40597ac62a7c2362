// Keeps a new cleanup from overlapping one that's unfinished, since it would strand the steps that
// are left. A run looks for another's work folder twice:
// - The scan looks, with `check_above` and `check_entry`, so that no outline of a half-cleaned tree
//   is ever shown. A preview has only this look.
// - Another cleanup may begin after the scan, since a lock covers just one folder. So once a run
//   has made its own work folder, it looks again, with `check_above` and `check_below`. Of two runs
//   that start at once, at least one then sees the other.
import io
import system
import unix
import ./plans { work_folder }
import ./trees { Id, Tree, below }

pub data Unfinished { folder: Text }

Unfinished is Shown {
  fn text(self) -> LogLine {
    "a cleanup of {@folder} is unfinished: run resume on it first"
  }
}

// Fails if a folder above `top` has a work folder that this user can see.
pub fn check_above(top: io.Folder) {
  var folder: Text = location_of(top).trim_suffix("/")
  while not folder.is_empty() {
    folder = trees.folder_of(folder)
    if has_work_folder(folder) {
      fail Unfinished { folder: if folder.is_empty() { "/" } else { folder } }
    }
  }
}

fn has_work_folder(folder: Str) -> Bool {
  path = system.any_path("{folder}/{work_folder}")
  io.exists(path) catch io.Error { reason: :denied, .. } { false }
}

// Fails if `name`, which the scan has listed in `folder`, is a work folder's.
pub fn check_entry(folder: io.Folder, name: Str) {
  if name == work_folder { fail Unfinished { folder: folder.name } }
}

// Fails if a folder below `top` has gained a work folder since the scan. The one in `top` is this
// run's own.
pub fn check_below(top: io.Folder, tree: Tree) {
  for id: Id, node in tree.nodes {
    if id == tree.top() or node.kind is not :folder or not node.was_listed() { continue }

    folder = tree.path(id)
    if top.exists(below(folder, work_folder)) { fail Unfinished { folder: top.name_of(folder) } }
  }
}

// The open folder is asked, because a cleanup above may have moved it since it was opened.
fn location_of(top: io.Folder) -> Text {
  if FileInfo.real_path_of(top.handle) is :ok(location) { return location }
  io.real_path(system.any_path(top.name))
}
