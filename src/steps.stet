// Takes a plan's steps on a disk that others may be changing.
import io
import ./digests
import ./holders
import ./mac_litter
import ./plans { Relink, Step }
import ./trees { below }

// A step that was left undone because of what someone else did meanwhile.
pub type Surprise = vanished(path: Text) | edited(path: Text) | gained(folder: Text)

pub fn Surprise.message(self) -> Text {
  match self {
    :vanished(path) => "Didn't move {path}: it's no longer there."
    :edited(path) => "Didn't adjust the links in {path}: someone changed it meanwhile."
    :gained(folder) => "Kept {folder}: something new was put there."
  }
}

pub fn perform(top: io.Folder, step: Step, litter_by_name: Set<Text> = Set()) -> Surprise? {
  claim never uses files except [move, relink, remove]

  match step {
    :move(from, to) => move(top, from, to)
    :relink(change) => relink(top, change)
    :remove(folder, litter) => remove(top, folder, litter, litter_by_name)
  }
}

fn move(top: io.Folder, from: Str, to: Str) -> Surprise? {
  // A move overwrites nothing, and removes the old name only if the new one is the very same file.
  claim never uses files except [files.read, io.Folder.rename_new, io.Folder.remove, io.Folder.sync]
  claim before io.Folder.remove(_, path, _) {
    path == from and last is_one_file(_, from, to) returned true
  }

  // A power cut mustn't find the old name gone and the new one not yet saved.
  claim before io.Folder.remove(_, _, _) {
    last io.Folder.sync(_, synced) returned _ and synced == trees.folder_of(to)
  }

  if not top.exists(from) {
    return if top.exists(to) { none } else { :vanished(from) }
  }

  // On some disks, a move that's cut short leaves both names.
  if is_one_file(top, from, to) {
    top.sync(trees.folder_of(to))
    top.remove(from, durable: false)
  } else {
    top.rename_new(from, to, durable: false)
  }

  none
}

fn is_one_file(top: io.Folder, first: Str, second: Str) -> Bool {
  claim if succeeds and result {
    any io.Folder.stat(_, path) returned some(one) {
      any io.Folder.stat(_, other_path) returned some(other) {
        path == first
          and other_path == second
          and one.device == other.device
          and one.inode == other.inode
      }
    }
  }

  top.stat(second) is some(other) and top.stat(first) is some(one) and one.is_same_file(other)
}

// The two versions change places, so that an edit which came at the last instant can still be seen
// in the old one, and put back.
fn relink(top: io.Folder, change: Relink) -> Surprise? {
  // It deletes nothing. It overwrites only the holder, and only on a disk that can't swap.
  claim never uses files except [files.read, io.Folder.swap, io.Folder.rename]
  claim before io.Folder.rename(to: replaced) {
    replaced == change.path and last io.Folder.swap returned false
  }

  Relink { path, draft, before, after } = change
  if digest_at(top, path) == before and not top.swap(draft, path, durable: false) {
    top.rename(draft, path, durable: false)  // This disk can't swap.
  }

  // The swap refuses a file that's open for writing, but it may have been opened since that check.
  if top.is_open_for_writing(draft) == true { fail top.error(path, :busy) }

  // What took the holder's place may be a folder, which has no digest.
  swapped = digest_at(top, draft)
  if swapped != before and swapped != after and top.exists(draft) {
    // If both versions have been edited, only a person can choose between them.
    if digest_at(top, path) != after or not top.swap(draft, path) {
      fail top.error(draft, :changed)
    }
  }

  if digest_at(top, path) == after { none } else { :edited(path) }
}

fn digest_at(top: io.Folder, path: Str) -> Text? { digests.of(try holders.contents_at(top, path)) }

fn remove(top: io.Folder, folder: Str, litter: [Text], by_name: Set<Text>) -> Surprise? {
  // It deletes only the litter that was planned, and a Mac's only just after a look inside. The
  // folder itself goes by rmdir, which the kernel refuses if anything has arrived, however late.
  claim before io.Folder.remove(_, path, _) {
    any name in litter {
      path == below(folder, name)
        and (not name.starts_with("._")
          or by_name.has(name)
          or last mac_litter.has_contents(_, path) returned true)
    }
  }

  claim before io.Folder.remove(_, _, _) { last holds_only(_, folder, litter) returned true }
  claim never uses files except [files.read, io.Folder.remove, io.Folder.remove_folder_if_empty]

  found = try top.stat(folder)
  if found.kind is not :folder or not holds_only(top, folder, litter) { return :gained(folder) }

  for name in litter {
    is_as_planned =
      is_still_litter(top, folder, name, by_name) or not top.exists(below(folder, name))
    if not is_as_planned { return :gained(folder) }
  }

  // Deleting many files takes a while, so each gets a last look.
  for name in litter {
    if is_still_litter(top, folder, name, by_name) {
      top.remove(below(folder, name), durable: false)
    }
  }

  is_gone = top.remove_folder_if_empty(folder, durable: false) or not top.exists(folder)
  if is_gone { none } else { :gained(folder) }
}

fn is_still_litter(top: io.Folder, folder: Str, name: Str, by_name: Set<Text>) -> Bool {
  not mac_litter.has_name(name)
    or by_name.has(name)
    or mac_litter.has_contents(top, below(folder, name))
}

fn holds_only(top: io.Folder, folder: Str, litter: [Text]) -> Bool {
  // A link or a folder isn't litter, whatever its name.
  claim if succeeds {
    any io.Folder.list(_, listed) returned entries {
      listed == folder
        and result == every entry in entries { entry.stat.kind is :file and litter.has(entry.name) }
    }
  }

  planned = Set.of(litter)
  top.list(folder).all(entry => entry.stat.kind is :file and planned.has(entry.name))
}
