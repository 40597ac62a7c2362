import system { FakeDisk }
import ./overlaps { Unfinished }

with Fs, Disk, FileInfo, FileControl = FakeDisk.new()

test "a folder's permissions can shield it" {
  (mode, shield) = each(
    (0o700, trees.Shield.private),
    (0o750, trees.Shield.private),
    (0o705, trees.Shield.private),
    (0o711, trees.Shield.private),
    (0o555, trees.Shield.read_only),
    (0o000, trees.Shield.unreadable),
  )
  io.make_folders("inbox/Export")
  file_details.chmod("inbox/Export", mode)
  tree = scan("inbox", io.Folder.open_to_read("inbox"), names.Policy {})
  expect tree.nodes.map(node => node.shield) == [none, some(shield)]
}

test "a symbolic link is neither entered nor taken for litter" {
  io.make_folders("inbox")
  io.make_folders("elsewhere/Export")
  file_details.make_symlink("../elsewhere", "inbox/Thumbs.db")
  tree = scan("inbox", io.Folder.open_to_read("inbox"), names.Policy {})
  expect tree.nodes.map(node => node.kind) == [:folder, :symlink("../elsewhere")]
}

test "an unfinished cleanup is refused, however deep it is" {
  io.make_folders("inbox/Export/Kent/.unwrap-folders")
  expect scan("inbox", io.Folder.open_to_read("inbox"), names.Policy {}) fails Unfinished {
    folder: "inbox/Export/Kent",
  }
}

test "a bind mount is shielded, though it's on its parent's device" {
  io.make_folders("inbox/Export/Temp")
  top = io.Folder.open_to_read("inbox")
  for mount in [1, 2] {
    FileInfo.id_of.answer_next(:ok(unix.FileIdentity { mount, created: none }))
  }

  tree = scan("inbox", top, names.Policy {})
  expect tree.nodes.map(node => node.shield) == [none, some(trees.Shield.mounted)]
}

// Whether someone may list a folder, and whether they may enter it, if they don't own it.
fn rights(mode: Int, is_in_group: Bool) -> [Bool; 2] {
  bits = if is_in_group { mode >> 3 } else { mode }
  [(bits & 4) != 0, (bits & 1) != 0]
}

test "whatever the modes and groups, a wrapper stays just if it keeps someone out" {
  modes = [0o700, 0o710, 0o740, 0o750, 0o701, 0o751, 0o754, 0o755, 0o752, 0o770]
  (above, own, shares_group) = (each(modes), each(modes), each(true, false))
  io.make_folders("inbox/Export")
  file_details.chmod("inbox", above)
  file_details.chmod("inbox/Export", own)
  if not shares_group { file_details.chown("inbox/Export", none, 7) }
  shield = scan("inbox", io.Folder.open_to_read("inbox"), names.Policy {}).nodes[1].shield

  // The scan doesn't know who is in a group, so only the same group counts as the same people.
  is_for_another_group = not shares_group and rights(own, false) == [false, false]
  would_open = [true, false].any(is_in_group => {
    (before, after) = (rights(own, is_in_group), rights(above, is_in_group))
    (after[0] and not before[0]) or (after[1] and not before[1])
  })

  expect shield == if would_open or is_for_another_group { :private } else { none }
}
