import system { FakeDisk }

with Fs, Disk, FileInfo, FileControl = FakeDisk.new()

test "a folder's permissions can shield it" {
  (mode, shield) = each(
    (0o700, trees.Shield.private),
    (0o750, trees.Shield.private),
    (0o705, trees.Shield.private),
    (0o711, trees.Shield.private),
    (0o555, trees.Shield.read_only),
    (0o000, trees.Shield.unreadable),
  )
  io.make_folders("inbox/Export")
  file_details.chmod("inbox/Export", mode)
  tree = scan("inbox", io.Folder.open_to_read("inbox"), names.Policy {})
  expect tree.nodes.map(node => node.shield) == [none, some(shield)]
}

test "a symbolic link is neither entered nor taken for litter" {
  io.make_folders("inbox")
  io.make_folders("elsewhere/Export")
  file_details.make_symlink("../elsewhere", "inbox/Thumbs.db")
  tree = scan("inbox", io.Folder.open_to_read("inbox"), names.Policy {})
  expect tree.nodes.map(node => node.kind) == [:folder, :symlink("../elsewhere")]
}

test "an unfinished cleanup is refused, however deep it is" {
  io.make_folders("inbox/Export/Kent/.unwrap-folders")
  expect scan("inbox", io.Folder.open_to_read("inbox"), names.Policy {}) fails Unfinished {
    folder: "inbox/Export/Kent",
  }
}

test "a bind mount is shielded, though it's on its parent's device" {
  io.make_folders("inbox/Export/Temp")
  top = io.Folder.open_to_read("inbox")
  for mount in [1, 2] {
    FileInfo.id_of.answer_next(:ok(unix.FileIdentity { mount, created: none }))
  }

  tree = scan("inbox", top, names.Policy {})
  expect tree.nodes.map(node => node.shield) == [none, some(trees.Shield.mounted)]
}
