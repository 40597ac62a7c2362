import file_details
import system { FakeDisk }

with Fs, Disk, FileInfo, FileControl = FakeDisk.new()

test "a link or a folder that has taken a litter file's name isn't litter" {
  io.make_folders("inbox/Export")
  if each(true, false) {
    file_details.make_symlink("../burials", "inbox/Export/Thumbs.db")
  } else {
    io.make_folders("inbox/Export/Thumbs.db")
  }

  top = io.Folder.open_to_edit("inbox")
  expect perform(top, :remove("Export", ["Thumbs.db"])) == :gained("Export")
  expect top.list_names("Export") == ["Thumbs.db"]
}

test "a file or a link that has taken a folder's name isn't removed" {
  io.make_folders("inbox/Ashby")
  io.save("inbox/Ashby/Thumbs.db", "")
  if each(true, false) {
    file_details.make_symlink("Ashby", "inbox/Export")
  } else {
    io.save("inbox/Export", "burials")
  }

  top = io.Folder.open_to_edit("inbox")
  expect perform(top, :remove("Export", ["Thumbs.db"])) == :gained("Export")
  expect top.list_names() == ["Ashby", "Export"] and top.exists("Ashby/Thumbs.db")
}

test "a move doesn't take a copy, or a link, for the file itself" {
  io.make_folders("inbox/Export")
  io.save("inbox/Export/a", "burials")
  if each(true, false) {
    file_details.make_symlink("Export/a", "inbox/a")
  } else {
    io.save("inbox/a", "burials")
  }

  top = io.Folder.open_to_edit("inbox")
  expect perform(top, :move("Export/a", "a")) fails io.Error { reason: :exists, .. }
  expect top.read("Export/a") == "burials".bytes
}

test "a move reports what has vanished, but not what it has moved already" {
  io.make_folders("inbox/Export")
  file_details.make_symlink("leads nowhere", "inbox/Export/a")
  top = io.Folder.open_to_edit("inbox")
  for _ in 0..2 { expect perform(top, :move("Export/a", "a")) is none }
  expect top.list_names() == ["Export", "a"]
  expect perform(top, :move("Export/b", "b")) == :vanished("Export/b")
}
