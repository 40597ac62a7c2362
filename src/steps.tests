import file_details
import system { FakeDisk }

with Fs, Disk, FileInfo, FileControl = FakeDisk.new()

test "a link or a folder that has taken a litter file's name isn't litter" {
  io.make_folders("inbox/Export")
  if each(true, false) {
    file_details.make_symlink("../burials", "inbox/Export/Thumbs.db")
  } else {
    io.make_folders("inbox/Export/Thumbs.db")
  }

  top = io.Folder.open_to_edit("inbox")
  expect perform(top, :remove("Export", ["Thumbs.db"])) == :gained("Export")
  expect top.list_names("Export") == ["Thumbs.db"]
}

test "a file or a link that has taken a folder's name isn't removed" {
  io.make_folders("inbox/Ashby")
  io.save("inbox/Ashby/Thumbs.db", "")
  if each(true, false) {
    file_details.make_symlink("Ashby", "inbox/Export")
  } else {
    io.save("inbox/Export", "burials")
  }

  top = io.Folder.open_to_edit("inbox")
  expect perform(top, :remove("Export", ["Thumbs.db"])) == :gained("Export")
  expect top.list_names() == ["Ashby", "Export"] and top.exists("Ashby/Thumbs.db")
}

test "a move doesn't take a copy, or a link, for the file itself" {
  io.make_folders("inbox/Export")
  io.save("inbox/Export/a", "burials")
  if each(true, false) {
    file_details.make_symlink("Export/a", "inbox/a")
  } else {
    io.save("inbox/a", "burials")
  }

  top = io.Folder.open_to_edit("inbox")
  expect perform(top, :move("Export/a", "a")) fails io.Error { reason: :exists, .. }
  expect top.read("Export/a") == "burials".bytes
}

test "a move reports what has vanished, but not what it has moved already" {
  io.make_folders("inbox/Export")
  file_details.make_symlink("leads nowhere", "inbox/Export/a")
  top = io.Folder.open_to_edit("inbox")
  for _ in 0..2 { expect perform(top, :move("Export/a", "a")) is none }
  expect top.list_names() == ["Export", "a"]
  expect perform(top, :move("Export/b", "b")) == :vanished("Export/b")
}

// Takes the step that should turn "old" into "new", when the two files hold these instead.
fn relink_when(page: Str, draft: Str) -> Surprise? {
  Fs.write_file("inbox/page", page)
  Fs.write_file("inbox/draft", draft)
  (before, after) = (digests.of("old"), digests.of("new"))
  relink(io.Folder.open_to_edit("inbox"), Relink { path: "page", draft: "draft", before, after })
}

test "an edited page isn't replaced, even on a disk that can't swap it back" {
  Fs.supports_swaps = each(true, false)
  expect relink_when("edited", "new") == :edited("page")
  expect io.read_text("inbox/page") == "edited"
}

test "an edit that was swapped out just before a crash is put back" {
  expect relink_when("new", "edited") == :edited("page")
  expect io.read_text("inbox/page") == "edited"
}

test "if both versions of a page were edited, the run stops and keeps both" {
  expect relink_when("later", "earlier") fails io.Error { reason: :changed, .. }
  expect io.read_text("inbox/page") == "later" and io.read_text("inbox/draft") == "earlier"
}

test "a page that was opened for writing just as it was swapped out isn't given up" {
  Fs.write_file("inbox/page", "new")
  editor = io.open_to_write("inbox/draft")
  editor.add("old")
  (before, after) = (digests.of("old"), digests.of("new"))
  change = Relink { path: "page", draft: "draft", before, after }
  expect relink(io.Folder.open_to_edit("inbox"), change) fails io.Error { reason: :busy, .. }
  editor.add(", corrected")
}

test "a folder keeps all its litter if some has become real, but not if some has gone" {
  has_become_real = each(true, false)
  Fs.write_file("inbox/Export/._a", "")
  if has_become_real { Fs.write_file("inbox/Export/._b", "burials") }

  top = io.Folder.open_to_edit("inbox")
  surprise = perform(top, :remove("Export", ["._a", "._b"]))
  expect surprise == if has_become_real { :gained("Export") } else { none }
  expect top.exists("Export/._a") == has_become_real
}
