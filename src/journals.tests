import system { FakeDisk }
import ./digests
import ./names

with Fs, Disk, FileInfo, FileControl = FakeDisk.new(), Process = unix.FakeProcess.new()

test "every folder that gained a name is synced before any that only lost one" {
  relink = plans.Relink { path: "York/i.md", draft: plans.draft_path(0), before: "", after: "" }
  stage: List<Step> = [:move("Export/a", "a"), :move("Kent/Temp/b", "Kent/b"), :relink(relink)]
  expect changed_folders(stage) == ["", "Kent", "York", "Export", "Kent/Temp", work_folder]
}

test "an older build's plan keeps the digest that it was sealed with" {
  saved = `{"stages":[[{"move":["Export/a","a"]}],[{"remove":["Export",[]]}]]}`
  expect json.decode_saved<Plan>(saved).digest() == digests.of(saved)
}

fn say_created(at: Int) {
  FileInfo.id_of.answer_next(:ok(unix.FileIdentity { mount: 1, created: at }))
}

// The folder isn't touched, so only its time of creation tells it from one that has its inode
// number.
test "a work folder that's put back from a backup, at the same inode, isn't the original" {
  Fs.write_file("inbox/Export/a", "")
  top = io.Folder.open_to_edit("inbox")
  survey = Survey("inbox", top, names.Policy {})
  say_created(1000)
  _ = begin(top, survey)

  created = each(1000, 1001)
  say_created(created)
  expect pending(top)?.was_begun_here(top) == (created == 1000)
}
