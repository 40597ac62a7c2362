// These tests run as a user who isn't root, among folders with the sticky bit.
import file_details
import io
import system { FakeDisk }
import unix { FakeProcess }
import ./journals
import ./names
import ./surveys { Survey }

const coordinator = 1000
const volunteer = 1001

with Fs, Disk, FileInfo, FileControl = FakeDisk.new(),
  Process = FakeProcess { own_user: coordinator }

fn inbox() -> io.Folder { io.Folder.open_to_edit("inbox") }
fn paths_left() -> List<Text> { inbox().walk("", _ => true).map(entry => entry.name) }

// Everything is the coordinator's, apart from `theirs`. Each file holds a link to Export/a.
fn send(files: [Text], theirs: [Text], sticky: [Text], mode: Int = 0o1777) {
  for path in files { Fs.write_file("inbox/{path}", "[a](Export/a)") }
  for path in paths_left() + [""] {
    owner = if theirs.has(path) { volunteer } else { coordinator }
    file_details.set_metadata(inbox(), path, user: owner)
  }

  for path in sticky { file_details.set_metadata(inbox(), path, mode: mode) }
  Fs.user = coordinator
}

// Returns the outline.
fn tidy(policy: names.Policy = names.Policy {}) -> Text {
  survey = Survey("inbox", inbox(), policy)
  journals.begin(inbox(), survey).finish(inbox(), surprise => panic("{surprise.message()}"))
  survey.report(lists_all: true)
}

test "a shared drop folder with another user's file in it stays whole" {
  uploads: List<Text> = ["Uploads/a.csv", "Uploads/b.csv", "Uploads/c.csv"]
  send(uploads + ["Export/a"], theirs: ["Uploads", "Uploads/b.csv"], sticky: ["Uploads"])
  expect tidy().contains("Uploads/  [kept: something in it can't be moved]")
  expect paths_left() == ["Uploads"] + uploads + ["a"]
}
