// Helpers for the tests that clean up a folder named inbox on a fake disk, without running main.
import io
import system { FakeDisk }
import ./journals
import ./names
import ./surveys { Survey }

with Fs, Disk, FileInfo, FileControl = FakeDisk.new()

pub fn inbox() -> io.Folder { io.Folder.open_to_edit("inbox") }

// Takes every step that a survey proposes, and returns that survey.
pub fn clean_up(policy: names.Policy = names.Policy {}) -> Survey {
  top = inbox()
  survey = Survey("inbox", top, policy)
  journals.begin(top, survey).finish(top, surprise => panic("{surprise.message()}"))
  survey
}

// Returns the inbox once these files have been added, and it has been cleaned up.
pub fn cleaned(files: [(Text, Text)], policy: names.Policy = names.Policy {}) -> io.Folder {
  for (path, contents) in files { Fs.write_file("inbox/{path}", contents) }
  _ = clean_up(policy)
  inbox()
}
