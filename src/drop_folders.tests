// These tests run as a user who isn't root, among folders with the sticky bit.
import file_details
import io
import system { FakeDisk }
import unix { FakeProcess }
import ./cleanups { clean_up, inbox }
import ./drawings { Batches, Drawing }
import ./journals
import ./names
import ./plans { Step }
import ./reports
import ./steps
import ./sticky
import ./surveys { Survey }
import ./trees { Id, below, folder_of }

const coordinator = 1000
const volunteer = 1001

with Fs, Disk, FileInfo, FileControl = FakeDisk.new(),
  Process = FakeProcess { own_user: coordinator }

fn paths_left() -> List<Text> { inbox().walk("", _ => true).map(entry => entry.name) }

// Everything is the coordinator's, apart from `theirs`. Each file holds a link to Export/a.
fn send(files: [Text], theirs: [Text], drops: [Text], mode: Int = 0o1777) {
  for path in files { Fs.write_file("inbox/{path}", "[a](Export/a)") }
  for path in paths_left() + [""] {
    owner = if theirs.has(path) { volunteer } else { coordinator }
    file_details.set_metadata(inbox(), path, user: owner)
  }

  for path in drops { file_details.set_metadata(inbox(), path, mode: mode) }
  Fs.user = coordinator
}

fn report_of_cleanup(policy: names.Policy = names.Policy {}) -> Text {
  reports.describe(clean_up(policy), lists_all: true)
}

test "a shared drop folder with another user's file in it stays whole" {
  uploads: List<Text> = ["Uploads/a.csv", "Uploads/b.csv", "Uploads/c.csv"]
  send(uploads + ["Export/a"], theirs: ["Uploads", "Uploads/b.csv"], drops: ["Uploads"])
  expect report_of_cleanup().contains("Uploads/  [kept: something in it can't be moved]")
  expect paths_left() == ["Uploads"] + uploads + ["a"]
}

test "a folder that I may not remove, or whose litter I may not delete, stays with its reason" {
  send(
    ["Export/a", "Kent/1841/a", "Temp/Thumbs.db", "York/1841/a", "York/Thumbs.db"],
    theirs: ["", "Export", "Kent", "Temp", "Temp/Thumbs.db", "York", "York/Thumbs.db"],
    drops: ["", "Temp", "York"],
  )
  (sent, outline) = (paths_left(), report_of_cleanup(names.Policy { joins: true }))
  expect paths_left() == sent
  for name in ["Export", "Kent"] {
    expect outline.contains("{name}/  [kept: you may not remove it]")
  }

  for name in ["Temp", "York"] {
    expect outline.contains("{name}/  [kept: something in it can't be moved]")
  }
}

test "a wrapper that I may not empty doesn't hold back one that it would have clashed with" {
  send(["Export/Ash/a", "Temp/Ash/b"], theirs: ["Export", "Export/Ash"], drops: ["Export"])
  expect report_of_cleanup().contains("Export/  [kept: something in it can't be moved]")
  expect paths_left() == ["Ash", "Ash/b", "Export", "Export/Ash", "Export/Ash/a"]
}

test "a folder that I may not remove can still be tidied, and receive a merge" {
  send(["Ash/Temp/a", "Export/Ash/b"], theirs: ["", "Ash", "Ash/Temp/a", "Export/Ash/b"], drops: [
    "",
  ])
  _ = clean_up(names.Policy { merges: true })
  expect paths_left() == ["Ash", "Ash/a", "Ash/b"]
}

test "a page that I may not replace where it ends up is left, and warned of" {
  send(["Export/a", "Temp/j.md", "i.md", "k.md"], theirs: ["", "Temp/j.md", "i.md"], drops: [""])
  Fs.write_file("inbox/Temp/j.md", "[a](../Export/a)")
  outline = report_of_cleanup()
  for page in ["i.md", "j.md"] {
    expect outline.contains("  {page}  [its links may break: you may not replace it]\n")
  }

  expect ["i.md", "j.md", "k.md"].map(page => inbox().read_text(page))
    == ["[a](Export/a)", "[a](../Export/a)", "[a](a)"]
}

test "another user's page in my own drop folder is adjusted, unless anyone could have put it there" {
  (mode, expected) = each((0o1775, "[a](a)"), (0o1777, "[a](Export/a)"))
  send(["Export/a", "i.md"], theirs: ["i.md"], drops: [""], mode: mode)
  expect report_of_cleanup().contains("i.md  [its links may break: you may not replace it]")
    == (mode == 0o1777)
  expect inbox().read_text("i.md") == expected
}

test "a page in a folder like /tmp is warned of just if no draft of it can be made" {
  (owner, folder_owner) = (each(0, coordinator, volunteer), each(coordinator, volunteer))
  send(["Drop/i.md"], theirs: [], drops: ["Drop"])
  Fs.user = 0
  if each(false, true) { file_details.make_hard_link("inbox/Drop/i.md", "inbox/copy") }
  file_details.chown("inbox/Drop", folder_owner, none)
  file_details.set_metadata(inbox(), "Drop", mode: 0o755)
  file_details.chown("inbox/Drop/i.md", owner, none)
  file_details.set_metadata(inbox(), "Drop", mode: 0o1777)
  Fs.user = coordinator

  may_replace = sticky.may_replace(inbox(), "Drop/i.md", destination: "")
  inbox().stage("Drop/i.md", "", at: "draft") catch _ {
    expect not may_replace
    return
  }

  expect may_replace
}

test "root is taken to be privileged if the system doesn't say" {
  send(["Uploads/a"], theirs: ["Uploads", "Uploads/a"], drops: ["Uploads"])
  Process.own_user = 0
  expect Survey("inbox", inbox(), names.Policy {}).has_work()
}

// Linux's rule for taking a name out of its folder, which the simulated disk doesn't enforce. The
// coordinator is in every folder's group.
fn may_unlink(path: Str) -> Bool {
  (folder, entry) = (metadata_at(folder_of(path)), metadata_at(path))
  may_write(folder_of(path))
    and ((folder.mode & 0o1000) == 0 or folder.user == coordinator or entry.user == coordinator)
}

fn may_write(folder: Str) -> Bool {
  found = metadata_at(folder)
  (found.mode & if found.user == coordinator { 0o200 } else { 0o020 }) != 0
}

fn metadata_at(path: Str) -> unix.Metadata {
  found = file_details.metadata(system.any_path(below("inbox", path)), follow: false)
  found else panic("a step names something that isn't there")
}

fn is_allowed(step: Step) -> Bool {
  match step {
    :move(from, to) => may_unlink(from) and may_write(folder_of(to))
    :relink(change) => may_unlink(change.path)
    :remove(folder, litter) =>
      may_unlink(folder) and litter.all(name => may_unlink(below(folder, name)))
  }
}

// Takes a plan's steps, and returns those that Linux would have refused when their turn came.
fn forbidden_steps(survey: Survey) -> List<Text> {
  var forbidden = List<Text>()
  if not survey.has_work() { return forbidden }

  _ = journals.begin(inbox(), survey)
  for step in survey.plan.stages.flat_map(stage => stage) {
    if not is_allowed(step) { forbidden.push(step.description()) }
    expect steps.perform(inbox(), step) is none
  }

  forbidden
}

// Whether root, or anyone else, may ignore the sticky bit is up to this capability.
fn set_privilege(is_privileged: Bool) {
  capabilities = if is_privileged { "0000000000000008" } else { "000001fffffffff7" }
  Fs.write_file("/proc/self/status", "Name:\tmain\nCapEff:\t{capabilities}\n")
}

table Rights | owner: Int  | folder_mode: Int {
  own        | coordinator | 0o775
  own_drop   | coordinator | 0o1777
  shared     | volunteer   | 0o775
  drop       | volunteer   | 0o1777
  group_drop | volunteer   | 0o1775
}

// A page and a symbolic link, each beside one of the tree's paths, lead to a third.
data Sharing { rights: [Rights; 11], beside: [u8; 2], target: u8, joins: Bool, merges: Bool }

fn Sharing.send(self, paths: [Text]) {
  io.make_folders("inbox")
  for path in paths {
    io.make_folders(system.any_path("inbox/{folder_of(path)}"))
    if not path.ends_with("/") { Fs.write_file("inbox/{path}", "") }
  }

  if not paths.is_empty() {
    [page, symlink] =
      @beside.map(pick => folder_of(paths[Int(pick) % paths.size])) else panic("there are two")
    target = paths[Int(@target) % paths.size]
    Fs.write_file("inbox/{below(page, "i.md")}", "[a](<{way_up(page)}{target}>)")
    file_details.make_symlink(
      system.any_path("{way_up(symlink)}{target}"),
      system.any_path("inbox/{below(symlink, "latest")}"),
    )
  }

  for at, path in paths_left() + [""] {
    rights = @rights[at % @rights.size]
    mode = if metadata_at(path).kind is :folder { some(rights.folder_mode) } else { none }
    file_details.set_metadata(inbox(), path, mode: mode, user: rights.owner)
  }

  Fs.user = coordinator
}

fn way_up(folder: Str) -> Text { "../".repeat(below(folder, "a").count("/")) }

// A wrapper that has to stay brings nothing to clash with, so its rival may go. Then all that would
// have gone still goes, and more.
fn goes_further(survey: Survey, unhindered: Survey) -> Bool {
  var has_freed_one = false
  for id: Id, _ in survey.tree.nodes {
    if survey.layout.survives(id) {
      if not unhindered.layout.survives(id) { return false }
    } else if unhindered.layout.places[id].fate is :kept(:clash) {
      has_freed_one = true
    }
  }

  has_freed_one
}

fn Sharing.expect_just_what_is_allowed(self, paths: [Text]) {
  @send(paths)
  policy = names.Policy { joins: @joins, merges: @merges }
  set_privilege(true)
  unhindered = Survey("inbox", inbox(), policy)
  set_privilege(false)
  survey = Survey("inbox", inbox(), policy)
  if survey.plan == unhindered.plan or goes_further(survey, unhindered) or each(true, false) {
    expect forbidden_steps(survey) == []
  } else {
    expect forbidden_steps(unhindered) != []  // So nothing was held back for no reason.
  }
}

test "a plan has no step that the owners forbid, and leaves out no other" (
  drawing: Drawing,
  sharing: Sharing,
) {
  sharing.expect_just_what_is_allowed(drawing.paths())
}

test "a plan for batches or downloads has just the steps that the owners allow" (
  batches: Batches,
  sharing: Sharing,
) {
  sharing.expect_just_what_is_allowed(each(batches.paths(), batches.numbered_paths()))
}

test "a plan has no step that the modes forbid, whichever folder is read-only" {
  send(["Export/Ash/Temp/a", "Export/Ash/i.md", "Kent/1841/a", "i.md"], theirs: [], drops: [])
  folder = each("", "Export", "Export/Ash", "Export/Ash/Temp", "Kent", "Kent/1841")
  file_details.set_metadata(inbox(), folder, mode: 0o555)
  expect forbidden_steps(Survey("inbox", inbox(), names.Policy { joins: true })) == []
}
