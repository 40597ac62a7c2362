// The helpers that the tests in scenes/ share. Those run the real main on a simulated machine, and
// each file of them has one subject.
import file_details
import json
import sim
import system
import server/scenarios { CommandResult, main_host, run_command, write_file }
import ./journals
import ./overlaps
import ./plans
import ./surveys

// Setting a scene.

// Each file holds its first path, so that it can be recognized wherever it ends up.
pub fn with_inbox(paths: [Text], scene: fn()) {
  scenarios.run(main, autostart: false, () => {
    main_host().edit_disk(disk => { disk.folders["inbox"] = true })
    for path in paths { write_file("inbox/{path}", path) }
    scene()
  })
}

pub fn with_files(sent: [(Text, Text)], scene: fn()) {
  with_inbox([], () => {
    for (path, contents) in sent { write_file("inbox/{path}", contents) }
    scene()
  })
}

pub fn on_host<R>(work: fn() -> R fails io.Error) -> R {
  main_host().run_function(() => work() catch e { panic("{e}") })
}

fn in_inbox(path: Str) -> Path { system.any_path("inbox/{path}") }

pub fn add_symlink(path: Str, target: Str) {
  on_host(() => {
    file_details.make_symlink(system.any_path(target), in_inbox(path))
    io.sync_parent(in_inbox(path))
  })
}

pub fn set_mode(path: Str, mode: Int) { on_host(() => file_details.chmod(in_inbox(path), mode)) }

// From now on, the disk can't swap two files, or refuse to replace one.
pub fn act_as_nfs() {
  main_host().edit_disk(disk => {
    disk.supports_swaps = false
    disk.supports_new_renames = false
  })
}

// Writes a journal as a volunteer could, to send it along with their files.
pub fn plant(steps: [plans.Step]) {
  write_file("inbox/.unwrap-folders/plan.json", json.encode(plans.Plan { stages: [steps] }))
  write_file("inbox/.unwrap-folders/progress.json", `{"stages_done": 0}`)
}

// Leaves a cleanup that stopped before its first step.
pub fn begin_cleanup(policy: names.Policy = names.Policy {}, folder: Path = "inbox") {
  expect can_begin_cleanup(policy, folder)
}

pub fn can_begin_cleanup(policy: names.Policy, folder: Path) -> Bool {
  on_host(() => {
    top = io.Folder.open_to_edit(folder)
    _ = journals.begin(top, surveys.Survey(folder, top, policy)) catch overlaps.Unfinished(_) {
      return false
    }

    true
  })
}

// Looking at the inbox.

// Every file, as "path=contents".
pub fn files() -> List<Text> {
  found = main_host().edit_disk(disk => disk.files.map((path, bytes) => {
    "{path.trim_prefix("inbox/")}={bytes.utf8_lossy()}"
  }))

  found.sorted()
}

pub fn as_sent(paths: [Text]) -> List<Text> { paths.map(path => "{path}={path}").sorted() }

// Everything in the inbox. A symbolic link isn't followed.
pub fn entries() -> List<io.WalkEntry> { on_host(() => io.walk("inbox", _ => true)) }

pub fn names_in(folder: Str) -> List<Text> { on_host(() => io.list_names(in_inbox(folder))) }

// What a path leads to, by the disk's own reading of any links on the way.
pub fn stat_of(path: Str) -> io.Stat? { on_host(() => io.stat(in_inbox(path))) }

// Running the commands.

pub const done = CommandResult { stderr: "Done.\n" }
pub const question = "Make these changes? [y/N] "

// The command that makes the changes which a preview shows now.
pub fn approved(options: Str = "") -> Text {
  (_, code) = run_command("preview inbox {options}").stdout.cut_text("--approve ")
  "apply inbox {options} --approve {(code else panic("there's nothing to approve")).trim()}"
}

// The lines of one outline, without their notes.
pub fn outline_in(report: Str, title: Str) -> List<Text> {
  rest = report.cut_text("{title}:\n").1 else panic("the report has both outlines")
  rest.cut_text("\n\n").0.lines().map(line => "{line.cut_text("  [").0}")
}

// Expects apply to print `report` and succeed on a yes. `leaving` is what `files` then gives.
pub fn expect_applied(
  sent: [(Text, Text)],
  report: Str,
  options: Str = "",
  leaving: List<Text>? = none,
) {
  with_files(sent, () => {
    applied = run_command("apply inbox {options}", input: "y\n")
    expect applied.stdout == report and applied.exit_code == 0
    if leaving is some(expected) { expect files() == expected }
  })
}

// Runs an approved cleanup, and calls `meddle` before each of its file operations in turn.
pub fn apply_during(
  meddle: concurrent fn() -> Bool,
  options: Str = "",
  max_operations: Int = 250,
) -> (CommandResult, Bool?) {
  command = approved(options)
  operation = each(1..=max_operations)
  results = sim.pause_at_file_operation(operation, 1m, () => run_command(command), _ => meddle())
  if operation == max_operations { expect results.1 is none }  // So no operation was left out.
  results
}

// Samples that several subjects use.

pub const mac_data = "\u{0}\u{5}\u{16}\u{7}\u{0}\u{2}\u{0}\u{0}Mac OS X"

pub const parish: List<Text> = [
  "Bolton 1851/Thumbs.db",
  "New Folder/.DS_Store",
  "New Folder/Ashby/Ashby/baptisms.txt",
  "New Folder/Scans/Thumbs.db",
]

// With --join, a wrapper steps aside in a folder that's then joined, one link moves and both are
// adjusted.
pub fn with_joins_and_links(scene: fn()) {
  with_inbox(["Kent/1841/Export/Export", "Kent/Thumbs.db"], () => {
    add_symlink("latest", "Kent/1841/Export/Export")
    add_symlink("Kent/1841/Export/back", "../../../latest")
    scene()
  })
}

pub fn expect_joined_and_relinked() {
  expect names_in("Kent - 1841").filter(name => name is "Export" | "back").size == 2
  for path in ["latest", "Kent - 1841/back"] {
    expect stat_of(path) == stat_of("Kent - 1841/Export")
  }
}
