// These tests run the real main on a simulated machine.
import file_details
import json
import sim
import system
import server/scenarios { CommandResult, main_host, run_command, write_file }
import ./journals
import ./overlaps
import ./plans
import ./surveys

// Each file holds its first path, so that it can be recognized wherever it ends up.
pub fn with_inbox(paths: [Text], scene: fn()) {
  scenarios.run(main, autostart: false, () => {
    main_host().edit_disk(disk => { disk.folders["inbox"] = true })
    for path in paths { write_file("inbox/{path}", path) }
    scene()
  })
}

// Every file, as "path=contents".
pub fn files() -> List<Text> {
  found = main_host().edit_disk(disk => disk.files.map((path, bytes) => {
    "{path.trim_prefix("inbox/")}={bytes.utf8_lossy()}"
  }))

  found.sorted()
}

pub fn as_sent(paths: [Text]) -> List<Text> { paths.map(path => "{path}={path}").sorted() }

pub const parish: List<Text> = [
  "Bolton 1851/Thumbs.db",
  "New Folder/.DS_Store",
  "New Folder/Ashby/Ashby/baptisms.txt",
  "New Folder/Scans/Thumbs.db",
]

test "a missing folder, and a wrapper that may be a year, are refused" with scenarios {
  with_inbox([], () => {
    expect run_command("preview x")
      == CommandResult { exit_code: 2, stderr: "unwrap-folders: \"x\": no such file or folder\n" }

    refused = run_command("preview inbox --wrapper 'Export 1841'")
    expect refused.exit_code == 2 and refused.stderr.contains("may hold a year")
  })
}

test "a path after --keep is refused, since no name could match it" with scenarios {
  with_inbox(["Export/a"], () => {
    refused = run_command("apply inbox --keep {each("Export/", "inbox/Export")}", input: "y\n")
    expect files() == as_sent(["Export/a"])
    expect refused.exit_code == 2 and refused.stderr.contains("with no slash")
  })
}

// The command that makes the changes which a preview shows now.
pub fn approved(options: Str = "") -> Text {
  (_, code) = run_command("preview inbox {options}").stdout.cut_text("--approve ")
  "apply inbox {options} --approve {(code else panic("there's nothing to approve")).trim()}"
}

pub const done = CommandResult { stderr: "Done.\n" }

// The lines of one outline, without their notes.
pub fn outline_in(report: Str, title: Str) -> List<Text> {
  rest = report.cut_text("{title}:\n").1 else panic("the report has both outlines")
  rest.cut_text("\n\n").0.lines().map(line => "{line.cut_text("  [").0}")
}

fn in_inbox(path: Str) -> Path { system.any_path("inbox/{path}") }

pub fn on_host<R>(work: fn() -> R fails io.Error) -> R {
  main_host().run_function(() => work() catch e { panic("{e}") })
}

pub fn add_symlink(path: Str, target: Str) {
  on_host(() => {
    file_details.make_symlink(system.any_path(target), in_inbox(path))
    io.sync_parent(in_inbox(path))
  })
}

// What a path leads to, by the disk's own reading of any links on the way.
pub fn stat_of(path: Str) -> io.Stat? { on_host(() => io.stat(in_inbox(path))) }

pub fn names_in(folder: Str) -> List<Text> { on_host(() => io.list_names(in_inbox(folder))) }

pub fn set_mode(path: Str, mode: Int) { on_host(() => file_details.chmod(in_inbox(path), mode)) }

// Everything in the inbox. A symbolic link isn't followed.
pub fn entries() -> List<io.WalkEntry> { on_host(() => io.walk("inbox", _ => true)) }

// Runs an approved cleanup, and calls `meddle` before each of its file operations in turn.
pub fn apply_during(
  meddle: concurrent fn() -> Bool,
  options: Str = "",
  max_operations: Int = 250,
) -> (CommandResult, Bool?) {
  command = approved(options)
  operation = each(1..=max_operations)
  results = sim.pause_at_file_operation(operation, 1m, () => run_command(command), _ => meddle())
  if operation == max_operations { expect results.1 is none }  // So no operation was left out.
  results
}

// From now on, the disk can't swap two files, or refuse to replace one.
pub fn act_as_nfs() {
  main_host().edit_disk(disk => {
    disk.supports_swaps = false
    disk.supports_new_renames = false
  })
}

// With --join, a wrapper steps aside in a folder that's then joined, one link moves and both are
// adjusted.
pub fn with_joins_and_links(scene: fn()) {
  with_inbox(["Kent/1841/Export/Export", "Kent/Thumbs.db"], () => {
    add_symlink("latest", "Kent/1841/Export/Export")
    add_symlink("Kent/1841/Export/back", "../../../latest")
    scene()
  })
}

pub fn expect_joined_and_relinked() {
  expect names_in("Kent - 1841").filter(name => name is "Export" | "back").size == 2
  for path in ["latest", "Kent - 1841/back"] {
    expect stat_of(path) == stat_of("Kent - 1841/Export")
  }
}

// Writes a journal as a volunteer could, to send it along with their files.
pub fn plant(steps: [plans.Step]) {
  write_file("inbox/.unwrap-folders/plan.json", json.encode(plans.Plan { stages: [steps] }))
  write_file("inbox/.unwrap-folders/progress.json", `{"stages_done": 0}`)
}

// Leaves a cleanup that stopped before its first step.
pub fn begin_cleanup(policy: names.Policy = names.Policy {}, folder: Path = "inbox") {
  expect can_begin_cleanup(policy, folder)
}

pub fn can_begin_cleanup(policy: names.Policy, folder: Path) -> Bool {
  on_host(() => {
    top = io.Folder.open_to_edit(folder)
    _ = journals.begin(top, surveys.Survey(folder, top, policy)) catch overlaps.Unfinished(_) {
      return false
    }

    true
  })
}

pub fn with_files(sent: [(Text, Text)], scene: fn()) {
  with_inbox([], () => {
    for (path, contents) in sent { write_file("inbox/{path}", contents) }
    scene()
  })
}

pub const question = "Make these changes? [y/N] "

pub const mac_data = "\u{0}\u{5}\u{16}\u{7}\u{0}\u{2}\u{0}\u{0}Mac OS X"

// Expects apply to print `report` and succeed on a yes. `leaving` is what `files` then gives.
pub fn expect_applied(
  sent: [(Text, Text)],
  report: Str,
  options: Str = "",
  leaving: List<Text>? = none,
) {
  with_files(sent, () => {
    applied = run_command("apply inbox {options}", input: "y\n")
    expect applied.stdout == report and applied.exit_code == 0
    if leaving is some(expected) { expect files() == expected }
  })
}

test "a later batch is merged into the folders that are there" with scenarios {
  sent: List<(Text, Text)> = [
    ("Elton/Baptisms/1841.csv", "Smith\n"),
    ("Elton/Thumbs.db", "a\n"),
    ("Elton/Scans/Thumbs.db", "b\n"),
    ("New Folder (2)/Elton/Baptisms/1851.csv", "Jones\n"),
    ("New Folder (2)/Elton/Scans/p1.jpg", "scan\n"),
    ("New Folder (2)/Elton/Thumbs.db", "c\n"),
    ("New Folder (2)/Girton/1841.csv", "Brown\n"),
  ]

  report = """
    Before:
      inbox/
      ├── Elton/
      │   ├── Baptisms/
      │   │   └── 1841.csv
      │   ├── Scans/  [holds no real files, removed]
      │   │   └── Thumbs.db  [litter, deleted]
      │   └── Thumbs.db
      └── New Folder (2)/  [a wrapper, unwrapped]
          ├── Elton/  [merged with its namesake]
          │   ├── Baptisms/  [merged with its namesake]
          │   │   └── 1851.csv
          │   ├── Scans/
          │   │   └── p1.jpg
          │   └── Thumbs.db  [litter, deleted]
          └── Girton/
              └── 1841.csv

    After:
      inbox/
      ├── Elton/
      │   ├── Baptisms/
      │   │   ├── 1841.csv
      │   │   └── 1851.csv
      │   ├── Scans/
      │   │   └── p1.jpg
      │   └── Thumbs.db
      └── Girton/
          └── 1841.csv

    This moves 3 items, removes 4 folders and deletes 2 litter files.
    {question}
    """

  expect_applied(sent, report, "--merge")
}

test "a folder that receives a merge may then go as a repeat" with scenarios {
  sent: List<(Text, Text)> = [
    ("Elton/Elton/1841.csv", "Smith\n"),
    ("Elton/Export/Elton/1851.csv", "Jones\n"),
    ("Upload/Elton/Elton/1861.csv", "Brown\n"),
  ]

  report = """
    Before:
      inbox/
      ├── Elton/
      │   ├── Elton/  [repeats the name above, unwrapped]
      │   │   └── 1841.csv
      │   └── Export/  [a wrapper, unwrapped]
      │       └── Elton/  [merged with its namesake]
      │           └── 1851.csv
      └── Upload/  [a wrapper, unwrapped]
          └── Elton/  [merged with its namesake]
              └── Elton/  [repeats the name above, unwrapped]
                  └── 1861.csv

    After:
      inbox/
      └── Elton/
          ├── 1841.csv
          ├── 1851.csv
          └── 1861.csv

    This moves 3 items, removes 6 folders and deletes 0 litter files.
    {question}
    """

  expect_applied(sent, report, "--merge")
}

test "names are joined after the merging" with scenarios {
  sent: List<(Text, Text)> = [
    ("Essex/1841/a.csv", "Smith\n"),
    ("Kent/1841/a.csv", "Smith\n"),
    ("Export/Essex/1851/b.csv", "Jones\n"),
    ("Export/Kent/1841/b.csv", "Jones\n"),
  ]

  report = """
    Before:
      inbox/
      ├── Essex/
      │   └── 1841/
      │       └── a.csv
      ├── Export/  [a wrapper, unwrapped]
      │   ├── Essex/  [merged with its namesake]
      │   │   └── 1851/
      │   │       └── b.csv
      │   └── Kent/  [merged with its namesake]
      │       └── 1841/  [merged with its namesake]
      │           └── b.csv
      └── Kent/  [joined to the name below]
          └── 1841/
              └── a.csv

    After:
      inbox/
      ├── Essex/
      │   ├── 1841/
      │   │   └── a.csv
      │   └── 1851/
      │       └── b.csv
      └── Kent - 1841/
          ├── a.csv
          └── b.csv

    This moves 3 items, removes 5 folders and deletes 0 litter files.
    {question}
    """

  expect_applied(sent, report, "--merge --join")
}

test "nothing is merged without --merge" with scenarios {
  sent: List<(Text, Text)> = [("Elton/1841.csv", "Smith\n"), ("Export/Elton/1851.csv", "Jones\n")]

  report = """
    Before:
      inbox/
      ├── Elton/
      │   └── 1841.csv
      └── Export/  [kept: names would clash]
          └── Elton/
              └── 1851.csv

    After:
      inbox/
      ├── Elton/
      │   └── 1841.csv
      └── Export/
          └── Elton/
              └── 1851.csv

    Nothing to change.

    """

  expect_applied(sent, report)
}

// Scans moves into a folder that's now deeper than itself, and both receive files.
test "a folder that's moved by one merge can receive another" with scenarios {
  sent: List<Text> = ["Download/Files/Temp/Ash/a", "Export/Ash/Scans/b", "Upload/ASH/scans/c"]
  with_inbox(sent, () => {
    expect run_command(approved("--merge")) == done
    expect files() == ["Ash/Scans/b={sent[1]}", "Ash/Scans/c={sent[2]}", "Ash/a={sent[0]}"]
  })
}

test "the folder that's there is the one that's left, with its permissions" with scenarios {
  with_inbox(["Ash/a", "Export/Ash/b"], () => {
    set_mode("Ash", 0o775)
    before = stat_of("Ash") else panic("the sample has it")
    expect run_command(approved("--merge")) == done
    expect stat_of("Ash") is some(after) and after.is_same_file(before)
    expect on_host(() => file_details.metadata("inbox/Ash", false)) is some(found)
      and (found.mode & 0o777) == 0o775
  })
}

test "links follow a merge, and a folder whose spelling changes is warned of" with scenarios {
  sent: List<(Text, Text)> = [
    ("Elton/Scans/p1.jpg", "one\n"),
    ("Export/Elton/Scans/p2.jpg", "two\n"),
    (
      "Export/Elton/page.html",
      "<img src=\"../../Elton/Scans/p1.jpg\"><img src=\"Scans/p2.jpg\">\n",
    ),
    ("Export/Elton/list.csv", "Smith,Scans/p2.jpg\n"),
    ("Girton/a.csv", "Smith\n"),
    ("Export/GIRTON/b.csv", "Jones\n"),
    ("Export/sent.txt", "GIRTON/b.csv\n"),
    ("index.md", "[two](Export/Elton/Scans/p2.jpg)\n\n[parish](Export/GIRTON/)\n"),
  ]

  report = """
    Before:
      inbox/
      ├── Elton/
      │   └── Scans/
      │       └── p1.jpg
      ├── Export/  [a wrapper, unwrapped]
      │   ├── Elton/  [merged with its namesake]
      │   │   ├── Scans/  [merged with its namesake]
      │   │   │   └── p2.jpg
      │   │   ├── list.csv
      │   │   └── page.html
      │   ├── GIRTON/  [merged with its namesake]
      │   │   └── b.csv
      │   └── sent.txt
      ├── Girton/
      │   └── a.csv
      └── index.md

    After:
      inbox/
      ├── Elton/
      │   ├── Scans/
      │   │   ├── p1.jpg
      │   │   └── p2.jpg
      │   ├── list.csv
      │   └── page.html
      ├── Girton/
      │   ├── a.csv
      │   └── b.csv
      ├── index.md
      └── sent.txt

    Links:
      Elton/page.html
        ../../Elton/Scans/p1.jpg  ->  Scans/p1.jpg
      index.md
        Export/Elton/Scans/p2.jpg  ->  Elton/Scans/p2.jpg
        Export/GIRTON/  ->  Girton/
      sent.txt  [its links may break: it mentions a path that changes]

    This moves 5 items, removes 4 folders and deletes 0 litter files.
    {question}
    """

  expect_applied(sent, report, "--merge")
}

test "batches go in order of name, and one that then clashes stays whole" with scenarios {
  sent: List<(Text, Text)> = [
    ("Download/ELTON/a.csv", "Smith\n"),
    ("Export/Elton/b.csv", "Jones\n"),
    ("Upload/Elton/B.csv", "Brown\n"),
    ("Upload/Girton/c.csv", "Smith\n"),
    ("temp/elton/d.csv", "Smith\n"),
  ]

  report = """
    Before:
      inbox/
      ├── Download/  [a wrapper, unwrapped]
      │   └── ELTON/
      │       └── a.csv
      ├── Export/  [a wrapper, unwrapped]
      │   └── Elton/  [merged with its namesake]
      │       └── b.csv
      ├── Upload/  [kept: names would clash]
      │   ├── Elton/
      │   │   └── B.csv
      │   └── Girton/
      │       └── c.csv
      └── temp/  [a wrapper, unwrapped]
          └── elton/  [merged with its namesake]
              └── d.csv

    After:
      inbox/
      ├── ELTON/
      │   ├── a.csv
      │   ├── b.csv
      │   └── d.csv
      └── Upload/
          ├── Elton/
          │   └── B.csv
          └── Girton/
              └── c.csv

    Clashes:
      Upload/Elton/B.csv  and  ELTON/b.csv  [different contents]

    This moves 3 items, removes 5 folders and deletes 0 litter files.
    {question}
    """

  expect_applied(sent, report, "--merge")
}

test "clashes are listed even with nothing to change" with scenarios {
  sent: List<(Text, Text)> = [
    ("Elton/1841.csv", "Smith\n"),
    ("Elton/1851.csv", "Jones\n"),
    ("Elton/Maps", "none yet\n"),
    ("Export/Elton/1841.csv", "Smith\n"),
    ("Export/Elton/1851.csv", "Jonas\n"),
    ("Export/Elton/1861.csv", "Brown\n"),
    ("Export/Elton/Maps/m1.jpg", "scan\n"),
  ]

  report = """
    Before:
      inbox/
      ├── Elton/
      │   ├── 1841.csv
      │   ├── 1851.csv
      │   └── Maps
      └── Export/  [kept: names would clash]
          └── Elton/
              ├── 1841.csv
              ├── 1851.csv
              ├── 1861.csv
              └── Maps/
                  └── m1.jpg

    After:
      inbox/
      ├── Elton/
      │   ├── 1841.csv
      │   ├── 1851.csv
      │   └── Maps
      └── Export/
          └── Elton/
              ├── 1841.csv
              ├── 1851.csv
              ├── 1861.csv
              └── Maps/
                  └── m1.jpg

    Clashes:
      Export/Elton/1841.csv  and  Elton/1841.csv  [same contents]
      Export/Elton/1851.csv  and  Elton/1851.csv  [different contents]
      Export/Elton/Maps  and  Elton/Maps  [can't be merged]

    Nothing to change.

    """

  expect_applied(sent, report, "--merge")
}

test "shielded folders don't merge, but one with only litter does" with scenarios {
  sent: List<(Text, Text)> = [
    ("Ashby/.git/HEAD", "one\n"),
    ("Download/Ashby/.git/config", "two\n"),
    ("Originals/a.csv", "Smith\n"),
    ("Export/Originals/b.csv", "Jones\n"),
    ("Girton/Thumbs.db", "a\n"),
    ("St. Mary/a.csv", "Smith\n"),
    ("Upload/Girton/c.csv", "Brown\n"),
    ("Upload/st_mary/b.csv", "Jones\n"),
  ]

  report = """
    Before:
      inbox/
      ├── Ashby/
      │   └── .git/  [kept: it's a hidden folder]
      ├── Download/  [kept: names would clash]
      │   └── Ashby/
      │       └── .git/  [kept: it's a hidden folder]
      ├── Export/  [kept: names would clash]
      │   └── Originals/  [kept: you asked to keep it]
      │       └── b.csv
      ├── Girton/
      │   └── Thumbs.db
      ├── Originals/  [kept: you asked to keep it]
      │   └── a.csv
      ├── St. Mary/
      │   └── a.csv
      └── Upload/  [a wrapper, unwrapped]
          ├── Girton/  [merged with its namesake]
          │   └── c.csv
          └── st_mary/
              └── b.csv

    After:
      inbox/
      ├── Ashby/
      │   └── .git/
      ├── Download/
      │   └── Ashby/
      │       └── .git/
      ├── Export/
      │   └── Originals/
      │       └── b.csv
      ├── Girton/
      │   ├── Thumbs.db
      │   └── c.csv
      ├── Originals/
      │   └── a.csv
      ├── St. Mary/
      │   └── a.csv
      └── st_mary/
          └── b.csv

    Clashes:
      Download/Ashby/.git  and  Ashby/.git  [can't be merged]
      Export/Originals  and  Originals  [can't be merged]

    This moves 2 items, removes 2 folders and deletes 0 litter files.
    {question}
    """

  expect_applied(sent, report, "--merge --keep Originals")
}

test "clashes come before links, and pages are compared before they're adjusted" with scenarios {
  with_files([("Export/i.md", "[a](Temp/a)"), ("Temp/a", ""), ("i.md", "[a](Temp/a)")], () => {
    expect run_command("preview inbox --merge").stdout
      .contains("\n\nClashes:\n  Export/i.md  and  i.md  [same contents]\n\nLinks:\n  i.md\n")
  })
}

test "a numbered download is unwrapped, with its links and warnings" with scenarios {
  sent: List<(Text, Text)> = [
    ("Barton (1)/Barton/1841.csv", "Smith\n"),
    ("Barton (1)/Thumbs.db", "x\n"),
    ("st_mary(2)/St. Mary/a.csv", "Jones\n"),
    ("index.md", "[Census](Barton%20%281%29/Barton/1841.csv)\n"),
    ("list.csv", "st_mary(2)/St. Mary/a.csv\n"),
  ]

  expect_applied(sent, """
    Before:
      inbox/
      ├── Barton (1)/  [a wrapper, unwrapped]
      │   ├── Barton/
      │   │   └── 1841.csv
      │   └── Thumbs.db  [litter, deleted]
      ├── index.md
      ├── list.csv
      └── st_mary(2)/  [a wrapper, unwrapped]
          └── St. Mary/
              └── a.csv

    After:
      inbox/
      ├── Barton/
      │   └── 1841.csv
      ├── St. Mary/
      │   └── a.csv
      ├── index.md
      └── list.csv

    Links:
      index.md
        Barton%20%281%29/Barton/1841.csv  ->  Barton/1841.csv
      list.csv  [its links may break: it mentions a path that changes]

    This moves 2 items, removes 2 folders and deletes 1 litter file.
    {question}
    """)
}

test "a download is judged once its inside is tidied, and may leave a repeat" with scenarios {
  sent: List<(Text, Text)> = [
    ("Colby (2)/Export/Colby/Colby/a.csv", "Smith\n"),
    ("Colby (2)/Scans/Thumbs.db", "x\n"),
    ("Dalby/Dalby (1)/Dalby/b.csv", "Jones\n"),
  ]

  expect_applied(sent, """
    Before:
      inbox/
      ├── Colby (2)/  [a wrapper, unwrapped]
      │   ├── Export/  [a wrapper, unwrapped]
      │   │   └── Colby/
      │   │       └── Colby/  [repeats the name above, unwrapped]
      │   │           └── a.csv
      │   └── Scans/  [holds no real files, removed]
      │       └── Thumbs.db  [litter, deleted]
      └── Dalby/
          └── Dalby (1)/  [a wrapper, unwrapped]
              └── Dalby/  [repeats the name above, unwrapped]
                  └── b.csv

    After:
      inbox/
      ├── Colby/
      │   └── a.csv
      └── Dalby/
          └── b.csv

    This moves 3 items, removes 6 folders and deletes 1 litter file.
    {question}
    """)
}

test "numbered folders of other shapes stay" with scenarios {
  sent: List<(Text, Text)> = [
    ("Barton (1)/Barton/a.csv", "Smith\n"),
    ("Barton (1)/notes.txt", "Faded\n"),
    ("Colby (1)/a.csv", "Smith\n"),
    ("Dalby (1)/Great Dalby/a.csv", "Smith\n"),
    ("Elton/Elton (1)/a.csv", "Smith\n"),
    ("Foxton (a)/Foxton/a.csv", "Smith\n"),
    ("Girton (1)/Girton", "Smith\n"),
  ]

  expect_applied(sent, """
    Before:
      inbox/
      ├── Barton (1)/
      │   ├── Barton/
      │   │   └── a.csv
      │   └── notes.txt
      ├── Colby (1)/
      │   └── a.csv
      ├── Dalby (1)/
      │   └── Great Dalby/
      │       └── a.csv
      ├── Elton/
      │   └── Elton (1)/
      │       └── a.csv
      ├── Foxton (a)/
      │   └── Foxton/
      │       └── a.csv
      └── Girton (1)/
          └── Girton

    After:
      inbox/
      ├── Barton (1)/
      │   ├── Barton/
      │   │   └── a.csv
      │   └── notes.txt
      ├── Colby (1)/
      │   └── a.csv
      ├── Dalby (1)/
      │   └── Great Dalby/
      │       └── a.csv
      ├── Elton/
      │   └── Elton (1)/
      │       └── a.csv
      ├── Foxton (a)/
      │   └── Foxton/
      │       └── a.csv
      └── Girton (1)/
          └── Girton

    Nothing to change.

    """)
}

test "a download stays beside its namesake, and isn't joined" with scenarios {
  sent: List<(Text, Text)> = [
    ("Barton/a.csv", "Smith\n"),
    ("Barton (1)/Barton/b.csv", "Jones\n"),
    ("Kent (1)/Kent/Burials/c.csv", "Brown\n"),
  ]

  report = """
    Before:
      inbox/
      ├── Barton/
      │   └── a.csv
      ├── Barton (1)/  [kept: names would clash]
      │   └── Barton/
      │       └── b.csv
      └── Kent (1)/  [a wrapper, unwrapped]
          └── Kent/  [joined to the name below]
              └── Burials/
                  └── c.csv

    After:
      inbox/
      ├── Barton/
      │   └── a.csv
      ├── Barton (1)/
      │   └── Barton/
      │       └── b.csv
      └── Kent - Burials/
          └── c.csv

    This moves 1 item, removes 2 folders and deletes 0 litter files.
    {question}
    """

  expect_applied(sent, report, "--join")
}

test "downloads are merged, but one with a clash stays whole" with scenarios {
  sent: List<(Text, Text)> = [
    ("Barton/a.csv", "Smith\n"),
    ("Barton (1)/Barton/b.csv", "Jones\n"),
    ("Barton (2)/Barton/a.csv", "Smyth\n"),
    ("Barton (2)/Barton/c.csv", "Brown\n"),
    ("Barton (3)/BARTON/d.csv", "Green\n"),
  ]

  report = """
    Before:
      inbox/
      ├── Barton/
      │   └── a.csv
      ├── Barton (1)/  [a wrapper, unwrapped]
      │   └── Barton/  [merged with its namesake]
      │       └── b.csv
      ├── Barton (2)/  [kept: names would clash]
      │   └── Barton/
      │       ├── a.csv
      │       └── c.csv
      └── Barton (3)/  [a wrapper, unwrapped]
          └── BARTON/  [merged with its namesake]
              └── d.csv

    After:
      inbox/
      ├── Barton/
      │   ├── a.csv
      │   ├── b.csv
      │   └── d.csv
      └── Barton (2)/
          └── Barton/
              ├── a.csv
              └── c.csv

    Clashes:
      Barton (2)/Barton/a.csv  and  Barton/a.csv  [different contents]

    This moves 2 items, removes 4 folders and deletes 0 litter files.
    {question}
    """

  expect_applied(sent, report, "--merge")
}

test "a download that's named on the command line stays" with scenarios {
  with_inbox(["Barton (2)/Barton/a.csv", "Barton (2)/Barton/c.csv"], () => {
    sent = files()
    expect run_command("preview 'inbox/Barton (2)'") == CommandResult {
      stdout: """
        Before:
          Barton (2)/
          └── Barton/
              ├── a.csv
              └── c.csv

        After:
          Barton (2)/
          └── Barton/
              ├── a.csv
              └── c.csv

        Nothing to change.

        """,
    }

    expect files() == sent
  })
}

test "a download on --keep stays, while the others merge with each other" with scenarios {
  sent: List<(Text, Text)> = [
    ("Colby (1)/Colby/a.csv", "Smith\n"),
    ("Colby (2)/COLBY/b.csv", "Jones\n"),
    ("Colby (3)/Colby/c.csv", "Brown\n"),
  ]

  report = """
    Before:
      inbox/
      ├── Colby (1)/  [kept: you asked to keep it]
      │   └── Colby/
      │       └── a.csv
      ├── Colby (2)/  [a wrapper, unwrapped]
      │   └── COLBY/
      │       └── b.csv
      └── Colby (3)/  [a wrapper, unwrapped]
          └── Colby/  [merged with its namesake]
              └── c.csv

    After:
      inbox/
      ├── COLBY/
      │   ├── b.csv
      │   └── c.csv
      └── Colby (1)/
          └── Colby/
              └── a.csv

    This moves 2 items, removes 3 folders and deletes 0 litter files.
    {question}
    """

  expect_applied(sent, report, "--merge --keep 'Colby (1)'")
}

test "a link to a download leads to the folder above, as a wrapper's does" with scenarios {
  page = "[a](Ash%20(1)/Ash/a) [b](<Ash (1)/Ash>) [c](Ash%20(1))"
  with_files([("Ash (1)/Ash/a", ""), ("i.md", page)], () => {
    expect run_command(approved()) == done
    expect files() == ["Ash/a=", "i.md=[a](Ash/a) [b](<Ash>) [c](.)"]
  })
}
