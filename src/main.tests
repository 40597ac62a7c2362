// These tests run the real main on a simulated machine.
import server/scenarios { CommandResult, main_host, run_command, write_file }

// Each file holds its first path, so that it can be recognized wherever it ends up.
fn with_inbox(paths: [Text], scene: fn()) {
  scenarios.run(main, autostart: false, () => {
    main_host().edit_disk(disk => { disk.folders["inbox"] = true })
    for path in paths { write_file("inbox/{path}", path) }
    scene()
  })
}

// Every file, as "path=contents".
fn files() -> List<Text> {
  found = main_host().edit_disk(disk => disk.files.map((path, bytes) => {
    "{path.trim_prefix("inbox/")}={bytes.utf8_lossy()}"
  }))

  found.sorted()
}

fn as_sent(paths: [Text]) -> List<Text> { paths.map(path => "{path}={path}").sorted() }

const parish: List<Text> = [
  "Bolton 1851/Thumbs.db",
  "New Folder/.DS_Store",
  "New Folder/Ashby/Ashby/baptisms.txt",
  "New Folder/Scans/Thumbs.db",
]

test "a preview shows both outlines, and changes nothing" with scenarios {
  outline = """
    Before:
      inbox/
      ├── Bolton 1851/  [kept: no real files, but its name may be a place or a year]
      │   └── Thumbs.db
      └── New Folder/  [a wrapper, unwrapped]
          ├── .DS_Store  [litter, deleted]
          ├── Ashby/
          │   └── Ashby/  [repeats the name above, unwrapped]
          │       └── baptisms.txt
          └── Scans/  [holds no real files, removed]
              └── Thumbs.db  [litter, deleted]

    After:
      inbox/
      ├── Ashby/
      │   └── baptisms.txt
      └── Bolton 1851/
          └── Thumbs.db
    """

  with_inbox(parish, () => {
    expect run_command("preview inbox").stdout.starts_with("{outline}\n\n")
    expect files() == as_sent(parish)
  })
}

test "a missing folder, and a wrapper that may be a year, are refused" with scenarios {
  with_inbox([], () => {
    expect run_command("preview x")
      == CommandResult { exit_code: 2, stderr: "unwrap-folders: \"x\": no such file or folder\n" }

    refused = run_command("preview inbox --wrapper 'Export 1841'")
    expect refused.exit_code == 2 and refused.stderr.contains("may hold a year")
  })
}

test "mounts, hidden folders and those on --keep are shielded" with scenarios {
  with_inbox([".git/tmp/a", "Export/Temp/a", "Files/a"], () => {
    main_host().edit_disk(disk => disk.mount("inbox/Export/Temp"))
    shown = run_command("preview inbox --keep files").stdout
    expect shown.contains(".git/  [kept: it's a hidden folder]")
    expect shown.contains("Export/  [kept: something in it can't be moved]")
    expect shown.contains("Temp/  [kept: another disk is mounted here]")
    expect shown.contains("Files/  [kept: you asked to keep it]")
  })
}
