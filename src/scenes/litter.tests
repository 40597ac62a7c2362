// Which files are litter, and so may be deleted.
import server/scenarios { run_command, write_file }
import ../main {
  apply_during, begin_cleanup, expect_applied, files, mac_data, question, set_mode, with_files,
}
import ../names

test "a transcription that's named like a Mac's litter is lifted" with scenarios {
  sent: List<(Text, Text)> = [
    ("Export/._a.csv", mac_data),
    ("Export/._b.csv", ""),
    ("Export/._burials.txt", "Smith,1841\n"),
    ("Export/Thumbs.db", "anything\n"),
    ("Export/a.csv", "Jones,1851\n"),
  ]

  report = """
    Before:
      inbox/
      └── Export/  [a wrapper, unwrapped]
          ├── ._a.csv  [litter, deleted]
          ├── ._b.csv  [litter, deleted]
          ├── ._burials.txt
          ├── Thumbs.db  [litter, deleted]
          └── a.csv

    After:
      inbox/
      ├── ._burials.txt
      └── a.csv

    This moves 2 items, removes 1 folder and deletes 3 litter files.
    {question}
    """

  expect_applied(sent, report, leaving: ["._burials.txt=Smith,1841\n", "a.csv=Jones,1851\n"])
}

test "a --litter pattern goes by name alone, even for a Mac's names" with scenarios {
  sent: List<(Text, Text)> = [
    ("Export/._burials.txt", "Smith,1841\n"),
    ("Export/a.csv", "Jones,1851\n"),
  ]

  report = """
    Before:
      inbox/
      └── Export/  [a wrapper, unwrapped]
          ├── ._burials.txt  [litter, deleted]
          └── a.csv

    After:
      inbox/
      └── a.csv

    This moves 1 item, removes 1 folder and deletes 1 litter file.
    {question}
    """

  expect_applied(sent, report, "--litter ._*", leaving: ["a.csv=Jones,1851\n"])
}

table Contents | text: Str                    | is_a_macs: Bool {
  empty        | ""                           | true
  mark_alone   | "\u{0}\u{5}\u{16}\u{7}"      | true
  whole        | mac_data                     | true
  cut_short    | "\u{0}\u{5}\u{16}"           | false
  apple_single | "\u{0}\u{5}\u{16}\u{0}"      | false
  late_mark    | "Smith\u{0}\u{5}\u{16}\u{7}" | false
  one_letter   | "a"                          | false
  unreadable   | mac_data                     | false
}

test "a file is deleted just if it's litter, even if it came after the approval" with scenarios {
  (name, contents) = (each("._a.bak", "._b", "Thumbs.db"), each(Contents.all))
  (pattern, is_late) = (each("*.BAK", "*.tmp"), each(false, true))
  is_litter = name == "Thumbs.db" or contents.is_a_macs or (name, pattern) == ("._a.bak", "*.BAK")
  with_files([("Export/{name}", mac_data)], () => {
    if is_late { begin_cleanup(names.Policy { litter: [pattern] }) }
    write_file("inbox/Export/{name}", contents.text)
    if contents is :unreadable { set_mode("Export/{name}", 0) }
    command = if is_late { "resume inbox" } else { "apply inbox --litter {pattern}" }
    outcome = run_command(command, input: "y\n")

    kept_at = if is_late { "Export/{name}" } else { "{name}" }
    expect files() == if is_litter { [] } else { ["{kept_at}={contents.text}"] }
    expect outcome.exit_code == if is_late and not is_litter { 4 } else { 0 }
  })
}

test "a file that takes litter's place while other litter is being deleted is kept" with scenarios {
  with_files([("Export/._a", ""), ("Export/._b", ""), ("Export/._c", "")], () => {
    (outcome, arrived) = apply_during(() => {
      is_under_way = not files().has("Export/._a=") and files().has("Export/._b=")
      if is_under_way { write_file("inbox/Export/._c", "burials") }
      is_under_way
    })

    expect files() == if arrived == true { ["Export/._c=burials"] } else { [] }
    expect outcome.exit_code == if arrived == true { 4 } else { 0 }
  })
}
