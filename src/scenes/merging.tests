// Merging batches with --merge, and the clashes that are left.
import file_details
import server/scenarios { run_command }
import ../main {
  approved, done, expect_applied, files, on_host, question, set_mode, stat_of, with_files,
  with_inbox,
}

test "nothing is merged without --merge" with scenarios {
  sent: List<(Text, Text)> = [("Elton/1841.csv", "Smith\n"), ("Export/Elton/1851.csv", "Jones\n")]

  report = """
    Before:
      inbox/
      ├── Elton/
      │   └── 1841.csv
      └── Export/  [kept: names would clash]
          └── Elton/
              └── 1851.csv

    After:
      inbox/
      ├── Elton/
      │   └── 1841.csv
      └── Export/
          └── Elton/
              └── 1851.csv

    Nothing to change.

    """

  expect_applied(sent, report)
}

test "a later batch is merged into the folders that are there" with scenarios {
  sent: List<(Text, Text)> = [
    ("Elton/Baptisms/1841.csv", "Smith\n"),
    ("Elton/Thumbs.db", "a\n"),
    ("Elton/Scans/Thumbs.db", "b\n"),
    ("New Folder (2)/Elton/Baptisms/1851.csv", "Jones\n"),
    ("New Folder (2)/Elton/Scans/p1.jpg", "scan\n"),
    ("New Folder (2)/Elton/Thumbs.db", "c\n"),
    ("New Folder (2)/Girton/1841.csv", "Brown\n"),
  ]

  report = """
    Before:
      inbox/
      ├── Elton/
      │   ├── Baptisms/
      │   │   └── 1841.csv
      │   ├── Scans/  [holds no real files, removed]
      │   │   └── Thumbs.db  [litter, deleted]
      │   └── Thumbs.db
      └── New Folder (2)/  [a wrapper, unwrapped]
          ├── Elton/  [merged with its namesake]
          │   ├── Baptisms/  [merged with its namesake]
          │   │   └── 1851.csv
          │   ├── Scans/
          │   │   └── p1.jpg
          │   └── Thumbs.db  [litter, deleted]
          └── Girton/
              └── 1841.csv

    After:
      inbox/
      ├── Elton/
      │   ├── Baptisms/
      │   │   ├── 1841.csv
      │   │   └── 1851.csv
      │   ├── Scans/
      │   │   └── p1.jpg
      │   └── Thumbs.db
      └── Girton/
          └── 1841.csv

    This moves 3 items, removes 4 folders and deletes 2 litter files.
    {question}
    """

  expect_applied(sent, report, "--merge")
}

test "a folder that receives a merge may then go as a repeat" with scenarios {
  sent: List<(Text, Text)> = [
    ("Elton/Elton/1841.csv", "Smith\n"),
    ("Elton/Export/Elton/1851.csv", "Jones\n"),
    ("Upload/Elton/Elton/1861.csv", "Brown\n"),
  ]

  report = """
    Before:
      inbox/
      ├── Elton/
      │   ├── Elton/  [repeats the name above, unwrapped]
      │   │   └── 1841.csv
      │   └── Export/  [a wrapper, unwrapped]
      │       └── Elton/  [merged with its namesake]
      │           └── 1851.csv
      └── Upload/  [a wrapper, unwrapped]
          └── Elton/  [merged with its namesake]
              └── Elton/  [repeats the name above, unwrapped]
                  └── 1861.csv

    After:
      inbox/
      └── Elton/
          ├── 1841.csv
          ├── 1851.csv
          └── 1861.csv

    This moves 3 items, removes 6 folders and deletes 0 litter files.
    {question}
    """

  expect_applied(sent, report, "--merge")
}

test "names are joined after the merging" with scenarios {
  sent: List<(Text, Text)> = [
    ("Essex/1841/a.csv", "Smith\n"),
    ("Kent/1841/a.csv", "Smith\n"),
    ("Export/Essex/1851/b.csv", "Jones\n"),
    ("Export/Kent/1841/b.csv", "Jones\n"),
  ]

  report = """
    Before:
      inbox/
      ├── Essex/
      │   └── 1841/
      │       └── a.csv
      ├── Export/  [a wrapper, unwrapped]
      │   ├── Essex/  [merged with its namesake]
      │   │   └── 1851/
      │   │       └── b.csv
      │   └── Kent/  [merged with its namesake]
      │       └── 1841/  [merged with its namesake]
      │           └── b.csv
      └── Kent/  [joined to the name below]
          └── 1841/
              └── a.csv

    After:
      inbox/
      ├── Essex/
      │   ├── 1841/
      │   │   └── a.csv
      │   └── 1851/
      │       └── b.csv
      └── Kent - 1841/
          ├── a.csv
          └── b.csv

    This moves 3 items, removes 5 folders and deletes 0 litter files.
    {question}
    """

  expect_applied(sent, report, "--merge --join")
}

// Scans moves into a folder that's now deeper than itself, and both receive files.
test "a folder that's moved by one merge can receive another" with scenarios {
  sent: List<Text> = ["Download/Files/Temp/Ash/a", "Export/Ash/Scans/b", "Upload/ASH/scans/c"]
  with_inbox(sent, () => {
    expect run_command(approved("--merge")) == done
    expect files() == ["Ash/Scans/b={sent[1]}", "Ash/Scans/c={sent[2]}", "Ash/a={sent[0]}"]
  })
}

test "the folder that's there is the one that's left, with its permissions" with scenarios {
  with_inbox(["Ash/a", "Export/Ash/b"], () => {
    set_mode("Ash", 0o775)
    before = stat_of("Ash") else panic("the sample has it")
    expect run_command(approved("--merge")) == done
    expect stat_of("Ash") is some(after) and after.is_same_file(before)
    expect on_host(() => file_details.metadata("inbox/Ash", false)) is some(found)
      and (found.mode & 0o777) == 0o775
  })
}

test "links follow a merge, and a folder whose spelling changes is warned of" with scenarios {
  sent: List<(Text, Text)> = [
    ("Elton/Scans/p1.jpg", "one\n"),
    ("Export/Elton/Scans/p2.jpg", "two\n"),
    (
      "Export/Elton/page.html",
      "<img src=\"../../Elton/Scans/p1.jpg\"><img src=\"Scans/p2.jpg\">\n",
    ),
    ("Export/Elton/list.csv", "Smith,Scans/p2.jpg\n"),
    ("Girton/a.csv", "Smith\n"),
    ("Export/GIRTON/b.csv", "Jones\n"),
    ("Export/sent.txt", "GIRTON/b.csv\n"),
    ("index.md", "[two](Export/Elton/Scans/p2.jpg)\n\n[parish](Export/GIRTON/)\n"),
  ]

  report = """
    Before:
      inbox/
      ├── Elton/
      │   └── Scans/
      │       └── p1.jpg
      ├── Export/  [a wrapper, unwrapped]
      │   ├── Elton/  [merged with its namesake]
      │   │   ├── Scans/  [merged with its namesake]
      │   │   │   └── p2.jpg
      │   │   ├── list.csv
      │   │   └── page.html
      │   ├── GIRTON/  [merged with its namesake]
      │   │   └── b.csv
      │   └── sent.txt
      ├── Girton/
      │   └── a.csv
      └── index.md

    After:
      inbox/
      ├── Elton/
      │   ├── Scans/
      │   │   ├── p1.jpg
      │   │   └── p2.jpg
      │   ├── list.csv
      │   └── page.html
      ├── Girton/
      │   ├── a.csv
      │   └── b.csv
      ├── index.md
      └── sent.txt

    Links:
      Elton/page.html
        ../../Elton/Scans/p1.jpg  ->  Scans/p1.jpg
      index.md
        Export/Elton/Scans/p2.jpg  ->  Elton/Scans/p2.jpg
        Export/GIRTON/  ->  Girton/
      sent.txt  [its links may break: it mentions a path that changes]

    This moves 5 items, removes 4 folders and deletes 0 litter files.
    {question}
    """

  expect_applied(sent, report, "--merge")
}

test "batches go in order of name, and one that then clashes stays whole" with scenarios {
  sent: List<(Text, Text)> = [
    ("Download/ELTON/a.csv", "Smith\n"),
    ("Export/Elton/b.csv", "Jones\n"),
    ("Upload/Elton/B.csv", "Brown\n"),
    ("Upload/Girton/c.csv", "Smith\n"),
    ("temp/elton/d.csv", "Smith\n"),
  ]

  report = """
    Before:
      inbox/
      ├── Download/  [a wrapper, unwrapped]
      │   └── ELTON/
      │       └── a.csv
      ├── Export/  [a wrapper, unwrapped]
      │   └── Elton/  [merged with its namesake]
      │       └── b.csv
      ├── Upload/  [kept: names would clash]
      │   ├── Elton/
      │   │   └── B.csv
      │   └── Girton/
      │       └── c.csv
      └── temp/  [a wrapper, unwrapped]
          └── elton/  [merged with its namesake]
              └── d.csv

    After:
      inbox/
      ├── ELTON/
      │   ├── a.csv
      │   ├── b.csv
      │   └── d.csv
      └── Upload/
          ├── Elton/
          │   └── B.csv
          └── Girton/
              └── c.csv

    Clashes:
      Upload/Elton/B.csv  and  ELTON/b.csv  [different contents]

    This moves 3 items, removes 5 folders and deletes 0 litter files.
    {question}
    """

  expect_applied(sent, report, "--merge")
}

test "clashes are listed even with nothing to change" with scenarios {
  sent: List<(Text, Text)> = [
    ("Elton/1841.csv", "Smith\n"),
    ("Elton/1851.csv", "Jones\n"),
    ("Elton/Maps", "none yet\n"),
    ("Export/Elton/1841.csv", "Smith\n"),
    ("Export/Elton/1851.csv", "Jonas\n"),
    ("Export/Elton/1861.csv", "Brown\n"),
    ("Export/Elton/Maps/m1.jpg", "scan\n"),
  ]

  report = """
    Before:
      inbox/
      ├── Elton/
      │   ├── 1841.csv
      │   ├── 1851.csv
      │   └── Maps
      └── Export/  [kept: names would clash]
          └── Elton/
              ├── 1841.csv
              ├── 1851.csv
              ├── 1861.csv
              └── Maps/
                  └── m1.jpg

    After:
      inbox/
      ├── Elton/
      │   ├── 1841.csv
      │   ├── 1851.csv
      │   └── Maps
      └── Export/
          └── Elton/
              ├── 1841.csv
              ├── 1851.csv
              ├── 1861.csv
              └── Maps/
                  └── m1.jpg

    Clashes:
      Export/Elton/1841.csv  and  Elton/1841.csv  [same contents]
      Export/Elton/1851.csv  and  Elton/1851.csv  [different contents]
      Export/Elton/Maps  and  Elton/Maps  [can't be merged]

    Nothing to change.

    """

  expect_applied(sent, report, "--merge")
}

test "shielded folders don't merge, but one with only litter does" with scenarios {
  sent: List<(Text, Text)> = [
    ("Ashby/.git/HEAD", "one\n"),
    ("Download/Ashby/.git/config", "two\n"),
    ("Originals/a.csv", "Smith\n"),
    ("Export/Originals/b.csv", "Jones\n"),
    ("Girton/Thumbs.db", "a\n"),
    ("St. Mary/a.csv", "Smith\n"),
    ("Upload/Girton/c.csv", "Brown\n"),
    ("Upload/st_mary/b.csv", "Jones\n"),
  ]

  report = """
    Before:
      inbox/
      ├── Ashby/
      │   └── .git/  [kept: it's a hidden folder]
      ├── Download/  [kept: names would clash]
      │   └── Ashby/
      │       └── .git/  [kept: it's a hidden folder]
      ├── Export/  [kept: names would clash]
      │   └── Originals/  [kept: you asked to keep it]
      │       └── b.csv
      ├── Girton/
      │   └── Thumbs.db
      ├── Originals/  [kept: you asked to keep it]
      │   └── a.csv
      ├── St. Mary/
      │   └── a.csv
      └── Upload/  [a wrapper, unwrapped]
          ├── Girton/  [merged with its namesake]
          │   └── c.csv
          └── st_mary/
              └── b.csv

    After:
      inbox/
      ├── Ashby/
      │   └── .git/
      ├── Download/
      │   └── Ashby/
      │       └── .git/
      ├── Export/
      │   └── Originals/
      │       └── b.csv
      ├── Girton/
      │   ├── Thumbs.db
      │   └── c.csv
      ├── Originals/
      │   └── a.csv
      ├── St. Mary/
      │   └── a.csv
      └── st_mary/
          └── b.csv

    Clashes:
      Download/Ashby/.git  and  Ashby/.git  [can't be merged]
      Export/Originals  and  Originals  [can't be merged]

    This moves 2 items, removes 2 folders and deletes 0 litter files.
    {question}
    """

  expect_applied(sent, report, "--merge --keep Originals")
}

test "clashes come before links, and pages are compared before they're adjusted" with scenarios {
  with_files([("Export/i.md", "[a](Temp/a)"), ("Temp/a", ""), ("i.md", "[a](Temp/a)")], () => {
    expect run_command("preview inbox --merge").stdout
      .contains("\n\nClashes:\n  Export/i.md  and  i.md  [same contents]\n\nLinks:\n  i.md\n")
  })
}
