// Numbered downloads, such as Barton (1)/Barton.
import server/scenarios { CommandResult, run_command }
import ../main { approved, done, expect_applied, files, question, with_files, with_inbox }

test "a numbered download is unwrapped, with its links and warnings" with scenarios {
  sent: List<(Text, Text)> = [
    ("Barton (1)/Barton/1841.csv", "Smith\n"),
    ("Barton (1)/Thumbs.db", "x\n"),
    ("st_mary(2)/St. Mary/a.csv", "Jones\n"),
    ("index.md", "[Census](Barton%20%281%29/Barton/1841.csv)\n"),
    ("list.csv", "st_mary(2)/St. Mary/a.csv\n"),
  ]

  expect_applied(sent, """
    Before:
      inbox/
      ├── Barton (1)/  [a wrapper, unwrapped]
      │   ├── Barton/
      │   │   └── 1841.csv
      │   └── Thumbs.db  [litter, deleted]
      ├── index.md
      ├── list.csv
      └── st_mary(2)/  [a wrapper, unwrapped]
          └── St. Mary/
              └── a.csv

    After:
      inbox/
      ├── Barton/
      │   └── 1841.csv
      ├── St. Mary/
      │   └── a.csv
      ├── index.md
      └── list.csv

    Links:
      index.md
        Barton%20%281%29/Barton/1841.csv  ->  Barton/1841.csv
      list.csv  [its links may break: it mentions a path that changes]

    This moves 2 items, removes 2 folders and deletes 1 litter file.
    {question}
    """)
}

test "a download is judged once its inside is tidied, and may leave a repeat" with scenarios {
  sent: List<(Text, Text)> = [
    ("Colby (2)/Export/Colby/Colby/a.csv", "Smith\n"),
    ("Colby (2)/Scans/Thumbs.db", "x\n"),
    ("Dalby/Dalby (1)/Dalby/b.csv", "Jones\n"),
  ]

  expect_applied(sent, """
    Before:
      inbox/
      ├── Colby (2)/  [a wrapper, unwrapped]
      │   ├── Export/  [a wrapper, unwrapped]
      │   │   └── Colby/
      │   │       └── Colby/  [repeats the name above, unwrapped]
      │   │           └── a.csv
      │   └── Scans/  [holds no real files, removed]
      │       └── Thumbs.db  [litter, deleted]
      └── Dalby/
          └── Dalby (1)/  [a wrapper, unwrapped]
              └── Dalby/  [repeats the name above, unwrapped]
                  └── b.csv

    After:
      inbox/
      ├── Colby/
      │   └── a.csv
      └── Dalby/
          └── b.csv

    This moves 3 items, removes 6 folders and deletes 1 litter file.
    {question}
    """)
}

test "numbered folders of other shapes stay" with scenarios {
  sent: List<(Text, Text)> = [
    ("Barton (1)/Barton/a.csv", "Smith\n"),
    ("Barton (1)/notes.txt", "Faded\n"),
    ("Colby (1)/a.csv", "Smith\n"),
    ("Dalby (1)/Great Dalby/a.csv", "Smith\n"),
    ("Elton/Elton (1)/a.csv", "Smith\n"),
    ("Foxton (a)/Foxton/a.csv", "Smith\n"),
    ("Girton (1)/Girton", "Smith\n"),
  ]

  expect_applied(sent, """
    Before:
      inbox/
      ├── Barton (1)/
      │   ├── Barton/
      │   │   └── a.csv
      │   └── notes.txt
      ├── Colby (1)/
      │   └── a.csv
      ├── Dalby (1)/
      │   └── Great Dalby/
      │       └── a.csv
      ├── Elton/
      │   └── Elton (1)/
      │       └── a.csv
      ├── Foxton (a)/
      │   └── Foxton/
      │       └── a.csv
      └── Girton (1)/
          └── Girton

    After:
      inbox/
      ├── Barton (1)/
      │   ├── Barton/
      │   │   └── a.csv
      │   └── notes.txt
      ├── Colby (1)/
      │   └── a.csv
      ├── Dalby (1)/
      │   └── Great Dalby/
      │       └── a.csv
      ├── Elton/
      │   └── Elton (1)/
      │       └── a.csv
      ├── Foxton (a)/
      │   └── Foxton/
      │       └── a.csv
      └── Girton (1)/
          └── Girton

    Nothing to change.

    """)
}

test "a download stays beside its namesake, and isn't joined" with scenarios {
  sent: List<(Text, Text)> = [
    ("Barton/a.csv", "Smith\n"),
    ("Barton (1)/Barton/b.csv", "Jones\n"),
    ("Kent (1)/Kent/Burials/c.csv", "Brown\n"),
  ]

  report = """
    Before:
      inbox/
      ├── Barton/
      │   └── a.csv
      ├── Barton (1)/  [kept: names would clash]
      │   └── Barton/
      │       └── b.csv
      └── Kent (1)/  [a wrapper, unwrapped]
          └── Kent/  [joined to the name below]
              └── Burials/
                  └── c.csv

    After:
      inbox/
      ├── Barton/
      │   └── a.csv
      ├── Barton (1)/
      │   └── Barton/
      │       └── b.csv
      └── Kent - Burials/
          └── c.csv

    This moves 1 item, removes 2 folders and deletes 0 litter files.
    {question}
    """

  expect_applied(sent, report, "--join")
}

test "downloads are merged, but one with a clash stays whole" with scenarios {
  sent: List<(Text, Text)> = [
    ("Barton/a.csv", "Smith\n"),
    ("Barton (1)/Barton/b.csv", "Jones\n"),
    ("Barton (2)/Barton/a.csv", "Smyth\n"),
    ("Barton (2)/Barton/c.csv", "Brown\n"),
    ("Barton (3)/BARTON/d.csv", "Green\n"),
  ]

  report = """
    Before:
      inbox/
      ├── Barton/
      │   └── a.csv
      ├── Barton (1)/  [a wrapper, unwrapped]
      │   └── Barton/  [merged with its namesake]
      │       └── b.csv
      ├── Barton (2)/  [kept: names would clash]
      │   └── Barton/
      │       ├── a.csv
      │       └── c.csv
      └── Barton (3)/  [a wrapper, unwrapped]
          └── BARTON/  [merged with its namesake]
              └── d.csv

    After:
      inbox/
      ├── Barton/
      │   ├── a.csv
      │   ├── b.csv
      │   └── d.csv
      └── Barton (2)/
          └── Barton/
              ├── a.csv
              └── c.csv

    Clashes:
      Barton (2)/Barton/a.csv  and  Barton/a.csv  [different contents]

    This moves 2 items, removes 4 folders and deletes 0 litter files.
    {question}
    """

  expect_applied(sent, report, "--merge")
}

test "a download whose number may be a year isn't merged, but one with three digits is"
    with scenarios {
  sent: List<(Text, Text)> = [
    ("Barton/a.csv", "Smith\n"),
    ("Barton (012)/Barton/b.csv", "Jones\n"),
    ("Barton (1841)/Barton/c.csv", "Brown\n"),
    ("Barton (51)/Barton/d.csv", "Green\n"),
  ]

  report = """
    Before:
      inbox/
      ├── Barton/
      │   └── a.csv
      ├── Barton (012)/  [a wrapper, unwrapped]
      │   └── Barton/  [merged with its namesake]
      │       └── b.csv
      ├── Barton (1841)/
      │   └── Barton/
      │       └── c.csv
      └── Barton (51)/
          └── Barton/
              └── d.csv

    After:
      inbox/
      ├── Barton/
      │   ├── a.csv
      │   └── b.csv
      ├── Barton (1841)/
      │   └── Barton/
      │       └── c.csv
      └── Barton (51)/
          └── Barton/
              └── d.csv

    This moves 1 item, removes 2 folders and deletes 0 litter files.
    {question}
    """

  expect_applied(sent, report, "--merge")
}

test "a download that's named on the command line stays" with scenarios {
  with_inbox(["Barton (2)/Barton/a.csv", "Barton (2)/Barton/c.csv"], () => {
    sent = files()
    expect run_command("preview 'inbox/Barton (2)'") == CommandResult {
      stdout: """
        Before:
          Barton (2)/
          └── Barton/
              ├── a.csv
              └── c.csv

        After:
          Barton (2)/
          └── Barton/
              ├── a.csv
              └── c.csv

        Nothing to change.

        """,
    }

    expect files() == sent
  })
}

test "a download on --keep stays, while the others merge with each other" with scenarios {
  sent: List<(Text, Text)> = [
    ("Colby (1)/Colby/a.csv", "Smith\n"),
    ("Colby (2)/COLBY/b.csv", "Jones\n"),
    ("Colby (3)/Colby/c.csv", "Brown\n"),
  ]

  report = """
    Before:
      inbox/
      ├── Colby (1)/  [kept: you asked to keep it]
      │   └── Colby/
      │       └── a.csv
      ├── Colby (2)/  [a wrapper, unwrapped]
      │   └── COLBY/
      │       └── b.csv
      └── Colby (3)/  [a wrapper, unwrapped]
          └── Colby/  [merged with its namesake]
              └── c.csv

    After:
      inbox/
      ├── COLBY/
      │   ├── b.csv
      │   └── c.csv
      └── Colby (1)/
          └── Colby/
              └── a.csv

    This moves 2 items, removes 3 folders and deletes 0 litter files.
    {question}
    """

  expect_applied(sent, report, "--merge --keep 'Colby (1)'")
}

test "a link to a download leads to the folder above, as a wrapper's does" with scenarios {
  page = "[a](Ash%20(1)/Ash/a) [b](<Ash (1)/Ash>) [c](Ash%20(1))"
  with_files([("Ash (1)/Ash/a", ""), ("i.md", page)], () => {
    expect run_command(approved()) == done
    expect files() == ["Ash/a=", "i.md=[a](Ash/a) [b](<Ash>) [c](.)"]
  })
}
