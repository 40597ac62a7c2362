// What the coordinator is shown, and what an approval does and doesn't cover.
import server/scenarios { CommandResult, remove_file, run_command, start_command, wait, write_file }
import ../main { approved, as_sent, done, files, parish, plant, question, with_files, with_inbox }
import ../plans

test "a preview shows both outlines, and changes nothing" with scenarios {
  outline = """
    Before:
      inbox/
      ├── Bolton 1851/  [kept: no real files, but its name may be a place or a year]
      │   └── Thumbs.db
      └── New Folder/  [a wrapper, unwrapped]
          ├── .DS_Store  [litter, deleted]
          ├── Ashby/
          │   └── Ashby/  [repeats the name above, unwrapped]
          │       └── baptisms.txt
          └── Scans/  [holds no real files, removed]
              └── Thumbs.db  [litter, deleted]

    After:
      inbox/
      ├── Ashby/
      │   └── baptisms.txt
      └── Bolton 1851/
          └── Thumbs.db
    """

  with_inbox(parish, () => {
    expect run_command("preview inbox").stdout.starts_with("{outline}\n\n")
    expect files() == as_sent(parish)
  })
}

test "an outline lists five files and five links, unless all are asked for" with scenarios {
  index = List.filled_by(7, at => "[{at + 1}](to_send/p{at + 1}.jpg)\n").join("")
  scans: List<(Text, Text)> = List.filled_by(7, at => ("to_send/p{at + 1}.jpg", "scan\n"))

  abridged = """
    Before:
      inbox/
      ├── index.md
      └── to_send/  [a wrapper, unwrapped]
          ├── p1.jpg
          ├── p2.jpg
          ├── p3.jpg
          ├── p4.jpg
          ├── p5.jpg
          └── … 2 more files

    After:
      inbox/
      ├── index.md
      ├── p1.jpg
      ├── p2.jpg
      ├── p3.jpg
      ├── p4.jpg
      └── … 3 more files

    Links:
      index.md
        to_send/p1.jpg  ->  p1.jpg
        to_send/p2.jpg  ->  p2.jpg
        to_send/p3.jpg  ->  p3.jpg
        to_send/p4.jpg  ->  p4.jpg
        to_send/p5.jpg  ->  p5.jpg
        … 2 more links

    This moves 7 items, removes 1 folder and deletes 0 litter files.
    {question}
    """

  whole = """
    Before:
      inbox/
      ├── index.md
      └── to_send/  [a wrapper, unwrapped]
          ├── p1.jpg
          ├── p2.jpg
          ├── p3.jpg
          ├── p4.jpg
          ├── p5.jpg
          ├── p6.jpg
          └── p7.jpg

    After:
      inbox/
      ├── index.md
      ├── p1.jpg
      ├── p2.jpg
      ├── p3.jpg
      ├── p4.jpg
      ├── p5.jpg
      ├── p6.jpg
      └── p7.jpg

    Links:
      index.md
        to_send/p1.jpg  ->  p1.jpg
        to_send/p2.jpg  ->  p2.jpg
        to_send/p3.jpg  ->  p3.jpg
        to_send/p4.jpg  ->  p4.jpg
        to_send/p5.jpg  ->  p5.jpg
        to_send/p6.jpg  ->  p6.jpg
        to_send/p7.jpg  ->  p7.jpg

    This moves 7 items, removes 1 folder and deletes 0 litter files.
    {question}
    """

  with_files(scans + [("index.md", index)], () => {
    refused = run_command("apply inbox --wrapper 'To Send'", input: "n\n")
    expect refused.exit_code == 1 and refused.stdout == abridged
    expect run_command("apply inbox --wrapper 'To Send' --all", input: "YES\n")
      == CommandResult { ..done, stdout: whole }
  })
}

test "only a yes makes the changes" with scenarios {
  with_inbox(parish, () => {
    for answer in ["", "\n", "n\n", "yesterday\n"] {
      expect run_command("apply inbox", input: answer).exit_code == 1
      expect files() == as_sent(parish)
    }

    expect run_command("apply inbox", input: "Y\n").exit_code == 0
    expect files() == [
      "Ashby/baptisms.txt=New Folder/Ashby/Ashby/baptisms.txt",
      "Bolton 1851/Thumbs.db=Bolton 1851/Thumbs.db",
    ]
    expect run_command("apply inbox").stdout.ends_with("Nothing to change.\n")
  })
}

test "a preview gives the code that earlier builds gave, and only that code approves"
    with scenarios {
  sent: List<(Text, Text)> = [
    ("Ashby/1841/a.csv", "Smith\n"),
    ("__MACOSX/Ashby/1841/._a.csv", ""),
    ("Bolton 1851/Thumbs.db", "x\n"),
    ("Durham/Durham/b.csv", "Jones\n"),
    ("Durham/Gateshead/c.csv", "Brown\n"),
  ]

  report = """
    Before:
      inbox/
      ├── Ashby/
      │   └── 1841/
      │       └── a.csv
      ├── Bolton 1851/  [kept: no real files, but its name may be a place or a year]
      │   └── Thumbs.db
      ├── Durham/
      │   ├── Durham/
      │   │   └── b.csv
      │   └── Gateshead/
      │       └── c.csv
      └── __MACOSX/  [holds no real files, removed]
          └── Ashby/  [holds no real files, removed]
              └── 1841/  [holds no real files, removed]
                  └── ._a.csv  [litter, deleted]

    After:
      inbox/
      ├── Ashby/
      │   └── 1841/
      │       └── a.csv
      ├── Bolton 1851/
      │   └── Thumbs.db
      └── Durham/
          ├── Durham/
          │   └── b.csv
          └── Gateshead/
              └── c.csv

    This moves 0 items, removes 3 folders and deletes 1 litter file.
    To go ahead, run apply with the same options and --approve 912a48b233df3b39

    """

  with_files(sent, () => {
    expect run_command("preview inbox") == CommandResult { stdout: report }

    refused = run_command("apply inbox --approve 0000000000000000", input: "y\n")
    expect refused.exit_code == 1 and refused.stdout == "" and refused.stderr.contains("approved")
    expect run_command("apply inbox --approve 912a48b233df3b39") == done
  })
}

test "an approval doesn't cover a file that came after the outline" with scenarios {
  with_inbox(["Export/a"], () => {
    command = approved()
    asking = start_command("apply inbox")
    wait(1m)
    write_file("inbox/Export/b", "Export/b")
    asking.type_text("y\n")
    expect asking.wait_for_exit(1m) == 1
    expect run_command(command).exit_code == 1
    expect files() == as_sent(["Export/a", "Export/b"])
  })
}

test "an approval doesn't cover a link that will break, and wasn't warned of" with scenarios {
  with_inbox(["Export/a"], () => {
    command = approved()
    write_file("inbox/i.htm", "<base href=Export/><img src=a>")
    expect run_command(command).exit_code == 1 and files().has("Export/a=Export/a")
  })
}

test "an approval doesn't cover an index or an office file that came later" with scenarios {
  late = each("i.csv", "i.pdf")
  with_inbox(["Export/a", "guide.pdf"], () => {
    command = approved()
    write_file("inbox/{late}", "Export/a")
    expect run_command(command).exit_code == 1 and files().has("Export/a=Export/a")
  })
}

const pages: [Str; 6] = [
  "no links",
  "see Export/a",
  "<a href=Export/a>",
  "<base href=Export/>",
  "<a href=../latest/Export/a>",
  "<\u{0}a\u{0}",
]

test "an approval holds just as long as what's said of the links is the same" with scenarios {
  (shown, found, asks) = (each(pages), each(pages), each(false, true))
  with_inbox(["Export/a"], () => {
    write_file("inbox/i.htm", shown)
    command = approved()
    asking = start_command("apply inbox")
    wait(1m)
    write_file("inbox/i.htm", found)
    asking.type_text(if asks { "y\n" } else { "n\n" })
    answered = asking.wait_for_exit(1m)
    expected = if shown == found { 0 } else { 1 }
    if asks {
      expect answered == expected
    } else {
      expect run_command(command).exit_code == expected
    }
  })
}

test "an approval covers the merges, but not the clashes that are left" with scenarios {
  with_inbox(["Ash/a", "Export/Ash/b", "Temp/c", "Upload/d", "d"], () => {
    (plain, merging) = (approved(), approved("--merge"))
    expect run_command("{plain} --merge").exit_code == 1

    write_file("inbox/Ash/B", "late")
    expect run_command(merging).exit_code == 1 and files().has("Temp/c=Temp/c")

    remove_file("inbox/Ash/B")
    write_file("inbox/d", "Upload/d")
    expect run_command(merging) == done
  })
}

test "a page's name or link can't forge a line of the outline" with scenarios {
  sent: List<(Text, Text)> = [
    ("Export/p1.jpg", "scan\n"),
    ("a.html", "<a href=\"Export/p1\n.jpg\">one</a>\n"),
    ("b\nNothing to change.html", "<base href=\"x/\"><a href=\"p2.jpg\">two</a>\n"),
  ]

  with_files(sent, () => {
    refused = run_command("apply inbox", input: "n\n")
    expect refused.exit_code == 1 and refused.stdout == """
      Before:
        inbox/
        ├── Export/  [a wrapper, unwrapped]
        │   └── p1.jpg
        ├── a.html
        └── b\u{fffd}Nothing to change.html

      After:
        inbox/
        ├── a.html
        ├── b\u{fffd}Nothing to change.html
        └── p1.jpg

      Links:
        a.html
          Export/p1\u{fffd}.jpg  ->  p1\u{fffd}.jpg
        b\u{fffd}Nothing to change.html  [its links may break: it has a <base> tag]

      This moves 1 item, removes 1 folder and deletes 0 litter files.
      {question}
      """
  })
}

test "no control character in a name, a link or a sent plan is ever printed" with scenarios {
  name = "a{each("\n", "\r", "\u{1b}", "\u{202e}")}b"
  sent: List<(Text, Text)> = [
    ("Export/{name}/p1", ""),
    ("{name}.csv", "Export/{name}"),
    ("{name}.htm", "<a href=\"Export/{name}/p1\">"),
  ]

  with_files(sent, () => {
    outline = run_command("preview inbox").stdout
    relink = plans.Relink { path: name, draft: name, before: "", after: "" }
    plant([:move(name, name), :relink(relink), :remove(name, []), :remove(name, [name])])
    steps = run_command("resume inbox").stdout

    expect not outline.contains(name) and outline.count("a\u{fffd}b") == 10
    expect not steps.contains(name) and steps.count("a\u{fffd}b") == 7
  })
}
