// The warnings about paths that aren't links, and so aren't adjusted.
import server/scenarios { run_command }
import ../main { expect_applied, question, with_files }

test "an index or a drawing that mentions a path that changes is warned of" with scenarios {
  sent: List<(Text, Text)> = [
    ("Export/p1.jpg", "scan\n"),
    ("index.csv", "name,image\nSmith,export\\P1.jpg\nJones,Export/p1.jpg\n"),
    ("map.svg", "<svg><image href=\"Export/p1.jpg\"/></svg>\n"),
    ("notes.txt", "Export/Import of wool, see p1.jpg\n"),
  ]

  expect_applied(sent, """
    Before:
      inbox/
      ├── Export/  [a wrapper, unwrapped]
      │   └── p1.jpg
      ├── index.csv
      ├── map.svg
      └── notes.txt

    After:
      inbox/
      ├── index.csv
      ├── map.svg
      ├── notes.txt
      └── p1.jpg

    Links:
      index.csv  [its links may break: it mentions a path that changes]
      map.svg  [its links may break: it mentions a path that changes]

    This moves 1 item, removes 1 folder and deletes 0 litter files.
    {question}
    """)
}

test "a link that's adjusted isn't warned of, but a wiki link beside it is" with scenarios {
  sent: List<(Text, Text)> = [
    ("Export/p1.jpg", "scan\n"),
    ("a.html", "<a href=\"Export/p1.jpg\">Page one</a>\n"),
    ("b.md", "[one](Export/p1.jpg)\n\n[[Export/p1.jpg]]\n"),
    ("c.shtml", "<a href=\"Export/p1.jpg\">Page one</a>\n"),
  ]

  expect_applied(sent, """
    Before:
      inbox/
      ├── Export/  [a wrapper, unwrapped]
      │   └── p1.jpg
      ├── a.html
      ├── b.md
      └── c.shtml

    After:
      inbox/
      ├── a.html
      ├── b.md
      ├── c.shtml
      └── p1.jpg

    Links:
      a.html
        Export/p1.jpg  ->  p1.jpg
      b.md
        Export/p1.jpg  ->  p1.jpg
      b.md  [its links may break: it mentions a path that changes]
      c.shtml  [its links may break: it mentions a path that changes]

    This moves 1 item, removes 1 folder and deletes 0 litter files.
    {question}
    """)
}

test "a path that climbs is warned of if a folder above its file goes" with scenarios {
  sent: List<(Text, Text)> = [
    ("Ashby/p1.jpg", "scan\n"),
    ("Elton/list.csv", "Smith,../Ashby/p1.jpg\n"),
    ("New Folder/burials.csv", "../../1790,Smith\n"),
    ("New Folder/index.csv", "Smith,../Ashby/p1.jpg\n"),
    ("gallery.js", "load(\"New%20Folder/burials.csv\")\n"),
  ]

  expect_applied(sent, """
    Before:
      inbox/
      ├── Ashby/
      │   └── p1.jpg
      ├── Elton/
      │   └── list.csv
      ├── New Folder/  [a wrapper, unwrapped]
      │   ├── burials.csv
      │   └── index.csv
      └── gallery.js

    After:
      inbox/
      ├── Ashby/
      │   └── p1.jpg
      ├── Elton/
      │   └── list.csv
      ├── burials.csv
      ├── gallery.js
      └── index.csv

    Links:
      index.csv  [its links may break: it mentions a path that changes]
      gallery.js  [its links may break: it mentions a path that changes]

    This moves 2 items, removes 1 folder and deletes 0 litter files.
    {question}
    """)
}

test "a Markdown path that isn't followed as a link is warned of" with scenarios {
  text = each(
    "<pre>\n```\n</pre>\n\n[one](Export/p1.jpg)",
    `[one](Export\p1.jpg)`,
    "[sic](see Export/p1.jpg for this)",
    "[one](viewer.htm?scan=Export/p1.jpg)",
  )
  with_files([("Export/p1.jpg", "scan"), ("i.md", text)], () => {
    expect run_command("preview inbox").stdout
      .contains("Links:\n  i.md  [its links may break: it mentions a path that changes]\n\n")
  })
}

test "office files are counted, and neither they nor pictures are searched" with scenarios {
  sent: List<(Text, Text)> = [
    ("Kent/1841/guide.PDF", "%PDF-1.4 (Kent/1841)\n"),
    ("index.csv", "Smith,Kent/1841/guide.PDF\n"),
    ("index.xlsx", "PK\n"),
    ("p1.tif", "II*\u{0}Kent/1841\n"),
  ]

  expect_applied(
    sent,
    """
      Before:
        inbox/
        ├── Kent/  [joined to the name below]
        │   └── 1841/
        │       └── guide.PDF
        ├── index.csv
        ├── index.xlsx
        └── p1.tif

      After:
        inbox/
        ├── Kent - 1841/
        │   └── guide.PDF
        ├── index.csv
        ├── index.xlsx
        └── p1.tif

      Links:
        index.csv  [its links may break: it mentions a path that changes]
        Office files, PDFs and shortcuts, whose links may break: 2

      This moves 1 item, removes 1 folder and deletes 0 litter files.
      {question}
      """,
    "--join",
  )
}

test "with nothing to change, there are no warnings" with scenarios {
  sent: List<(Text, Text)> = [
    ("Ashby/guide.pdf", "%PDF-1.4\n"),
    ("Scans/._notes.txt", "Smith,../Ashby/guide.pdf\n"),
  ]

  expect_applied(sent, """
    Before:
      inbox/
      ├── Ashby/
      │   └── guide.pdf
      └── Scans/
          └── ._notes.txt

    After:
      inbox/
      ├── Ashby/
      │   └── guide.pdf
      └── Scans/
          └── ._notes.txt

    Nothing to change.

    """)
}
