// Links that are adjusted, and those that can't be.
import server/scenarios { main_host, run_command, write_file }
import ../main { add_symlink, expect_applied, files, outline_in, question, set_mode, with_inbox }

test "a page's links are shown and adjusted, and litter that it links to is kept" with scenarios {
  with_inbox(["Export/a.bak", "Export/b.bak"], () => {
    write_file("inbox/i.htm", `<a href="Export/a.bak#top">Export/a.bak</a>`)
    write_file("inbox/j.htm", "<base href=x>")
    applied = run_command("apply inbox --litter *.bak", input: "y\n")
    expect outline_in(applied.stdout, "Links")
      == ["  i.htm", "    Export/a.bak  ->  a.bak", "  a.bak", "  i.htm", "  j.htm"]
    expect applied.stdout.contains("j.htm  [its links may break: it has a <base> tag]")
    expect files()
      == ["a.bak=Export/a.bak", `i.htm=<a href="a.bak#top">Export/a.bak</a>`, "j.htm=<base href=x>"]
  })
}

test "a page's many links are abridged unless all are asked for" with scenarios {
  with_inbox(["Export/a"], () => {
    write_file("inbox/i.md", "[a](Export/a) ".repeat(7))
    expect run_command("preview inbox").stdout.contains("->  a\n    … 2 more links\n")
    expect run_command("preview inbox --all").stdout.count("->  a\n") == 7
  })
}

test "a link with an escaped slash is adjusted, and protects its file" with scenarios {
  sent: List<(Text, Text)> = [
    ("Export/old.bak", "x\n"),
    ("Export/p.bak", "x\n"),
    ("Export/p.jpg", "x\n"),
    ("a.css", "p\{background:url(Export\\2f p.jpg)\}\n"),
    ("b.html", "<a href=\"Export&#x2F;p.bak\">p</a> <img src=\"Export&sol;p.jpg\">\n"),
    ("c.md", "![a](Export&#47;p.jpg)\n"),
  ]

  report = """
    Before:
      inbox/
      ├── Export/  [a wrapper, unwrapped]
      │   ├── old.bak  [litter, deleted]
      │   ├── p.bak
      │   └── p.jpg
      ├── a.css
      ├── b.html
      └── c.md

    After:
      inbox/
      ├── a.css
      ├── b.html
      ├── c.md
      ├── p.bak
      └── p.jpg

    Links:
      a.css
        Export\\2f p.jpg  ->  p.jpg
      b.html
        Export&#x2F;p.bak  ->  p.bak
        Export&sol;p.jpg  ->  p.jpg
      c.md
        Export&#47;p.jpg  ->  p.jpg

    This moves 2 items, removes 1 folder and deletes 1 litter file.
    {question}
    """

  expect_applied(sent, report, "--litter *.bak", leaving: [
    "a.css=p\{background:url(p.jpg)\}\n",
    "b.html=<a href=\"p.bak\">p</a> <img src=\"p.jpg\">\n",
    "c.md=![a](p.jpg)\n",
    "p.bak=x\n",
    "p.jpg=x\n",
  ])
}

test "an escaped slash may follow two dots, but %2F isn't a slash" with scenarios {
  sent: List<(Text, Text)> = [
    ("Export/i.html", "<img src=\"..&#x2F;logo.png\">\n"),
    ("j.html", "<a href=\"Export%2Fi.html\">i</a>\n"),
    ("logo.png", "x\n"),
  ]

  report = """
    Before:
      inbox/
      ├── Export/  [a wrapper, unwrapped]
      │   └── i.html
      ├── j.html
      └── logo.png

    After:
      inbox/
      ├── i.html
      ├── j.html
      └── logo.png

    Links:
      i.html
        ..&#x2F;logo.png  ->  logo.png

    This moves 1 item, removes 1 folder and deletes 0 litter files.
    {question}
    """

  expect_applied(sent, report, leaving: [
    "i.html=<img src=\"logo.png\">\n",
    "j.html=<a href=\"Export%2Fi.html\">i</a>\n",
    "logo.png=x\n",
  ])
}

test "a CSS escape in a style attribute is read as CSS reads it" with scenarios {
  sent: List<(Text, Text)> = [
    ("Export/img/page 1.jpg", "x\n"),
    ("Export/j.html", "<p style=\"background:url(img/page\\ 1.jpg)\">\n"),
    ("New Folder/p.jpg", "x\n"),
    ("i.html", "<p style=\"background:url(New\\ Folder/p.jpg)\">\n"),
  ]

  report = """
    Before:
      inbox/
      ├── Export/  [a wrapper, unwrapped]
      │   ├── img/
      │   │   └── page 1.jpg
      │   └── j.html
      ├── New Folder/  [a wrapper, unwrapped]
      │   └── p.jpg
      └── i.html

    After:
      inbox/
      ├── i.html
      ├── img/
      │   └── page 1.jpg
      ├── j.html
      └── p.jpg

    Links:
      i.html
        New\\ Folder/p.jpg  ->  p.jpg

    This moves 3 items, removes 2 folders and deletes 0 litter files.
    {question}
    """

  expect_applied(sent, report, leaving: [
    "i.html=<p style=\"background:url(p.jpg)\">\n",
    "img/page 1.jpg=x\n",
    "j.html=<p style=\"background:url(img/page\\ 1.jpg)\">\n",
    "p.jpg=x\n",
  ])
}

test "each format writes a joined name in its own way" with scenarios {
  sent: List<(Text, Text)> = [
    ("_Kent/1841/p.jpg", "scan\n"),
    ("a.md", "![p](\\_Kent/1841/p.jpg)\n"),
    ("b.ged", "0 HEAD\n1 GEDC\n2 VERS 7.0\n0 @M1@ OBJE\n1 FILE _Kent/1841/p.jpg\n0 TRLR\n"),
    (
      "c.ged",
      "0 HEAD\n1 GEDC\n2 VERS 5.5.1\n0 @M1@ OBJE\n1 FILE \n2 CONC _Kent\\1841\\p.jpg\n0 TRLR\n",
    ),
    ("d.html", "<base href=\"x/\"><img src=\"../_Kent/1841/p.jpg\">\n"),
  ]

  report = """
    Before:
      inbox/
      ├── _Kent/  [joined to the name below]
      │   └── 1841/
      │       └── p.jpg
      ├── a.md
      ├── b.ged
      ├── c.ged
      └── d.html

    After:
      inbox/
      ├── _Kent - 1841/
      │   └── p.jpg
      ├── a.md
      ├── b.ged
      ├── c.ged
      └── d.html

    Links:
      a.md
        \\_Kent/1841/p.jpg  ->  _Kent%20-%201841/p.jpg
      b.ged
        _Kent/1841/p.jpg  ->  _Kent%20-%201841/p.jpg
      c.ged
        _Kent\\1841\\p.jpg  ->  _Kent - 1841\\p.jpg
      d.html  [its links may break: it has a <base> tag]
      d.html  [its links may break: it mentions a path that changes]

    This moves 1 item, removes 1 folder and deletes 0 litter files.
    {question}
    """

  expect_applied(sent, report, "--join")
}

test "a GEDCOM link's @ stays doubled in a joined name" with scenarios {
  sent: List<(Text, Text)> = [
    ("a@b/1841/p.jpg", "x\n"),
    (
      "t.ged",
      "0 HEAD\n1 GEDC\n2 VERS 5.5.1\n1 CHAR UTF-8\n0 @M1@ OBJE\n1 FILE a@@b/1841/p.jpg\n0 TRLR\n",
    ),
  ]

  report = """
    Before:
      inbox/
      ├── a@b/  [joined to the name below]
      │   └── 1841/
      │       └── p.jpg
      └── t.ged

    After:
      inbox/
      ├── a@b - 1841/
      │   └── p.jpg
      └── t.ged

    Links:
      t.ged
        a@@b/1841/p.jpg  ->  a@@b - 1841/p.jpg

    This moves 1 item, removes 1 folder and deletes 0 litter files.
    {question}
    """

  expect_applied(sent, report, "--join", leaving: [
    "a@b - 1841/p.jpg=x\n",
    "t.ged=0 HEAD\n1 GEDC\n2 VERS 5.5.1\n1 CHAR UTF-8\n0 @M1@ OBJE\n1 FILE a@@b - 1841/p.jpg\n0 TRLR\n",
  ])
}

test "a GEDCOM link whose encoding can't spell a new name is warned of" with scenarios {
  sent: List<(Text, Text)> = [
    ("Hesse/Münden/p.jpg", "x\n"),
    ("t.ged", "0 HEAD\n1 GEDC\n2 VERS 5.5.1\n1 CHAR ANSEL\n0 @M1@ OBJE\n1 FILE Hesse\n0 TRLR\n"),
  ]

  report = """
    Before:
      inbox/
      ├── Hesse/  [joined to the name below]
      │   └── Münden/
      │       └── p.jpg
      └── t.ged

    After:
      inbox/
      ├── Hesse - Münden/
      │   └── p.jpg
      └── t.ged

    Links:
      t.ged  [its links may break: its encoding can't spell a new name]

    This moves 1 item, removes 1 folder and deletes 0 litter files.
    {question}
    """

  expect_applied(sent, report, "--join", leaving: [
    "Hesse - Münden/p.jpg=x\n",
    "t.ged=0 HEAD\n1 GEDC\n2 VERS 5.5.1\n1 CHAR ANSEL\n0 @M1@ OBJE\n1 FILE Hesse\n0 TRLR\n",
  ])
}

test "a link that may come back in by a way that isn't seen is named" with scenarios {
  with_inbox(["Export/a"], () => {
    add_symlink("../latest", "inbox")
    add_symlink("shortcut", "../latest")
    write_file("inbox/i.md", "[a](Export/a) [a]({each("../latest", "shortcut")}/Export/a)")
    write_file("inbox/j.md", "[a](../Export/a) [a](../maps/a) [a](missing/Export/a)")
    expect run_command("preview inbox").stdout.contains("""
      Links:
        i.md
          Export/a  ->  a
        a  [its links may break: it mentions a path that changes]
        i.md  [its links may break: one of them leaves this folder, and may come back into it]

      This
      """)
  })
}

test "what can't be read or changed is named, since its links may break" with scenarios {
  with_inbox(["Ashby/a", "Bolton/a", "Export/a", "i.md"], () => {
    write_file("inbox/York/j.md", "[a](../Export/a)")
    main_host().edit_disk(disk => disk.mount("inbox/Ashby"))
    for (path, mode) in [("Bolton", 0), ("York", 0o555), ("i.md", 0)] { set_mode(path, mode) }
    expect run_command("preview inbox").stdout.contains("""
      Links:
        a  [its links may break: it mentions a path that changes]
        York/j.md  [its links may break: you may not change its folder]
        i.md  [its links may break: you may not read it]
        Ashby  [its links may break: what's inside it wasn't read]
        Bolton  [its links may break: what's inside it wasn't read]

      This
      """)
  })
}
