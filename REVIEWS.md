# Reviews

## 2027-01-08, of commit ea90855

### Bugs, worst first

**1. A link whose slash is written as an entity breaks, with no warning.** Template engines that
escape `/`, such as mustache.js, write their links this way.

    mkdir -p in/Export; echo x > in/Export/p1.html
    echo '<a href="Export&#x2F;p1.html">p</a>' > in/index.html
    unwrap-folders apply in

- Right: the link is changed to `p1.html`, or the outline warns of `index.html`. An HTML parser reads
  the address as `Export/p1.html`, so it worked before, and rule 5 in NOTES.md covers it.
- Seen: the outline has no `Links:` section, and the run exits with 0. `Export` is gone, and the page
  still says `Export&#x2F;p1.html`.
- The same happens with `&sol;`, with `![a](Export&#47;p.jpg)` in Markdown, with
  `url(Export\2f p.jpg)` in CSS, and with `..&#x2F;..&#47;logo.png` in a page that's lifted.
- With `--litter '*.bak'`, a file that's linked as `Export&#x2F;p.bak` is deleted, though "a file
  that a link leads to isn't litter".

**2. `--join` and `--merge` write UTF-8 into a Windows-1252 GEDCOM file, which breaks its links.**

    mkdir -p in/Münster/1841; echo x > in/Münster/1841/p1.jpg
    printf '0 HEAD\r\n1 CHAR ANSI\r\n0 @M1@ OBJE\r\n1 FILE M\xfcnster\\1841\\p1.jpg\r\n0 TRLR\r\n' > in/t.ged
    unwrap-folders apply in --join
    iconv -f cp1252 in/t.ged

- Right: the file reads `1 FILE Münster - 1841\p1.jpg` in the encoding that it has and declares, or
  the outline warns of it (rule 5). The program did read the old link as Windows-1252.
- Seen: it reads `1 FILE MÃ¼nster - 1841\p1.jpg`, which names no folder. The outline shows the new
  link as `Münster - 1841\p1.jpg`, with no warning, and the run exits with 0.
- `St Mary’s/1841` becomes `St Maryâ€™s - 1841` in the same way. So does a link through
  `Export/MÜNSTER` go wrong when `--merge` brings that into `Münster`. Plain unwrapping is right.
- Likewise, `--join` turns `1 FILE a@@b/1841/p.jpg` into `a@b - 1841/p.jpg`, though GEDCOM 5 doubles
  an `@`.

**3. `--merge` takes minutes on many numbered downloads in one folder.** It takes thousands of them,
so this matters least. For each N from 0 to 9,999, make `ParishN/a.csv` and
`ParishN (1)/ParishN/b.csv`, and run `preview --merge`.

- Right: a few seconds. The same 10,000 merges out of one `Export` take 1 s, and this tree takes 2 s
  without `--merge`.
- Seen: about 3 minutes, with nothing printed meanwhile. 5,000 take 38 s, and 500 beside 50,000 loose
  files take 8 s. README.md names no such limit.

### For the owner to decide
README.md or NOTES.md allows each of these. I tried each, and it could hurt someone.

- **Should a `._` file stay if the file that it belongs to is lifted?** `Export/._tree` is deleted
  while `Export/tree` moves up. An old Mac document may keep its contents in that `._` file. The
  outline does list it as litter.
- **Should a link that seems to lead nowhere still be searched?** `{{site.baseurl}}/Export/p1.jpg` in
  a Markdown link, and `1 FILE "Export/p1.jpg"` in GEDCOM, are neither adjusted nor warned of.
- **Should more paths be warned of?** These broke silently: `Export\p.jpg` in a UTF-16 text file,
  `Export\Münster\a` in a Windows-1252 CSV file, `Export\/p1.jpg` in JSON, `Export\\p1.jpg` in a
  script, and `../../maps/kent.jpg` in a CSV file that's lifted. The first two are what Excel saves.
- **Should a page that's opened through a symbolic link be warned of?** With
  `index.html -> pages/i.html`, that page's `Export/p.jpg` breaks silently.
- **Should the outline say that links from outside FOLDER aren't seen?** `apply inbox/Ashby` silently
  breaks the link `Ashby/Export/p.jpg` in `inbox/i.html`.
- **Should a wrapper stay if its owner or access list differs from its parent's?** One whose access
  list shut out a user was unwrapped with no warning, as was another user's with mode 700 in a folder
  with mode 700.
- **Should a merge keep a parish that's named like its county?** `Durham (1)/Durham/Durham/b` beside
  `Durham/Gateshead` ends up as `Durham/b`.
- **Should a wrapper that holds `.git` or `.htaccess` stay?** Both are lifted, and then apply to
  everything in the folder above.

### What was tried, and held
- 12,000 random trees on a real disk, with wrappers, repeats, downloads, litter, hidden and private
  folders, symbolic links and pages, with and without `--merge` and `--join`. Each ended as its
  outline said, lost no file, place or year, and had links that still worked.
- 60 runs that were killed at random, 21 of them with a cleanup under way. Once resumed or run again,
  each matched a run that wasn't killed.
- A page that's open for writing, a file that arrives before `resume`, a planted `.unwrap-folders`,
  FOLDER given through a link, pipes, link loops, and names with line breaks or that aren't UTF-8.
- 150,000 links in three indexes, 5,000 pages, 10,000 joins and a 110 MB CSV file: under 4 s each.
- Two oddities that change no file: `preview in | unwrap-folders apply in` can wait for ever, and
  `apply in | tee in/log.txt` can be refused, since the log then gets a warning of its own.

Not tried: mounts, NFS, and folders that the user may not read or change, since this ran as root.
