# Reviews

## 2027-01-08, of commit ea90855

### Bugs, worst first

**1. A link whose slash is written as an entity breaks, with no warning.** Template engines that
escape `/`, such as mustache.js, write their links this way.

    mkdir -p in/Export; echo x > in/Export/p1.html
    echo '<a href="Export&#x2F;p1.html">p</a>' > in/index.html
    unwrap-folders apply in

- Right: the link is changed to `p1.html`, or the outline warns of `index.html`. An HTML parser reads
  the address as `Export/p1.html`, so it worked before, and rule 5 in NOTES.md covers it.
- Seen: the outline has no `Links:` section, and the run exits with 0. `Export` is gone, and the page
  still says `Export&#x2F;p1.html`.
- The same happens with `&sol;`, with `![a](Export&#47;p.jpg)` in Markdown, with
  `url(Export\2f p.jpg)` in CSS, and with `..&#x2F;..&#47;logo.png` in a page that's lifted.
- With `--litter '*.bak'`, a file that's linked as `Export&#x2F;p.bak` is deleted, though "a file
  that a link leads to isn't litter".

**2. `--join` and `--merge` write UTF-8 into a Windows-1252 GEDCOM file, which breaks its links.**

    mkdir -p in/Münster/1841; echo x > in/Münster/1841/p1.jpg
    printf '0 HEAD\r\n1 CHAR ANSI\r\n0 @M1@ OBJE\r\n1 FILE M\xfcnster\\1841\\p1.jpg\r\n0 TRLR\r\n' > in/t.ged
    unwrap-folders apply in --join
    iconv -f cp1252 in/t.ged

- Right: the file reads `1 FILE Münster - 1841\p1.jpg` in the encoding that it has and declares, or
  the outline warns of it (rule 5). The program did read the old link as Windows-1252.
- Seen: it reads `1 FILE MÃ¼nster - 1841\p1.jpg`, which names no folder. The outline shows the new
  link as `Münster - 1841\p1.jpg`, with no warning, and the run exits with 0.
- `St Mary’s/1841` becomes `St Maryâ€™s - 1841` in the same way. So does a link through
  `Export/MÜNSTER` go wrong when `--merge` brings that into `Münster`. Plain unwrapping is right.
- Likewise, `--join` turns `1 FILE a@@b/1841/p.jpg` into `a@b - 1841/p.jpg`, though GEDCOM 5 doubles
  an `@`.

**3. `--merge` takes minutes on many numbered downloads in one folder.** It takes thousands of them,
so this matters least. For each N from 0 to 9,999, make `ParishN/a.csv` and
`ParishN (1)/ParishN/b.csv`, and run `preview --merge`.

- Right: a few seconds. The same 10,000 merges out of one `Export` take 1 s, and this tree takes 2 s
  without `--merge`.
- Seen: about 3 minutes, with nothing printed meanwhile. 5,000 take 38 s, and 500 beside 50,000 loose
  files take 8 s. README.md names no such limit.

### For the owner to decide
README.md or NOTES.md allows each of these. I tried each, and it could hurt someone.

- **Should a `._` file stay if the file that it belongs to is lifted?** `Export/._tree` is deleted
  while `Export/tree` moves up. An old Mac document may keep its contents in that `._` file. The
  outline does list it as litter.
- **Should a link that seems to lead nowhere still be searched?** `{{site.baseurl}}/Export/p1.jpg` in
  a Markdown link, and `1 FILE "Export/p1.jpg"` in GEDCOM, are neither adjusted nor warned of.
- **Should more paths be warned of?** These broke silently: `Export\p.jpg` in a UTF-16 text file,
  `Export\Münster\a` in a Windows-1252 CSV file, `Export\/p1.jpg` in JSON, `Export\\p1.jpg` in a
  script, and `../../maps/kent.jpg` in a CSV file that's lifted. The first two are what Excel saves.
- **Should a page that's opened through a symbolic link be warned of?** With
  `index.html -> pages/i.html`, that page's `Export/p.jpg` breaks silently.
- **Should the outline say that links from outside FOLDER aren't seen?** `apply inbox/Ashby` silently
  breaks the link `Ashby/Export/p.jpg` in `inbox/i.html`.
- **Should a wrapper stay if its owner or access list differs from its parent's?** One whose access
  list shut out a user was unwrapped with no warning, as was another user's with mode 700 in a folder
  with mode 700.
- **Should a merge keep a parish that's named like its county?** `Durham (1)/Durham/Durham/b` beside
  `Durham/Gateshead` ends up as `Durham/b`.
- **Should a wrapper that holds `.git` or `.htaccess` stay?** Both are lifted, and then apply to
  everything in the folder above.

### What was tried, and held
- 12,000 random trees on a real disk, with wrappers, repeats, downloads, litter, hidden and private
  folders, symbolic links and pages, with and without `--merge` and `--join`. Each ended as its
  outline said, lost no file, place or year, and had links that still worked.
- 60 runs that were killed at random, 21 of them with a cleanup under way. Once resumed or run again,
  each matched a run that wasn't killed.
- A page that's open for writing, a file that arrives before `resume`, a planted `.unwrap-folders`,
  FOLDER given through a link, pipes, link loops, and names with line breaks or that aren't UTF-8.
- 150,000 links in three indexes, 5,000 pages, 10,000 joins and a 110 MB CSV file: under 4 s each.
- Two oddities that change no file: `preview in | unwrap-folders apply in` can wait for ever, and
  `apply in | tee in/log.txt` can be refused, since the log then gets a warning of its own.

Not tried: mounts, NFS, and folders that the user may not read or change, since this ran as root.

## 2027-01-08, second review, of commit 6c7323d
The code is as it was for the review above, so its three bugs are still open. These are others.

### Bugs, worst first

**1. A subfolder of a half-cleaned tree can be cleaned, which breaks links silently and can delete a
linked file.** Here the first run stops because a page is open for writing.

    mkdir -p in/Ashby/Export/Kent/1841; echo x > in/Ashby/Export/Kent/1841/p.jpg
    echo '<img src="Export/Kent/1841/p.jpg">' > in/Ashby/i.html
    unwrap-folders apply in 3>> in/Ashby/i.html    # exits with 3
    unwrap-folders apply in/Ashby --join
    unwrap-folders resume in

- Right: the second run is refused until `in` is resumed, as a run on `in` is. Or else the link ends
  up as `Kent%20-%201841/p.jpg`, or is warned of (rule 5).
- Seen: both later commands say "Done." and exit with 0, with no warning. The page says
  `Kent/1841/p.jpg`, and the picture is at `Kent - 1841/p.jpg`.
- Do the same with `Ashby/Export/Scans/p.bak`, linked from that page, and give both runs
  `--litter '*.bak'`. The first spares the file, since "a file that a link leads to isn't litter".
  The second lists it as litter and deletes it (rule 6), and the page still links to `Scans/p.bak`.

**2. A CSS escape in a `style` attribute is misread, so a link that needed no change is spoiled.**

    mkdir -p in/Export/img; echo x > 'in/Export/img/page 1.jpg'
    echo '<p style="background:url(img/page\ 1.jpg)">' > in/Export/i.html
    unwrap-folders apply in

- Right: the page is left as it is. In CSS, `\ ` is a blank, and `img` moves along with the page. The
  program does leave the same link alone in a .css file.
- Seen: it's rewritten as `img/page/ 1.jpg`, which leads nowhere, and the old version is deleted. The
  outline lists that as an ordinary adjustment, and the run exits with 0.
- A link that does need a change gets neither that nor a warning (rule 5): put
  `<p style="background:url(New\ Folder/p.jpg)">` in `in/i.html`, beside `New Folder/p.jpg`. Escapes
  such as `\20 ` and `\(` go wrong too.

**3. A shared drop folder with the sticky bit is approved for unwrapping, and then left half
emptied.** Make `in/Uploads` with mode 1777 and the files `a.csv`, `b.csv` and `c.csv`. Let another
user own the folder and `b.csv`. Run `apply in` without root's right to ignore permissions.

- Right: `Uploads` stays whole, as `[kept: something in it can't be moved]`. By NOTES.md, something
  directly in a folder that can't be moved stops it being unwrapped. The modes and owners show this
  beforehand.
- Seen: the outline lifts all three files. The run moves `a.csv`, is denied `b.csv`, and exits with 3,
  so the batch is split. `resume` fails in the same place, and `preview` is refused. No file is
  lost, but the cleanup can't be finished without the other user or root.

**4. A Markdown or CSS link that begins with an escape isn't adjusted, and may not be warned of.**

    mkdir -p in/_Kent/Export; echo x > "in/_Kent/Export/St Mary's.jpg"
    echo '![p](\_Kent/Export/St%20Mary%27s.jpg)' > in/i.md
    unwrap-folders apply in

- Right: `Export/` is taken out of the link, or `i.md` is warned of (rule 5). CommonMark reads `\_`
  as `_`, and so does the program in a link that begins `./\_Kent`.
- Seen: `Export` is gone, the link is unchanged, and the outline has no `Links:` section.
- With `--join`, `[a](\[sic\]/1841/p.jpg)` and `url(\dc berlingen/1841/p.jpg)` break silently too.

**5. A GEDCOM path that starts on a `CONC` line breaks silently.** This is rare, but the program
writes such a path itself.

    mkdir -p in/Export/Kent/1841; echo x > in/Export/Kent/1841/p.jpg
    printf '0 HEAD\n0 @M1@ OBJE\n1 FILE Export/\n2 CONC Kent/1841/p.jpg\n0 TRLR\n' > in/t.ged
    unwrap-folders apply in           # rightly leaves "1 FILE " and "2 CONC Kent/1841/p.jpg"
    unwrap-folders apply in --join

- Right: the path becomes `Kent - 1841/p.jpg`, or the file is warned of (rule 5).
- Seen: the folders are joined and the path is unchanged, with no warning.

**6. An empty parish that's named like its county is removed.** Make `Durham/Gateshead/a.csv`,
`Durham/Chester/Thumbs.db` and `Durham/Durham/Thumbs.db`, and run `apply`.

- Right: `Durham/Durham` stays, as `Durham/Chester` does. NOTES.md says that a repeat "goes only if
  no other folder is beside it", with this very example. If removing it is meant, the note is wrong.
- Seen: it's marked `[holds no real files, removed]`, and is removed.

**7. `resume` says that it didn't adjust a page that was adjusted.** Link to `Export/p.jpg` from
`a.html` and `b.html`, and run `apply` with `b.html` open for writing, so that it stops. Close that,
add a line to `a.html`, and run `resume`.

- Right: no such message, since `a.html` has both the new link and the new line.
- Seen: "Didn't adjust the links in a.html: someone changed it meanwhile.", and exit code 4.

### For the owner to decide
- **Should the outline warn that adjusting a page takes it from its owner?** A volunteer's page with
  mode 644 became the coordinator's, with no message, so the volunteer can no longer write to it. A
  page with mode 664, in a group that the coordinator isn't in, lost that group and became 644. The
  run then said only that "a saved file has fewer permissions", and didn't name it.
- **Should more office files be counted?** Zipped files ending in .xlsm, .xlsb, .docm and .odg held a
  path through `Export`, and got no warning and no count. An index with macros is saved as .xlsm.
- **Should `resume` look below FOLDER?** With a `.unwrap-folders` only in a subfolder, `resume in`
  says "No changes were half made." and exits with 0, while `preview in` is refused as unfinished.

### What was tried, and held
- 3,276 links, made of 14 awkward names, 6 shapes of tree, and 39 ways to write a link in HTML, CSS,
  Markdown and GEDCOM 5 and 7. Each was decoded by a separate script before and after. All worked
  afterwards, but for those in bugs 2 and 4.
- Unreadable and read-only folders and files on a real disk, and a FOLDER that can't be written to.
  These ran as root, with the capabilities that override permissions and owners dropped.
- An adjusted page keeps its mode and extended attributes, and as root its owner and group. A
  stricter umask or the folder's default access list doesn't change that. Hard-linked pages are
  both adjusted, and become separate files.
- Names such as `C:`, `a\..\b` and `.. `, and two that differ only in a byte that isn't UTF-8. FOLDER
  given as `in/.`, as `in/Export/..`, as `..` from inside a wrapper, and with a name that isn't UTF-8.
- Documents with 50,000 to 200,000 links or near misses, and 40 MB `data:` addresses: under 1 s each.
  20,000 symbolic links, 10,000 repeats that step aside and 50,000 `._` files: under 7 s each.
- The first review's bug 3 also shows when nothing merges: `preview --merge` takes 53 s on 10,000
  downloads that all clash, against 1 s without `--merge`.

Not tried: mounts, NFS and disks that ignore case, or running as a user other than root.
