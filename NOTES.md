# Notes

## Open questions
None.

## Rules that must always hold
1. No real file is lost, overwritten or renamed, by unwrapping, joining or merging. That holds even
   if it shares its wrapper's name, if it takes a litter file's place after I approve, or if the run
   is cut short and resumed.
2. A place name or a year found only in a folder's name is never dropped from the path. Every one
   that was in a file's path is still there, even after a merge.
3. A folder that gains a real file during cleanup isn't removed.
4. Nothing changes until I approve, and then only what I was shown. My approval covers the warnings
   too, though a warning changes no file and no step.
5. A relative link that worked before leads to the same thing afterwards, as its own format reads it,
   or I'm told that it may not.
6. No plan splits a batch: real files that shared a folder still share one afterwards, and a numbered
   download goes whole or stays whole.
7. No new cleanup changes anything inside an unfinished one.
8. No plan has a step that the modes and owners already forbid.

## Other rules
- The folder that's named on the command line is never moved, renamed or removed.
- Names are compared whole, ignoring case and whether words are parted by spaces or `_-.,`.
- Any name that isn't on a list may be a place. So `Ashby 1841` stays, even if it holds only litter.
- A wrapper goes even when other things stand beside it.
- A wrapper's name may have "Copy", "Copy of" or a one-digit counter. Two digits in a row may be a
  year, so `New Folder (12)` stays, and `--wrapper` refuses such a name.
- A numbered download is a wrapper too. Its name ends in the digits 0 to 9 in round brackets. Once
  it's tidied, and before any joining, it holds only litter and a folder that repeats the rest of its
  name, as in `st_mary(2)/St. Mary`.
- It isn't one if its number has just two digits, or holds a year from 1000 to 2999, unless the inner
  name has that too. So `Barton (100)/Barton` and `Barton 1841 (1841)/Barton 1841` are unwrapped.
- A wrapper that's held back is never itself joined, or merged with a namesake.
- A repeat of the name just above goes if no other folder is beside it, or if it's empty but for
  litter. So `Durham/Durham` stays beside `Durham/Gateshead` only if it holds something else.
- A label such as `Scans` stays while it holds real files, and goes when it doesn't.
- An empty folder is treated like one that holds only litter.
- A folder below `__MACOSX` goes if it holds only litter and the real folder of that name exists.
  One that only lines up with the real folder once that's been lifted is left for the next run.
- A file named `._*` is litter only if it's empty or begins with the bytes 00 05 16 07. One that
  can't be read is real. The other built-in names, and `--litter` patterns, go by name alone.
- A cleanup that an older build began doesn't record `--litter`, so its `._*` files go by contents.
- Litter is deleted only with its folder. A file that a link leads to isn't litter. Links inside
  litter are ignored.
- Folders are merged only with `--merge`, and files are never renamed. If lifting or joining would
  otherwise make two names clash, the folders stay. A clash that a join ends is left for the next
  run, and so is one with litter that a merge deletes.
- Two names clash if they differ only in case, in blanks at either end or in how an accent is
  composed. So `St. Mary` and `st_mary` aren't namesakes, and don't merge.
- Litter that's already there is a namesake like any other, so it can hold back a wrapper.
- Only something directly in a folder, that can't be moved, stops it being unwrapped or merged.
- `Clashes:` has no pairs for a wrapper that stays because something in it can't be moved.
- `Clashes:` lists a pair even if `--join` then gives the two different paths.
- Two files that can't be compared, for whatever reason, get "can't be merged".
- A folder that receives only folders without real files is still said to have none.
- Of two joins that would make the same name, only the first in order of name is made.
- Hidden folders are lifted whole, and only their links are changed. Mounts, and folders that the
  user may not read or change, stay in their parents and aren't changed. If the user may not change
  FOLDER itself, the outline says so, and nothing is planned.
- A folder that the sticky bit stops the user removing is neither unwrapped nor joined, and is marked
  `you may not remove it`. It's still tidied inside, and can receive a merge. Litter that can't be
  deleted counts as something that can't be moved.
- Whether a page or a symbolic link may be replaced is judged in the folder where it ends up.
- The sticky bit forbids nothing to a user with CAP_FOWNER, or to root if /proc doesn't say.
- A folder whose mode is more private than its parent's stays. So does one that others may neither
  list nor enter, if its group isn't its parent's.
- A folder that goes, and whose name is wanted, is first renamed, as in `Export (unwrapped 1)`. It
  keeps that name if it gains a file.
- A relative link is a symbolic link, or a link in an HTML, CSS, Markdown or GEDCOM file. Any other
  path is only warned of, by the rule in README.md.
- That search leaves out a link even if it leads nowhere, unless it has a `\` that wasn't read as a
  slash. It covers a Markdown address that's taken for prose, and all of a page with a `<base>` tag.
- Of the folders that are joined, it counts those that the outline marks, and not the innermost.
- If a folder is merged into one that's merged in turn, it counts as having gone into the last.
- A file gets that warning after any others that it has. One that the search can't read, for
  whatever reason, gets "you may not read it".
- A link that led nowhere may come to lead to a file that's lifted beside it.
- A link to a folder that goes is pointed at the folder that takes its place.
- An absolute symbolic link into the tree is adjusted too. Links kept outside the tree aren't seen.
- A link isn't followed into another folder outside the tree, a mount or an unreadable folder. If
  the rest of it names a folder that goes or a symbolic link, the outline says that it may break. It
  says the same of the links inside a mount or an unreadable folder.
- Markdown is read as CommonMark, but indented text and a code span of several lines count as prose.
  An address with blanks, or a definition in mid-paragraph, is adjusted only if it's a working path
  with a slash in it.
- An escape means what its format says, wherever it stands in a link, so it can be a slash, a colon
  or the `#` that ends the path. `%2F` isn't a slash. A backslash is one, except in Markdown and
  GEDCOM 7. An escaped slash keeps its spelling if the name after it does.
- CSS in a `style` attribute is read as a style sheet, once its entities are. So is a `<style>`
  element in XHTML or SVG, unless it has a CDATA section.
- A link's names are read as UTF-8 or Windows-1252. If neither fits, the outline says it may break.
- A GEDCOM 5 link that names a folder by the very bytes on the disk, which aren't UTF-8, gets a new
  name's own bytes too. No other can spell a name that isn't UTF-8, and none a line break or a `\`.
- A document that's unreadable, in UTF-16 or has a `<base>` tag isn't adjusted. The outline names it.
- A document that someone edits during the run keeps their edit, and is reported. One that's open
  for writing stops the run until it's closed and the run is resumed.
- An approval lapses if the steps or the warnings have changed since the outline, but not if only
  `Clashes:` has.
- Two runs on one folder take turns. A folder with an unfinished cleanup in it or above it is
  refused, unless that's in a folder that the user may not look into. Anything named
  `.unwrap-folders` counts. Two runs that start at once, one inside the other, may both be refused.
- `resume` lists the steps that are left, and asks, if the cleanup is another user's or was copied
  here. It may also ask once a disk that renumbers its files, such as FAT, has been mounted again.
- `.unwrap-folders` is deleted when a cleanup ends. Anyone else's files in it have to be moved first.
