# Notes

## Open questions
None.

## Rules that must always hold
1. No real file is lost, overwritten or renamed, by unwrapping, joining or merging. That holds even
   if it shares its wrapper's name, if it takes a litter file's place after I approve, or if the run
   is cut short and resumed.
2. A place name or a year found only in a folder's name is never dropped from the path. Every one
   that was in a file's path is still there, even after a merge.
3. A folder that gains a real file during cleanup isn't removed.
4. Nothing changes until I approve, and then only what I was shown. My approval covers the warnings
   too, though a warning changes no file and no step.
5. A relative link that worked before leads to the same thing afterwards, as its own format reads it,
   or I'm told that it may not.
6. No plan splits a batch: real files that shared a folder still share one afterwards, and a numbered
   download goes whole or stays whole.
7. No new cleanup changes anything inside an unfinished one.
8. No plan has a step that the modes and owners already forbid.

## Other rules
These are the ones that neither SPEC.md nor README.md gives.

### Which folders go
- The folder that's named on the command line is never moved, renamed or removed.
- Names are compared whole, ignoring case and whether words are parted by spaces or `_-.,`.
- A wrapper goes even when other things stand beside it.
- A wrapper's name may have "Copy", "Copy of" or a one-digit counter. Two digits in a row may be a
  year, so `New Folder (12)` stays, and `--wrapper` refuses such a name.
- A repeat of the name just above goes if no other folder is beside it, or if it's empty but for
  litter. So `Durham/Durham` stays beside `Durham/Gateshead` only if it holds something else.
- A label such as `Scans` stays while it holds real files, and goes when it doesn't. An empty folder
  is treated like one that holds only litter.
- A folder below `__MACOSX` goes if it holds only litter and the real folder of that name exists.
  One that only lines up with the real folder once that's been lifted is left for the next run.
- A folder that goes, and whose name is wanted, is first renamed, as in `Export (unwrapped 1)`. It
  keeps that name if it gains a file.

### Litter
- The built-in names other than `._*` go by name alone. A `._*` file that can't be read is real.
- A cleanup that an older build began doesn't record `--litter`, so its `._*` files go by contents.
- A file that a link leads to isn't litter. Links inside litter are ignored.

### Clashes
- Two names clash if they differ only in case, in blanks at either end or in how an accent is
  composed. So `St. Mary` and `st_mary` aren't namesakes, and don't merge.
- If lifting or joining would make two names clash, the folders stay, unless they're merged. Litter
  that's already there counts too. A wrapper that's held back is never itself joined.
- A wrapper that's protected, or can't be emptied or removed, brings nothing to clash with another's.
- A clash that a join ends is left for the next run, and so is one with litter that a merge deletes.
- Of two joins that would make the same name, only the first in order of name is made.
- `Clashes:` lists a pair even if `--join` then gives the two different paths. It has no pairs for a
  wrapper that stays because something in it can't be moved.
- Two files that can't be compared, for whatever reason, get "can't be merged".
- A folder that receives only folders without real files is still said to have none.

### Protected folders
- Hidden folders are lifted whole, and only their links are changed. Mounts, and folders that the
  user may not read or change, stay in their parents and aren't changed. If the user may not change
  FOLDER itself, the outline says so, and nothing is planned.
- A folder whose mode is more private than its parent's stays. So does one that others may neither
  list nor enter, if its group isn't its parent's.
- Only something directly in a folder, that can't be moved, stops it being unwrapped or merged. Litter
  that can't be deleted counts as such a thing.
- A folder that the sticky bit stops the user removing is still tidied inside, and can receive a merge.
- Whether a page or a symbolic link may be replaced is judged in the folder where it ends up.
- The sticky bit forbids nothing to a user with CAP_FOWNER, or to root if /proc doesn't say.

### Links
- A link to a folder that goes is pointed at the folder that takes its place.
- A link that led nowhere may come to lead to a file that's lifted beside it.
- An absolute symbolic link into the tree is adjusted too.
- A link isn't followed into another folder outside the tree, a mount or an unreadable folder. If
  the rest of it names a folder that goes or a symbolic link, the outline says that it may break. It
  says the same of the links inside a mount or an unreadable folder.
- Markdown is read as CommonMark, but indented text and a code span of several lines count as prose.
  An address with blanks, or a definition in mid-paragraph, is adjusted only if it's a working path
  with a slash in it.
- An escape means what its format says, wherever it stands in a link, so it can be a slash, a colon
  or the `#` that ends the path. `%2F` isn't a slash. A backslash is one, except in Markdown and
  GEDCOM 7. An escaped slash keeps its spelling if the name after it does.
- CSS in a `style` attribute is read as a style sheet, once its entities are. So is a `<style>`
  element in XHTML or SVG, unless it has a CDATA section.
- A link's names are read as UTF-8 or Windows-1252. If neither fits, the outline says it may break.
- A GEDCOM 5 link that names a folder by the very bytes on the disk, which aren't UTF-8, gets a new
  name's own bytes too. No other can spell a name that isn't UTF-8, and none a line break or a `\`.
- A document that's unreadable, in UTF-16 or has a `<base>` tag isn't adjusted. The outline names it.

### The search for other paths
- The search leaves out a link even if it leads nowhere, unless it has a `\` that wasn't read as a
  slash. It covers a Markdown address that's taken for prose, and all of a page with a `<base>` tag.
- Of the folders that are joined, it counts those that the outline marks, and not the innermost. A
  folder that's merged into one that's merged in turn counts as having gone into the last.
- A file gets its warning after any others that it has. One that the search can't read, for
  whatever reason, gets "you may not read it".

### Approving and resuming
- An approval lapses if the steps or the warnings have changed since the outline, but not if only
  `Clashes:` has.
- A document that someone edits during the run keeps their edit, and is reported. One that's open
  for writing stops the run until it's closed and the run is resumed.
- Two runs on one folder take turns. Two that start at once, one inside the other, may both be refused.
- Anything named `.unwrap-folders` counts as an unfinished cleanup, unless it's in a folder that the
  user may not look into.
- `resume` lists the steps that are left, and asks, if the cleanup is another user's or was copied
  here. It may also ask once a disk that renumbers its files, such as FAT, has been mounted again.
- `.unwrap-folders` is deleted when a cleanup ends. Anyone else's files in it have to be moved first.
