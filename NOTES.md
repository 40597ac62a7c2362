# Notes

## Open questions
- **Should a folder such as `Ashby 1841` go if it holds only litter?** The spec both removes such
  folders and never drops a place or a year. It stays, and the outline says why. There's no
  gazetteer, so any name that isn't on a list is taken to be a possible place.
- **Should a wrapper go when other things stand beside it?** It does, unless names would clash. That
  can put two volunteers' loose files in one folder, which the outline shows and `--keep` prevents.
- **What is a "relative link"?** It's taken to be a symbolic link, or a link in an HTML, CSS,
  Markdown or GEDCOM file. Office files, PDFs and Windows shortcuts aren't opened.

## Rules that must always hold
1. No real file is lost or overwritten, even if it shares its wrapper's name or the run is cut short.
2. A place name or a year found only in a folder's name is never dropped from the path.
3. A folder that gains a real file during cleanup isn't removed.
4. Nothing changes until I approve, and then only what I was shown.
5. A relative link that worked before leads to the same thing afterwards, or I'm told that it may not.
