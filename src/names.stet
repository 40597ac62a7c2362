// What a name says. There's no list of places, so a name counts as information unless it's known
// not to be. Names are only compared whole, since New Ashby and Ashby are different parishes.
part name_rules

import glob
import unicode

pub const max_bytes = 255  // Linux's NAME_MAX

// These are litter whatever they hold. For ._*, see mac_litter.stet.
const usual_litter: List<Text> = [
  ".ds_store", ".localized", "icon\r", "thumbs.db", "ehthumbs.db", "ehthumbs_vista.db",
  "desktop.ini", ".directory",
]

// These say nothing about what's inside. Like the next list, they're spelled as `phrase` gives
// them.
const usual_wrappers: List<Text> = [
  "new folder", "newfolder", "untitled folder", "untitled", "folder", "export", "exports",
  "exported", "exported files", "files", "my files", "download", "downloads", "upload", "uploads",
  "attachments", "extracted", "unzipped", "archive", "output", "temp", "tmp", "desktop",
  "my documents", "neuer ordner", "nouveau dossier", "nueva carpeta", "nuova cartella",
  "nieuwe map",
]

// These describe what's inside, but aren't places, so they say nothing once the folder is empty.
const labels: List<Text> = [
  "macosx", "backup", "cache", "data", "docs", "documents", "drafts", "empty", "empty folder",
  "images", "junk", "litter", "misc", "notes", "other", "photos", "pictures", "scans", "stuff",
  "thumbnails", "thumbs", "transcriptions", "trash",
]

const separators = ascii_set(" _-.,")

// The coordinator's additions to the lists above, whether lone folders' names are joined, and
// whether namesake folders are merged.
pub data Policy {
  litter: List<Text> = [],
  wrappers: List<Text> = [],
  kept: List<Text> = [],
  joins: Bool = false,
  merges: Bool = false,
}

pub fn Policy.is_litter(self, file_name: Str) -> Bool {
  claim result == @lists_litter(file_name)

  key = unicode.fold_simple(file_name)
  usual_litter.any(pattern => glob.matches_wildcard(pattern, key))
    or @litter.any(pattern => glob.matches_wildcard(unicode.fold_simple(pattern), key))
}

pub fn Policy.is_wrapper(self, name: Str) -> Bool {
  // A wrapper's whole name is on a list, apart from the marks of a copy.
  claim if result { @lists_wrapper(wording(name)) and has_no_year(name) }
  claim if result { not may_hold_year(name) }

  if may_hold_year(name) { return false }

  whole = phrase(name)
  original = without_copy_marks(whole)
  usual_wrappers.has(original)
    or @wrappers.any(wrapper => phrase(wrapper) == whole or phrase(wrapper) == original)
}

pub fn Policy.is_kept(self, name: Str) -> Bool { @kept.any(kept => are_alike(kept, name)) }

pub fn is_label(name: Str) -> Bool {
  claim if result { lists_label(wording(name)) and has_no_year(name) }
  claim if result { not may_hold_year(name) }

  not may_hold_year(name) and labels.has(without_copy_marks(phrase(name)))
}

// Two digits are enough, since people write "Census 51" for 1851.
pub fn may_hold_year(name: Str) -> Bool {
  claim result == any at in 1..name.size { name[at - 1].is_digit() and name[at].is_digit() }

  for at in 1..name.size {
    if name[at - 1].is_digit() and name[at].is_digit() { return true }
  }

  false
}

// Whether two names have the same words, as "St. Mary" and "st_mary" do.
pub fn are_alike(first: Str, second: Str) -> Bool {
  claim result == (wording(first) == wording(second))

  phrase(first) == phrase(second)
}

// The years are compared by themselves, so that keeping them doesn't rest on how names are matched.
pub fn repeats(name: Str, above: Str) -> Bool {
  claim if result { says_as_much(above, name) }

  are_alike(name, above) and has_years_of(above, name)
}

// Whether `name` is `inner` with a number in brackets, as in "Barton (1)". A number that may be a
// year, as in "Barton (1841)" or "Census (51)", counts only if `inner` has it too.
pub fn is_download_of(name: Str, inner: Str) -> Bool {
  claim if result { is_numbered(name, inner) }

  unclosed = name.strip_suffix(")") else return false
  (rest, some(number)) = unclosed.cut_last('(') else return false
  if number.is_empty() or not number.bytes.all(byte => byte.is_digit()) { return false }

  are_alike(rest, inner)
    and has_years_of(inner, name)
    and (number.size != 2 or inner.bytes.split_where(byte => not byte.is_digit()).has(number))
}

fn has_years_of(other: [u8], name: [u8]) -> Bool {
  claim if result {
    every year: Text {
      if is_year(year) and name.contains(year) { other.contains(year) }
    }
  }

  for start in 0..name.size - 3 {
    four = name[start..start + 4]
    may_be_year = four[0] is '1' | '2' and four.all(byte => byte.is_digit())
    if may_be_year and not other.contains(four) { return false }
  }

  true
}

// Returns none if the name would be too long for the disk.
pub fn join(outer: Str, inner: Str) -> Text? {
  // Both names are kept whole, and never cut to fit.
  claim if result is some(name) { name.starts_with(outer) and name.ends_with(inner) }
  claim if result is some(name) { name.size == outer.size + 3 + inner.size }
  claim if result is some(name) { includes(name, outer) and includes(name, inner) }
  claim (result is none) == (outer.size + 3 + inner.size > 255)

  name = "{outer} - {inner}"
  proof joining_includes_both(name, outer, " - ", inner)
  if name.size <= max_bytes { name } else { none }
}

fn phrase(name: Str) -> Text {
  claim result == wording(name)

  key = unicode.name_key(name)
  words = key.bytes.split_where(byte => separators.has(byte)).filter(word => not word.is_empty())
  words.join(" ").into_text() else panic("it was cut only at ASCII characters")
}

// Drops what file managers add to tell copies apart, as in "copy of export (2)".
fn without_copy_marks(words: Str) -> Text {
  claim is_copy_of(words, result)

  var rest = words.trim_prefix("copy of ")
  while rest.cut_last(' ') is (before, some(last)) and is_copy_mark(last) {
    invariant every original: Text {
      if is_marked(rest, original) { is_copy_of(words, original) }
    }

    rest = before
  }

  rest
}

fn is_copy_mark(word: Str) -> Bool {
  word == "copy" or word.bytes is ['0'..='9'] | ['(', '0'..='9', ')']
}
