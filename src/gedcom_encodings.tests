// The encodings in which a GEDCOM 5 link is read, and in which a new name is written in it.
import system { FakeDisk }
import ./cleanups { clean_up, cleaned, inbox }
import ./names
import ./surveys { Survey }

with Fs, Disk, FileInfo, FileControl = FakeDisk.new()

test "a link that Windows wrote with a curly apostrophe is adjusted" {
  Fs.write_file("inbox/i.ged", concat(["1 FILE Mary", [0x92], `s\Export\a`]))
  expect cleaned([("Mary\u{2019}s/Export/a", "")]).read("i.ged")
    == concat(["1 FILE Mary", [0x92], `s\a`])
}

test "whatever a link's encoding, it's adjusted or warned of" {
  Fs.write_file("inbox/i.ged", concat(["1 FILE Tr", [u8(each(0x80..=0xff))], `guier\Export\a`]))
  Fs.write_file("inbox/Tr\u{e9}guier/Export/a", "")
  found = Survey("inbox", inbox(), names.Policy {}).links
  expect found.rewrites.size + found.hindered.size == 1
}

test "a GEDCOM link in Windows-1252 stays so when it's joined or merged" {
  Fs.write_file("inbox/i.ged", concat([
    "0 HEAD\n1 CHAR ANSI\n0 OBJE\n1 FILE M",
    [0xfc],
    `nster\1841\p1`,
    "\n1 FILE Export/K",
    [0xd6],
    "LN/b",
  ]))
  sent: List<(Text, Text)> = [("Münster/1841/p1", ""), ("Köln/a", ""), ("Export/KÖLN/b", "")]
  expect Text.from_latin1(cleaned(sent, names.Policy { joins: true, merges: true }).read("i.ged"))
    == "0 HEAD\n1 CHAR ANSI\n0 OBJE\n1 FILE Münster - 1841\\p1\n1 FILE Köln/b"
}

// Each character of `link` and of the result is a byte. It's none if the link is left.
fn joined_in_ansi(link: Str, folders: Str) -> Text? {
  start = "0 HEAD\n1 CHAR ANSI\n0 OBJE\n1 FILE "
  Fs.write_file("inbox/i.ged", concat([start, link.char_list().map(char => u8(Int(char)))]))
  top = cleaned([("{folders}/a", "")], names.Policy { joins: true })
  after = Text.from_latin1(top.read("i.ged")[start.size..])
  if after == link { none } else { after }
}

test "Windows-1252 is written for a link that was read so, whatever else it could be read as" {
  expect joined_in_ansi("MÃ¼nster", "MÃ¼nster/Köln") == "MÃ¼nster - Köln"
}

test "an accent that a Mac wrote apart is composed only for a link that wasn't ASCII" {
  (link, outer, expected) =
    each(("Köln", "Ko\u{308}ln", some("Köln - Düren")), ("Ash", "Ash", none))
  expect joined_in_ansi(link, "{outer}/Du\u{308}ren") == expected.map(text => "{text}")
}

type Charset = ascii | utf8 | windows_1252

table Header | line: Str             | charset: Charset {
  absent     | "1 SOUR X"            | :utf8
  utf8       | "1 CHAR UTF-8"        | :utf8
  ansi       | "1 CHAR ANSI"         | :windows_1252
  ansi_lower | "1 CHAR ansi "        | :windows_1252
  ansel      | "1 CHAR ANSEL"        | :ascii
  ibm        | "1 CHAR IBMPC"        | :ascii
  elsewhere  | "0 NOTE\n1 CHAR ANSI" | :utf8
}

// How GEDCOM 5 writes a name in each charset, if it can. In Windows-1252, each character here is a
// byte.
table Parish | name: Str   | ascii: Str? | utf8: Str?  | windows_1252: Str? {
  ashby      | "Ashby"     | "Ashby"     | "Ashby"     | "Ashby"
  mail       | "a@b@@c"    | "a@@b@@@@c" | "a@@b@@@@c" | "a@@b@@@@c"
  munster    | "Münster"   | none        | "Münster"   | "M\u{fc}nster"
  mary       | "St Mary’s" | none        | "St Mary’s" | "St Mary\u{92}s"
  lodz       | "Łódź"      | none        | "Łódź"      | none
  two_lines  | "a\n0 TRLR" | none        | none        | none
  backslash  | `a\b`       | none        | none        | none
}

fn Parish.written_in(self, charset: Charset) -> List<u8>? {
  match charset {
    :ascii => copy (try @ascii).bytes
    :utf8 => copy (try @utf8).bytes
    :windows_1252 => (try @windows_1252).char_list().map(char => u8(Int(char)))
  }
}

test "a new name is written in its GEDCOM link's encoding, or the link is left and warned of" {
  (header, used) = (each(Header.all), each(Charset.utf8, Charset.windows_1252))
  (outer, inner) = (each(Parish.all), each(Parish.all))
  before = outer.written_in(used) else return
  charset = if before.is_ascii() { header.charset } else { used }
  start = "0 HEAD\n{header.line}\n0 OBJE\n1 FILE "
  Fs.write_file("inbox/i.ged", concat([start, before, "\n1 FILE Export/b"]))
  for path in ["{outer.name}/{inner.name}/a", "Export/b"] { Fs.write_file("inbox/{path}", "") }

  survey = clean_up(names.Policy { joins: true })

  // A repeat is unwrapped, and not joined.
  added: List<u8>? = if inner == outer {
    []
  } else {
    inner.written_in(charset).map(name => concat([" - ", name]))
  }

  expect inbox().read("i.ged") == concat([start, before, added else [], "\n1 FILE b"])
  expect survey.links.hindered.map(found => "{found.1.note}")
    == if added is none { ["its encoding can't spell a new name"] } else { [] }
}
