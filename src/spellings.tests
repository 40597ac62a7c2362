// Writes links with any escapes that their formats allow, and reads them back from a table of those
// escapes. It shares nothing with the code that reads links.
import io
import system { FakeDisk }
import ./cleanups { cleaned }
import ./names

with Fs, Disk, FileInfo, FileControl = FakeDisk.new()

type Language = html | markdown | css | gedcom

const entities: List<(Char, Text)> = [
  ('/', "sol"),
  ('.', "period"),
  (':', "colon"),
  ('#', "num"),
  ('_', "lowbar"),
  ('"', "quot"),
]

// The first is the character by itself, where that's allowed.
fn Language.ways_to_write(self, char: Char) -> List<Text> {
  code = Int(char)
  references: List<Text> = ["&#{code};", "&#x{code.hex(2)};"]
  named = entities.filter(entity => entity.0 == char).map(entity => "&{entity.1};")
  quoted: List<Text> = if char is 'a'..='z' | 'A'..='Z' | '0'..='9' { [] } else { ["\\{char}"] }
  plain: List<Text> = if self is :html and char is '"' | '&' { [] } else { ["{char}"] }
  plain + match self {
    :html => references + named
    :markdown => references + named + quoted
    :css => quoted + ["\\{code.hex(2)} ", "\\{code.hex(6)} ", "\\{code.hex(2)}\r\n"]
    :gedcom => ["\n2 CONC {char}"]
  }
}

// Half of the characters are left as they are.
fn Language.written(self, text: Str, picks: [u8; 16]) -> Text {
  var written = ""
  for at, char in text.char_list() {
    (ways, pick) = (@ways_to_write(char), Int(picks[at % picks.size]))
    written.add(if pick % 2 == 1 { ways[0] } else { ways[pick / 2 % ways.size] })
  }

  written
}

fn Language.reading(self, written: Str) -> Text {
  if self is :gedcom { return written.replace("\n2 CONC ", "") }  // Such a line may be empty.

  var escapes = List<(Text, Char)>(), text = "", at = 0
  for code in u8(9)..127 {
    escapes += @ways_to_write(Char(code)).map(way => (way, Char(code)))
  }

  while at < written.size {
    found = escapes.filter(escape => written[at..].starts_with(escape.0))
    (way, char) = found.max_by(escape => escape.0.size) else panic("an escape was cut in two")
    text.push_char(char)
    at += way.size
  }

  text
}

// A document, and what it has on either side of its link.
table Setting | name: Str | language: Language | opening: Str                               | closing: Str {
  attribute   | "i.htm"   | :html              | `<a href="`                                | `">`
  srcset      | "i.htm"   | :html              | `<img srcset="a.jpg, `                     | ` 2x">`
  refresh     | "i.htm"   | :html              | `<meta http-equiv=refresh content="0;url=` | `">`
  raw_html    | "i.md"    | :html              | `<img src="`                               | `">`
  inline_link | "i.md"    | :markdown          | "![a]("                                    | ")"
  definition  | "i.md"    | :markdown          | "[a]: <"                                   | ">"
  url         | "i.css"   | :css               | "p \{ background: url("                    | ") \}"
  string      | "i.css"   | :css               | "@import '"                                | "';"
  element     | "i.htm"   | :css               | "<style>@import url("                      | ")</style>"
  media       | "i.ged"   | :gedcom            | "0 OBJE\n1 FILE "                          | "\n2 FORM jpg"
}

// Where a document is, its link before and after a cleanup, and the only litter that's then left.
table Case  | folder: Str | before: Str                   | after: Str            | spared: Str? {
  unwrapped | ""          | "Export/p.bak"                | "p.bak"               | "p.bak"
  inside    | ""          | "_Kent/Temp/Scans/a.bak"      | "_Kent/Scans/a.bak"   | "_Kent/Scans/a.bak"
  climbing  | "Export/"   | "../_Kent/Temp/./Scans/a.bak" | "_Kent/Scans/a.bak"   | "_Kent/Scans/a.bak"
  leaving   | "Export/"   | "../../../maps/a"             | "../../maps/a"        | none
  unchanged | "Export/"   | "./Scans/b.bak"               | "./Scans/b.bak"       | "Scans/b.bak"
  colon     | ""          | "Export/p:1.bak"              | "./p:1.bak"           | "p:1.bak"
  absolute  | "Export/"   | "/../Export/p.bak"            | "/../Export/p.bak"    | none
  scheme    | ""          | "x:y/../Export/p.bak"         | "x:y/../Export/p.bak" | none
  fragment  | ""          | "Export/p.bak#/../a"          | "p.bak#/../a"         | "p.bak"
}

const litter: List<Text> = [
  "Export/p.bak", "Export/p:1.bak", "Export/Scans/b.bak", "_Kent/Temp/Scans/a.bak",
]

// Returns the document once the inbox has been cleaned up. It has to end up at the top.
fn document_afterwards(folder: Str, name: Str, contents: Str) -> Text {
  for path in litter { Fs.write_file("inbox/{path}", "") }
  cleaned([("{folder}{name}", "{contents}")], names.Policy { litter: ["*.bak"] }).read_text(name)
}

fn litter_left() -> List<Text> {
  io.walk("inbox", _ => true).map(entry => entry.name).filter(path => path.ends_with(".bak"))
}

test "however a link is escaped, it's adjusted and protects its file as a plain one does" (
  setting: Setting,
  picks: [u8; 16],
) {
  case = each(Case.all)
  if case is :fragment and setting is :media { return }  // GEDCOM 5 has none.

  written = setting.language.written(case.before, picks)
  document =
    document_afterwards(case.folder, setting.name, "{setting.opening}{written}{setting.closing}")
  adjusted = document.trim_prefix(setting.opening).trim_suffix(setting.closing)
  expect setting.language.reading(adjusted) == case.after
  expect litter_left().first() == case.spared.map(path => "{path}") and litter_left().size <= 1
  if case.after == case.before { expect adjusted == written }
}

// Pieces of CSS with an address at @, and some that only look as if they had one.
const styles: List<Text> = [
  "background: url(@);",
  `background: URL( "@" );`,
  "background: image-set('@' 1x);",
  `content: "url(@)";`,
  "/* url(@) */",
  "background: url(&quot;@&quot;);",
]

// Where a page has CSS in which entities are read.
table Embedding | name: Str | opening: Str   | closing: Str {
  attribute     | "i.htm"   | `<p style="`   | `">`
  in_markdown   | "i.md"    | `<p style="`   | `">`
  in_xhtml      | "i.xhtml" | "<style>"      | "</style>"
  in_svg        | "i.htm"   | "<svg><style>" | "</style></svg>"
}

test "once its entities are read, CSS in a page is adjusted as a style sheet is" (
  embedding: Embedding,
  case: Case,
  css_picks: [u8; 16],
  html_picks: [u8; 16],
) {
  address = Language.css.written(case.before, css_picks).replace("\r\n", " ")
  css = each(styles).replace("@", address)
  (sheet, spared) = (document_afterwards(case.folder, "i.css", css), litter_left())
  io.remove_tree("inbox")

  written = "{embedding.opening}{Language.html.written(css, html_picks)}{embedding.closing}"
  page = document_afterwards(case.folder, embedding.name, written)
  adjusted = page.trim_prefix(embedding.opening).trim_suffix(embedding.closing)
  expect Language.css.reading(Language.html.reading(adjusted)) == Language.css.reading(sheet)
  expect litter_left() == spared
  if sheet == css { expect page == written }
}
