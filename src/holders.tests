import system { FakeDisk }
import ./cleanups { cleaned }
import ./names

with Fs, Disk, FileInfo, FileControl = FakeDisk.new()

test "litter is kept if a link leads to it from litter that's kept" {
  top = cleaned(
    [
      ("i.md", "[a](Export/old1.md)"),
      ("Export/old1.md", "[b](old2.md)"),
      ("Export/old2.md", "[a](old1.md) [c](../Temp/old.jpg)"),
      ("Temp/old.jpg", ""),
      ("Temp/old.txt", ""),
    ],
    names.Policy { litter: ["old*"] },
  )
  expect top.list_names() == ["i.md", "old.jpg", "old1.md", "old2.md"]
  expect top.read_text("old2.md") == "[a](old1.md) [c](old.jpg)"
}

test "each kind of document is adjusted" {
  (name, text) = each(
    ("i.HTML", `<a href="@">`),
    ("i.htm", `<img src=@>`),
    ("i.xhtml", `<image xlink:href='@'/>`),
    ("i.css", `p { background: url(@) }`),
    ("i.md", "[a](@)"),
    ("i.markdown", "[a]: @"),
    ("i.ged", "1 FILE @"),
  )
  top = cleaned([("Export/{name}", text.replace("@", "../Temp/a")), ("Temp/a", "")])
  expect top.read_text(name) == text.replace("@", "a")
}

test "a name that comes to begin a link isn't misread" {
  (holder, text, name) = each(
    ("i.htm", `<a href="@">`, "p:1"),
    ("i.htm", `<a href="@">`, " p1"),
    ("i.ged", "1 FILE @", " p1"),
    ("i.md", "[a](@)", "<p1>"),
    ("i.htm", "<a href=@>", "'41"),
  )
  top = cleaned([(holder, text.replace("@", "Export/{name}")), ("Export/{name}", "")])
  expect top.read_text(holder) == text.replace("@", "./{name}")
}

test "a joined name can't end the address that it's put in" {
  top = cleaned(
    [("i.md", "[a](Kent) <a href='Kent'>"), ("Kent/St Mary's (#1?) & 5%/a", "")],
    names.Policy { joins: true },
  )
  joined = "Kent%20-%20St%20Mary%27s%20%28%231%3F%29%20%26%205%25"
  expect top.read_text("i.md") == "[a]({joined}) <a href='{joined}'>"
}

test "a transcription's words aren't taken for a Markdown link" {
  text = each(
    "[Margin]: Export of wool was banned",
    "Baptised in 1841\n[Parish]: Export",
    "[sic](Export/import of wool)",
    "a](Export)",
  )
  expect cleaned([("i.md", text), ("Export/a", "")]).read_text("i.md") == text
}

test "a Markdown link is adjusted in a quote, over two lines or after code" {
  text = each("> [a]: @", "[a]:\n  @", "- ```\n  x\n  ```\n\n[a](@)", "`x\ny` [a](@) `z`")
  top = cleaned([("i.md", text.replace("@", "Export/a")), ("Export/a", "")])
  expect top.read_text("i.md") == text.replace("@", "a")
}

// In each of these pieces, @ is a link's address, and $ is the same text where it isn't a link.
const markdown_inlines: List<Text> = [
  "[a](@)",
  "![a]( @#p1 )",
  "[a](<@>)",
  `[a](@ "see ($)")`,
  "[a](@ 'b')",
  "[a](@ (b))",
  "[a\nb](\n@\n)",
  "[![a](@)](@)",
  "[a `]` [b]](@)",
  `<img src="@">`,
  "$",
  "[sic] ($)",
  "a]($)",
  "\\[a]($)",
  "[sic]($ and so on)",
  "`[a]($)`",
  "`` ` [a]($) ``",
  "`a\nb`",
  "\\`",
  "`<img src=$>`",
]

const markdown_blocks: List<Text> = [
  "[a]: @",
  "[a]: <@> 'b'\n[b]: @",
  "[a]:\n  @",
  "[a\\]b]: @",
  "- [a]: @",
  "1. [a]: @",
  "[Margin]: $ and so on",
  "[^1]: $",
  "```\n[a]($)\n```",
  "````\n```\n[a]($)\n````",
  "~~~\n~~~ a\n[a]($)\n~~~",
  "- ```\n  [a]($)\n  ```",
  "```\n> ```\n[a]($)\n```",
  "> ```\n> [a]($)",
  "- ```\n\t[a]($)\n- [a](@)",
  "so\n    ~~~\n[a](@)",
  "- Mary`s\n- [a](@) John`s",
  "# Mary`s\n[a](@) John`s",
  "Mary`s [a",
]

fn picked(pieces: [Text], picks: [u8]) -> List<Text> {
  picks.map(pick => pieces[Int(pick) % pieces.size])
}

// Expects a cleanup to change the links in `text`, and nothing else. They lead into `folder`, whose
// name they write as `spelling`.
fn expect_only_links_change(holder: Str, text: Str, folder: Str, spelling: Str) {
  (before, after) = ("{spelling}/Export/a", "{spelling}/a")
  template = text.replace("$", before)
  top = cleaned([(holder, with_address(template, before)), ("{folder}/Export/a", "")])
  expect top.read_text(holder) == with_address(template, after)
}

fn with_address(template: Str, address: Str) -> Text {
  template.replace("@", address).replace("{address}import", "@import")
}

data Paragraph { inlines: List<u8>, block: u8, is_quoted: Bool }

fn Paragraph.markdown(self) -> Text {
  words = picked(markdown_inlines, @inlines).map(piece => "so {piece} ").join("")
  text = "{words}\n\n{picked(markdown_blocks, [@block])[0]}"
  if @is_quoted { "> {text.replace("\n", "\n> ")}" } else { text }
}

test "in any Markdown, the links change and nothing else does" (paragraphs: List<Paragraph>) {
  set_time_limit(120s)
  (folder, spelling) = each(("Ashby", "Ashby"), ("B&D (1", `B&amp;D%20\(1`), ("5% (a)", "5%%20(a)"))
  var text = paragraphs.map(paragraph => paragraph.markdown()).join("\n\n")

  // In HTML a backslash is no escape, so there that spelling leads nowhere.
  if spelling.has('\\') { text = text.replace(`src="@"`, `src="$"`) }

  saved = "{each("", "\u{feff}")}{text.trim_start().replace("\n", each("\n", "\r\n", "\r"))}"
  expect_only_links_change("i.md", saved, folder, spelling)
}

test "a page's or a style sheet's link is adjusted however it's quoted" {
  (holder, text) = each(
    ("i.css", `p { background: url('Mary\'s/@') }`),
    ("i.css", `p { content: "/*"; background: url("Mary's/@") }`),
    ("i.htm", `<meta http-equiv=refresh content="0; url = Mary's/@">`),
  )
  top = cleaned([(holder, text.replace("@", "Export/a")), ("Mary's/Export/a", "")])
  expect top.read_text(holder) == text.replace("@", "a")
}

const css_pieces: List<Text> = [
  "p \{ background: url(@) \}",
  `p { background: URL( "@" ) }`,
  "p \{ src: url('@#a') \}",
  `@import "@";`,
  "@import url(@);",
  "@import /* a */'@';",
  `p { background: image-set("@" 1x, url(@) 2x, "@" type("$")); content: "$" }`,
  `p { content: "url($)" }`,
  `p { content: "/*" }`,
  `p { content: '\'' }`,
  "/* url($) ' */",
  `.a\"b { }`,
  "p \{ font: Mary's\n\}",
]

fn style_sheet(picks: [u8]) -> Text { picked(css_pieces, picks).join(" ") }

test "in any style sheet, the links change and nothing else does" (picks: List<u8>) {
  (folder, spelling) = each(("Ashby", "Ashby"), ("Mary's (2)", `Mary\'s\20 \(2\)`))
  expect_only_links_change("i.css", style_sheet(picks), folder, spelling)
}

const html_pieces: List<Text> = [
  `<a href="@">$</a>`,
  "<img src=@ alt=$>",
  "<object data='@'>",
  "<td data='$'>",
  "<q cite=@>",
  "<img longdesc=@>",
  "<form action=@>",
  "<button formaction=@>",
  `<img srcset="@ 1x, @">`,
  `<meta http-equiv=refresh content="0; URL = '@'">`,
  `<meta content=" 0.5,@" http-equiv=Refresh>`,
  `<meta name=source content="1841; $">`,
  `<p style="background: url(&#39;@&#39;)">`,
  `<p style="font: &quot;Mary's&quot;; background: url(&quot;@&quot;)">`,
  "<!-- <a href=$> -->",
]

test "in any page, the links change and nothing else does" (picks: List<u8>, styles: List<u8>) {
  (folder, spelling) = each(("Ashby", "Ashby"), ("5% done", "5%%20done"))
  page = "<style>{style_sheet(styles)}</style>{picked(html_pieces, picks).join("\n")}"
  expect_only_links_change("i.htm", page, folder, spelling)
}

test "a GEDCOM path that goes on in a CONC line is adjusted" {
  top = cleaned([("i.ged", "1 FILE New Fol\n2 CONC der/a\n"), ("New Folder/a", "")])
  expect top.read_text("i.ged") == "1 FILE a\n"
}

test "GEDCOM 7 doubles only an @ that begins a path" {
  file = "1 GEDC\n2 VERS 7.0\n1 FILE @@a/Export/p\n1 FILE Export/@b\n"
  top = cleaned([("i.ged", file), ("@a/Export/p", ""), ("Export/@b", "")])
  expect top.read_text("i.ged") == "1 GEDC\n2 VERS 7.0\n1 FILE @@a/p\n1 FILE ./@b\n"
}

test "a path that's broken over two lines, anywhere, leads where it did" {
  (holder, text, gap) = each(
    ("i.ged", "1 FILE @\n2 FORM jpg", "\n2 CONC "),
    ("i.ged", "1 FILE @", "\r\n2 CONC "),
    ("i.htm", `<a href="@">`, "\r\n"),
  )
  path = "../../Export/a"
  at = each(1..path.size)
  broken = text.replace("@", "{path[..at]}{gap}{path[at..]}")
  top = cleaned([("Kent/Ash/{holder}", broken), ("Export/a", "")])
  expect top.read_text("Kent/Ash/{holder}").replace(gap, "") == text.replace("@", "../../a")
}

const gedcom_records: List<Text> = [
  "0 HEAD\n1 FILE $",
  "0 OBJE\n1 FILE @\n2 FORM jpg",
  "0 INDI\n  1 OBJE\n    2  FILE @",
  "0 NOTE $\n1 CONC $\n1 CONT FILE $",
]

test "in any GEDCOM file, the links change and nothing else does" (picks: List<u8>) {
  file = picked(gedcom_records, picks).join("\n").replace("\n", each("\n", "\r\n", "\r"))
  expect_only_links_change("i.ged", "{each("", "\u{feff}")}{file}", "Ashby", "Ashby")
}
