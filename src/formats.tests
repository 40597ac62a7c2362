fn found(format: Format, text: Str) -> List<Text> {
  format.links_in(text).map(link => link.written.utf8_lossy())
}

test "a page's relative links are found, without their queries and fragments" {
  page = """
    <A HREF=a.htm#top><img src=' b.jpg?v=2' srcset="c.jpg 1x,d.jpg, e.jpg 2x" alt="no.jpg">
    <meta http-equiv=refresh content="0; URL=f.htm"><a href="St Mary&#39;s/g.htm#x">
    <p style="background: url(&quot;h.png&quot;)"><style>p \{ background: URL( i.png ) \}</style>
    """

  expect found(:html, page).join(" ")
    == "a.htm b.jpg c.jpg d.jpg e.jpg f.htm St Mary&#39;s/g.htm h.png i.png"
}

test "other addresses, comments, scripts and prose aren't relative links" {
  page = """
    <a href="https://example.org/a"><a href="/a"><a href="#a"><a href="mailto:a"><a href>
    <a href="C:\\a"><!-- <a href="a"> --><script>"<a href='a'>"</script> href="a"
    """

  expect found(:html, page).is_empty()
}

test "a style sheet's links are found" {
  expect found(:css, `@import "a.css"; @import url(b.css); /* url(no) */ p { x: url('c d.png') }`)
    == ["a.css", "b.css", "c d.png"]
}

test "a style element has entities only in XHTML and SVG, outside CDATA" {
  css = "url(&quot;a&quot;)"
  expect found(:xhtml, "<style>{css}</style>") == ["a"]
  expect found(:xhtml, "<style>/*<![CDATA[*/{css}/*]]>*/</style>") == ["&quot;a&quot;"]
  expect found(:html, "<svg><style>{css}</style></svg><svg/><style>{css}</style>")
    == ["a", "&quot;a&quot;"]
}

test "Markdown's links are found, but not in code or footnotes" {
  text = """
    [one](a.md "title") ![two](<b c.jpg>) [three](d(1).md#x) <img src="e.jpg"> `[no](x)`
    [four]: f.md
    [^1]: See the register.
    ```text
    [no](x)
    ```
    St Mary`s [five](g.md) [no](https://example.org)
    """

  expect found(:markdown, text) == ["a.md", "b c.jpg", "d(1).md", "e.jpg", "f.md", "g.md"]
}

test "blanks around an address don't count, unless Markdown has escaped them" {
  expect found(:html, `<a href=" &#32;a&#32; "><a href=" ">`) == ["a"]
  expect found(:css, `url(" \20 a\  ")`) == ["a"]
  expect found(:markdown, "[a](< &#32;a&#32; >) [b](< b #c>) [c](< >)") == ["&#32;a&#32;", "b "]
}

test "a fence is code however deeply it's quoted" {
  expect found(:markdown, "> > ```\n> > [no](x)\n> > ```\n> > [one](a)") == ["a"]
}

test "a GEDCOM file's media are found, whatever ends its lines" {
  lines: List<Text> = [`1 FILE Export\p #1.jpg`, `1 FILE C:\p.jpg`, "1 NOTE FILE a", "2 FILE b.jpg"]
  expect found(:gedcom, lines.join(each("\n", "\r\n", "\r"))) == [`Export\p #1.jpg`, "b.jpg"]
}

test "only GEDCOM 7 writes its paths as URLs" {
  expect Format.gedcom.links_in("1 GEDC\r\n2 VERS 7.0\r\n1 FILE a")[0].syntax == :gedcom_7_url
  expect Format.gedcom.links_in("1 SOUR X\n2 VERS 7.0\n1 FILE a")[0].syntax == :gedcom_5_path(:utf8)
}

test "a page whose links can't be adjusted says why" {
  expect found(:html, `<base href="x/">`) fails Hindrance.has_base
  expect found(:html, "<\u{0}a\u{0}") fails Hindrance.not_plain_text
}

const fragments: List<Text> = [
  "<a ",
  "<meta ",
  "<style>",
  "href=",
  "srcset=",
  "style=",
  "content=0;url=",
  "url(",
  "@import",
  "\"",
  "'",
  ">",
  "<",
  "(",
  ")",
  "/*",
  "*/",
  "<!--",
  " ",
  ",",
  "\n",
  "a/b",
  "#",
  "&",
  "\\",
  "](",
  "[a]:",
  "`",
  "```",
  "\n1 FILE ",
  "\n2 CONC ",
  "\n0 HEAD",
  "[",
  "\n- ",
  "\r",
  "image-set(",
  "http-equiv=refresh ",
]

test "whatever a file holds, its links are in order and apart" (format: Format, picks: List<u8>) {
  text = picks.map(pick => fragments[Int(pick) % fragments.size]).join("")
  var end = 0
  for link in format.links_in(text) {
    expect link.start >= end and not link.written.is_empty()
    expect text.bytes[link.start..link.end()] == link.written
    end = link.end()
  }
}
