// Finds the links in HTML. It works on bytes, so that old pages keep their encoding.
import html/scan
import ./css_links
import ./escapes { Unescaped }
import ./links { Link }
import ./spans { Span }
import ./syntaxes { Syntax }

const blanks = ascii_set(" \t\r\n\u{c}")
const blanks_and_commas = ascii_set(", \t\r\n\u{c}")
const delay = ascii_set("0123456789.")
const after_delay = ascii_set(";, \t\r\n")

const url_attributes: List<Text> = [
  "href", "src", "poster", "background", "xlink:href", "cite", "longdesc", "action", "formaction",
]

// The page has a <base href>, so its links don't start from its own folder.
pub data HasBase {}

pub fn find(page: [u8], is_xhtml: Bool = false) -> List<Link> {
  var found = List<Link>(), attributes = List<scan.Attribute>(), at = 0, in_svg = false
  while at < page.size {
    match scan.markup_at(page, at) {
      :comment => at = scan.comment(page, at).end
      :text | :end_tag | :empty_end_tag => {
        if scan.is_end_tag(page, at, "svg") { in_svg = false }
        at = scan.text_end(page, at)
      }
      :start_tag => {
        tag = scan.tag(page, at + 1, edit attributes) else break
        name = page[at + 1..tag.name_end].utf8_lossy().lower_ascii()
        found += in_tag(page, name, attributes)

        is_raw = name is "script" | "style" | "textarea" | "title" and not tag.is_self_closing
        at = if is_raw { scan.raw_text_end(page, tag.end, name) } else { tag.end }
        if name == "svg" and not tag.is_self_closing { in_svg = true }
        if name == "style" {
          found += in_style_element(page[..at], tag.end, is_xhtml or in_svg)
        }
      }
    }
  }

  found
}

// Only XML has entities there, and not in a CDATA section.
fn in_style_element(text: [u8], start: Int, is_xml: Bool) -> List<Link> {
  if not is_xml or text[start..].contains("<![CDATA[") { return css_links.find(text, start) }
  in_value(text, start, :style_url, css_links.addresses)
}

fn in_tag(page: [u8], tag: Str, attributes: [scan.Attribute]) -> List<Link> {
  is_refresh = tag == "meta" and attributes.any(attribute => {
    page[attribute.value_start..attribute.value_end].equals_no_case_ascii("refresh")
  })

  attributes.flat_map(attribute => {
    name = page[attribute.name_start..attribute.name_end].utf8_lossy().lower_ascii()
    (text, start) = (page[..attribute.value_end], attribute.value_start)
    match name {
      "href" if tag == "base" => fail HasBase {}
      "data" if tag == "object" => links.if_relative(text, start, :html_url)
      "srcset" => in_value(text, start, :html_url, srcset_addresses)
      "style" => in_value(text, start, :style_url, css_links.addresses)
      "content" if is_refresh => in_value(text, start, :html_url, value => [refresh_address(value)])
      else => if url_attributes.has(name) { links.if_relative(text, start, :html_url) } else { [] }
    }
  })
}

// The links in a value that runs from `start` to the end of `text`. Its entities are read before
// its addresses are looked for.
fn in_value(
  text: [u8],
  start: Int,
  syntax: Syntax,
  addresses_in: fn([u8]) -> List<Span>,
) -> List<Link> {
  value = Unescaped(text[start..], [:entities])
  addresses_in(value.text).flat_map(address => {
    written = value.source_of(address)
    links.if_relative(text[..start + written.end], start + written.start, syntax)
  })
}

// As in "small.jpg 1x, large.jpg 2x".
fn srcset_addresses(value: [u8]) -> List<Span> {
  var found = List<Span>(), at = value.skip(0, blanks_and_commas)
  while at < value.size {
    var end = at + (value[at..].find_in(blanks) else (value.size - at))
    if value[end - 1] == ',' { end -= 1 }
    found.push(Span { start: at, end })
    at = value.skip(end + value[end..].find_or_end(','), blanks_and_commas)
  }

  found
}

// As in "0; url=index.html", where the "url=" may be left out.
fn refresh_address(value: [u8]) -> Span {
  var at = value.skip(value.skip(value.skip(0, blanks), delay), after_delay)
  if value[at..].first_items(3).equals_no_case_ascii("url") {
    sign = value.skip(at + 3, blanks)
    if value.get(sign) == '=' { at = value.skip(sign + 1, blanks) }
  }

  if value[at..] is not ['"' | '\'', ..] { return Span { start: at, end: value.size } }
  Span { start: at + 1, end: at + 1 + value[at + 1..].find_or_end(value[at]) }
}
