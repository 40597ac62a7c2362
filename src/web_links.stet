// Finds the links in HTML and CSS. It works on bytes, so that old pages keep their encoding.
import html/scan
import ./links { Link, Syntax }

const blanks = ascii_set(" \t\r\n\u{c}")
const blanks_and_commas = ascii_set(", \t\r\n\u{c}")

// The page has a <base href>, so its links don't start from its own folder.
pub data HasBase {}

pub fn in_html(page: [u8]) -> List<Link> {
  var found = List<Link>(), attributes = List<scan.Attribute>(), at = 0
  while at < page.size {
    match scan.markup_at(page, at) {
      :comment => at = scan.comment(page, at).end
      :text | :end_tag | :empty_end_tag => at = scan.text_end(page, at)
      :start_tag => {
        tag = scan.tag(page, at + 1, edit attributes) else break
        name = page[at + 1..tag.name_end].utf8_lossy().lower_ascii()
        for attribute in attributes { found += in_attribute(page, name, attribute) }

        is_raw = name is "script" | "style" | "textarea" | "title" and not tag.is_self_closing
        at = if is_raw { scan.raw_text_end(page, tag.end, name) } else { tag.end }
        if name == "style" { found += in_css(page[..at], tag.end, :text_url) }
      }
    }
  }

  found
}

fn in_attribute(page: [u8], tag: Str, attribute: scan.Attribute) -> List<Link> {
  name = page[attribute.name_start..attribute.name_end].utf8_lossy().lower_ascii()
  (text, start) = (page[..attribute.value_end], attribute.value_start)
  match name {
    "href" if tag == "base" => fail HasBase {}
    "href" | "src" | "poster" | "background" | "data" | "xlink:href" => {
      links.if_relative(text, start, :html_url)
    }
    "srcset" => in_srcset(text, start)
    "style" => in_css(text, start, :html_url)
    "content" if tag == "meta" => in_refresh(text, start)
    else => []
  }
}

// As in "small.jpg 1x, large.jpg 2x".
fn in_srcset(text: [u8], start: Int) -> List<Link> {
  var found = List<Link>(), at = text.skip(start, blanks_and_commas)
  while at < text.size {
    var end = at + (text[at..].find_in(blanks) else (text.size - at))
    if text[end - 1] == ',' { end -= 1 }
    found += links.if_relative(text[..end], at, :html_url)
    at = text.skip(end + text[end..].find_or_end(','), blanks_and_commas)
  }

  found
}

// As in "0; url=index.html".
fn in_refresh(text: [u8], start: Int) -> List<Link> {
  if text.get(start) is not some('0'..='9') { return [] }
  offset = text[start..].lower_ascii().find_bytes("url=") else return []
  (from, to) = unquoted(text, start + offset + "url=".size, ';')
  links.if_relative(text[..to], from, :html_url)
}

pub fn in_css(text: [u8], start: Int, syntax: Syntax) -> List<Link> {
  var found = List<Link>(), at = start
  while at < text.size {
    if text[at..].starts_with("/*") {
      at += 4 + (text[at + 2..].find_bytes("*/") else break)
    } else if address_start(text, at) is some(address) {
      (from, to) = unquoted(text, address, ')')
      found += links.if_relative(text[..to], from, syntax)
      at = to
    } else {
      at += 1
    }
  }

  found
}

// Where the address begins, if `url(` or `@import "` is at `at`.
fn address_start(css: [u8], at: Int) -> Int? {
  if css[at..].first_items(4).equals_no_case_ascii("url(") { return css.skip(at + 4, blanks) }
  if not css[at..].first_items(7).equals_no_case_ascii("@import") { return none }

  next = css.skip(at + 7, blanks)
  if css.get(next) is some('"' | '\'') { next } else { none }
}

// The bounds of the value at `start`, which is in quotes or else runs up to `stop`.
fn unquoted(text: [u8], start: Int, stop: u8) -> (Int, Int) {
  for quote in ["\"", "'", "&quot;"] {
    rest = text[start..].strip_prefix(quote) else continue
    return (start + quote.size, start + quote.size + (rest.find_bytes(quote) else rest.size))
  }

  (start, start + text[start..].find_or_end(stop))
}
