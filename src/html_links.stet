// Finds the links in HTML. It works on bytes, so that old pages keep their encoding.
import html/scan
import ./css_links
import ./links { Link }

const blanks = ascii_set(" \t\r\n\u{c}")
const blanks_and_commas = ascii_set(", \t\r\n\u{c}")
const delay = ascii_set("0123456789.")
const after_delay = ascii_set(";, \t\r\n")

const url_attributes: List<Text> = [
  "href", "src", "poster", "background", "xlink:href", "cite", "longdesc", "action", "formaction",
]

// The page has a <base href>, so its links don't start from its own folder.
pub data HasBase {}

pub fn find(page: [u8]) -> List<Link> {
  var found = List<Link>(), attributes = List<scan.Attribute>(), at = 0
  while at < page.size {
    match scan.markup_at(page, at) {
      :comment => at = scan.comment(page, at).end
      :text | :end_tag | :empty_end_tag => at = scan.text_end(page, at)
      :start_tag => {
        tag = scan.tag(page, at + 1, edit attributes) else break
        name = page[at + 1..tag.name_end].utf8_lossy().lower_ascii()
        found += in_tag(page, name, attributes)

        is_raw = name is "script" | "style" | "textarea" | "title" and not tag.is_self_closing
        at = if is_raw { scan.raw_text_end(page, tag.end, name) } else { tag.end }
        if name == "style" { found += css_links.find(page[..at], tag.end, :css_url) }
      }
    }
  }

  found
}

fn in_tag(page: [u8], tag: Str, attributes: [scan.Attribute]) -> List<Link> {
  is_refresh = tag == "meta" and attributes.any(attribute => {
    page[attribute.value_start..attribute.value_end].equals_no_case_ascii("refresh")
  })

  attributes.flat_map(attribute => {
    name = page[attribute.name_start..attribute.name_end].utf8_lossy().lower_ascii()
    (text, start) = (page[..attribute.value_end], attribute.value_start)
    match name {
      "href" if tag == "base" => fail HasBase {}
      "data" if tag == "object" => links.if_relative(text, start, :html_url)
      "srcset" => in_srcset(text, start)
      "style" => css_links.find(text, start, :html_url)
      "content" if is_refresh => in_refresh(text, start)
      else => if url_attributes.has(name) { links.if_relative(text, start, :html_url) } else { [] }
    }
  })
}

// As in "small.jpg 1x, large.jpg 2x".
fn in_srcset(text: [u8], start: Int) -> List<Link> {
  var found = List<Link>(), at = text.skip(start, blanks_and_commas)
  while at < text.size {
    var end = at + (text[at..].find_in(blanks) else (text.size - at))
    if text[end - 1] == ',' { end -= 1 }
    found += links.if_relative(text[..end], at, :html_url)
    at = text.skip(end + text[end..].find_or_end(','), blanks_and_commas)
  }

  found
}

// As in "0; url=index.html", where the "url=" may be left out.
fn in_refresh(text: [u8], start: Int) -> List<Link> {
  var at = text.skip(text.skip(text.skip(start, blanks), delay), after_delay)
  if text[at..].first_items(3).equals_no_case_ascii("url") {
    sign = text.skip(at + 3, blanks)
    if text.get(sign) == '=' { at = text.skip(sign + 1, blanks) }
  }

  quoted = css_links.string_at(text, at) else return links.if_relative(text, at, :html_url)
  links.if_relative(text[..quoted.end], quoted.start, :html_url)
}
