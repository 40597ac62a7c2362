// Finds the links in CSS.
import ./escapes
import ./links { Link }
import ./spans { Enclosed, Span }

const blanks = ascii_set(" \t\r\n\u{c}")

// The style sheet runs from `start` to the end of `text`.
pub fn find(text: [u8], start: Int) -> List<Link> {
  addresses(text[start..]).flat_map(address => {
    links.if_relative(text[..start + address.end], start + address.start, :css_url)
  })
}

pub fn addresses(css: [u8]) -> List<Span> {
  // A string is an address after @import, or if the innermost open parenthesis is an image-set's.
  var found = List<Span>(), at = 0, follows_import = false, in_image_set = List<Bool>()
  while at < css.size {
    if css[at..].starts_with("/*") {
      at += 4 + (css[at + 2..].find_bytes("*/") else break)
      continue
    }

    url = url_at(css, at)
    if (url else string_at(css, at)) is some(value) {
      is_address = url is not none or follows_import or in_image_set.last() == true
      if is_address { found.push(Span { start: value.start, end: value.end }) }
      follows_import = false
      at = value.next
      continue
    }

    if css[at] == '(' { in_image_set.push(ends_with_word(css[..at], "image-set")) }
    if css[at] == ')' { _ = in_image_set.pop() }
    if not blanks.has(css[at]) { follows_import = ends_with_word(css[..at + 1], "@import") }
    at += if css[at] == '\\' { 2 } else { 1 }
  }

  found
}

fn ends_with_word(css: [u8], word: Str) -> Bool {
  css.last_items(word.size).equals_no_case_ascii(word)
}

fn url_at(css: [u8], at: Int) -> Enclosed? {
  if not css[at..].first_items(4).equals_no_case_ascii("url(") { return none }

  start = css.skip(at + 4, blanks)
  quoted = string_at(css, start) else return value_until(css, start, ')')
  Enclosed { ..quoted, next: value_until(css, quoted.next, ')').next }
}

fn string_at(css: [u8], at: Int) -> Enclosed? {
  quote = try css.get(at)
  if quote is '"' | '\'' { value_until(css, at + 1, quote) } else { none }
}

// One that isn't closed ends with its line.
fn value_until(css: [u8], start: Int, close: u8) -> Enclosed {
  var end = start
  while end < css.size and css[end] is not '\r' | '\n' {
    if css[end] == close { return Enclosed { start, end, next: end + 1 } }
    end += if css[end] == '\\' { escapes.css_escape(css[end..]).1 } else { 1 }
  }

  Enclosed { start, end, next: end }
}
