// Finds the links in a style sheet, or in a page's style attribute.
import ./escapes
import ./links { Link, Syntax }

const blanks = ascii_set(" \t\r\n\u{c}")

// In an attribute, a quote may be written as an entity.
const quotes: List<Text> = ["\"", "'", "&quot;", "&apos;", "&#34;", "&#39;", "&#039;", "&#x27;"]

pub fn find(css: [u8], start: Int, syntax: Syntax) -> List<Link> {
  // A string is an address after @import, or if the innermost open parenthesis is an image-set's.
  var found = List<Link>(), at = start, follows_import = false, in_image_set = List<Bool>()
  while at < css.size {
    if css[at..].starts_with("/*") {
      at += 4 + (css[at + 2..].find_bytes("*/") else break)
      continue
    }

    url = url_at(css, at)
    if (url else string_at(css, at)) is some(value) {
      is_address = url is not none or follows_import or in_image_set.last() == true
      if is_address {
        found += links.if_relative(css[..value.end], value.start, syntax)
      }

      follows_import = false
      at = value.next
      continue
    }

    if css[at] == '(' { in_image_set.push(ends_with_word(css[..at], "image-set")) }
    if css[at] == ')' { _ = in_image_set.pop() }
    if not blanks.has(css[at]) { follows_import = ends_with_word(css[..at + 1], "@import") }
    at += if css[at] == '\\' { 2 } else { 1 }
  }

  found
}

fn ends_with_word(css: [u8], word: Str) -> Bool {
  css.last_items(word.size).equals_no_case_ascii(word)
}

// `next` is past whatever closes it.
data Value { start: Int, end: Int, next: Int }

fn url_at(css: [u8], at: Int) -> Value? {
  if not css[at..].first_items(4).equals_no_case_ascii("url(") { return none }

  start = css.skip(at + 4, blanks)
  quoted = string_at(css, start) else return value_until(css, start, ")")
  Value { ..quoted, next: value_until(css, quoted.next, ")").next }
}

fn string_at(text: [u8], at: Int) -> Value? {
  quote = try quotes.first_where(mark => text[at..].starts_with(mark))
  value_until(text, at + quote.size, quote)
}

// One that isn't closed ends with its line.
fn value_until(css: [u8], start: Int, close: Str) -> Value {
  var end = start
  while end < css.size and css[end] is not '\r' | '\n' {
    if css[end..].starts_with(close) { return Value { start, end, next: end + close.size } }
    end += if css[end] == '\\' { escapes.css_escape(css[end..]).1 } else { 1 }
  }

  Value { start, end, next: end }
}
