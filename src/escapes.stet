// Reads the escapes in a text, and keeps track of where each part of it was written.
import html
import ./spans { Span }

// A kind of escape, and the bytes that one may begin with.
pub table Escaping | openers: AsciiSet {
  entities         | "&"
  markdown         | ascii_set("&\\")
  css              | "\\"
  url_breaks       | ascii_set("\t\r\n")  // A browser leaves these out of an address.
  continuations    | ascii_set("\r\n")    // GEDCOM's CONC lines
  at_signs         | "@"                  // GEDCOM 5 doubles each,
  first_at_sign    | "@"                  // and GEDCOM 7 only one that begins a value.
}

// `layers` has the escapes of each kind, in the order in which they were read.
pub type Unescaped { pub readonly text: List<u8>, layers: List<List<Escape>> }

data Escape { written: Span, meaning: Span }

// Each kind is read in what the one before it leaves.
pub fn Unescaped.new(written: [u8], escapings: [Escaping]) -> Unescaped {
  var unescaped = Unescaped { text: written, layers: [] }
  for escaping in escapings { unescaped.read(escaping) }
  unescaped
}

fn Unescaped.read(edit self, escaping: Escaping) {
  var text = List<u8>(), escapes = List<Escape>(), at = 0, copied = 0
  while @text[at..].find_in(escaping.openers) is some(skipped) {
    start = at + skipped
    at = start + 1
    (meaning, size) = escaping.escape_at(@text, start) else continue
    text.extend(@text[copied..start])
    at = start + size
    copied = at
    escapes.push(Escape {
      written: Span { start, end: at },
      meaning: Span { start: text.size, end: text.size + meaning.size },
    })

    text.extend(meaning)
  }

  if escapes.is_empty() { return }
  @text = text + @text[copied..]
  @layers.push(escapes)
}

// Where a part of `text` was written. An escape that means nothing is left out if it's at an end.
pub fn Unescaped.source_of(self, part: Span) -> Span {
  var span = part
  for layer in reverse @layers {
    before_start = layer.partition_point(escape => escape.meaning.end <= span.start)
    before_end = layer.partition_point(escape => escape.meaning.start < span.end)
    span = Span {
      start: span.start + shift_after(layer[..before_start]),
      end: span.end + shift_after(layer[..before_end]),
    }
  }

  span
}

fn shift_after(escapes: [Escape]) -> Int {
  last = escapes.last() else return 0
  last.written.end - last.meaning.end
}

// What the escape at `at` means, and its size, if one begins there.
fn Escaping.escape_at(self, text: [u8], at: Int) -> (List<u8>, Int)? {
  rest = text[at..]
  match self {
    :entities => entity(rest)
    :markdown => markdown_escape(rest)
    :css => css_escape(rest)
    :url_breaks => ([], 1)
    :continuations => ([], continuation_size(rest))
    :at_signs => if rest.starts_with("@@") { (['@'], 2) } else { none }
    :first_at_sign => if at == 0 and rest.starts_with("@@") { (['@'], 2) } else { none }
  }
}

fn entity(text: [u8]) -> (List<u8>, Int)? {
  (meaning, size) = try html.parse_reference(text[1..], in_attribute: true)
  (meaning.into_bytes(), size + 1)
}

// Unlike HTML, CommonMark needs an entity's semicolon, and limits its digits.
fn markdown_escape(text: [u8]) -> (List<u8>, Int)? {
  if text is ['\\', ..] {
    escaped = try text.get(1)
    return if escaped is '!'..='/' | ':'..='@' | '['..='`' | '{'..='~' {
      ([escaped], 2)
    } else {
      none
    }
  }

  (meaning, size) = try entity(text)
  is_valid = text[size - 1] == ';' and (text[1] != '#' or size <= "&#1234567;".size)
  if is_valid { (meaning, size) } else { none }
}

// `text` begins with a backslash. Next is a line break, which means nothing, or up to six hex
// digits and perhaps a blank, or else a character that means itself.
pub fn css_escape(text: [u8]) -> (List<u8>, Int) {
  digits = text[1..].first_items(6)
  end = 1 + (digits.find_where(byte => byte.to_digit(16) is none) else digits.size)
  blank_size = match text[end..] {
    ['\r', '\n', ..] => 2
    [' ' | '\t' | '\r' | '\n' | '\u{c}', ..] => 1
    else => 0
  }

  if text[1..end].parse_digits(16) is some(number) {
    return ("{Char.of(u32(number)) else '\u{fffd}'}".into_bytes(), end + blank_size)
  }

  match text.get(1) {
    none | some('\r' | '\n' | '\u{c}') => ([], 1 + blank_size)
    some(escaped) => ([escaped], 2)
  }
}

// From a line break to the value of the next line, which begins as "2 CONC " does.
fn continuation_size(text: [u8]) -> Int {
  tag = text.find_bytes("CONC") else return text.size
  tag + if text[tag..].starts_with("CONC ") { "CONC ".size } else { "CONC".size }
}
