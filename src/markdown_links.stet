// Finds the links in Markdown, as CommonMark defines them. What only other dialects take for a link
// is marked as doubtful.
import ./html_links
import ./links { Link }
import ./markdown_lines { Fences, Line }
import ./spans { Enclosed, Span }

const blanks = ascii_set(" \t")
const spaces = ascii_set(" \t\n")
const byte_order_mark = "\u{feff}"
const max_nesting = 32  // of the parentheses in an address, as in CommonMark's own reader

pub fn find(file: [u8]) -> List<Link> {
  var reader = Reader { text: file.replace("\r\n", " \n").replace("\r", "\n") }
  reader.read_lines(if file.starts_with(byte_order_mark) { byte_order_mark.size } else { 0 })

  // One address may read both as HTML and as Markdown, or have a code span in it.
  var apart = List<Link>()
  for link in (reader.found + html_links.find(reader.text)).sorted_by(other => other.start) {
    if file[link.start..link.end()] != link.written { continue }
    if link.start >= (apart.last()?.end() else 0) { apart.push(link) }
  }

  apart
}

// Code and margins are blanked out of `text` as it's read, so everything else keeps its position.
type Reader { text: List<u8>, found: List<Link> = [], open_brackets: Int = 0 }

fn Reader.blank_out(edit self, start: Int, end: Int) {
  for at in start..end { @text[at] = ' ' }
}

fn Reader.read_lines(edit self, first: Int) {
  var start = first, block_start = first, fences = Fences()
  while start < @text.size {
    end = start + @text[start..].find_or_end('\n')
    line = Line(@text[start..end])
    is_code = fences.advance(line)
    @blank_out(start, if is_code { end } else { start + line.margin_size })
    is_alone = is_code or line.is_whole_block()
    if is_alone or line.begins_item { @read_block(replace(edit block_start, start), start) }
    if is_alone { @read_block(replace(edit block_start, end), end) }
    if line.content.is_empty() { @open_brackets = 0 }
    start = end + 1
  }

  @read_block(block_start, @text.size)
}

// Reads a paragraph, a heading, a list's item or a table's row.
fn Reader.read_block(edit self, start: Int, end: Int) {
  var at = start, begins_line = true, follows_prose = false, unclosed = Set<Int>()
  while at < end {
    byte = @text[at]
    if spaces.has(byte) {
      begins_line = begins_line or byte == '\n'
      at += 1
      continue
    }

    if replace(edit begins_line, false) and label_end(@text[..end], at) is some(after) {
      if @read_address(after, end, :definition, is_doubtful: follows_prose) is some(next) {
        at = next
        continue
      }
    }

    follows_prose = true
    at = match @text[at..end] {
      ['\\', escaped, ..] if escaped != '\n' => at + 2
      ['`', ..] => @read_backticks(at, end, edit unclosed)
      ['[', ..] => {
        @open_brackets += 1
        at + 1
      }
      [']', ..] if @open_brackets > 0 => @read_closing_bracket(at, end)
      else => at + 1
    }
  }
}

// Like the next two, this returns where to read on.
fn Reader.read_closing_bracket(edit self, at: Int, end: Int) -> Int {
  @open_brackets -= 1
  if not @text[at..end].starts_with("](") { return at + 1 }
  @read_address(at + 2, end, :in_parentheses) else (at + 1)
}

// `unclosed` has the sizes of the runs of backticks that nothing in the rest of the block closes.
fn Reader.read_backticks(edit self, at: Int, end: Int, edit unclosed: Set<Int>) -> Int {
  inside = @text[..end].skip(at, "`")
  size = inside - at
  if unclosed.has(size) { return inside }

  if find_backticks(@text[..end], inside, size) is some(close) {
    // Backticks on two lines may be apostrophes in HTML or a table, so what's between is still
    // read.
    @blank_out(if @text[at..close].has('\n') { close } else { at }, close + size)
  } else {
    unclosed.add(size)
  }

  inside
}

// It's none unless there's certainly an address at `after`.
fn Reader.read_address(
  edit self,
  after: Int,
  end: Int,
  form: Form,
  is_doubtful: Bool = false,
) -> Int? {
  block = @text[..end]
  start = block.skip(after, spaces)
  if strict_address(block, start) is some(address) and form.end(block, address.next) is some(next) {
    if is_doubtful and block[start..next].contains("](") { return none }
    @found += link_at(block, Span { start: address.start, end: address.end }, is_doubtful)
    return if is_doubtful { none } else { next }
  }

  loose_end = try loose_address_end(block, start)
  @found += link_at(block, Span { start, end: loose_end }, is_doubtful: true)
  none
}

// Blanks at either end are dropped before any escape is read, so one that's escaped stays.
fn link_at(block: [u8], address: Span, is_doubtful: Bool) -> List<Link> {
  Span { start, end } = address.without_blanks(block)
  links.if_relative(block[..end], start, :markdown_url, is_doubtful)
}

fn find_backticks(block: [u8], from: Int, size: Int) -> Int? {
  var at = from
  loop {
    start = at + try block[at..].find('`')
    at = block.skip(start, "`")
    if at - start == size { return start }
  }
}

// The end of the "[label]:" at `start`. A footnote's "[^1]:" is followed by prose.
fn label_end(block: [u8], start: Int) -> Int? {
  if block[start] != '[' or block[start..].starts_with("[^") { return none }
  end = try delimited_end(block, start, ']')
  if block.get(end) == ':' { end + 1 } else { none }
}

// The end of a label, a title or an address in <>, which opens at `start` and can't nest.
fn delimited_end(block: [u8], start: Int, close: u8) -> Int? {
  var at = start + 1
  while at < block.size {
    if block[at] == close { return at + 1 }
    if block[at] == block[start] { return none }
    at += if block[at] == '\\' { 2 } else { 1 }
  }

  none
}

fn strict_address(block: [u8], start: Int) -> Enclosed? {
  if block.get(start) == '<' {
    next = try delimited_end(block, start, '>')
    return Enclosed { start: start + 1, end: next - 1, next }
  }

  end = try balanced_end(block, start, rest => spaces.has(rest[0]))
  Enclosed { start, end, next: end }
}

// Other dialects allow blanks in an address, and a picture's size after it, as in " =100x".
fn loose_address_end(block: [u8], start: Int) -> Int? {
  balanced_end(block, start, rest => {
    rest is ['\n' | '<', ..] | [']', '(', ..] | [' ', '"' | '\'' | '=', ..]
  })
}

// Where `stops` first holds, or a parenthesis closes that wasn't opened.
fn balanced_end(block: [u8], start: Int, stops: fn([u8]) -> Bool) -> Int? {
  var at = start, depth = 0
  while at < block.size and not stops(block[at..]) {
    if block[at] == '(' { depth += 1 }
    if block[at] == ')' { depth -= 1 }
    if depth < 0 { break }
    if depth > max_nesting { return none }
    at += if block[at..] is ['\\', '!'..='~', ..] { 2 } else { 1 }
  }

  at
}

type Form = in_parentheses | definition

// The end of a link whose address ends at `after`, if nothing but a title comes between.
fn Form.end(self, block: [u8], after: Int) -> Int? {
  @end_at(block, after) else @end_at(block, try title_end(block, after))
}

fn Form.end_at(self, block: [u8], after: Int) -> Int? {
  match self {
    :in_parentheses => {
      close = block.skip(after, spaces)
      if block.get(close) == ')' { close + 1 } else { none }
    }
    :definition => if block.get(block.skip(after, blanks)) is none | some('\n') {
      after
    } else {
      none
    }
  }
}

fn title_end(block: [u8], after: Int) -> Int? {
  start = block.skip(after, spaces)
  match try block.get(start) {
    '"' | '\'' => delimited_end(block, start, block[start])
    '(' => delimited_end(block, start, ')')
    else => none
  }
}
