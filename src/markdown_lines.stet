// Reads the margins of Markdown's lines, and tells which lines are fenced code.

const blanks = ascii_set(" \t")
const digits = ascii_set("0123456789")
const tab_width = 4

// The margin is its blanks and the marks of quotes and lists. `indent` is the column of its first
// list mark, or else of its content.
pub data Line {
  margin_size: Int,
  indent: Int,
  content_column: Int,
  quotes: Int,
  begins_item: Bool,
  content: List<u8>,
}

pub fn Line.new(text: [u8]) -> Line {
  var at = text.skip(0, blanks), quotes = 0, first_item: Int? = none
  while mark_size(text[at..]) is some(size) {
    if text[at] == '>' { quotes += 1 } else { first_item = first_item else at }
    at = text.skip(at + size, blanks)
  }

  Line {
    margin_size: at,
    indent: width(text[..first_item else at]),
    content_column: width(text[..at]),
    quotes,
    begins_item: first_item is not none,
    content: text[at..].trim_end(),
  }
}

fn mark_size(text: [u8]) -> Int? {
  if text is ['>', ..] | ['-' | '+' | '*', ' ' | '\t', ..] { return 1 }
  number_size = text.skip(0, digits)
  is_numbered = number_size > 0 and text[number_size..] is ['.' | ')', ' ' | '\t', ..]
  if is_numbered { number_size + 1 } else { none }
}

// A quote's marks take no columns, so what's quoted is read as it would be by itself.
fn width(margin: [u8]) -> Int {
  var columns = 0
  for byte in margin.replace("> ", "").replace(">", "") {
    columns += if byte == '\t' { tab_width - columns % tab_width } else { 1 }
  }

  columns
}

// A heading, a table's row, a rule or an empty line is no part of a paragraph.
pub fn Line.is_whole_block(self) -> Bool {
  @content.is_empty() or ["#", "|", "---", "==="].any(mark => @content.starts_with(mark))
}

// `item_columns` has the column of the content of each list item that's open.
pub type Fences { open: Fence? = none, item_columns: List<Int> = [] }

// The run of backticks or tildes that opened a block of code.
data Fence { mark: u8, size: Int, quotes: Int }

pub fn Fences.new() -> Fences { Fences {} }

// Takes each line in turn, and returns whether it's a fence or is inside one.
pub fn Fences.advance(edit self, line: Line) -> Bool {
  // Code ends with the quote or the list item that it's in.
  if line.quotes < (@open?.quotes else 0) { @open = none }
  while not line.content.is_empty() and line.indent < @item_column() {
    _ = @item_columns.pop()
    @open = none
  }

  was_open = @open is not none
  if not was_open and line.begins_item { @item_columns.push(line.content_column) }
  if line.content_column < @item_column() + tab_width {
    match @open {
      none => @open = line.fence()
      some(fence) => if fence.is_closed_by(line) { @open = none }
    }
  }

  was_open or @open is not none
}

fn Fences.item_column(self) -> Int { @item_columns.last() else 0 }

fn Line.fence(self) -> Fence? {
  if not @content.starts_with("```") and not @content.starts_with("~~~") { return none }

  mark = @content[0]
  size = @content.find_where(byte => byte != mark) else @content.size
  if mark == '`' and @content[size..].has('`') { return none }
  Fence { mark, size, quotes: @quotes }
}

fn Fence.is_closed_by(self, line: Line) -> Bool {
  line.content.size >= @size
    and line.content.all(byte => byte == @mark)
    and line.quotes == @quotes
    and not line.begins_item
}
