// Parts of a text, by their positions in it.

pub data Span { start: Int, end: Int }

// This part of `text`, without the blanks at either end of it.
pub fn Span.without_blanks(self, text: [u8]) -> Span {
  start = @end - text[@start..@end].trim_start().size
  Span { start, end: start + text[start..@end].trim_end().size }
}

// This part of `text`, as far as the first of `stops` in it.
pub fn Span.until(self, stops: AsciiSet, text: [u8]) -> Span {
  size = text[@start..@end].find_in(stops) else return self
  Span { start: @start, end: @start + size }
}

// A part that quotes or brackets may enclose. `next` is past whatever closes it.
pub data Enclosed { start: Int, end: Int, next: Int }
