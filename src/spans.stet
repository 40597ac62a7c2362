// Parts of a text, by their positions in it.

pub data Span { start: Int, end: Int }

// A part that quotes or brackets may enclose. `next` is past whatever closes it.
pub data Enclosed { start: Int, end: Int, next: Int }
