// The kinds of thing that hold links.
import ./css_links
import ./gedcom_links
import ./html_links
import ./links { Link }
import ./markdown_links
import ./trees

pub type Format = symlink | html | xhtml | css | markdown | gedcom

// Why a holder's links can't be adjusted.
pub table Hindrance | note: Str {
  unreadable        | "you may not read it"
  read_only         | "you may not change its folder"
  not_replaceable   | "you may not replace it"
  not_plain_text    | "it's in UTF-16, or isn't text"
  has_base          | "it has a <base> tag"
  goes_unseen       | "one of them leaves this folder, and may come back into it"
  unknown_encoding  | "one of them isn't in UTF-8, and couldn't be followed"
  unspellable       | "its encoding can't spell a new name"
  mentions_path     | "it mentions a path that changes"
  not_listed        | "what's inside it wasn't read"
}

pub fn Format.for_node(node: trees.Node) -> Format? {
  match node.kind {
    :symlink(_) => :symlink
    :file => by_extension((try node.name.cut_last('.').1).lower_ascii())
    :folder | :litter | :special => none
  }
}

table by_extension(extension: Str) -> Format? {
  "html" or "htm"    => :html
  "xhtml"            => :xhtml
  "css"              => :css
  "md" or "markdown" => :markdown
  "ged"              => :gedcom
  else               => none
}

const office_endings: List<Text> = [
  ".doc", ".docx", ".xls", ".xlsx", ".ppt", ".pptx", ".odt", ".ods", ".odp", ".pdf", ".lnk",
]

// These may hold links too, but not as text that could be searched. PDFs and shortcuts count.
pub fn is_office_file(name: Str) -> Bool {
  lower = name.lower_ascii()
  office_endings.any(ending => lower.ends_with(ending))
}

// The links are in order, and don't overlap.
pub fn Format.links_in(self, contents: [u8]) -> List<Link> {
  if contents.is_empty() { return [] }
  if contents.has(0) { fail Hindrance.not_plain_text }

  match self {
    :symlink => [Link { start: 0, written: contents, syntax: :symlink }]
    :html => html_links.find(contents)
    :xhtml => html_links.find(contents, is_xhtml: true)
    :css => css_links.find(contents, 0)
    :markdown => markdown_links.find(contents)
    :gedcom => gedcom_links.find(contents)
  } catch html_links.HasBase {} {
    fail Hindrance.has_base
  }
}
