// The rules by which each format spells a link's path.
import ./encodings { Encoding }
import ./escapes { Escaping }

// - `style_url`: CSS inside a page, as in a style attribute.
// - `gedcom_5_path`: `declared` is the encoding that the file's header gives.
pub type Syntax =
  | symlink
  | html_url
  | markdown_url
  | css_url
  | style_url
  | gedcom_5_path(declared: Encoding)
  | gedcom_7_url

pub data Rules {
  // These are read first, in this order, so an escape can stand for a slash.
  escapings: [Escaping],
  naming: Naming,
  backslash: Backslash,

  // The kernel wants each name exactly as it's on the disk, and goes into a to follow "a/..". Other
  // readers match names loosely, cancel "a/..", and take a colon in the first name for a scheme's.
  is_read_by_kernel: Bool = false,

  // Blanks at either end of an address don't count, even if they're escaped. Markdown keeps an
  // escaped one, so its plain ones are left out as the address is found.
  trims_blanks: Bool = true,

  // A path mustn't begin with one of these, which would be skipped or open something.
  misread_at_start: AsciiSet = blanks_and_quotes,
}

// How a name is written between slashes. A URL's may have %20, and %2F, which isn't a slash. Its
// path ends at a ? or a #.
pub type Naming = raw_bytes | url | gedcom_5(declared: Encoding)

// What a backslash is, and so what parts a path's names once its escapes have been read.
pub table Backslash | slashes: AsciiSet {
  slash             | either_slash
  slash_if_escaped  | either_slash
  no_slash          | "/"
}

pub const either_slash = ascii_set("/\\")
const blanks_and_quotes = ascii_set(" \t\"'<")
const blanks_quotes_and_at = ascii_set(" \t\"'<@")
const nothing = ascii_set("")

pub fn Syntax.rules(self) -> Rules {
  match self {
    :symlink => Rules {
      escapings: [],
      naming: :raw_bytes,
      backslash: :no_slash,
      is_read_by_kernel: true,
      trims_blanks: false,
      misread_at_start: nothing,
    }
    :html_url => Rules { escapings: [:entities, :url_breaks], naming: :url, backslash: :slash }
    :markdown_url => Rules {
      escapings: [:markdown],
      naming: :url,
      backslash: :no_slash,
      trims_blanks: false,
    }
    :css_url => Rules { escapings: [:css, :url_breaks], naming: :url, backslash: :slash_if_escaped }
    :style_url => Rules {
      escapings: [:entities, :css, :url_breaks],
      naming: :url,
      backslash: :slash_if_escaped,
    }
    :gedcom_5_path(declared) => Rules {
      escapings: [:continuations, :at_signs],
      naming: :gedcom_5(declared),
      backslash: :slash,
    }
    :gedcom_7_url => Rules {
      escapings: [:continuations, :first_at_sign],
      naming: :url,
      backslash: :no_slash,
      misread_at_start: blanks_quotes_and_at,
    }
  }
}
