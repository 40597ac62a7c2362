// Reads and rewrites one link.
import html
import system
import ./layouts { Layout }
import ./routes
import ./trees { Id, Tree }

// How a link's path is spelled.
pub type Syntax =
  | symlink
  | html_url      // with %20 and &amp;, and either kind of slash
  | markdown_url  // with %20 and &amp;, and a backslash before punctuation
  | css_url       // with %20, and a backslash before punctuation or a number in hex
  | text_url      // with %20
  | plain         // as in GEDCOM 5, with CONC lines, @@ and either kind of slash

// The path of a link, as it's written at `start` in its holder. If it `is_doubtful`, it may be
// prose.
pub data Link { start: Int, written: List<u8>, syntax: Syntax, is_doubtful: Bool = false }

pub fn Link.end(self) -> Int { @start + @written.size }

// The link in the address that runs from `start` to the end of `text`, if that's relative.
pub fn if_relative(
  text: [u8],
  start: Int,
  syntax: Syntax,
  is_doubtful: Bool = false,
) -> List<Link> {
  url = text[start..].trim()
  var size = 0
  while size < url.size and (syntax is :plain or not ends_path(url, size)) { size += 1 }
  if not is_relative(url[..size]) { return [] }

  url_start = text.size - text[start..].trim_start().size
  [Link { start: url_start, written: url[..size], syntax, is_doubtful }]
}

fn ends_path(url: [u8], at: Int) -> Bool {
  url[at] == '?' or (url[at] == '#' and not url[..at].ends_with("&"))
}

// A colon in the first part marks a scheme or a drive.
fn is_relative(path: [u8]) -> Bool {
  first = path[..path.find_where(byte => byte is '/' | '\\') else path.size]
  not first.is_empty() and not first.has(':')
}

pub fn Link.route(self, tree: Tree, holder: Id) -> routes.Route {
  request = routes.Request {
    holder,
    parts: @parts().map(part => @syntax.decode(part)),
    is_absolute: @written.starts_with("/"),
    is_loose: @syntax is not :symlink,
  }

  routes.follow(tree, request)
}

// Whether it stops at a name that may only seem to be missing, as one in ANSEL would.
pub fn Link.has_unknown_encoding(self, route: routes.Route) -> Bool {
  route.is_dead
    and @syntax is not :symlink
    and system.raw_name_bytes(@syntax.decode(@parts()[route.followed])).utf8() is none
}

// A transcription's words mustn't change just because one of them is a folder's name.
fn Link.is_prose(self, route: routes.Route) -> Bool {
  @is_doubtful and (route.is_dead or not @written.has('/'))
}

// It isn't if it's taken for prose, or if it may lead nowhere only for want of reading \ as a
// slash.
pub fn Link.is_followed(self, route: routes.Route) -> Bool {
  has_unread_slash = route.is_dead and @written.has('\\') and not @syntax.is_separator('\\')
  not @is_prose(route) and not has_unread_slash
}

// What has to be written instead, or none if the link will work as it is.
pub fn Link.adjusted(self, tree: Tree, layout: Layout, route: routes.Route) -> List<u8>? {
  if @is_prose(route) { return none }

  detour = try route.detour(tree, layout)
  before = @parts()
  var after: List<List<u8>> = detour.map(part => match part {
    :up => copy "..".bytes
    :as_before(at) => before[at]
    :named(name) => @syntax.encode(name)
  })

  after.extend(before[route.followed..])
  if before[0].is_empty() {
    after.insert(0, [])
  } else if @needs_dot(before[0], after) {
    after.insert(0, ['.'])
  }

  if route.followed == before.size and before[before.size - 1].is_empty() { after.push([]) }

  written = after.join([@separator()])
  if written == @written { none } else { written }
}

fn Link.needs_dot(self, old_first: [u8], after: [List<u8>]) -> Bool {
  first = after.first() else return true
  if first == "..".bytes { return false }
  old_first == ".".bytes or (@syntax is not :symlink and is_misread_at_start(first))
}

// At the start of an address, a colon marks a scheme, a blank is skipped and a quote opens.
fn is_misread_at_start(name: [u8]) -> Bool {
  name.has(':') or name is [' ' | '\t' | '"' | '\'' | '<', ..]
}

fn Link.separator(self) -> u8 {
  @written.first_where(byte => @syntax.is_separator(byte)) else '/'
}

fn Link.parts(self) -> List<List<u8>> {
  var parts = List<List<u8>>()
  for part in @written.split_where(byte => @syntax.is_separator(byte)) {
    // A browser cancels "a/.." without looking at the disk, but the kernel goes into a.
    cancels = @syntax is not :symlink
      and @syntax.decode(part) == ".."
      and parts.last() is some(last)
      and @syntax.decode(last) is not ".." | "."
    if cancels { _ = parts.pop() } else { parts.push(part) }
    if parts.is_empty() { parts.push(['.']) }
  }

  parts
}

fn Syntax.is_separator(self, byte: u8) -> Bool {
  byte == '/' or (byte == '\\' and self is :html_url | :plain)
}

fn Syntax.decode(self, part: [u8]) -> Text {
  url = match self {
    :symlink => return system.decode_file_name(part)
    :plain => return system.decode_file_name(without_continuations(part).replace("@@", "@"))
    :html_url => without_entities(part).filter(byte => byte is not '\t' | '\r' | '\n')
    :markdown_url => without_entities(part).filter(byte => byte != '\\')
    :css_url => without_css_escapes(part)
    :text_url => copy part
  }

  system.decode_file_name(url.percent_decode_lenient())
}

// Each later line begins as "2 CONC " does.
fn without_continuations(text: [u8]) -> List<u8> {
  lines = text.split_where(byte => byte is '\r' | '\n')
  lines[0] + lines[1..].flat_map(line => line.cut_bytes("CONC ").1 else [])
}

fn without_entities(text: [u8]) -> List<u8> {
  system.raw_name_bytes(html.unescape_attribute(system.decode_file_name(text)))
}

// An escape is a backslash, and then either a character, or up to six hex digits and perhaps a
// blank.
fn without_css_escapes(text: [u8]) -> List<u8> {
  var plain = List<u8>()
  for at, piece in text.split('\\').list() {
    size = min(piece.find_where(byte => byte.to_digit(16) is none) else piece.size, 6)
    if at > 0 and piece[..size].parse_digits(16) is some(number) {
      plain.extend("{Char.of(u32(number)) else '\u{fffd}'}")
      plain.extend(piece[size..].strip_prefix(" ") else piece[size..])
    } else {
      plain.extend(piece)
    }
  }

  plain
}

fn Syntax.encode(self, name: Str) -> List<u8> {
  bytes = system.raw_name_bytes(name)
  match self {
    :symlink | :plain => bytes
    :html_url | :markdown_url | :css_url | :text_url => bytes.percent_encode().into_bytes()
  }
}
