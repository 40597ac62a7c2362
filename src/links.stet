// Reads and rewrites one link.
import html
import system
import ./layouts { Layout }
import ./routes
import ./trees { Id, Tree }

// How a link's path is spelled.
pub type Syntax =
  | symlink
  | html_url  // with %20 and &amp;, and either kind of slash
  | text_url  // with %20, and a backslash before punctuation
  | plain     // with no escapes, and either kind of slash

// The path of a link, as it's written at `start` in its holder.
pub data Link { start: Int, written: List<u8>, syntax: Syntax }

pub fn Link.end(self) -> Int { @start + @written.size }

// The link in the address that runs from `start` to the end of `text`, if that's relative.
pub fn if_relative(text: [u8], start: Int, syntax: Syntax) -> List<Link> {
  url = text[start..].trim()
  var size = 0
  while size < url.size and (syntax is :plain or not ends_path(url, size)) { size += 1 }
  if not is_relative(url[..size]) { return [] }

  [Link { start: text.size - text[start..].trim_start().size, written: url[..size], syntax }]
}

fn ends_path(url: [u8], at: Int) -> Bool {
  url[at] == '?' or (url[at] == '#' and not url[..at].ends_with("&"))
}

// A colon in the first part marks a scheme or a drive.
fn is_relative(path: [u8]) -> Bool {
  first = path[..path.find_where(byte => byte is '/' | '\\') else path.size]
  not first.is_empty() and not first.has(':')
}

pub fn Link.route(self, tree: Tree, holder: Id) -> routes.Route {
  request = routes.Request {
    holder,
    parts: @parts().map(part => @syntax.decode(part)),
    is_absolute: @written.starts_with("/"),
    is_loose: @syntax is not :symlink,
  }

  routes.follow(tree, request)
}

// What has to be written instead, or none if the link will work as it is.
pub fn Link.adjusted(self, tree: Tree, layout: Layout, route: routes.Route) -> List<u8>? {
  detour = try route.detour(tree, layout)
  before = @parts()
  var after: List<List<u8>> = detour.map(part => match part {
    :up => copy "..".bytes
    :as_before(at) => before[at]
    :named(name) => @syntax.encode(name)
  })

  after.extend(before[route.followed..])
  if before[0].is_empty() {
    after.insert(0, [])
  } else if @needs_dot(before[0], after) {
    after.insert(0, ['.'])
  }

  if route.followed == before.size and before[before.size - 1].is_empty() { after.push([]) }

  written = after.join([@separator()])
  if written == @written { none } else { written }
}

fn Link.needs_dot(self, old_first: [u8], after: [List<u8>]) -> Bool {
  first = after.first() else return true
  if first == "..".bytes { return false }
  old_first == ".".bytes or (@syntax is not :symlink and is_misread_at_start(first))
}

// At the start of an address, a colon marks a scheme, a blank is skipped and a quote opens.
fn is_misread_at_start(name: [u8]) -> Bool {
  name.has(':') or name is [' ' | '\t' | '"' | '\'' | '<', ..]
}

fn Link.separator(self) -> u8 {
  @written.first_where(byte => @syntax.is_separator(byte)) else '/'
}

fn Link.parts(self) -> List<List<u8>> {
  var parts = List<List<u8>>()
  for part in @written.split_where(byte => @syntax.is_separator(byte)) {
    // A browser cancels "a/.." without looking at the disk, but the kernel goes into a.
    cancels = @syntax is not :symlink
      and part == "..".bytes
      and parts.last() is some(last)
      and last != "..".bytes
      and last != ".".bytes
    if cancels { _ = parts.pop() } else { parts.push(part) }
    if parts.is_empty() { parts.push(['.']) }
  }

  parts
}

fn Syntax.is_separator(self, byte: u8) -> Bool {
  byte == '/' or (byte == '\\' and self is :html_url | :plain)
}

fn Syntax.decode(self, part: [u8]) -> Text {
  url = match self {
    :symlink | :plain => return system.decode_file_name(part)
    :html_url => system.raw_name_bytes(html.unescape_attribute(system.decode_file_name(part)))
    :text_url => part.filter(byte => byte != '\\')
  }

  // A stray % stands for itself.
  system.decode_file_name(url.percent_decode() else url)
}

fn Syntax.encode(self, name: Str) -> List<u8> {
  bytes = system.raw_name_bytes(name)
  match self {
    :symlink | :plain => bytes
    :html_url | :text_url => bytes.percent_encode().into_bytes()
  }
}
