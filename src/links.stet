// Reads and rewrites one link, by its format's rules in syntaxes.stet.
part gedcom_names

import system
import ./escapes { Unescaped }
import ./layouts { Layout }
import ./routes
import ./spans { Span }
import ./syntaxes { Naming, Rules, Syntax, either_slash }
import ./trees { Id, Tree }

const query_or_fragment = ascii_set("?#")

// The path of a link, as it's written at `start` in its holder. If it `is_doubtful`, it may be
// prose.
pub data Link { start: Int, written: List<u8>, syntax: Syntax, is_doubtful: Bool = false }

// A link needs a new name that can't be written in it.
pub data Unspellable {}

pub fn Link.end(self) -> Int { @start + @written.size }

// The link in the address that runs from `start` to the end of `text`, if that's relative.
pub fn if_relative(
  text: [u8],
  start: Int,
  syntax: Syntax,
  is_doubtful: Bool = false,
) -> List<Link> {
  (written, rules) = (text[start..], syntax.rules())
  address = Unescaped(written, rules.escapings)
  var path = Span { start: 0, end: address.text.size }
  if rules.trims_blanks { path = path.without_blanks(address.text) }
  if rules.naming is :url { path = path.until(query_or_fragment, address.text) }
  if not is_relative(address.text[path.start..path.end]) { return [] }

  span = address.source_of(path)
  [Link { start: start + span.start, written: written[span.start..span.end], syntax, is_doubtful }]
}

// A colon in the first part marks a scheme or a drive.
fn is_relative(path: [u8]) -> Bool {
  first = path[..path.find_in(either_slash) else path.size]
  not first.is_empty() and not first.has(':')
}

pub fn Link.route(self, tree: Tree, holder: Id) -> routes.Route {
  rules = @syntax.rules()
  request = routes.Request {
    holder,
    parts: @segments().map(segment => segment.name(rules.naming)),
    is_absolute: @written.starts_with("/"),
    is_loose: not rules.is_read_by_kernel,
  }

  routes.follow(tree, request)
}

// Whether it stops at a name that may only seem to be missing, as one in ANSEL would.
pub fn Link.has_unknown_encoding(self, route: routes.Route) -> Bool {
  rules = @syntax.rules()
  route.is_dead
    and not rules.is_read_by_kernel
    and system.raw_name_bytes(@segments()[route.followed].name(rules.naming)).utf8() is none
}

// A transcription's words mustn't change just because one of them is a folder's name.
fn Link.is_prose(self, route: routes.Route) -> Bool {
  @is_doubtful and (route.is_dead or not @unescaped().text.has('/'))
}

// It isn't if it's taken for prose, or if it may lead nowhere only for want of reading \ as a
// slash.
pub fn Link.is_followed(self, route: routes.Route) -> Bool {
  has_unread_slash =
    route.is_dead and @written.has('\\') and @syntax.rules().backslash is not :slash
  not @is_prose(route) and not has_unread_slash
}

// What has to be written instead, or none if the link will work as it is.
pub fn Link.adjusted(self, tree: Tree, layout: Layout, route: routes.Route) -> List<u8>? {
  if @is_prose(route) { return none }

  detour = try route.detour(tree, layout)
  before = @segments()
  var after: List<Segment> = detour.map(part => match part {
    :up => Segment("..")
    :as_before(at) => before[at]
    :named(name) => Segment(@spell(name, tree, route) else fail Unspellable {})
  })

  after.extend(before[route.followed..])
  if before[0].text.is_empty() {
    after.insert(0, before[0])
  } else if @needs_dot(before[0], after) {
    after.insert(0, Segment("."))
  }

  last = before[before.size - 1]
  if route.followed == before.size and last.text.is_empty() { after.push(last) }

  written = joined(after, plain_slash_in(before))
  meaning = Unescaped(written, @syntax.rules().escapings).text
  if meaning == @unescaped().text { none } else { written }
}

fn Link.needs_dot(self, old_first: Segment, after: [Segment]) -> Bool {
  first = after.first() else return true
  if first.text == "..".bytes { return false }
  old_first.text == ".".bytes
    or (first != old_first and is_misread_at_start(first.text, @syntax.rules()))
}

fn is_misread_at_start(name: [u8], rules: Rules) -> Bool {
  (name.has(':') and not rules.is_read_by_kernel)
    or (name.first() is some(first) and rules.misread_at_start.has(first))
}

fn Link.unescaped(self) -> Unescaped { Unescaped(@written, @syntax.rules().escapings) }

// How a slash is written. A plain one may be a backslash.
type Slash = plain(u8) | escaped(List<u8>)

// No escape is as short as one byte.
fn Slash.new(written: [u8]) -> Slash {
  if written is [byte] { :plain(byte) } else { :escaped(written) }
}

// A part of a link between slashes, and the slash before it, if any, as they're written. In `text`,
// its escapes have been read.
data Segment { slash: Slash? = none, written: List<u8>, text: List<u8> }

fn Segment.new(written: [u8]) -> Segment { Segment { written, text: written } }

fn Segment.name(self, naming: Naming) -> Text {
  match naming {
    :url => system.decode_file_name(@text.percent_decode_lenient())
    :raw_bytes | :gedcom_5(_) => system.decode_file_name(@text)
  }
}

fn Link.segments(self) -> List<Segment> {
  (path, rules) = (@unescaped(), @syntax.rules())
  slashes = rules.backslash.slashes
  var segments = List<Segment>(), start = 0, slash = Span { start: 0, end: 0 }
  for text in path.text.split_where(byte => slashes.has(byte)) {
    end = start + text.size
    next_slash = path.source_of(Span { start: end, end: end + 1 })
    segment = Segment {
      slash: if start > 0 { Slash(@written[slash.start..slash.end]) } else { none },
      written: @written[slash.end..next_slash.start],
      text,
    }

    cancels = not rules.is_read_by_kernel
      and segment.name(rules.naming) == ".."
      and segments.last() is some(last)
      and last.name(rules.naming) is not ".." | "."
    if cancels { _ = segments.pop() } else { segments.push(segment) }
    if segments.is_empty() { segments.push(Segment(".")) }
    start = end + 1
    slash = next_slash
  }

  segments
}

// A link keeps the kind of slash that it had first.
fn plain_slash_in(segments: [Segment]) -> u8 {
  for segment in segments {
    if segment.slash is some(:plain(byte)) { return byte }
  }

  '/'
}

// An escaped slash stays with the name that it came before, since another could be read as more of
// the escape.
fn joined(segments: [Segment], plain_slash: u8) -> List<u8> {
  var written = List<u8>()
  for at, segment in segments {
    if at > 0 {
      match segment.slash {
        some(:escaped(escape)) => written.extend(escape)
        some(:plain(_)) | none => written.push(plain_slash)
      }
    }

    written.extend(segment.written)
  }

  written
}

// How a new name is written in this link, if it can be.
fn Link.spell(self, name: Str, tree: Tree, route: routes.Route) -> List<u8>? {
  match @syntax.rules().naming {
    :raw_bytes => system.raw_name_bytes(name)
    :url => system.raw_name_bytes(name).percent_encode().into_bytes()
    :gedcom_5(declared) => @spell_in_gedcom_5(name, declared, tree, route)
  }
}
