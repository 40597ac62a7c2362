// Searches a file's text, whatever its format, for a path that a cleanup changes.
import io
import system
import unicode
import ./layouts { Layout }
import ./spans { Span }
import ./trees { Id, Tree }

const head_size = 1024  // A file with a zero byte among this many isn't text.

// Its names are as `spelling` gives them.
// - `folder_sizes`: the sizes of the keys of `inside`.
// - `inside`: the names in the folders that go, by each folder's name.
// - `all`: every name in the tree.
pub type ChangedPaths {
  folder_sizes: Set<Size> = Set(),
  inside: Map<List<u8>, Names> = Map(),
  all: Names = Names {},
}

pub fn ChangedPaths.new(tree: Tree, layout: Layout) -> ChangedPaths {
  var paths = ChangedPaths {}
  for node in tree.nodes {
    name = spelling(system.raw_name_bytes(node.name))
    paths.all.add(name)
    if node.parent is some(parent)
        and not layout.survives(parent)
        and layout.exact_namesake(tree, parent) is none {
      folder = spelling(system.raw_name_bytes(tree.nodes[parent].name))
      paths.folder_sizes.add(folder.size)
      paths.inside.get_or_insert(folder, Names {}).add(name)
    }
  }

  paths
}

// The file `is_lifted` if a folder above it goes. `left_out` has to be in order. Only one piece of
// the file is in memory at a time.
pub fn ChangedPaths.are_in(self, file: io.File, left_out: [Span], is_lifted: Bool) -> Bool {
  var head = List.filled(head_size, u8(0))
  size = file.read_at(0, edit head)
  if head[..size].has(0) { return false }

  var search = Search { paths: self, is_lifted }, end: Size = 0
  while file.next_at(edit end) is some(piece) {
    if search.finds(without(left_out, piece, end - piece.size)) { return true }
  }

  search.finds([0])
}

// Puts zeros, which no name has, in place of the links in a piece that's at `start` in its file.
fn without(left_out: [Span], take piece: List<u8>, start: Int) -> List<u8> {
  end = start + piece.size
  for link in left_out[left_out.partition_point(earlier => earlier.end <= start)..] {
    if link.start >= end { break }
    for at in max(link.start, start)..min(link.end, end) { piece[at - start] = 0 }
  }

  piece
}

// A search of one text. `recent` is the end of what's been searched, where a path may have begun.
// `unfinished` is a character or a %20 that the last piece may have cut in two.
type Search {
  paths: read ChangedPaths,
  is_lifted: Bool,
  recent: List<u8> = [],
  unfinished: List<u8> = [],
}

fn Search.finds(edit self, piece: [u8]) -> Bool {
  bytes = @unfinished + piece
  whole = bytes.strip_suffix("%") else bytes.strip_suffix("%2") else bytes.trim_partial_char()
  text = @recent + spelling(whole)
  @unfinished = bytes[whole.size..]
  @recent = text.last_items(2 * @paths.all.longest + "../".size)

  var at = 0
  while text[at..].find('/') is some(slash) {
    at += slash + 1
    if @paths.meet_at_slash(text[..at - 1], text[at..], @is_lifted) { return true }
  }

  false
}

fn ChangedPaths.meet_at_slash(self, before: [u8], after: [u8], is_lifted: Bool) -> Bool {
  (is_lifted and before.ends_with("..") and @all.has_start_of(after))
    or @folder_sizes.any(size => @inside.get(before.last_items(size))?.has_start_of(after) == true)
}

// Nothing marks where a name ends in a text, so each size that there is has to be tried.
data Names { spellings: Set<List<u8>> = Set(), sizes: Set<Size> = Set(), longest: Size = 0 }

fn Names.add(edit self, name: [u8]) {
  @spellings.add(name)
  @sizes.add(name.size)
  @longest = max(@longest, name.size)
}

fn Names.has_start_of(self, text: [u8]) -> Bool {
  @sizes.any(size => @spellings.has(text.first_items(size)))
}

// Bytes that aren't UTF-8 still match themselves.
fn spelling(text: [u8]) -> List<u8> {
  plain = text.replace("%20", " ").replace("\\", "/")
  unicode.fold_simple(system.decode_file_name(plain)).into_bytes()
}
