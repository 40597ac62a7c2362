// Finds the links in whatever holds any, and works out the edits that they need.
import codec
import file_details
import io
import sha256
import ./formats { Format, Hindrance }
import ./layouts { Layout }
import ./links { Link }
import ./trees { Id, Tree }

pub data Edit { link: Link, adjusted: List<u8> }

// `before` and `after` are digests of the holder's contents.
pub data Rewrite { holder: Id, edits: List<Edit>, before: Text, after: Text }

pub data Findings { rewrites: List<Rewrite> = [], hindered: List<(Id, Hindrance)> = [] }

// A file that something links to is wanted, whatever its name.
pub fn spare_linked_litter(top: io.Folder, edit tree: Tree) {
  if not tree.nodes.any(node => node.kind is :litter) { return }

  for holder in all_in(tree) {
    found = links_in(top, tree, holder).1 catch Hindrance(_) { continue }  // `examine` reports it.
    for link in found {
      if link.route(tree, holder).last_node() is some(target) { tree.count_as_real(target) }
    }
  }
}

pub fn examine(top: io.Folder, tree: Tree, layout: Layout) -> Findings {
  var findings = Findings {}
  if layout.changes_nothing() { return findings }

  for holder in all_in(tree) {
    needed = rewrite_of(top, tree, layout, holder) catch Hindrance(hindrance) {
      findings.hindered.push((holder, hindrance))
      continue
    }

    if needed is some(rewrite) { findings.rewrites.push(rewrite) }
  }

  findings
}

fn all_in(tree: Tree) -> List<Id> {
  var found = List<Id>()
  for id: Id, node in tree.nodes {
    if Format.for_node(node) is not none { found.push(id) }
  }

  found
}

// Returns the holder's contents too.
fn links_in(top: io.Folder, tree: Tree, holder: Id) -> (List<u8>, List<Link>) {
  path = tree.path(holder)
  found = contents_at(top, path) catch io.Error { reason: :denied, .. } {
    fail Hindrance.unreadable
  }

  contents = found else fail top.error(path, :changed)
  format = Format.for_node(tree.nodes[holder]) else panic("holders come from all_in")
  (contents, format.links_in(contents))
}

fn rewrite_of(top: io.Folder, tree: Tree, layout: Layout, holder: Id) -> Rewrite? {
  (contents, found) = links_in(top, tree, holder)
  edits = found.filter_map(link => Edit { link, adjusted: try link.adjusted(tree, layout, holder) })
  if edits.is_empty() { return none }
  if tree.nodes[holder].parent is some(folder) and tree.nodes[folder].shield == :read_only {
    fail Hindrance.read_only
  }

  Rewrite { holder, before: digest(contents), after: digest(edited(contents, edits)), edits }
}

// The edits have to be in order, and not overlap.
pub fn edited(contents: [u8], edits: [Edit]) -> List<u8> {
  var output = List<u8>(), copied = 0
  for change in edits {
    output.extend(contents[copied..change.link.start])
    output.extend(change.adjusted)
    copied = change.link.end()
  }

  output.extend(contents[copied..])
  output
}

// A file's bytes or a symbolic link's target. It's none if neither is there.
pub fn contents_at(top: io.Folder, path: Str) -> List<u8>? {
  match (try top.stat(path)).kind {
    :file => top.read(path)
    :link => file_details.link_target_in(top, path)
    else => none
  }
}

pub fn digest(contents: [u8]) -> Text { codec.hex(sha256.sha256(contents)) }
