// Finds the links in whatever holds any, and works out the edits that they need.
import file_details
import io
import ./digests
import ./formats { Format, Hindrance }
import ./layouts { Layout }
import ./links { Link }
import ./mentions { ChangedPaths }
import ./routes
import ./sticky
import ./trees { Id, Tree }
import ./names

pub data Edit { link: Link, adjusted: List<u8> }

// `before` and `after` are digests of the holder's contents.
pub data Rewrite { holder: Id, edits: List<Edit>, before: Text, after: Text }

pub data Findings {
  rewrites: List<Rewrite> = [],
  hindered: List<(Id, Hindrance)> = [],
  office_files: Int = 0,
}

// A file that something links to is wanted, whatever its name, and so is what it links to.
pub fn spare_linked_litter(top: io.Folder, edit tree: Tree) {
  claim tree.marks_no_more_litter(old tree)

  if not tree.nodes.any(node => node.kind is :litter) { return }

  var unread = all_in(tree)
  while unread.pop() is some(holder) {
    invariant tree.marks_no_more_litter(old tree)

    found = links_in(top, tree, holder).1 catch Hindrance(_) { continue }  // `examine` reports it.
    for link in found {
      invariant tree.marks_no_more_litter(old tree)

      target = link.route(tree, holder).last_node() else continue
      if tree.nodes[target].kind is not :litter { continue }

      tree.count_as_real(target)
      if Format.for_node(tree.nodes[target]) is not none { unread.push(target) }
    }
  }
}

pub fn examine(top: io.Folder, tree: Tree, layout: Layout) -> Findings {
  var findings = Findings {}
  if layout.changes_nothing() { return findings }

  changed_ways = routes.names_on_changed_ways(tree, layout)
  changed_paths = ChangedPaths(tree, layout)
  for id: Id, node in tree.nodes {
    var followed = List<Link>()
    if Format.for_node(node) is not none {
      findings.add(top, tree, layout, id, changed_ways, edit followed) catch Hindrance(hindrance) {
        findings.hindered.push((id, hindrance))
        if hindrance is :unreadable { continue }
      }
    }

    if node.kind is :file {
      findings.search(top, tree, layout, id, changed_paths, followed)
    }
  }

  for id: Id, node in tree.nodes {
    if not node.was_listed() { findings.hindered.push((id, :not_listed)) }
  }

  findings
}

fn all_in(tree: Tree) -> List<Id> {
  var found = List<Id>()
  for id: Id, node in tree.nodes {
    if Format.for_node(node) is not none { found.push(id) }
  }

  found
}

// Returns the holder's contents too.
fn links_in(top: io.Folder, tree: Tree, holder: Id) -> (List<u8>, List<Link>) {
  path = tree.path(holder)
  found = contents_at(top, path) catch io.Error { reason: :denied, .. } {
    fail Hindrance.unreadable
  }

  contents = found else fail top.error(path, :changed)
  format = Format.for_node(tree.nodes[holder]) else panic("holders come from all_in")
  (contents, format.links_in(contents))
}

fn Findings.add(
  edit self,
  top: io.Folder,
  tree: Tree,
  layout: Layout,
  holder: Id,
  on_changed_ways: Set<Text>,
  edit followed: List<Link>,
) {
  (contents, found) = links_in(top, tree, holder)
  var edits = List<Edit>(), doubts = List<Hindrance>()
  for link in found {
    route = link.route(tree, holder)
    if route.may_come_back(on_changed_ways) { doubts.push_unique(:goes_unseen) }
    if link.has_unknown_encoding(route) { doubts.push_unique(:unknown_encoding) }
    if link.is_followed(route) { followed.push(link) }
    needed = link.adjusted(tree, layout, route) catch links.Unspellable {} {
      doubts.push_unique(:unspellable)
      continue
    }

    if needed is some(adjusted) { edits.push(Edit { link, adjusted }) }
  }

  for doubt in doubts { @hindered.push((holder, doubt)) }
  if edits.is_empty() { return }
  if tree.nodes[holder].parent is some(folder) and tree.nodes[folder].shield == :read_only {
    fail Hindrance.read_only
  }

  // It's replaced after it has moved.
  destination = layout.places[holder].parent else panic("the top holds no links")
  if not sticky.may_replace(top, tree.path(holder), tree.path(destination)) {
    fail Hindrance.not_replaceable
  }

  (before, after) = (digests.of(contents), digests.of(edited(contents, edits)))
  @rewrites.push(Rewrite { holder, before, after, edits })
}

// Warns of the paths in a file other than the links that were followed.
fn Findings.search(
  edit self,
  top: io.Folder,
  tree: Tree,
  layout: Layout,
  file: Id,
  changed_paths: ChangedPaths,
  followed: [Link],
) {
  if formats.is_office_file(tree.nodes[file].name) {
    @office_files += 1
    return
  }

  is_lifted = layout.loses_a_folder_above(tree, file)
  has_mention = changed_paths.are_in(top.open(tree.path(file)), followed, is_lifted) catch _ {
    return @hindered.push((file, :unreadable))  // One damaged file needn't stop the cleanup.
  }

  if has_mention { @hindered.push((file, :mentions_path)) }
}

// The edits have to be in order, and not overlap.
pub fn edited(contents: [u8], edits: [Edit]) -> List<u8> {
  var output = List<u8>(), copied = 0
  for change in edits {
    output.extend(contents[copied..change.link.start])
    output.extend(change.adjusted)
    copied = change.link.end()
  }

  output.extend(contents[copied..])
  output
}

// A file's bytes or a symbolic link's target. It's none if neither is there.
pub fn contents_at(top: io.Folder, path: Str) -> List<u8>? {
  match (try top.stat(path)).kind {
    :file => top.read(path)
    :link => file_details.link_target_in(top, path)
    else => none
  }
}
