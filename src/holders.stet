// Reads the things that hold links, which are symbolic links and documents.
import file_details
import io
import ./formats { Format, Hindrance }
import ./layouts { Layout }
import ./links { Link }
import ./sticky
import ./trees { Id, Tree }

pub data Holder { id: Id, contents: List<u8>, links: List<Link> }

// Fails with a Hindrance if its links can't be found.
pub fn Holder.new(top: io.Folder, tree: Tree, id: Id, format: Format) -> Holder {
  path = tree.path(id)
  found = contents_at(top, path) catch io.Error { reason: :denied, .. } {
    fail Hindrance.unreadable
  }

  contents = found else fail top.error(path, :changed)
  Holder { id, links: format.links_in(contents), contents }
}

// A file's bytes or a symbolic link's target. It's none if neither is there.
pub fn contents_at(top: io.Folder, path: Str) -> List<u8>? {
  match (try top.stat(path)).kind {
    :file => top.read(path)
    :link => file_details.link_target_in(top, path)
    else => none
  }
}

// What stops this user giving it a new version, if anything does.
pub fn Holder.hindrance_to_replacing(
  self,
  top: io.Folder,
  tree: Tree,
  layout: Layout,
) -> Hindrance? {
  if tree.nodes[@id].parent is some(folder) and tree.nodes[folder].shield == :read_only {
    return :read_only
  }

  // It's replaced after it has moved.
  destination = layout.places[@id].parent else panic("the top holds no links")
  if sticky.may_replace(top, tree.path(@id), tree.path(destination)) {
    none
  } else {
    :not_replaceable
  }
}

// A file that something links to is wanted, whatever its name, and so is what it links to.
pub fn spare_linked_litter(top: io.Folder, edit tree: Tree) {
  claim tree.marks_no_more_litter(old tree)

  if not tree.nodes.any(node => node.kind is :litter) { return }

  var unread = all_in(tree)
  while unread.pop() is some((id, format)) {
    invariant tree.marks_no_more_litter(old tree)

    holder = Holder(top, tree, id, format) catch Hindrance(_) { continue }  // It's warned of later.
    for link in holder.links {
      target = link.route(tree, id).last_node() else continue
      if tree.nodes[target].kind is not :litter { continue }

      tree.count_as_real(target)
      if Format.for_node(tree.nodes[target]) is some(found) { unread.push((target, found)) }
    }
  }
}

fn all_in(tree: Tree) -> List<(Id, Format)> {
  var found = List<(Id, Format)>()
  for id: Id, node in tree.nodes {
    if Format.for_node(node) is some(format) { found.push((id, format)) }
  }

  found
}
