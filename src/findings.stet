// Goes through a tree for the links that have to be adjusted, and the paths that may break.
import io
import ./adjustments { Adjustment, Edit, Rewrite }
import ./formats { Format, Hindrance }
import ./holders { Holder }
import ./layouts { Layout }
import ./mentions { ChangedPaths }
import ./routes
import ./spans { Span }
import ./trees { Id, Tree }

// An approval code depends on the order of `hindered`.
pub data Findings {
  rewrites: List<Rewrite> = [],
  hindered: List<(Id, Hindrance)> = [],
  office_files: Int = 0,
}

pub fn examine(top: io.Folder, tree: Tree, layout: Layout) -> Findings {
  if layout.changes_nothing() { return Findings {} }

  var examiner = Examiner {
    top,
    tree,
    layout,
    on_changed_ways: routes.names_on_changed_ways(tree, layout),
    changed_paths: ChangedPaths(tree, layout),
  }

  for id: Id, node in tree.nodes {
    match Format.for_node(node) {
      some(format) => examiner.examine_holder(id, format)
      none => examiner.search(id, followed: [])
    }
  }

  for id: Id, node in tree.nodes {
    if not node.was_listed() { examiner.warn(id, :not_listed) }
  }

  examiner.found
}

type Examiner {
  top: read io.Folder,
  tree: read Tree,
  layout: read Layout,
  on_changed_ways: Set<Text>,
  changed_paths: ChangedPaths,
  found: Findings = Findings {},
}

fn Examiner.warn(edit self, id: Id, hindrance: Hindrance) { @found.hindered.push((id, hindrance)) }

fn Examiner.examine_holder(edit self, id: Id, format: Format) {
  holder = Holder(@top, @tree, id, format) catch Hindrance(hindrance) {
    @warn(id, hindrance)
    if hindrance is not :unreadable { @search(id, followed: []) }
    return
  }

  Adjustment { edits, doubts, followed } = Adjustment(holder, @tree, @layout, @on_changed_ways)
  for doubt in doubts { @warn(id, doubt) }
  if not edits.is_empty() { @rewrite(holder, edits) }
  @search(id, followed)
}

fn Examiner.rewrite(edit self, holder: Holder, take edits: List<Edit>) {
  match holder.hindrance_to_replacing(@top, @tree, @layout) {
    some(hindrance) => @warn(holder.id, hindrance)
    none => @found.rewrites.push(Rewrite(holder, edits))
  }
}

// If it's a real file, warns of the paths in it other than the links that were followed.
fn Examiner.search(edit self, id: Id, followed: [Span]) {
  if @tree.nodes[id].kind is not :file { return }
  if formats.is_office_file(@tree.nodes[id].name) {
    @found.office_files += 1
    return
  }

  is_lifted = @layout.loses_a_folder_above(@tree, id)
  has_mention = @changed_paths.are_in(@top.open(@tree.path(id)), followed, is_lifted) catch _ {
    return @warn(id, :unreadable)  // One damaged file needn't stop the cleanup.
  }

  if has_mention { @warn(id, :mentions_path) }
}
