// Works out, from the bottom up, where everything in a tree should end up. This file has the
// walk, and the changes that unwrapping, merging and joining are all made of.
part unwrapping, merges, joins, layout_rules, path_rules

import unicode
import ./names
import ./trees { Id, Tree }
import ./verdicts

// Why a folder stays when the coordinator might expect it to go.
pub table Obstacle | note: Str {
  clash            | "names would clash"
  immovable        | "something in it can't be moved"
  pinned           | "you may not remove it"
  named            | "no real files, but its name may be a place or a year"
  too_long         | "the joined name would be too long"
}

pub type Fate =
  | stays
  | kept(Obstacle)
  | unwrapped(verdicts.Reason)
  | merged(into: Id)
  | joined(into: Id)
  | deleted

// `parent` and `contents` are as they'll be afterwards. What's gone has the parent that it had
// last.
pub data Place { name: Text, parent: Id?, contents: List<Id>, fate: Fate = :stays }

// - `clashes`: the pairs that hold back a wrapper or a repeat, if folders were to be merged.
// - `heirs`: for each folder, the one that stands for it now. That's itself if it stays.
pub type Layout {
  pub readonly places: SideTable<Id, Place>,
  pub readonly clashes: List<Pair> = [],
  heirs: ProofOnly<List<Id>>,
}

pub fn Layout.new(tree: Tree, policy: names.Policy) -> Layout {
  claim result.is_sound(tree, policy)
  claim result.deletes_only_litter(tree)

  // No real file or shielded folder is removed or renamed, and nor is the top.
  claim every id: Id {
    if tree.is_real_file(id)
        or (tree.has(id) and tree.nodes[id].kind is :folder and tree.nodes[id].shield is not none)
        or Int(id) == 0 {
      result.keeps(id) and result.places[id].name == tree.nodes[id].name
    }
  }

  places = SideTable<Id, Place>.filled_by(tree.nodes, node => {
    Place { name: node.name, parent: node.parent, contents: node.children }
  })

  var layout = Layout { places, heirs: proof_only(tree.ids()) }
  layout.tidy(tree, policy, tree.top(), none)
  prove layout.heirs_spell_names(tree, policy)
  clashes = if policy.merges { layout.clashes_left(tree, policy) } else { [] }
  if policy.joins { layout.join_below(tree, policy, tree.top()) }

  // A join may delete the litter that was in the way.
  layout.clashes = clashes.filter(pair => layout.places[pair.present].fate is not :deleted)
  layout
}

fn Place.survives(self) -> Bool { @fate is :stays | :kept(_) }

pub fn Layout.survives(self, id: Id) -> Bool { @places[id].survives() }
pub fn Layout.changes_nothing(self) -> Bool { @places.items.all(place => place.survives()) }

pub fn Layout.loses_a_folder_above(self, tree: Tree, id: Id) -> Bool {
  parent = tree.nodes[id].parent else return false
  not @survives(parent) or @loses_a_folder_above(tree, parent)
}

// The way down from the top afterwards. For what's gone, it leads to the folder that took its
// place.
pub fn Layout.lineage(self, id: Id) -> List<Id> {
  claim result.size > 0
  claim every folder: Id {
    if @passes(id, folder) and @places[folder].parent is not none { result[1..].has(folder) }
  }

  parent = @places[id].parent else return [id]
  match @places[id].fate {
    :stays | :kept(_) => @lineage(parent) + [id]
    :unwrapped(_) | :deleted => @lineage(parent)
    :merged(into) | :joined(into) => @lineage(into)
  }
}

pub fn Layout.path(self, id: Id) -> Text {
  claim every folder: Id {
    if @passes(id, folder) and @places[folder].parent is not none {
      names.includes(result, @places[folder].name)
    }
  }

  parts = @lineage(id)[1..].map(step => @places[step].name)
  proof names.path_includes_its_parts(parts)
  parts.join("/")
}

fn Layout.real_contents(self, tree: Tree, folder: Id) -> List<Id> {
  require @survives(folder)
  claim every entry in result { @places[folder].contents.has(entry) }
  claim if @is_linked(tree) {
    every id: Id {
      if @keeps(id) and @places[id].parent == folder and tree.nodes[id].kind is not :litter {
        result.has(id)
      }
    }
  }

  @places[folder].contents.filter(id => tree.nodes[id].kind is not :litter)
}

fn Layout.subfolders(self, tree: Tree, folder: Id) -> List<Id> {
  @places[folder].contents.filter(id => tree.nodes[id].kind is :folder)
}

// All that `folder` holds apart from litter, if that's one folder.
fn Layout.lone_subfolder(self, tree: Tree, folder: Id) -> Id? {
  [only] = @real_contents(tree, folder) else return none
  if tree.nodes[only].kind is :folder { only } else { none }
}

// It's a wrapper by its name alone, or it's a numbered download.
fn Layout.is_wrapper(self, tree: Tree, policy: names.Policy, folder: Id) -> Bool {
  policy.is_wrapper(tree.nodes[folder].name) or @downloaded(tree, folder) is not none
}

// The folder inside `folder`, if that's a numbered download.
fn Layout.downloaded(self, tree: Tree, folder: Id) -> Id? {
  inner = try @lone_subfolder(tree, folder)
  if names.is_download_of(tree.nodes[folder].name, tree.nodes[inner].name) { inner } else { none }
}

// A Mac's zip repeats its folders below __MACOSX. There, `mirrored` is the real one for `folder`.
fn Layout.tidy(edit self, tree: Tree, policy: names.Policy, folder: Id, mirrored: Id?) {
  proved require @is_tidy(tree, policy), @is_untouched(tree, folder), tree.is_folder(folder)
  proved require if mirrored is some(real) { tree.depth(real) < tree.depth(folder) }
  claim @is_tidied_from(old self, tree, policy, folder)

  if tree.nodes[folder].is_sealed() { return }

  children = tree.nodes[folder].children
  prove every child in children { tree.is_within(child, folder) }
  for at, child in children {
    // Each batch is first tidied by itself.
    invariant @is_tidied_from(old self, tree, policy, folder)

    // Tidying one leaves those after it as they were found.
    invariant every later in at..children.size { @is_untouched(tree, children[later]) }

    if tree.nodes[child].kind is not :folder { continue }
    is_mirror = tree.nodes[child].name == "__MACOSX"
    spec earlier = self
    @tidy(
      tree,
      policy,
      child,
      if is_mirror { folder } else { real_counterpart(tree, mirrored, child) },
    )
    prove tree.is_within(child, folder)
    prove @moves_only_within(earlier, tree, folder)
    prove every later in at + 1..children.size { @is_untouched(tree, children[later]) } by {
      sibling_is_untouched(earlier, self, tree, child, children[later])
    }
  }

  // Lifting one folder can leave another alone, or end a clash.
  var blockers = Map<Id, Id>()
  while @unwrap_children(tree, policy, folder, mirrored)
    or (policy.merges and @merge_first(tree, policy, folder, edit blockers)) {}
}

// The real folder that `folder`, below __MACOSX, is named after. `parent` is the one that its
// parent is named after.
fn real_counterpart(tree: Tree, parent: Id?, folder: Id) -> Id? {
  claim if result is some(real) {
    tree.has(real)
      and tree.has(folder)
      and parent is not none
      and tree.nodes[real].kind is :folder
      and tree.nodes[real].parent == parent
      and tree.nodes[real].name == tree.nodes[folder].name
  }

  found = try tree.child(try parent, tree.nodes[folder].name)
  if tree.nodes[found].kind is :folder { found } else { none }
}

// A folder can go only if all that it holds can be taken out, even its litter, and then it too.
fn Layout.obstacle_to_removing(self, tree: Tree, folder: Id) -> Obstacle? {
  if not @places[folder].contents.all(id => tree.nodes[id].can_move()) { return :immovable }
  if tree.nodes[folder].is_pinned { :pinned } else { none }
}

pub fn Layout.name_key(self, id: Id) -> Text { unicode.name_key(@places[id].name) }

fn Layout.keep(edit self, folder: Id, obstacle: Obstacle) {
  require @survives(folder)
  claim @is_unmoved_since(old self)

  @places[folder].fate = :kept(obstacle)
}

// Empties `source` into its parent, or a folder beside it. The parent lists it until `drop_gone`.
// `heir` stands for it from now on.
fn Layout.lift(edit self, tree: Tree, source: Id, target: Id, fate: Fate, heir: Id) {
  require @survives(source) and @survives(target) and source != target
  require @places[source].parent == if fate is :merged(_) { @places[target].parent } else { target }
  proved require @is_linked(tree)
  claim @is_lifted(old self, tree, source, target, fate, heir, old @places[source].contents)

  @places[source].fate = fate
  @heirs = proof_only(@heirs.map(earlier => if earlier == source { heir } else { earlier }))
  contents = replace(edit @places[source].contents, [])
  for at, id in contents {
    invariant @is_lifted(old self, tree, source, target, fate, heir, contents[..at])

    if tree.nodes[id].kind is :litter {
      @places[id].fate = :deleted
    } else {
      @places[id].parent = target
      @places[target].contents.push(id)
    }
  }
}

fn Layout.drop_gone(edit self, folder: Id) {
  claim @is_unmoved_since(old self)

  @places[folder].contents = @places[folder].contents.filter(id => @survives(id))
}

// Only such a folder is joined or merged.
fn Layout.is_ordinary(self, tree: Tree, policy: names.Policy, id: Id) -> Bool {
  is_unshielded_folder(tree.nodes[id]) and not @is_wrapper(tree, policy, id)
}

fn is_unshielded_folder(node: trees.Node) -> Bool { node.kind is :folder and node.shield is none }
