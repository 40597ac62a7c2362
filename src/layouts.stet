// Works out, from the bottom up, where everything in a tree should end up.
part merges, layout_rules, path_rules

import unicode
import ./names
import ./trees { Id, Tree }
import ./verdicts

// Why a folder stays when the coordinator might expect it to go.
pub table Obstacle | note: Str {
  clash            | "names would clash"
  immovable        | "something in it can't be moved"
  named            | "no real files, but its name may be a place or a year"
  too_long         | "the joined name would be too long"
}

pub type Fate =
  | stays
  | kept(Obstacle)
  | unwrapped(verdicts.Reason)
  | merged(into: Id)
  | joined(into: Id)
  | deleted

// `parent` and `contents` are as they'll be afterwards. What's gone has the parent that it had
// last.
pub data Place { name: Text, parent: Id?, contents: List<Id>, fate: Fate = :stays }

// `clashes` has the pairs that hold back a wrapper or a repeat, if folders were to be merged.
pub type Layout { pub readonly places: SideTable<Id, Place>, pub readonly clashes: List<Pair> = [] }

pub fn Layout.new(tree: Tree, policy: names.Policy) -> Layout {
  claim result.is_sound(tree, policy)
  claim result.deletes_only_litter(tree)

  // No real file or shielded folder is removed or renamed, and nor is the top.
  claim every id: Id {
    if tree.is_real_file(id)
        or (tree.has(id) and tree.nodes[id].kind is :folder and tree.nodes[id].shield is not none)
        or Int(id) == 0 {
      result.keeps(id) and result.places[id].name == tree.nodes[id].name
    }
  }

  places = SideTable<Id, Place>.filled_by(tree.nodes, node => {
    Place { name: node.name, parent: node.parent, contents: node.children }
  })

  var layout = Layout { places }
  layout.tidy(tree, policy, tree.top(), none)
  clashes = if policy.merges { layout.clashes_left(tree, policy) } else { [] }
  if policy.joins { layout.join_below(tree, policy, tree.top()) }

  // A join may delete the litter that was in the way.
  layout.clashes = clashes.filter(pair => layout.places[pair.present].fate is not :deleted)
  layout
}

fn Place.survives(self) -> Bool { @fate is :stays | :kept(_) }

pub fn Layout.survives(self, id: Id) -> Bool { @places[id].survives() }
pub fn Layout.changes_nothing(self) -> Bool { @places.items.all(place => place.survives()) }

pub fn Layout.loses_a_folder_above(self, tree: Tree, id: Id) -> Bool {
  parent = tree.nodes[id].parent else return false
  not @survives(parent) or @loses_a_folder_above(tree, parent)
}

// The way down from the top afterwards. For what's gone, it leads to the folder that took its
// place.
pub fn Layout.lineage(self, id: Id) -> List<Id> {
  claim result.size > 0
  claim every folder: Id {
    if @passes(id, folder) and @places[folder].parent is not none { result[1..].has(folder) }
  }

  parent = @places[id].parent else return [id]
  match @places[id].fate {
    :stays | :kept(_) => @lineage(parent) + [id]
    :unwrapped(_) | :deleted => @lineage(parent)
    :merged(into) | :joined(into) => @lineage(into)
  }
}

pub fn Layout.path(self, id: Id) -> Text {
  claim every folder: Id {
    if @passes(id, folder) and @places[folder].parent is not none {
      names.includes(result, @places[folder].name)
    }
  }

  parts = @lineage(id)[1..].map(step => @places[step].name)
  proof names.path_includes_its_parts(parts)
  parts.join("/")
}

fn Layout.real_contents(self, tree: Tree, folder: Id) -> List<Id> {
  require @survives(folder)
  claim every entry in result { @places[folder].contents.has(entry) }
  claim every policy: names.Policy {
    every file: Id {
      if @is_sound(tree, policy)
          and tree.is_real_file(file)
          and tree.is_within(file, folder)
          and file != folder {
        any entry in result { tree.is_within(file, entry) }
      }
    }
  } by {
    file_is_reached(self, tree, policy, file, folder)
  }

  @places[folder].contents.filter(id => tree.nodes[id].kind is not :litter)
}

fn Layout.subfolders(self, tree: Tree, folder: Id) -> List<Id> {
  @places[folder].contents.filter(id => tree.nodes[id].kind is :folder)
}

// A Mac's zip repeats its folders below __MACOSX. There, `mirrored` is the real one for `folder`.
fn Layout.tidy(edit self, tree: Tree, policy: names.Policy, folder: Id, mirrored: Id?) {
  proved require @is_sound(tree, policy), @joins_nothing()
  proved require if mirrored is some(real) { tree.depth(real) < tree.depth(folder) }
  claim @is_sound(tree, policy) and @joins_nothing()

  if tree.nodes[folder].is_sealed() { return }

  for child in @subfolders(tree, folder) {
    is_mirror = tree.nodes[child].name == "__MACOSX"
    @tidy(tree, policy, child, if is_mirror { folder } else { namesake(tree, mirrored, child) })
  }

  // Lifting one folder can leave another alone, or end a clash.
  var blockers = Map<Id, Id>()
  while @unwrap_children(tree, policy, folder, mirrored)
    or (policy.merges and @merge_first(tree, policy, folder, edit blockers)) {}
}

fn namesake(tree: Tree, parent: Id?, folder: Id) -> Id? {
  claim if result is some(real) {
    tree.has(real)
      and tree.has(folder)
      and parent is not none
      and tree.nodes[real].kind is :folder
      and tree.nodes[real].parent == parent
      and tree.nodes[real].name == tree.nodes[folder].name
  }

  found = try tree.child(try parent, tree.nodes[folder].name)
  if tree.nodes[found].kind is :folder { found } else { none }
}

// Returns whether any folder went.
fn Layout.unwrap_children(
  edit self,
  tree: Tree,
  policy: names.Policy,
  folder: Id,
  mirrored: Id?,
) -> Bool {
  proved require @is_sound(tree, policy), @joins_nothing()
  proved require if mirrored is some(real) { tree.depth(real) < tree.depth(folder) }
  claim @is_sound(tree, policy) and @joins_nothing()

  subfolders = @subfolders(tree, folder)
  var needless = Map<Id, verdicts.Reason>()
  prove every child in subfolders {
    tree.is_within(child, folder) and child != folder and tree.nodes[child].kind is :folder
  }

  for child in subfolders {
    invariant @is_sound(tree, policy) and @joins_nothing()
    invariant every id, _ in needless {
      tree.has(id) and is_plain_folder(tree.nodes[id]) and may_go(tree, policy, id)
    }

    if tree.nodes[child].shield is not none { continue }
    contents = @real_contents(tree, child)
    facts = verdicts.Facts {
      name: tree.nodes[child].name,
      parent_name: tree.nodes[folder].name,
      is_empty: contents.is_empty(),
      has_folders_beside: subfolders.size > 1,
      mirrors_a_folder: namesake(tree, mirrored, child) is not none,
    }

    prove if facts.is_empty { holds_no_file(tree, child) }
    prove if names.says_as_much(facts.parent_name, facts.name) { is_said_by(tree, child, folder) }
    prove if facts.is_empty and namesake(tree, mirrored, child) is some(real) {
      is_said_by(tree, child, real)
    }

    prove if verdicts.why_needless(facts, policy) is not none { may_go(tree, policy, child) }
    match verdicts.why_needless(facts, policy) {
      none => if facts.is_empty { @keep(child, :named) }
      some(reason) if contents.all(id => tree.nodes[id].can_move()) => needless[child] = reason
      some(_) => @keep(child, :immovable)
    }
  }

  if needless.is_empty() { return false }

  clashing = @clashing(tree, folder, needless.keys())
  for child, reason in needless {
    invariant @is_sound(tree, policy) and @joins_nothing()

    if clashing.has(child) {
      @keep(child, :clash)
    } else {
      spec earlier = self
      @lift(tree, child, folder, :unwrapped(reason))
      proof lifting_is_sound(earlier, self, tree, policy, child, folder, :unwrapped(reason))
    }
  }

  @drop_gone(folder)
  needless.any((child, _) => not clashing.has(child))
}

// The needless folders that hold a name which another entry of `folder` has, or would lift. Case is
// ignored, since the files may go on to Windows or a Mac.
fn Layout.clashing(self, tree: Tree, folder: Id, needless: [Id]) -> Set<Id> {
  var wanted = @places[folder].contents.map(entry => (entry, @name_key(entry)))
  for entry in needless {
    for id in @real_contents(tree, entry) { wanted.push((entry, @name_key(id))) }
  }

  var owners = Map<Text, Id>(), contested = Set<Text>()
  for (entry, key) in wanted {
    if owners.get_or_insert(key, entry) != entry { contested.add(key) }
  }

  Set.of(needless.filter(entry => {
    @real_contents(tree, entry).any(id => contested.has(@name_key(id)))
  }))
}

pub fn Layout.name_key(self, id: Id) -> Text { unicode.name_key(@places[id].name) }

fn Layout.keep(edit self, folder: Id, obstacle: Obstacle) {
  require @survives(folder)
  claim @is_as_sound_as(old self)
  claim @places.items.size == old @places.items.size
  claim every id: Id {
    if @has(id) { @places[id].name == (old self).places[id].name }
  }

  @places[folder].fate = :kept(obstacle)
}

// Empties `source` into its parent, or a folder beside it. The parent lists it until `drop_gone`.
fn Layout.lift(edit self, tree: Tree, source: Id, target: Id, fate: Fate) {
  require @survives(source) and @survives(target) and source != target
  require @places[source].parent == if fate is :merged(_) { @places[target].parent } else { target }
  proved require @is_linked(tree)
  claim @is_lifted(old self, tree, source, target, fate, old @places[source].contents)

  @places[source].fate = fate
  contents = replace(edit @places[source].contents, [])
  for at, id in contents {
    invariant @is_lifted(old self, tree, source, target, fate, contents[..at])

    if tree.nodes[id].kind is :litter {
      @places[id].fate = :deleted
    } else {
      @places[id].parent = target
      @places[target].contents.push(id)
    }
  }
}

fn Layout.drop_gone(edit self, folder: Id) {
  claim @is_as_sound_as(old self)

  @places[folder].contents = @places[folder].contents.filter(id => @survives(id))
}

// This comes after all the unwrapping, so that no wrapper or repeat gets into a joined name.
fn Layout.join_below(edit self, tree: Tree, policy: names.Policy, folder: Id) {
  proved require @is_sound(tree, policy)
  claim @is_sound(tree, policy)

  if tree.nodes[folder].is_sealed() { return }

  var taken = Set.of(@places[folder].contents.map(id => @name_key(id)))
  for child in @subfolders(tree, folder) {
    invariant @is_sound(tree, policy)

    chain = @chain_from(tree, policy, child)
    if chain.outer.is_empty() { continue }
    if taken.add(unicode.name_key(chain.name)) {
      @join(tree, policy, chain, folder)
    } else {
      @keep(child, :clash)
    }
  }

  @drop_gone(folder)
  for child in @subfolders(tree, folder) { @join_below(tree, policy, child) }
}

fn Layout.join(edit self, tree: Tree, policy: names.Policy, chain: Chain, parent: Id) {
  require @survives(chain.innermost)
  proved require @is_sound(tree, policy), @allows(tree, chain), not chain.outer.is_empty()
  claim @is_sound(tree, policy)

  @places[chain.innermost].name = chain.name
  for outer in chain.outer {
    invariant @is_sound(tree, policy)
    invariant every id in chain.outer { @can_stand_for(tree, chain.innermost, id) }

    spec earlier = self
    @lift(tree, outer, parent, :joined(chain.innermost))
    proof lifting_is_sound(earlier, self, tree, policy, outer, parent, :joined(chain.innermost))
  }
}

// Folders that each hold only the next, and the name that they make together.
data Chain { outer: List<Id> = [], innermost: Id, name: Text }

fn Layout.chain_from(edit self, tree: Tree, policy: names.Policy, first: Id) -> Chain {
  proved require @is_sound(tree, policy)
  claim @is_sound(tree, policy)
  claim result.outer.is_empty() or @allows(tree, result)

  var chain = Chain { innermost: first, name: @places[first].name }
  if not is_ordinary(tree.nodes[first], policy) { return chain }

  while @real_contents(tree, chain.innermost) is [only] and is_ordinary(tree.nodes[only], policy) {
    invariant identical(self, old self) and @allows(tree, chain)

    prove chain.innermost < only and holds_files_of(tree, only, chain.innermost)
    chain.name = names.join(chain.name, @places[only].name) else {
      @keep(chain.innermost, :too_long)
      break
    }

    chain.outer.push(chain.innermost)
    chain.innermost = only
  }

  chain
}

// Only such a folder is joined or merged.
fn is_ordinary(node: trees.Node, policy: names.Policy) -> Bool {
  node.kind is :folder and node.shield is none and not policy.is_wrapper(node.name)
}
