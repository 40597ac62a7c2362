// Works out, from the bottom up, where everything in a tree should end up.
import unicode
import ./names
import ./trees { Id, Tree }
import ./verdicts

// Why a folder stays when the coordinator might expect it to go.
pub table Obstacle | note: Str {
  clash            | "names would clash"
  immovable        | "something in it can't be moved"
  named            | "no real files, but its name may be a place or a year"
  too_long         | "the joined name would be too long"
}

pub type Fate = stays | kept(Obstacle) | unwrapped(verdicts.Reason) | joined(into: Id) | deleted

// `parent` and `contents` are as they'll be afterwards. What's gone has the parent that it had
// last.
pub data Place { name: Text, parent: Id?, contents: List<Id>, fate: Fate = :stays }

pub type Layout { pub readonly places: SideTable<Id, Place> }

pub fn Layout.new(tree: Tree, policy: names.Policy) -> Layout {
  places = SideTable<Id, Place>.filled_by(tree.nodes, node => {
    Place { name: node.name, parent: node.parent, contents: node.children }
  })

  var layout = Layout { places }
  layout.tidy(tree, policy, tree.top(), none)
  if policy.joins { layout.join_below(tree, policy, tree.top()) }
  layout
}

fn Place.survives(self) -> Bool { @fate is :stays | :kept(_) }

pub fn Layout.survives(self, id: Id) -> Bool { @places[id].survives() }
pub fn Layout.changes_nothing(self) -> Bool { @places.items.all(place => place.survives()) }

// The way down from the top afterwards. For what's gone, it leads to the folder that took its
// place.
pub fn Layout.lineage(self, id: Id) -> List<Id> {
  parent = @places[id].parent else return [id]
  match @places[id].fate {
    :stays | :kept(_) => @lineage(parent) + [id]
    :unwrapped(_) | :deleted => @lineage(parent)
    :joined(into) => @lineage(into)
  }
}

pub fn Layout.path(self, id: Id) -> Text {
  @lineage(id)[1..].map(step => @places[step].name).join("/")
}

fn Layout.real_contents(self, tree: Tree, folder: Id) -> List<Id> {
  @places[folder].contents.filter(id => tree.nodes[id].kind is not :litter)
}

fn Layout.subfolders(self, tree: Tree, folder: Id) -> List<Id> {
  @places[folder].contents.filter(id => tree.nodes[id].kind is :folder)
}

// A Mac's zip repeats its folders below __MACOSX. There, `mirrored` is the real one for `folder`.
fn Layout.tidy(edit self, tree: Tree, policy: names.Policy, folder: Id, mirrored: Id?) {
  if tree.nodes[folder].is_sealed() { return }

  for child in @subfolders(tree, folder) {
    is_mirror = tree.nodes[child].name == "__MACOSX"
    @tidy(tree, policy, child, if is_mirror { folder } else { namesake(tree, mirrored, child) })
  }

  // Lifting one folder can leave another alone, or end a clash.
  while @unwrap_children(tree, policy, folder, mirrored) {}
}

fn namesake(tree: Tree, parent: Id?, folder: Id) -> Id? {
  found = try tree.child(try parent, tree.nodes[folder].name)
  if tree.nodes[found].kind is :folder { found } else { none }
}

// Returns whether any folder went.
fn Layout.unwrap_children(
  edit self,
  tree: Tree,
  policy: names.Policy,
  folder: Id,
  mirrored: Id?,
) -> Bool {
  subfolders = @subfolders(tree, folder)
  var needless = Map<Id, verdicts.Reason>()
  for child in subfolders {
    if tree.nodes[child].shield is not none { continue }
    contents = @real_contents(tree, child)
    facts = verdicts.Facts {
      name: tree.nodes[child].name,
      parent_name: tree.nodes[folder].name,
      is_empty: contents.is_empty(),
      has_folders_beside: subfolders.size > 1,
      mirrors_a_folder: namesake(tree, mirrored, child) is not none,
    }

    match verdicts.why_needless(facts, policy) {
      none => if facts.is_empty { @places[child].fate = :kept(:named) }
      some(reason) if contents.all(id => tree.nodes[id].can_move()) => needless[child] = reason
      some(_) => @places[child].fate = :kept(:immovable)
    }
  }

  if needless.is_empty() { return false }

  clashing = @clashing(tree, folder, needless.keys())
  for child, reason in needless {
    if clashing.has(child) {
      @places[child].fate = :kept(:clash)
    } else {
      @lift(tree, child, folder, :unwrapped(reason))
    }
  }

  @drop_gone(folder)
  needless.any((child, _) => not clashing.has(child))
}

// The needless folders that hold a name which another entry of `folder` has, or would lift. Case is
// ignored, since the files may go on to Windows or a Mac.
fn Layout.clashing(self, tree: Tree, folder: Id, needless: [Id]) -> Set<Id> {
  var wanted = @places[folder].contents.map(entry => (entry, @name_key(entry)))
  for entry in needless {
    for id in @real_contents(tree, entry) { wanted.push((entry, @name_key(id))) }
  }

  var owners = Map<Text, Id>(), contested = Set<Text>()
  for (entry, key) in wanted {
    if owners.get_or_insert(key, entry) != entry { contested.add(key) }
  }

  Set.of(needless.filter(entry => {
    @real_contents(tree, entry).any(id => contested.has(@name_key(id)))
  }))
}

pub fn Layout.name_key(self, id: Id) -> Text { unicode.name_key(@places[id].name) }

// Empties `wrapper` into `parent`, which still lists it until `drop_gone`.
fn Layout.lift(edit self, tree: Tree, wrapper: Id, parent: Id, fate: Fate) {
  @places[wrapper].fate = fate
  for id in replace(edit @places[wrapper].contents, []) {
    if tree.nodes[id].kind is :litter {
      @places[id].fate = :deleted
    } else {
      @places[id].parent = parent
      @places[parent].contents.push(id)
    }
  }
}

fn Layout.drop_gone(edit self, folder: Id) {
  @places[folder].contents = @places[folder].contents.filter(id => @survives(id))
}

// This comes after all the unwrapping, so that no wrapper or repeat gets into a joined name.
fn Layout.join_below(edit self, tree: Tree, policy: names.Policy, folder: Id) {
  if tree.nodes[folder].is_sealed() { return }

  var taken = Set.of(@places[folder].contents.map(id => @name_key(id)))
  for child in @subfolders(tree, folder) {
    chain = @chain_from(tree, policy, child)
    if chain.outer.is_empty() { continue }
    if not taken.add(unicode.name_key(chain.name)) {
      @places[child].fate = :kept(:clash)
      continue
    }

    for outer in chain.outer { @lift(tree, outer, folder, :joined(chain.innermost)) }
    @places[chain.innermost].name = chain.name
  }

  @drop_gone(folder)
  for child in @subfolders(tree, folder) { @join_below(tree, policy, child) }
}

// Folders that each hold only the next, and the name that they make together.
data Chain { outer: List<Id> = [], innermost: Id, name: Text }

fn Layout.chain_from(edit self, tree: Tree, policy: names.Policy, first: Id) -> Chain {
  var chain = Chain { innermost: first, name: tree.nodes[first].name }
  if not can_join(tree.nodes[first], policy) { return chain }

  while @real_contents(tree, chain.innermost) is [only] and can_join(tree.nodes[only], policy) {
    chain.name = names.join(chain.name, tree.nodes[only].name) else {
      @places[chain.innermost].fate = :kept(:too_long)
      break
    }

    chain.outer.push(chain.innermost)
    chain.innermost = only
  }

  chain
}

fn can_join(node: trees.Node, policy: names.Policy) -> Bool {
  node.kind is :folder and node.shield is none and not policy.is_wrapper(node.name)
}
