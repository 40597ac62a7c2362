// Finds the needless folders in one folder, and lifts what they hold into it.
part of layouts

// Why a folder goes, and the one that will stand for it: its parent, or a download's inner folder.
data Unwrapping { reason: verdicts.Reason, heir: Id }

// Returns whether any folder went.
fn Layout.unwrap_children(
  edit self,
  tree: Tree,
  policy: names.Policy,
  folder: Id,
  mirrored: Id?,
) -> Bool {
  proved require @is_tidy(tree, policy), @holds_only_its_own(tree, folder), tree.is_folder(folder)
  proved require if mirrored is some(real) { tree.depth(real) < tree.depth(folder) }
  claim @is_tidied_from(old self, tree, policy, folder)

  needless = @find_needless(tree, policy, folder, mirrored)
  if needless.is_empty() { return false }

  clashing = @clashing(tree, folder, needless.keys())

  // No heir goes in this round, so the order of lifting doesn't matter to the names that are kept.
  prove every _, going in needless { not needless.has(going.heir) }
  for child, going in needless {
    invariant @is_tidied_from(old self, tree, policy, folder)
    invariant every id, other in needless { @may_go_into(tree, policy, id, other.heir) }

    if clashing.has(child) {
      @keep(child, :clash)
    } else {
      @unwrap(tree, policy, child, folder, going)
    }
  }

  @drop_gone(folder)
  needless.any((child, _) => not clashing.has(child))
}

// The subfolders that go unless their contents clash. One that stays is marked with its obstacle.
fn Layout.find_needless(
  edit self,
  tree: Tree,
  policy: names.Policy,
  folder: Id,
  mirrored: Id?,
) -> Map<Id, Unwrapping> {
  proved require @is_tidy(tree, policy), @holds_only_its_own(tree, folder), tree.is_folder(folder)
  proved require if mirrored is some(real) { tree.depth(real) < tree.depth(folder) }
  claim @is_tidied_from(old self, tree, policy, folder)
  claim every id, going in result { @may_unwrap(tree, policy, id, folder, going.heir) }

  subfolders = @subfolders(tree, folder)
  parent = Parent { id: folder, mirrored, has_several_folders: subfolders.size > 1 }
  var needless = Map<Id, Unwrapping>()
  for child in subfolders {
    invariant @is_tidied_from(old self, tree, policy, folder)

    match @judge(tree, policy, child, parent) {
      :stays => {}
      :kept(obstacle) => @keep(child, obstacle)
      :goes(going) => needless[child] = going
    }
  }

  needless
}

// A folder whose subfolders are being judged. Below __MACOSX, `mirrored` is the real one for it.
data Parent { id: Id, mirrored: Id?, has_several_folders: Bool }

type Judgment = stays | kept(Obstacle) | goes(Unwrapping)

fn Layout.judge(self, tree: Tree, policy: names.Policy, child: Id, parent: Parent) -> Judgment {
  proved require @is_tidy(tree, policy), @holds_only_its_own(tree, parent.id)
  proved require tree.is_folder(parent.id), tree.is_folder(child), @parent(child) == parent.id
  proved require if parent.mirrored is some(real) { tree.depth(real) < tree.depth(parent.id) }
  claim if result is :goes(going) { @may_unwrap(tree, policy, child, parent.id, going.heir) }

  if tree.nodes[child].shield is not none { return :stays }

  downloaded = @downloaded(tree, child)
  facts = @facts_about(tree, child, parent, downloaded)
  reason = verdicts.why_needless(facts, policy) else {
    return if facts.is_empty { :kept(:named) } else { :stays }
  }

  if @obstacle_to_removing(tree, child) is some(obstacle) { return :kept(obstacle) }

  heir = downloaded else parent.id
  spec real = real_counterpart(tree, parent.mirrored, child)
  proof namesake_may_go(self, tree, policy, child, heir)
  proof needless_may_go(self, tree, policy, child, parent.id, facts.is_empty, real)
  :goes(Unwrapping { reason, heir })
}

fn Layout.facts_about(
  self,
  tree: Tree,
  child: Id,
  parent: Parent,
  downloaded: Id?,
) -> verdicts.Facts {
  verdicts.Facts {
    name: tree.nodes[child].name,
    parent_name: tree.nodes[parent.id].name,
    is_empty: @real_contents(tree, child).is_empty(),
    downloaded: if downloaded is some(inner) { tree.nodes[inner].name } else { none },
    has_folders_beside: parent.has_several_folders,
    mirrors_a_folder: real_counterpart(tree, parent.mirrored, child) is not none,
  }
}

// The needless folders that hold a name which another entry of `folder` has, or would lift. Case is
// ignored, since the files may go on to Windows or a Mac.
fn Layout.clashing(self, tree: Tree, folder: Id, needless: [Id]) -> Set<Id> {
  var wanted = @places[folder].contents.map(entry => (entry, @name_key(entry)))
  for entry in needless {
    for id in @real_contents(tree, entry) { wanted.push((entry, @name_key(id))) }
  }

  var owners = Map<Text, Id>(), contested = Set<Text>()
  for (entry, key) in wanted {
    if owners.get_or_insert(key, entry) != entry { contested.add(key) }
  }

  Set.of(needless.filter(entry => {
    @real_contents(tree, entry).any(id => contested.has(@name_key(id)))
  }))
}

// allow(slow-guard): lifting goes through the same contents anyway
fn Layout.unwrap(
  edit self,
  tree: Tree,
  policy: names.Policy,
  child: Id,
  folder: Id,
  going: Unwrapping,
) {
  require going.heir == folder
    or (@lone_subfolder(tree, child) == going.heir and @survives(going.heir))
  proved require @is_tidy(tree, policy), @holds_only_its_own(tree, folder), tree.is_folder(folder)
  proved require @may_go_into(tree, policy, child, going.heir)
  claim @is_tidied_from(old self, tree, policy, folder)
  claim every id: Id { @heir(id) == (old self).heir(id) or @heir(id) == going.heir }

  fate = Fate.unwrapped(going.reason)
  @lift(tree, child, folder, fate, going.heir)
  proof lifting_is_tidy(old self, self, tree, policy, child, folder, fate, going.heir, folder)
}
