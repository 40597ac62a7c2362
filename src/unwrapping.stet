// Finds the needless folders in one folder, and lifts what they hold into it.
part of layouts

// Why a folder goes, and the one that will stand for it: its parent, or a download's inner folder.
data Unwrapping { reason: verdicts.Reason, heir: Id }

// Returns whether any folder went.
fn Layout.unwrap_children(
  edit self,
  tree: Tree,
  policy: names.Policy,
  folder: Id,
  mirrored: Id?,
) -> Bool {
  proved require @is_tidy(tree, policy), @holds_only_its_own(tree, folder), tree.is_folder(folder)
  proved require if mirrored is some(real) { tree.depth(real) < tree.depth(folder) }
  claim @is_tidied_from(old self, tree, policy, folder)

  subfolders = @subfolders(tree, folder)
  var needless = Map<Id, Unwrapping>()
  for child in subfolders {
    invariant @is_tidied_from(old self, tree, policy, folder)
    invariant @is_unmoved_since(old self)
    invariant every id, going in needless {
      @may_go_into(tree, policy, id, going.heir)
        and @parent(id) == folder
        and id != folder
        and (going.heir == folder or @parent(going.heir) == id)
    }

    if tree.nodes[child].shield is not none { continue }
    contents = @real_contents(tree, child)
    real = real_counterpart(tree, mirrored, child)
    inner = @downloaded(tree, child)
    facts = verdicts.Facts {
      name: tree.nodes[child].name,
      parent_name: tree.nodes[folder].name,
      is_empty: contents.is_empty(),
      downloaded: if inner is some(id) { tree.nodes[id].name } else { none },
      has_folders_beside: subfolders.size > 1,
      mirrors_a_folder: real is not none,
    }

    heir = inner else folder
    proof namesake_may_go(self, tree, policy, child, heir)
    proof needless_may_go(self, tree, policy, child, folder, facts.is_empty, real)
    prove if verdicts.why_needless(facts, policy) is not none {
      @may_go_into(tree, policy, child, heir)
    }

    match verdicts.why_needless(facts, policy) {
      none => if facts.is_empty { @keep(child, :named) }
      some(reason) => match @obstacle_to_removing(tree, child) {
        none => needless[child] = Unwrapping { reason, heir }
        some(obstacle) => @keep(child, obstacle)
      }
    }
  }

  if needless.is_empty() { return false }

  clashing = @clashing(tree, folder, needless.keys())
  prove every _, going in needless { not needless.has(going.heir) }
  for child, going in needless {
    invariant @is_tidied_from(old self, tree, policy, folder)
    invariant every id, other in needless { @may_go_into(tree, policy, id, other.heir) }

    if clashing.has(child) {
      @keep(child, :clash)
    } else {
      @unwrap(tree, policy, child, folder, going)
    }
  }

  @drop_gone(folder)
  needless.any((child, _) => not clashing.has(child))
}

// The needless folders that hold a name which another entry of `folder` has, or would lift. Case is
// ignored, since the files may go on to Windows or a Mac.
fn Layout.clashing(self, tree: Tree, folder: Id, needless: [Id]) -> Set<Id> {
  var wanted = @places[folder].contents.map(entry => (entry, @name_key(entry)))
  for entry in needless {
    for id in @real_contents(tree, entry) { wanted.push((entry, @name_key(id))) }
  }

  var owners = Map<Text, Id>(), contested = Set<Text>()
  for (entry, key) in wanted {
    if owners.get_or_insert(key, entry) != entry { contested.add(key) }
  }

  Set.of(needless.filter(entry => {
    @real_contents(tree, entry).any(id => contested.has(@name_key(id)))
  }))
}

// allow(slow-guard): lifting goes through the same contents anyway
fn Layout.unwrap(
  edit self,
  tree: Tree,
  policy: names.Policy,
  child: Id,
  folder: Id,
  going: Unwrapping,
) {
  require going.heir == folder
    or (@lone_subfolder(tree, child) == going.heir and @survives(going.heir))
  proved require @is_tidy(tree, policy), @holds_only_its_own(tree, folder), tree.is_folder(folder)
  proved require @may_go_into(tree, policy, child, going.heir)
  claim @is_tidied_from(old self, tree, policy, folder)
  claim every id: Id { @heir(id) == (old self).heir(id) or @heir(id) == going.heir }

  fate = Fate.unwrapped(going.reason)
  @lift(tree, child, folder, fate, going.heir)
  proof lifting_is_tidy(old self, self, tree, policy, child, folder, fate, going.heir, folder)
}
