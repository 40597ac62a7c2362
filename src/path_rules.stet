// Proves that no place name or year is dropped from the paths that a layout gives. `Layout.new`
// claims the `is_sound` that these rules require.
part of layouts

// Each year in the name of a folder above a real file is in that file's path afterwards. That path
// begins below the top, whose own name counts too.
pub proof fn no_year_leaves_a_path(
  layout: Layout,
  tree: Tree,
  policy: names.Policy,
  file: Id,
  folder: Id,
  year: Text,
) {
  require layout.is_sound(tree, policy)
  require tree.is_real_file(file), tree.is_within(file, folder), file != folder
  require names.is_year(year), tree.nodes[folder].name.contains(year)
  claim if layout.path(file) returns path {
    path.contains(year) or tree.nodes[0].name.contains(year)
  }

  // The path spells the whole name, and so has its years.
  no_name_leaves_a_path(layout, tree, policy, file, folder)
  names.spelling_keeps_years(tree.nodes[folder].name, year)
}

// So is the whole of each such name, apart from a download's number, unless it's on the list of
// wrappers.
pub proof fn no_name_leaves_a_path(
  layout: Layout,
  tree: Tree,
  policy: names.Policy,
  file: Id,
  folder: Id,
) {
  require layout.is_sound(tree, policy)
  require tree.is_real_file(file), tree.is_within(file, folder), file != folder

  spec name = tree.nodes[folder].name
  claim if layout.path(file) returns path {
    names.spells(path, name)
      or names.spells(tree.nodes[0].name, name)
      or (names.has_no_year(name) and any listed: Text {
        names.stands_for(listed, name) and policy.lists_wrapper(names.wording(listed))
      })
  }

  way_passes(layout, tree, file, folder)
  prove is_spent(tree, policy, folder)
    or names.spells(layout.places[layout.heir(folder)].name, name)
}

// Real files that shared a folder still share one.
pub proof fn no_batch_is_split(
  layout: Layout,
  tree: Tree,
  policy: names.Policy,
  first: Id,
  second: Id,
) {
  require layout.is_sound(tree, policy), tree.is_real_file(first), tree.is_real_file(second)
  require tree.nodes[first].parent == tree.nodes[second].parent
  claim layout.places[first].parent is some(folder)
    and layout.keeps(folder)
    and layout.places[second].parent == folder
}

// Even a folder with no real files leaves its name behind, unless that says nothing.
pub proof fn no_name_leaves_the_tree(layout: Layout, tree: Tree, policy: names.Policy, folder: Id) {
  require layout.is_sound(tree, policy)
  require tree.has(folder), tree.nodes[folder].kind is :folder
  decreases tree.depth(folder)

  claim says_nothing(tree, policy, folder) or any keeper: Id {
    layout.keeps(keeper) and names.spells(layout.places[keeper].name, tree.nodes[folder].name)
  }

  prove is_spent(tree, policy, folder) or layout.keeps_name(tree, layout.heir(folder), folder)
  prove every other: Id {
    if is_said_by(tree, folder, other) and holds_no_file(tree, folder) {
      says_nothing(tree, policy, folder)
        or any keeper: Id { layout.keeps_name(tree, keeper, folder) }
    }
  } by {
    no_name_leaves_the_tree(layout, tree, policy, other)
  }
}

spec fn Layout.keeps_name(self, tree: Tree, keeper: Id, folder: Id) -> Bool {
  @keeps(keeper)
    and tree.has(folder)
    and names.spells(@places[keeper].name, tree.nodes[folder].name)
}

// The first of all that `id` is heir to. It's lower for its parent, so no folder ends up in itself.
spec fn Layout.rank(self, id: Id) -> Int { @heirs.find(id) else 0 }

proof fn parent_ranks_lower(layout: Layout, tree: Tree, id: Id) {
  require layout.is_whole(tree)
  claim if layout.keeps(id)
      and tree.nodes[id].kind is not :litter
      and layout.parent(id) is some(parent) {
    layout.rank(parent) < layout.rank(id)
  }
}

// `folder` is `id`, or is above it afterwards.
pub spec fn Layout.passes(self, id: Id, folder: Id) -> Bool {
  decreases @rank(id)
  claim if result { @has(folder) }

  @keeps(id)
    and (id == folder
      or (@places[id].parent is some(parent)
        and @rank(parent) < @rank(id)
        and @passes(parent, folder)))
}

proof fn way_passes(layout: Layout, tree: Tree, id: Id, folder: Id) {
  require layout.is_whole(tree), tree.is_within(id, folder), tree.nodes[id].kind is not :litter
  decreases Int(id)
  claim layout.passes(layout.heir(id), layout.heir(folder))

  if id != folder and tree.nodes[id].parent is some(parent) {
    way_passes(layout, tree, parent, folder)
    parent_ranks_lower(layout, tree, layout.heir(id))
  }
}
