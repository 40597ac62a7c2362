// Proves that no place name or year is dropped from the paths that a layout gives. `Layout.new`
// claims the `is_sound` that these rules require.
part of layouts

// Each year in the name of a folder above a real file is in that file's path afterwards. That path
// begins below the top, whose own name counts too.
pub proof fn no_year_leaves_a_path(
  layout: Layout,
  tree: Tree,
  policy: names.Policy,
  file: Id,
  folder: Id,
  year: Text,
) {
  require layout.is_sound(tree, policy)
  require tree.is_real_file(file), tree.is_within(file, folder), file != folder
  require names.is_year(year), tree.nodes[folder].name.contains(year)
  claim if layout.path(file) returns path {
    path.contains(year) or tree.nodes[0].name.contains(year)
  }

  no_name_leaves_a_path(layout, tree, policy, file, folder)
  names.spelling_keeps_years(tree.nodes[folder].name, year)
}

// So is the whole of each such name, unless it's on the list of wrappers.
pub proof fn no_name_leaves_a_path(
  layout: Layout,
  tree: Tree,
  policy: names.Policy,
  file: Id,
  folder: Id,
) {
  require layout.is_sound(tree, policy)
  require tree.is_real_file(file), tree.is_within(file, folder), file != folder

  spec name = tree.nodes[folder].name
  claim if layout.path(file) returns path {
    names.spells(path, name)
      or names.spells(tree.nodes[0].name, name)
      or (policy.lists_wrapper(names.wording(name)) and names.has_no_year(name))
  }

  name_is_kept(layout, tree, policy, folder)
  prove every keeper: Id {
    if layout.keeps_name(tree, keeper, folder) and layout.path(file) returns path {
      names.spells(path, name) or names.spells(tree.nodes[0].name, name)
    }
  } by {
    way_passes(layout, tree, policy, file, keeper)
  }
}

// Even a folder with no real files leaves its name behind, unless that says nothing.
pub proof fn no_name_leaves_the_tree(layout: Layout, tree: Tree, policy: names.Policy, folder: Id) {
  require layout.is_sound(tree, policy)
  require tree.has(folder), tree.nodes[folder].kind is :folder

  claim says_nothing(tree, policy, folder) or any keeper: Id {
    layout.keeps(keeper) and names.spells(layout.places[keeper].name, tree.nodes[folder].name)
  }

  name_is_kept(layout, tree, policy, folder)
}

spec fn Layout.keeps_name(self, tree: Tree, keeper: Id, folder: Id) -> Bool {
  @keeps(keeper)
    and tree.has(folder)
    and names.spells(@places[keeper].name, tree.nodes[folder].name)
    and holds_files_of(tree, keeper, folder)
}

proof fn name_is_kept(layout: Layout, tree: Tree, policy: names.Policy, folder: Id) {
  require layout.is_sound(tree, policy), tree.has(folder), tree.nodes[folder].kind is :folder
  decreases tree.depth(folder)
  claim says_nothing(tree, policy, folder)
    or any keeper: Id { layout.keeps_name(tree, keeper, folder) }

  if layout.places[folder].fate is :unwrapped(_) {
    prove may_go(tree, policy, folder)
    prove every other: Id {
      if is_said_by(tree, folder, other) {
        says_nothing(tree, policy, folder)
          or any keeper: Id { layout.keeps_name(tree, keeper, folder) }
      }
    } by {
      name_is_kept(layout, tree, policy, other)
      names.saying_as_much_carries_over(tree.nodes[other].name, tree.nodes[folder].name)
      prove if says_nothing(tree, policy, other) { says_nothing(tree, policy, folder) }
      prove every keeper: Id {
        if layout.keeps_name(tree, keeper, other) { layout.keeps_name(tree, keeper, folder) }
      }
    }
  } else {
    keeper = layout.joined_into(tree, policy, folder)
    names.including_spells(layout.places[keeper].name, tree.nodes[folder].name)
    prove layout.keeps_name(tree, keeper, folder)
  }
}

// The folder that ends up with the name of one that stays or is joined.
spec fn Layout.joined_into(self, tree: Tree, policy: names.Policy, folder: Id) -> Id {
  decreases @places.items.size - Int(folder)
  claim if @is_sound(tree, policy)
      and @has(folder)
      and @places[folder].fate is :stays | :kept(_) | :joined(_) {
    @keeps(result)
      and names.includes(@places[result].name, @places[folder].name)
      and holds_files_of(tree, result, folder)
  }

  if @has(folder) and @places[folder].fate is :joined(inner) and folder < inner and @has(inner) {
    @joined_into(tree, policy, inner)
  } else {
    folder
  }
}

// `folder` is `id`, or is above it afterwards.
pub spec fn Layout.passes(self, id: Id, folder: Id) -> Bool {
  decreases Int(id)
  claim if result { @has(folder) }

  @keeps(id)
    and (id == folder
      or (@places[id].parent is some(parent) and parent < id and @passes(parent, folder)))
}

proof fn way_passes(layout: Layout, tree: Tree, policy: names.Policy, id: Id, folder: Id) {
  require layout.is_sound(tree, policy), layout.keeps(id), layout.keeps(folder)
  require tree.is_within(id, folder)
  decreases Int(id)
  claim layout.passes(id, folder)

  if id != folder and layout.places[id].parent is some(parent) {
    way_passes(layout, tree, policy, parent, folder)
  }
}
