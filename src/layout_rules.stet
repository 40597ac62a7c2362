// What holds of a layout after each change to it.
part of layouts

pub spec fn Layout.is_sound(self, tree: Tree, policy: names.Policy) -> Bool {
  @places.items.size == tree.nodes.size
    and @is_linked(tree)
    and @skips_only_the_gone(tree)
    and @is_fair(tree, policy)
}

pub spec fn Layout.has(self, id: Id) -> Bool { Int(id) < @places.items.size }

pub spec fn Layout.keeps(self, id: Id) -> Bool {
  @has(id) and @places[id].fate is :stays | :kept(_)
}

// Only litter is deleted, and only with its folder.
pub spec fn Layout.deletes_only_litter(self, tree: Tree) -> Bool {
  every id: Id {
    if @has(id) and @places[id].fate is :deleted {
      tree.has(id)
        and tree.nodes[id].kind is :litter
        and tree.nodes[id].parent is some(folder)
        and not @keeps(folder)
    }
  }
}

// Parents and contents agree, and what stays is in a folder that stays.
spec fn Layout.is_linked(self, tree: Tree) -> Bool {
  @places.items.size == tree.nodes.size
    and (every id: Id {
      if @has(id) {
        every entry in @places[id].contents { @has(entry) and @places[entry].parent == id }
      }
    })
    and every id: Id {
      if @has(id) {
        match @places[id].parent {
          none => Int(id) == 0 and @keeps(id) and @places[id].name == tree.nodes[id].name
          some(parent) => parent < id
            and tree.is_within(id, parent)
            and (if @keeps(id) { @keeps(parent) and @places[parent].contents.has(id) })
            and (if tree.nodes[id].kind is :litter { tree.nodes[id].parent == parent })
        }
      }
    }
}

// Nothing is lifted out of a folder that stays.
spec fn Layout.skips_only_the_gone(self, tree: Tree) -> Bool {
  every id: Id {
    every folder: Id {
      if tree.is_within(id, folder) and id != folder and @has(id) and @keeps(folder) {
        @places[id].parent is some(parent) and tree.is_within(parent, folder)
      }
    }
  }
}

spec fn Layout.is_fair(self, tree: Tree, policy: names.Policy) -> Bool {
  every id: Id {
    if @has(id) and tree.has(id) {
      (place, node) = (@places[id], tree.nodes[id])
      names.includes(place.name, node.name)
        and (place.name == node.name or is_plain_folder(node))
        and match place.fate {
          :stays | :kept(_) => true
          :deleted => node.kind is :litter and node.parent is some(folder) and not @keeps(folder)
          :unwrapped(_) => is_plain_folder(node) and may_go(tree, policy, id)
          :merged(_) => is_plain_folder(node)
          :joined(into) => is_plain_folder(node) and @can_stand_for(tree, into, id)
        }
    }
  }
}

spec fn is_plain_folder(node: trees.Node) -> Bool { node.kind is :folder and node.shield is none }

spec fn Layout.can_stand_for(self, tree: Tree, inner: Id, outer: Id) -> Bool {
  outer < inner
    and @has(inner)
    and tree.has(inner)
    and tree.nodes[inner].kind is :folder
    and @places[inner].fate is :stays | :kept(_) | :joined(_)
    and names.includes(@places[inner].name, @places[outer].name)
    and holds_files_of(tree, inner, outer)
}

spec fn Layout.joins_nothing(self) -> Bool {
  every id: Id {
    if @has(id) { @places[id].fate is not :joined(_) }
  }
}

// The other folder is nearer the top, so two can't each go on account of the other.
spec fn may_go(tree: Tree, policy: names.Policy, folder: Id) -> Bool {
  opaque
  says_nothing(tree, policy, folder) or any other: Id { is_said_by(tree, folder, other) }
}

spec fn is_said_by(tree: Tree, folder: Id, other: Id) -> Bool {
  tree.has(folder)
    and tree.has(other)
    and tree.nodes[other].kind is :folder
    and tree.depth(other) < tree.depth(folder)
    and names.says_as_much(tree.nodes[other].name, tree.nodes[folder].name)
    and holds_files_of(tree, other, folder)
}

// Its name has no year, and is a listed wrapper, or a listed label with no real file below it.
spec fn says_nothing(tree: Tree, policy: names.Policy, folder: Id) -> Bool {
  if not tree.has(folder) { return false }

  name = tree.nodes[folder].name
  names.has_no_year(name)
    and (policy.lists_wrapper(names.wording(name))
      or (names.lists_label(names.wording(name)) and holds_no_file(tree, folder)))
}

spec fn holds_no_file(tree: Tree, folder: Id) -> Bool {
  every file: Id {
    if tree.is_within(file, folder) { not tree.is_real_file(file) }
  }
}

spec fn holds_files_of(tree: Tree, folder: Id, other: Id) -> Bool {
  every file: Id {
    if tree.is_within(file, other) and tree.is_real_file(file) { tree.is_within(file, folder) }
  }
}

// Every real file that was below a folder which stays is still reached through it.
proof fn file_is_reached(layout: Layout, tree: Tree, policy: names.Policy, id: Id, folder: Id) {
  require layout.is_sound(tree, policy), layout.keeps(id), layout.keeps(folder)
  require tree.is_within(id, folder), id != folder, tree.nodes[id].kind is not :litter
  decreases Int(id)
  claim any entry in layout.places[folder].contents {
    tree.is_within(id, entry) and tree.nodes[entry].kind is not :litter
  }

  if layout.places[id].parent is some(parent) and parent != folder {
    file_is_reached(layout, tree, policy, parent, folder)
  }
}

spec fn Layout.is_as_sound_as(self, earlier: Layout) -> Bool {
  (if earlier.joins_nothing() { @joins_nothing() }) and every tree: Tree {
    every policy: names.Policy {
      if earlier.is_sound(tree, policy) { @is_sound(tree, policy) }
    }
  }
}

// This is `earlier`, once `lifted` have been taken out of `wrapper`.
spec fn Layout.is_lifted(
  self,
  earlier: Layout,
  tree: Tree,
  wrapper: Id,
  parent: Id,
  fate: Fate,
  lifted: [Id],
) -> Bool {
  @places.items.size == earlier.places.items.size
    and @places.items.size == tree.nodes.size
    and @has(wrapper)
    and @has(parent)
    and @places[wrapper].contents.is_empty()
    and (every id: Id {
      @places[parent].contents.has(id)
        == (earlier.places[parent].contents.has(id)
          or (lifted.has(id) and @has(id) and tree.nodes[id].kind is not :litter))
    })
    and every id: Id {
      if @has(id) {
        (now, was, is_litter) = (@places[id], earlier.places[id], tree.nodes[id].kind is :litter)
        now.name == was.name
          and (id == wrapper or id == parent or now.contents == was.contents)
          and (if lifted.has(id) and not is_litter {
            now.parent == parent
          } else {
            now.parent == was.parent
          })
          and (if id == wrapper {
            now.fate == fate
          } else if lifted.has(id) and is_litter {
            now.fate is :deleted
          } else {
            now.fate == was.fate
          })
      }
    }
}

proof fn lifting_is_sound(
  earlier: Layout,
  later: Layout,
  tree: Tree,
  policy: names.Policy,
  wrapper: Id,
  parent: Id,
  fate: Fate,
) {
  require earlier.is_sound(tree, policy),
    earlier.keeps(wrapper),
    earlier.places[wrapper].parent == parent
  require later.is_lifted(earlier, tree, wrapper, parent, fate, earlier.places[wrapper].contents)
  require is_plain_folder(tree.nodes[wrapper])
  require match fate {
    :unwrapped(_) => may_go(tree, policy, wrapper) and earlier.joins_nothing()
    :joined(into) => earlier.can_stand_for(tree, into, wrapper)
    :stays | :kept(_) | :merged(_) | :deleted => false
  }

  claim later.is_sound(tree, policy)
  claim if fate is :unwrapped(_) { later.joins_nothing() }

  prove later.is_linked(tree)
  prove later.is_fair(tree, policy)
}

spec fn Layout.allows(self, tree: Tree, chain: Chain) -> Bool {
  @is_named_in(tree, chain.innermost, chain.name) and every id in chain.outer {
    id < chain.innermost
      and @is_named_in(tree, id, chain.name)
      and holds_files_of(tree, chain.innermost, id)
  }
}

spec fn Layout.is_named_in(self, tree: Tree, id: Id, name: Str) -> Bool {
  @has(id)
    and tree.has(id)
    and is_plain_folder(tree.nodes[id])
    and names.includes(name, @places[id].name)
}
