// What holds of a layout after each change to it.
part of layouts

pub spec fn Layout.is_sound(self, tree: Tree, policy: names.Policy) -> Bool {
  @is_whole(tree) and @heirs_spell_names(tree, policy)
}

// This holds until names are joined.
spec fn Layout.is_tidy(self, tree: Tree, policy: names.Policy) -> Bool {
  @is_whole(tree) and @heirs_have_names(tree, policy)
}

spec fn Layout.is_whole(self, tree: Tree) -> Bool {
  @is_linked(tree) and @is_fair(tree) and @heirs_follow(tree)
}

pub spec fn Layout.has(self, id: Id) -> Bool { Int(id) < @places.items.size }

pub spec fn Layout.keeps(self, id: Id) -> Bool {
  @has(id) and @places[id].fate is :stays | :kept(_)
}

spec fn Layout.heir(self, id: Id) -> Id {
  if Int(id) < @heirs.size { @heirs[Int(id)] } else { id }
}

// Only litter is deleted, and only with its folder.
pub spec fn Layout.deletes_only_litter(self, tree: Tree) -> Bool {
  every id: Id {
    if @has(id) and @places[id].fate is :deleted {
      tree.has(id)
        and tree.nodes[id].kind is :litter
        and tree.nodes[id].parent is some(folder)
        and not @keeps(folder)
    }
  }
}

// Parents and contents agree, and what stays is in a folder that stays.
spec fn Layout.is_linked(self, tree: Tree) -> Bool {
  @places.items.size == tree.nodes.size
    and @heirs.size == tree.nodes.size
    and (every id: Id {
      if @has(id) {
        every entry in @places[id].contents { @has(entry) and @places[entry].parent == id }
      }
    })
    and every id: Id {
      if @has(id) {
        match @places[id].parent {
          none => Int(id) == 0 and @keeps(id) and @places[id].name == tree.nodes[id].name
          some(parent) => Int(id) != 0
            and tree.is_folder(parent)
            and (if @keeps(id) { @keeps(parent) and @places[parent].contents.has(id) })
            and (if tree.nodes[id].kind is :litter { tree.nodes[id].parent == parent })
        }
      }
    }
}

spec fn Layout.is_fair(self, tree: Tree) -> Bool {
  every id: Id {
    if @has(id) and tree.has(id) {
      (place, node) = (@places[id], tree.nodes[id])
      (place.name == node.name or is_plain_folder(node)) and match place.fate {
        :stays | :kept(_) => true
        :deleted => node.kind is :litter and node.parent is some(folder) and not @keeps(folder)
        :unwrapped(_) | :merged(_) | :joined(_) => is_plain_folder(node)
      }
    }
  }
}

spec fn is_plain_folder(node: trees.Node) -> Bool { node.kind is :folder and node.shield is none }

// Whatever was in a folder is now in that folder's heir, unless the two have the same heir.
spec fn Layout.heirs_follow(self, tree: Tree) -> Bool {
  (every id: Id {
    if @keeps(id) or not tree.is_folder(id) { @heir(id) == id }
  })
    and (every id: Id {
      if tree.is_folder(id) { @keeps(@heir(id)) and tree.is_folder(@heir(id)) }
    })
    and every id: Id {
      if tree.has(id)
          and tree.nodes[id].kind is not :litter
          and tree.nodes[id].parent is some(parent) {
        @heir(id) == @heir(parent)
          or (@has(@heir(id)) and @places[@heir(id)].parent == @heir(parent))
      }
    }
}

spec fn Layout.heirs_have_names(self, tree: Tree, policy: names.Policy) -> Bool {
  (every id: Id {
    if @has(id) and tree.has(id) { @places[id].name == tree.nodes[id].name }
  })
    and every id: Id {
      if tree.is_folder(id) and tree.has(@heir(id)) {
        is_spent(tree, policy, id)
          or names.stands_for(tree.nodes[@heir(id)].name, tree.nodes[id].name)
      }
    }
}

spec fn Layout.heirs_spell_names(self, tree: Tree, policy: names.Policy) -> Bool {
  every id: Id {
    if tree.is_folder(id) and @has(@heir(id)) {
      is_spent(tree, policy, id) or names.spells(@places[@heir(id)].name, tree.nodes[id].name)
    }
  }
}

// No file's path needs this name. The other folder is nearer the top, so two can't each go on
// account of the other.
spec fn is_spent(tree: Tree, policy: names.Policy, folder: Id) -> Bool {
  opaque
  says_nothing(tree, policy, folder)
    or (holds_no_file(tree, folder) and any other: Id { is_said_by(tree, folder, other) })
}

spec fn is_said_by(tree: Tree, folder: Id, other: Id) -> Bool {
  tree.has(folder)
    and tree.is_folder(other)
    and tree.depth(other) < tree.depth(folder)
    and names.stands_for(tree.nodes[other].name, tree.nodes[folder].name)
}

// Its name has no year, and is a listed wrapper, or a listed label with no real file below it.
spec fn says_nothing(tree: Tree, policy: names.Policy, folder: Id) -> Bool {
  if not tree.has(folder) { return false }

  name = tree.nodes[folder].name
  names.has_no_year(name) and any listed: Text {
    names.stands_for(listed, name)
      and (policy.lists_wrapper(names.wording(listed))
        or (names.lists_label(names.wording(listed)) and holds_no_file(tree, folder)))
  }
}

spec fn holds_no_file(tree: Tree, folder: Id) -> Bool {
  every file: Id {
    if tree.is_within(file, folder) { not tree.is_real_file(file) }
  }
}

// Apart from litter, `folder` now holds nothing but `only`.
spec fn Layout.holds_at_most(self, tree: Tree, folder: Id, only: Id?) -> Bool {
  every id: Id {
    if @keeps(id) and tree.has(id) and @places[id].parent == folder {
      tree.nodes[id].kind is :litter or only == id
    }
  }
}

// No name that's needed is lost if `target` takes the place of `source`.
spec fn Layout.may_go_into(self, tree: Tree, policy: names.Policy, source: Id, target: Id) -> Bool {
  tree.has(source)
    and is_plain_folder(tree.nodes[source])
    and tree.is_folder(target)
    and every id: Id {
      if tree.is_folder(id) and @heir(id) == source {
        is_spent(tree, policy, id) or names.stands_for(tree.nodes[target].name, tree.nodes[id].name)
      }
    }
}

// `child` is in `folder`, and `heir` may take its place. That's `folder`, or a folder in `child`.
spec fn Layout.may_unwrap(
  self,
  tree: Tree,
  policy: names.Policy,
  child: Id,
  folder: Id,
  heir: Id,
) -> Bool {
  @may_go_into(tree, policy, child, heir)
    and @parent(child) == folder
    and child != folder
    and (heir == folder or @parent(heir) == child)
}

proof fn namesake_may_go(layout: Layout, tree: Tree, policy: names.Policy, source: Id, target: Id) {
  require layout.heirs_have_names(tree, policy)
  require tree.has(source), is_plain_folder(tree.nodes[source]), tree.is_folder(target)
  claim if names.stands_for(tree.nodes[target].name, tree.nodes[source].name) {
    layout.may_go_into(tree, policy, source, target)
  }
}

// `mirrored` is the real folder that one below __MACOSX is named after.
proof fn needless_may_go(
  layout: Layout,
  tree: Tree,
  policy: names.Policy,
  child: Id,
  folder: Id,
  is_empty: Bool,
  mirrored: Id?,
) {
  require layout.is_tidy(tree, policy), layout.holds_only_its_own(tree, folder)
  require layout.keeps(child), layout.places[child].parent == folder
  require is_plain_folder(tree.nodes[child]), tree.is_folder(folder)
  require if is_empty { layout.holds_at_most(tree, child, none) }

  spec name = tree.nodes[child].name

  require if mirrored is some(real) {
    tree.is_folder(real)
      and tree.nodes[real].name == name
      and tree.depth(real) <= tree.depth(folder)
  }

  spec is_needless = (is_empty and mirrored is not none)
    or (names.has_no_year(name)
      and (policy.lists_wrapper(names.wording(name))
        or (is_empty and names.lists_label(names.wording(name)))))
  claim if is_needless { layout.may_go_into(tree, policy, child, folder) }

  prove tree.is_within(folder, folder)
  prove every id: Id {
    if is_needless and tree.is_folder(id) and layout.heir(id) == child {
      is_spent(tree, policy, id)
    }
  } by {
    names.standing_for_carries_over(name, tree.nodes[id].name)
    prove every file: Id {
      if is_empty and tree.is_within(file, id) { not tree.is_real_file(file) }
    } by {
      empty_heir_is_shared(layout, tree, file, id)
    }
  }
}

proof fn empty_heir_is_shared(layout: Layout, tree: Tree, id: Id, folder: Id) {
  require layout.is_whole(tree), tree.is_within(id, folder)
  require layout.holds_at_most(tree, layout.heir(folder), none)
  decreases Int(id)
  claim tree.nodes[id].kind is :litter or layout.heir(id) == layout.heir(folder)

  if id != folder and tree.nodes[id].parent is some(parent) {
    empty_heir_is_shared(layout, tree, parent, folder)
  }
}

// Nothing has come into `folder`, or any folder below it.
spec fn Layout.is_untouched(self, tree: Tree, folder: Id) -> Bool {
  (every id: Id {
    if tree.is_within(@heir(id), folder) { @heir(id) == id }
  })
    and every id: Id {
      if @is_below(tree, id, folder) and tree.has(id) {
        @places[id].parent == tree.nodes[id].parent
      }
    }
}

// Nothing has come into `folder` from outside. So all that its subfolders stand for was below it.
spec fn Layout.holds_only_its_own(self, tree: Tree, folder: Id) -> Bool {
  (every id: Id {
    if tree.is_within(@heir(id), folder) { tree.is_within(id, folder) }
  })
    and every id: Id {
      if @is_below(tree, id, folder) { tree.is_within(id, folder) and id != folder }
    }
}

spec fn Layout.moves_only_within(self, earlier: Layout, tree: Tree, folder: Id) -> Bool {
  (every id: Id {
    @heir(id) == earlier.heir(id)
      or (tree.is_within(@heir(id), folder) and tree.is_within(earlier.heir(id), folder))
  })
    and every id: Id {
      @parent(id) == earlier.parent(id)
        or (@is_below(tree, id, folder) and earlier.is_below(tree, id, folder))
    }
}

proof fn sibling_is_untouched(earlier: Layout, later: Layout, tree: Tree, tidied: Id, sibling: Id) {
  require earlier.is_untouched(tree, sibling), later.moves_only_within(earlier, tree, tidied)
  require tidied != sibling, tree.depth(tidied) == tree.depth(sibling)
  claim later.is_untouched(tree, sibling)

  prove every id: Id {
    not (tree.is_within(id, tidied) and tree.is_within(id, sibling))
  } by {
    trees.one_folder_at_each_depth(tree, id, tidied, sibling)
  }
}

spec fn Layout.parent(self, id: Id) -> Id? {
  if @has(id) { @places[id].parent } else { none }
}

spec fn Layout.is_below(self, tree: Tree, id: Id, folder: Id) -> Bool {
  @parent(id) is some(parent) and tree.is_within(parent, folder)
}

// Nothing has moved, gone or been renamed, so what was whole still is.
spec fn Layout.is_unmoved_since(self, earlier: Layout) -> Bool {
  identical(@heirs, earlier.heirs)
    and @places.items.size == earlier.places.items.size
    and (every id: Id {
      if @has(id) {
        @places[id].name == earlier.places[id].name
          and @places[id].parent == earlier.places[id].parent
          and @keeps(id) == earlier.keeps(id)
      }
    })
    and every tree: Tree {
      if earlier.is_whole(tree) { @is_whole(tree) }
    }
}

// This is `earlier`, once `lifted` have been taken out of `source`.
spec fn Layout.is_lifted(
  self,
  earlier: Layout,
  tree: Tree,
  source: Id,
  target: Id,
  fate: Fate,
  heir: Id,
  lifted: [Id],
) -> Bool {
  @places.items.size == earlier.places.items.size
    and @places.items.size == tree.nodes.size
    and @heirs.size == tree.nodes.size
    and @has(source)
    and @has(target)
    and @places[source].contents.is_empty()
    and (every id: Id {
      @heir(id) == if earlier.heir(id) == source { heir } else { earlier.heir(id) }
    })
    and (every id: Id {
      @places[target].contents.has(id)
        == (earlier.places[target].contents.has(id)
          or (lifted.has(id) and @has(id) and tree.nodes[id].kind is not :litter))
    })
    and every id: Id {
      if @has(id) {
        (now, was, is_litter) = (@places[id], earlier.places[id], tree.nodes[id].kind is :litter)
        now.name == was.name
          and (id == source or id == target or now.contents == was.contents)
          and (if lifted.has(id) and not is_litter {
            now.parent == target
          } else {
            now.parent == was.parent
          })
          and (if id == source {
            now.fate == fate
          } else if lifted.has(id) and is_litter {
            now.fate is :deleted
          } else {
            now.fate == was.fate
          })
      }
    }
}

// The heir of `source` is the folder that it's emptied into, or else the only one that it held.
spec fn Layout.can_inherit(self, tree: Tree, source: Id, target: Id, fate: Fate, heir: Id) -> Bool {
  match fate {
    :unwrapped(_) | :joined(_) => @parent(source) == target
      and (heir == target
        or (@keeps(heir) and @parent(heir) == source and @holds_at_most(tree, source, heir)))
    :merged(_) => @parent(source) == @parent(target) and heir == target
    :stays | :kept(_) | :deleted => false
  }
}

proof fn lifting_is_whole(
  earlier: Layout,
  later: Layout,
  tree: Tree,
  source: Id,
  target: Id,
  fate: Fate,
  heir: Id,
) {
  require earlier.is_whole(tree), earlier.keeps(source), earlier.keeps(target), source != target
  require later.is_lifted(
    earlier,
    tree,
    source,
    target,
    fate,
    heir,
    earlier.places[source].contents,
  )
  require is_plain_folder(tree.nodes[source]), tree.is_folder(heir)
  require earlier.can_inherit(tree, source, target, fate, heir)
  claim later.is_whole(tree)

  prove later.is_linked(tree)
  prove later.is_fair(tree)
  prove later.heirs_follow(tree)
}

// `source` is unwrapped or merged while `folder` is being tidied.
proof fn lifting_is_tidy(
  earlier: Layout,
  later: Layout,
  tree: Tree,
  policy: names.Policy,
  source: Id,
  target: Id,
  fate: Fate,
  heir: Id,
  folder: Id,
) {
  require earlier.is_tidy(tree, policy),
    earlier.keeps(source),
    earlier.keeps(target),
    source != target
  require later.is_lifted(
    earlier,
    tree,
    source,
    target,
    fate,
    heir,
    earlier.places[source].contents,
  )
  require earlier.may_go_into(tree, policy, source, heir)
  require earlier.holds_only_its_own(tree, folder), earlier.is_below(tree, source, folder)
  require earlier.can_inherit(tree, source, target, fate, heir)
  claim later.is_tidy(tree, policy) and later.moves_only_within(earlier, tree, folder)

  lifting_is_whole(earlier, later, tree, source, target, fate, heir)
}

// `earlier` has become this by tidying `folder`.
spec fn Layout.is_tidied_from(
  self,
  earlier: Layout,
  tree: Tree,
  policy: names.Policy,
  folder: Id,
) -> Bool {
  @is_tidy(tree, policy)
    and @holds_only_its_own(tree, folder)
    and @moves_only_within(earlier, tree, folder)
}

spec fn may_merge(tree: Tree, pair: Pair) -> Bool {
  tree.has(pair.arriving)
    and is_plain_folder(tree.nodes[pair.arriving])
    and tree.is_folder(pair.present)
    and names.says_as_much(tree.nodes[pair.present].name, tree.nodes[pair.arriving].name)
}

// Each may merge, and none leads out of a folder that `target` is in.
spec fn Layout.may_merge_all(self, tree: Tree, pairs: [Pair], target: Id) -> Bool {
  every pair in pairs {
    may_merge(tree, pair) and every folder: Id {
      if @is_linked(tree) and @holds_only_its_own(tree, folder) and tree.is_within(target, folder) {
        @is_below(tree, pair.present, folder)
      }
    }
  }
}

spec fn Layout.allows(self, tree: Tree, chain: Chain) -> Bool {
  @is_named_in(tree, chain.innermost, chain.name)
    and @leads_to(tree, chain.outer, chain.innermost)
    and every id in chain.outer { @is_named_in(tree, id, chain.name) }
}

// Each of `outer` holds only the next, and the last holds only `innermost`.
spec fn Layout.leads_to(self, tree: Tree, outer: [Id], innermost: Id) -> Bool {
  every at in 0..outer.size {
    next = if at + 1 < outer.size { outer[at + 1] } else { innermost }
    @parent(next) == outer[at]
      and @holds_at_most(tree, outer[at], next)
      and every before in 0..at { outer[before] != outer[at] }
  }
}

spec fn Layout.is_named_in(self, tree: Tree, id: Id, name: Str) -> Bool {
  @has(id)
    and tree.has(id)
    and is_plain_folder(tree.nodes[id])
    and names.includes(name, @places[id].name)
}
