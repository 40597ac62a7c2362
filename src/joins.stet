// Joins the names of folders that each hold only the next, as in "Kent - 1841".
part of layouts

// This comes after all the unwrapping, so that no wrapper or repeat gets into a joined name.
fn Layout.join_below(edit self, tree: Tree, policy: names.Policy, folder: Id) {
  proved require @is_sound(tree, policy)
  claim @is_sound(tree, policy)

  if tree.nodes[folder].is_sealed() { return }

  var taken = Set.of(@places[folder].contents.map(id => @name_key(id)))
  for child in @subfolders(tree, folder) {
    chain = @chain_from(tree, policy, child)
    if chain.outer.is_empty() { continue }
    if taken.add(unicode.name_key(chain.name)) {
      @join(tree, policy, chain)
    } else {
      @keep(child, :clash)
    }
  }

  @drop_gone(folder)
  for child in @subfolders(tree, folder) { @join_below(tree, policy, child) }
}

// The innermost folder takes the place of each one around it in turn.
fn Layout.join(edit self, tree: Tree, policy: names.Policy, chain: Chain) {
  require @survives(chain.innermost)
  proved require @is_sound(tree, policy), @allows(tree, chain), not chain.outer.is_empty()
  claim @is_sound(tree, policy)

  proof names.including_spells(chain.name, @places[chain.innermost].name)
  @places[chain.innermost].name = chain.name
  for at, outer in reverse chain.outer {
    invariant @is_sound(tree, policy) and @leads_to(tree, chain.outer[..at], chain.innermost)
    invariant every id in chain.outer { @is_named_in(tree, id, chain.name) }

    parent = @places[outer].parent else panic("the top is never joined")
    spec earlier = self
    @lift(tree, outer, parent, :joined(chain.innermost), chain.innermost)
    proof lifting_is_whole(
      earlier,
      self,
      tree,
      outer,
      parent,
      :joined(chain.innermost),
      chain.innermost,
    )
    proof names.including_spells(chain.name, @places[outer].name)
  }
}

// Folders that each hold only the next, and the name that they make together.
data Chain { outer: List<Id> = [], innermost: Id, name: Text }

fn Layout.chain_from(edit self, tree: Tree, policy: names.Policy, first: Id) -> Chain {
  proved require @is_sound(tree, policy)
  claim @is_sound(tree, policy)
  claim result.outer.is_empty() or @allows(tree, result)

  var chain = Chain { innermost: first, name: @places[first].name }
  if not @is_ordinary(tree, policy, first) { return chain }

  while @real_contents(tree, chain.innermost) is [only] and @is_ordinary(tree, policy, only) {
    invariant identical(self, old self) and @allows(tree, chain)
    invariant every id in chain.outer {
      not @keeps(chain.innermost) or @rank(id) < @rank(chain.innermost)
    }

    if @obstacle_to_removing(tree, chain.innermost) is some(obstacle) {
      @keep(chain.innermost, obstacle)
      break
    }

    proof parent_ranks_lower(self, tree, only)
    chain.name = names.join(chain.name, @places[only].name) else {
      @keep(chain.innermost, :too_long)
      break
    }

    chain.outer.push(chain.innermost)
    chain.innermost = only
  }

  chain
}
