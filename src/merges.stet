// Unwraps a wrapper that's held back by a clash, by merging its folders into their namesakes.
part of layouts

// Something that a folder would bring, and its namesake that's already there.
pub data Pair { arriving: Id, present: Id }

// The pairs that meet if a folder is unwrapped. Each merge comes before those inside it.
data Meeting { merges: List<Pair> = [], clashes: List<Pair> = [] }

// The folder that `id` is merged into in the end, if that stays under exactly the name `id` has.
pub fn Layout.exact_namesake(self, tree: Tree, id: Id) -> Id? {
  var last = id
  while @places[last].fate is :merged(into) { last = into }
  is_exact = last != id and @survives(last) and @places[last].name == tree.nodes[id].name
  if is_exact { last } else { none }
}

// Unwraps the first wrapper in `folder` that can go, and returns whether there was one. `blockers`
// has a namesake that each was found to clash with, so that a large batch isn't judged again and
// again while that's still there.
fn Layout.merge_first(
  edit self,
  tree: Tree,
  policy: names.Policy,
  folder: Id,
  edit blockers: Map<Id, Id>,
) -> Bool {
  proved require @is_tidy(tree, policy), @holds_only_its_own(tree, folder), tree.is_folder(folder)
  claim @is_tidied_from(old self, tree, policy, folder)

  held_back = @places[folder].contents.filter(id => {
    @places[id].fate is :kept(:clash)
      and is_unshielded_folder(tree.nodes[id])
      and @is_wrapper(tree, policy, id)
  })

  for wrapper in held_back.sorted_by(id => @places[id].name) {
    if blockers.get(wrapper) is some(blocker) and @survives(blocker) { continue }

    meeting = @meeting(tree, policy, wrapper, folder)
    if meeting.clashes.first() is some(clash) {
      blockers[wrapper] = clash.present
    } else {
      @merge(tree, policy, wrapper, folder, meeting.merges)
      return true
    }
  }

  false
}

// What happens if the contents of `source` go into `target`.
fn Layout.meeting(self, tree: Tree, policy: names.Policy, source: Id, target: Id) -> Meeting {
  claim @may_merge_all(tree, result.merges, target)

  var meeting = Meeting {}
  there = @places[target].contents.filter(id => id != source).group_by(id => @name_key(id))
  for key, sent in @places[source].contents.group_by(id => @name_key(id)) {
    invariant @may_merge_all(tree, meeting.merges, target)

    namesakes = there.get(key) else continue
    first = Pair { arriving: sent[0], present: namesakes[0] }
    if sent.size == 1 and namesakes.size == 1 and @can_merge(tree, policy, first) {
      prove @places[target].contents.has(first.present)
      inside = @meeting(tree, policy, first.arriving, first.present)
      meeting.merges.push(first)
      meeting.merges += inside.merges
      meeting.clashes += inside.clashes
    } else {
      for arriving in sent.filter(id => tree.nodes[id].kind is not :litter) {
        meeting.clashes += namesakes.map(present => Pair { arriving, present })
      }
    }
  }

  meeting
}

// The names are compared as a repeat's are, so that keeping places and years doesn't rest on which
// names clash.
fn Layout.can_merge(self, tree: Tree, policy: names.Policy, pair: Pair) -> Bool {
  claim if result { may_merge(tree, pair) }

  @is_ordinary(tree, policy, pair.arriving)
    and @is_ordinary(tree, policy, pair.present)
    and names.repeats(tree.nodes[pair.arriving].name, tree.nodes[pair.present].name)
    and @obstacle_to_removing(tree, pair.arriving) is none
}

// Each arriving folder is lifted beside its namesake, and then emptied into it.
fn Layout.merge(
  edit self,
  tree: Tree,
  policy: names.Policy,
  wrapper: Id,
  folder: Id,
  pairs: [Pair],
) {
  proved require @is_tidy(tree, policy), @holds_only_its_own(tree, folder), tree.is_folder(folder)
  proved require tree.has(wrapper) and is_plain_folder(tree.nodes[wrapper])
  require @places[wrapper].parent == folder and @is_wrapper(tree, policy, wrapper)
  proved require @may_merge_all(tree, pairs, folder)
  claim @is_tidied_from(old self, tree, policy, folder)

  heir = @downloaded(tree, wrapper) else folder

  // A download's name stays with its inner folder, and no path needs any other wrapper's.
  proof namesake_may_go(self, tree, policy, wrapper, heir)
  proof needless_may_go(self, tree, policy, wrapper, folder, false, none)
  @unwrap(tree, policy, wrapper, folder, Unwrapping { reason: :wrapper, heir })
  for Pair { arriving, present } in pairs {
    invariant @is_tidied_from(old self, tree, policy, folder)

    spec earlier = self
    prove (old self).is_below(tree, present, folder)
    @lift(tree, arriving, present, :merged(present), present)
    proof namesake_may_go(earlier, tree, policy, arriving, present)
    proof lifting_is_tidy(
      earlier,
      self,
      tree,
      policy,
      arriving,
      present,
      :merged(present),
      present,
      folder,
    )
  }

  @drop_gone(folder)
  for pair in pairs { @drop_gone(pair.present) }

  // This looks all the way down, so no folder below may still list one that's gone.
  for pair in pairs { @note_arrivals(tree, pair.present) }
}

fn Layout.note_arrivals(edit self, tree: Tree, folder: Id) {
  claim @is_unmoved_since(old self)

  if @places[folder].fate is :kept(:named) and @has_real_files(tree, folder) {
    @places[folder].fate = :stays
  }
}

fn Layout.has_real_files(self, tree: Tree, folder: Id) -> Bool {
  @real_contents(tree, folder)
    .any(id => tree.nodes[id].kind is not :folder or @has_real_files(tree, id))
}

fn Layout.clashes_left(self, tree: Tree, policy: names.Policy) -> List<Pair> {
  var pairs = List<Pair>()
  for id: Id, _ in tree.nodes {
    if @places[id].fate is :kept(:clash) and @places[id].parent is some(parent) {
      pairs += @meeting(tree, policy, id, parent).clashes
    }
  }

  pairs
}
