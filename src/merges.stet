// Unwraps a wrapper that's held back by a clash, by merging its folders into their namesakes.
part of layouts

// Something that a folder would bring, and its namesake that's already there.
pub data Pair { arriving: Id, present: Id }

// The pairs that meet if a folder is unwrapped. Each merge comes before those inside it.
data Meeting { merges: List<Pair> = [], clashes: List<Pair> = [] }

// The folder that `id` is merged into in the end, if that stays under exactly the name `id` has.
pub fn Layout.exact_namesake(self, tree: Tree, id: Id) -> Id? {
  var last = id
  while @places[last].fate is :merged(into) { last = into }
  is_exact = last != id and @survives(last) and @places[last].name == tree.nodes[id].name
  if is_exact { last } else { none }
}

// Unwraps the first wrapper in `folder` that can go, and returns whether there was one. `blockers`
// has a namesake that each was found to clash with, so that a large batch isn't judged again and
// again while that's still there.
fn Layout.merge_first(
  edit self,
  tree: Tree,
  policy: names.Policy,
  folder: Id,
  edit blockers: Map<Id, Id>,
) -> Bool {
  held_back = @places[folder].contents.filter(id => {
    @places[id].fate is :kept(:clash) and is_wrapper(tree.nodes[id], policy)
  })

  for wrapper in held_back.sorted_by(id => @places[id].name) {
    if blockers.get(wrapper) is some(blocker) and @survives(blocker) { continue }

    meeting = @meeting(tree, policy, wrapper, folder)
    if meeting.clashes.first() is some(clash) {
      blockers[wrapper] = clash.present
    } else {
      @merge(tree, wrapper, folder, meeting.merges)
      return true
    }
  }

  false
}

fn is_wrapper(node: trees.Node, policy: names.Policy) -> Bool {
  node.kind is :folder and node.shield is none and policy.is_wrapper(node.name)
}

// What happens if the contents of `source` go into `target`.
fn Layout.meeting(self, tree: Tree, policy: names.Policy, source: Id, target: Id) -> Meeting {
  var meeting = Meeting {}
  there = @places[target].contents.filter(id => id != source).group_by(id => @name_key(id))
  for key, sent in @places[source].contents.group_by(id => @name_key(id)) {
    namesakes = there.get(key) else continue
    first = Pair { arriving: sent[0], present: namesakes[0] }
    if sent.size == 1 and namesakes.size == 1 and @can_merge(tree, policy, first) {
      inside = @meeting(tree, policy, first.arriving, first.present)
      meeting.merges.push(first)
      meeting.merges += inside.merges
      meeting.clashes += inside.clashes
    } else {
      for arriving in sent.filter(id => tree.nodes[id].kind is not :litter) {
        meeting.clashes += namesakes.map(present => Pair { arriving, present })
      }
    }
  }

  meeting
}

// The names are compared as a repeat's are, so that keeping places and years doesn't rest on which
// names clash.
fn Layout.can_merge(self, tree: Tree, policy: names.Policy, pair: Pair) -> Bool {
  is_ordinary(tree.nodes[pair.arriving], policy)
    and is_ordinary(tree.nodes[pair.present], policy)
    and names.repeats(tree.nodes[pair.arriving].name, tree.nodes[pair.present].name)
    and @places[pair.arriving].contents.all(id => tree.nodes[id].can_move())
}

// Each arriving folder is lifted beside its namesake, and then emptied into it.
fn Layout.merge(edit self, tree: Tree, wrapper: Id, folder: Id, pairs: [Pair]) {
  @lift(tree, wrapper, folder, :unwrapped(:wrapper))
  for pair in pairs {
    @lift(tree, pair.arriving, pair.present, :merged(pair.present))
  }

  @drop_gone(folder)
  for pair in pairs {
    @drop_gone(pair.present)
    @note_arrivals(tree, pair.present)
  }
}

fn Layout.note_arrivals(edit self, tree: Tree, folder: Id) {
  if @places[folder].fate is :kept(:named) and @has_real_files(tree, folder) {
    @places[folder].fate = :stays
  }
}

fn Layout.has_real_files(self, tree: Tree, folder: Id) -> Bool {
  @real_contents(tree, folder)
    .any(id => tree.nodes[id].kind is not :folder or @has_real_files(tree, id))
}

fn Layout.clashes_left(self, tree: Tree, policy: names.Policy) -> List<Pair> {
  var pairs = List<Pair>()
  for id: Id, _ in tree.nodes {
    if @places[id].fate is :kept(:clash) and @places[id].parent is some(parent) {
      pairs += @meeting(tree, policy, id, parent).clashes
    }
  }

  pairs
}
