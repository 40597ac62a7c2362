// Turns a layout into the steps that make it.
import json { Json }
import unicode
import ./adjustments { Rewrite }
import ./digests
import ./layouts { Layout }
import ./mac_litter
import ./names
import ./trees { Id, Tree, below }

// This exists, in the top folder, only while a cleanup is under way.
pub const work_folder = ".unwrap-folders"
const draft_prefix = "{work_folder}/draft-"

pub fn draft_path(number: Int) -> Text { "{draft_prefix}{number}" }

pub fn is_draft_path(path: Str) -> Bool {
  path.strip_prefix(draft_prefix) is some(number) and number.to_u64() is not none
}

// Paths are below the top, and as they are when the step is taken.
pub type Step =
  | move(from: Text, to: Text)
  | relink(Relink)
  | remove(folder: Text, litter: List<Text>)

pub fn Step.description(self) -> Text {
  match self {
    :move(from, to) => "move {from}  ->  {to}"
    :relink(change) => "replace {change.path} with {change.draft}"
    :remove(folder, []) => "remove {folder}/"
    :remove(folder, litter) => "remove {folder}/, and delete from it: {litter.join(", ")}"
  }
}

// Puts `draft` in place of `path`. Their contents have the digests `after` and `before`.
pub data Relink { path: Text, draft: Text, before: Text, after: Text }

// No step of a stage gives a name to something after another step of it has freed that name. So a
// stage that was cut short can be taken again from its start.
//
// `litter_by_name` has the names like a Mac's that a --litter pattern matches. Any other such file
// is deleted only if it still has a Mac's contents.
pub data Plan { stages: List<List<Step>>, litter_by_name: Set<Text> = Set() }

// Defaults are left out so that an older build's plan keeps its digest, and so its seal.
pub Plan is Json {
  is_saved = true
  omits_defaults = true
}

pub fn Plan.digest(self) -> Text { digests.of(json.encode(self)) }

// If it's a removal, it lists only litter files, all from one folder that goes.
spec fn Step.lists_only_litter(self, tree: Tree, layout: Layout) -> Bool {
  :remove(_, litter) = self else return true
  any folder: Id {
    layout.has(folder)
      and not layout.keeps(folder)
      and every name in litter { is_litter_in(tree, folder, name) }
  }
}

spec fn is_litter_in(tree: Tree, folder: Id, name: Str) -> Bool {
  any id: Id {
    tree.has(id)
      and tree.nodes[id].kind is :litter
      and tree.nodes[id].parent == folder
      and tree.nodes[id].name == name
  }
}

// Everything moves just once, straight to its new folder. The deepest levels are filled first, so
// both still have their old paths at its turn. Nothing is removed until everything has moved.
pub fn Plan.new(tree: Tree, layout: Layout, rewrites: [Rewrite], policy: names.Policy) -> Plan {
  proved require layout.deletes_only_litter(tree)
  claim every stage in result.stages {
    every step in stage { step.lists_only_litter(tree, layout) }
  }

  claim every name in result.litter_by_name { policy.lists_litter(name) }

  var planner = Planner { tree, layout }
  planner.visit(tree.top())

  var stages = List<List<Step>>()
  for level in reverse planner.levels {
    invariant every stage in stages { are_moves(stage) }

    stages += [level.asides, level.lifts]
  }

  stages += [relinks(layout, rewrites), planner.removals]
  Plan {
    stages: stages.filter(stage => not stage.is_empty()),
    litter_by_name: litter_by_name(planner.removals, policy),
  }
}

fn litter_by_name(removals: [Step], policy: names.Policy) -> Set<Text> {
  litter = removals.flat_map(step => if step is :remove(_, listed) { listed } else { [] })
  Set.of(litter.filter(name => mac_litter.has_name(name) and policy.is_litter(name)))
}

fn relinks(layout: Layout, rewrites: [Rewrite]) -> List<Step> {
  List.filled_by(rewrites.size, number => {
    Rewrite { holder, before, after, .. } = rewrites[number]
    Step.relink(Relink { path: layout.path(holder), draft: draft_path(number), before, after })
  })
}

// The moves into the folders at one level. A folder that goes steps aside if its name is wanted.
data Level { asides: List<Step> = [], lifts: List<Step> = [] }

type Planner {
  tree: read Tree,
  layout: read Layout,
  levels: List<Level> = [],
  removals: List<Step> = [],
  aside_names: Map<Id, Text> = Map(),
}

spec fn are_moves(steps: [Step]) -> Bool {
  every step in steps { step is :move(_, _) }
}

spec fn Planner.is_sound(self) -> Bool {
  @layout.deletes_only_litter(@tree)
    and (every level in @levels { are_moves(level.asides) and are_moves(level.lifts) })
    and every step in @removals { step.lists_only_litter(@tree, @layout) }
}

spec fn Planner.continues(self, earlier: Planner) -> Bool {
  @is_sound() and identical(@tree, earlier.tree) and identical(@layout, earlier.layout)
}

fn Planner.visit(edit self, folder: Id) {
  proved require @is_sound()
  claim @continues(old self)

  if @layout.survives(folder) { @fill(folder) }
  for child in @tree.nodes[folder].children.filter(id => @tree.nodes[id].kind is :folder) {
    @visit(child)
  }

  if not @layout.survives(folder) { @remove(folder) }
}

fn Planner.fill(edit self, folder: Id) {
  proved require @is_sound()
  claim @continues(old self)

  arrivals = @layout.places[folder].contents.filter(id => @tree.nodes[id].parent != folder)
  if arrivals.is_empty() { return }

  level = @level_of(folder)
  @levels.grow_to(level + 1, Level {})

  path = @tree.path(folder)
  wanted = Set.of(arrivals.map(id => @layout.name_key(id)))
  var taken = wanted.union(Set.of(@tree.nodes[folder].children.map(id => @layout.name_key(id))))
  for child in @tree.nodes[folder].children.filter(id => wanted.has(@layout.name_key(id))) {
    name = @tree.nodes[child].name
    aside = take_aside_name(name, edit taken)
    @levels[level].asides.push(:move(below(path, name), below(path, aside)))
    @aside_names[child] = aside
  }

  for id in arrivals {
    // What's merged comes from outside this folder, where nothing on its way has stepped aside yet.
    (survivor, route) = @route(id)
    from = if survivor == folder { below(path, route) } else { @tree.path(id) }
    @levels[level].lifts.push(:move(from, below(path, @layout.places[id].name)))
  }
}

// A folder's level is deeper than that of the one that it ends up in. Without merges, it's simply
// how deep the folder is now.
fn Planner.level_of(self, folder: Id) -> Int {
  parent = @layout.places[folder].parent else return 0
  (_, route) = @route(folder)
  @level_of(parent) + route.split('/').count()
}

// It's a visible name, since the folder keeps it if it gains a file.
fn take_aside_name(name: Str, edit taken: Set<Text>) -> Text {
  var number = 1
  loop {
    mark = " (unwrapped {number})"
    aside = "{name.first_bytes(names.max_bytes - mark.size)}{mark}"
    if taken.add(unicode.name_key(aside)) { return aside }
    number += 1
  }
}

fn Planner.remove(edit self, folder: Id) {
  proved require @is_sound(), @layout.has(folder), not @layout.keeps(folder)
  claim @continues(old self)

  (survivor, route) = @route(folder)
  litter = @tree.nodes[folder].children.filter(id => @layout.places[id].fate is :deleted)
  path = below(@layout.path(survivor), route)
  @removals.push(:remove(path, litter.map(id => @tree.nodes[id].name)))
}

// The nearest folder above `id` that survives, and the way down from it through those that don't.
fn Planner.route(self, id: Id) -> (Id, Text) {
  parent = @tree.nodes[id].parent else panic("the top neither moves nor goes")
  name = @aside_names.get(id) else @tree.nodes[id].name
  if @layout.survives(parent) { return (parent, name) }

  (survivor, route) = @route(parent)
  (survivor, below(route, name))
}
