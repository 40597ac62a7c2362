// Follows a link through the tree as it is, and finds the way to the same place afterwards.
import unicode
import ./layouts { Layout }
import ./trees { Id, Tree }

const max_symlinks = 40  // Linux follows no more than this in one path.

// A link may leave the tree and come back, so the folders above it count too. Depth 0 is the root.
type Spot = above(depth: Int) | node(Id)

// A link's parts between slashes. If it `is_loose`, a name needn't be spelled as it is on the disk.
pub data Request { holder: Id, parts: List<Text>, is_absolute: Bool, is_loose: Bool }

// The way that a link goes today.
// - `legs`: each ends at a symbolic link to a folder, where the next begins.
// - `passed`: each spot on the way, with the part of the link that names it, if one does.
// - `followed`: how many of the parts were followed. The rest are missing, or outside the tree.
// - `is_dead`: the next part names nothing in its folder.
// - `unseen`: the parts that come after it has gone where the scan didn't look.
pub type Route {
  legs: List<Leg>,
  passed: Map<Spot, Int?>,
  pub readonly followed: Int,
  pub readonly is_dead: Bool = false,
  unseen: List<Text> = [],
}

data Leg { from: Spot, to: Spot }

// A part of the new link. A name that the old link had is given by its position there, so that it
// can keep its spelling.
pub type Part = up | as_before(Int) | named(Text)

pub fn follow(tree: Tree, request: Request) -> Route {
  var symlinks_left = max_symlinks
  walk(tree, request, edit symlinks_left)
}

pub fn symlink_request(holder: Id, target: Str) -> Request {
  parts: List<Text> = target.split('/').map(part => "{part}")
  Request { holder, parts, is_absolute: target.starts_with("/"), is_loose: false }
}

fn walk(tree: Tree, request: Request, edit symlinks_left: Int) -> Route {
  start = if request.is_absolute { at_depth(tree, 0) } else { parent(tree, :node(request.holder)) }
  var route = Route { legs: [], passed: Map(), followed: 0 }, leg = Leg { from: start, to: start }
  if not request.is_absolute { route.passed[:node(request.holder)] = none }
  route.passed[start] = none
  for at, part in request.parts {
    if leg.to is :node(id) and tree.nodes[id].kind is not :folder {
      folder = folder_behind(tree, leg.to, edit symlinks_left) else {
        route.unseen = request.parts[at..]
        break
      }

      route.legs.push(leg)
      _ = route.passed.get_or_insert(folder, none)
      leg = Leg { from: folder, to: folder }
    }

    if part == ".." {
      leg.to = parent(tree, leg.to)
      _ = route.passed.get_or_insert(leg.to, none)
    } else if part is not "" | "." {
      leg.to = child(tree, leg.to, part, request.is_loose) else {
        route.is_dead = leg.to is :node(id) and tree.nodes[id].was_listed()
        if not route.is_dead { route.unseen = request.parts[at + 1..] }
        break
      }

      route.passed[leg.to] = at
    }

    route.followed = at + 1
  }

  route.legs.push(leg)
  route
}

// The folder that `spot` is, or leads to.
fn folder_behind(tree: Tree, spot: Spot, edit symlinks_left: Int) -> Spot? {
  :node(id) = spot else return spot
  if tree.nodes[id].kind is :folder { return spot }
  :symlink(target) = tree.nodes[id].kind else return none
  if symlinks_left == 0 { return none }

  symlinks_left -= 1
  request = symlink_request(id, target)
  route = walk(tree, request, edit symlinks_left)
  if route.followed < request.parts.size { return none }
  folder_behind(tree, route.end(), edit symlinks_left)
}

fn at_depth(tree: Tree, depth: Int) -> Spot {
  if depth == tree.location.size { :node(tree.top()) } else { :above(depth) }
}

fn parent(tree: Tree, spot: Spot) -> Spot {
  if spot is :node(id) and tree.nodes[id].parent is some(folder) { return :node(folder) }
  depth = if spot is :above(above) { above } else { tree.location.size }
  if depth == 0 { spot } else { :above(depth - 1) }
}

fn child(tree: Tree, folder: Spot, name: Str, is_loose: Bool) -> Spot? {
  match folder {
    :above(depth) => if tree.location[depth] == name { at_depth(tree, depth + 1) } else { none }
    :node(id) => :node(try if is_loose { tree.child_like(id, name) } else { tree.child(id, name) })
  }
}

fn Route.end(self) -> Spot { @legs[@legs.size - 1].to }

pub fn Route.last_node(self) -> Id? {
  if @end() is :node(id) { id } else { none }
}

// The name on the disk of each thing in the tree that a part names, with that part's position.
pub fn Route.names_found(self, tree: Tree) -> List<(Int, Text)> {
  @passed.filter_map((spot, at) => {
    if spot is :node(id) { (try at, tree.nodes[id].name) } else { none }
  })
}

// Whichever way a link comes into the tree, it can only reach something that changes through a
// folder that goes, or through a symbolic link. These are the keys of their names.
pub fn names_on_changed_ways(tree: Tree, layout: Layout) -> Set<Text> {
  var keys = Set<Text>()
  for id: Id, node in tree.nodes {
    goes = node.kind is :folder and not layout.survives(id)
    if goes or node.kind is :symlink(_) { keys.add(unicode.name_key(node.name)) }
  }

  keys
}

// Whether it may come back into the tree unseen, as through another name for the top, and break.
pub fn Route.may_come_back(self, on_changed_ways: Set<Text>) -> Bool {
  @unseen.any(part => on_changed_ways.has(unicode.name_key(part)))
}

// What takes the place of the parts that were followed. It's none if nothing on the way changes.
pub fn Route.detour(self, tree: Tree, layout: Layout) -> List<Part>? {
  is_changed = @passed.any((spot, _) => {
    spot is :node(id)
      and (not layout.survives(id) or layout.places[id].parent != tree.nodes[id].parent)
  })

  if not is_changed { return none }

  var parts = List<Part>()
  for leg in @legs {
    (from, to) = (lineage(tree, layout, leg.from), lineage(tree, layout, leg.to))
    common = common_start(from, to)
    parts.grow_by(from.size - common, :up)
    for spot in to[common..] { parts.push(@part_for(tree, layout, spot)) }
  }

  parts
}

fn Route.part_for(self, tree: Tree, layout: Layout, spot: Spot) -> Part {
  (name, is_renamed) = match spot {
    :above(depth) => (tree.location[depth - 1], false)
    :node(id) => (layout.places[id].name, layout.places[id].name != tree.nodes[id].name)
  }

  if not is_renamed and @passed.get(spot) is some(some(at)) { return :as_before(at) }
  for other, part in @passed {
    namesake = if other is :node(id) { layout.exact_namesake(tree, id) } else { none }
    if namesake is some(id) and spot == :node(id) and part is some(at) { return :as_before(at) }
  }

  :named(name)
}

// The way down from the root to what will stand for `spot` afterwards.
fn lineage(tree: Tree, layout: Layout, spot: Spot) -> List<Spot> {
  match spot {
    :above(depth) => List.filled_by(depth + 1, at => Spot.above(at))
    :node(id) => {
      List.filled_by(tree.location.size, at => Spot.above(at))
        + layout.lineage(id).map(step => Spot.node(step))
    }
  }
}

fn common_start(first: [Spot], second: [Spot]) -> Int {
  var size = 0
  while size < first.size and size < second.size and first[size] == second[size] { size += 1 }
  size
}
