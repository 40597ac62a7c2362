// Reads and rewrites one link.
import system
import ./layouts { Layout }
import ./routes
import ./trees { Id, Tree }

// How a link's path is spelled.
pub type Syntax = | symlink

// The path of a link, as it's written at `start` in its holder.
pub data Link { start: Int, written: List<u8>, syntax: Syntax }

pub fn Link.end(self) -> Int { @start + @written.size }

pub fn Link.route(self, tree: Tree, holder: Id) -> routes.Route {
  routes.follow(tree, routes.symlink_request(holder, system.decode_file_name(@written)))
}

// What has to be written instead, or none if the link will work as it is.
pub fn Link.adjusted(self, tree: Tree, layout: Layout, holder: Id) -> List<u8>? {
  route = @route(tree, holder)
  detour = try route.detour(tree, layout)
  before = @parts()
  var after: List<List<u8>> = detour.map(part => match part {
    :up => copy "..".bytes
    :as_before(at) => before[at]
    :named(name) => system.raw_name_bytes(name)
  })

  after.extend(before[route.followed..])
  needs_dot = match after.first() {
    none => true
    some(first) => before[0] == ".".bytes and first != "..".bytes
  }

  if before[0].is_empty() { after.insert(0, []) } else if needs_dot { after.insert(0, ['.']) }
  if route.followed == before.size and before[before.size - 1].is_empty() { after.push([]) }

  written = after.join("/")
  if written == @written { none } else { written }
}

fn Link.parts(self) -> List<List<u8>> { @written.split('/').map(part => copy part) }
