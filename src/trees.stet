// A folder tree as it was found.
import system
import unicode
import ./encodings
import ./names

pub type Id = index of Tree.nodes
pub type Kind = folder | file | litter | symlink(target: Text) | special

// What protects a folder, whatever its name.
// - `can_move`: it may still be lifted whole.
// - `is_sealed`: nothing inside it is moved or removed.
pub table Shield | can_move: Bool | is_sealed: Bool | note: Str {
  on_request     | true           | false           | "you asked to keep it"
  private        | true           | false           | "it's more private than the folder above"
  hidden         | true           | true            | "it's a hidden folder"
  read_only      | false          | true            | "you may not change it"
  unreadable     | false          | true            | "you may not read it"
  mounted        | false          | true            | "another disk is mounted here"
}

// If it `is_pinned`, its folder's sticky bit stops this user moving or removing it.
pub data Node {
  name: Text,
  kind: Kind,
  parent: Id?,
  children: List<Id> = [],
  shield: Shield? = none,
  is_pinned: Bool = false,
}

pub fn Node.can_move(self) -> Bool { not @is_pinned and (@shield?.can_move else true) }
pub fn Node.is_sealed(self) -> Bool { @shield?.is_sealed else false }
pub fn Node.was_listed(self) -> Bool { @shield is not some(:unreadable | :mounted) }

// `location` has the names in the top folder's real path.
pub type Tree {
  pub readonly location: List<Text>,
  pub readonly nodes: List<Node>,
  by_name_key: Map<(Id, Text), List<Id>> = Map(),
}
  claim @nodes.size > 0 and @nodes[0].parent is none and @nodes[0].kind is :folder
  claim @nodes.size <= 1 << 32  // So each has an Id.
  // Everything else is listed by a folder that comes before it, and by no other.
  claim every id: Id {
    if 0 < Int(id) < @nodes.size {
      @nodes[id].parent is some(parent)
        and parent < id
        and @nodes[parent].kind is :folder
        and @nodes[parent].children.has(id)
    }
  }
  claim every id: Id {
    if Int(id) < @nodes.size {
      every child in @nodes[id].children { Int(child) < @nodes.size and @nodes[child].parent == id }
    }
  }
  claim every node in @nodes {
    every later in 0..node.children.size {
      every at in 0..later { node.children[at] != node.children[later] }
    }
  }
  claim every key, similar in @by_name_key {
    every child in similar { Int(child) < @nodes.size and @nodes[child].parent == key.0 }
  }

pub spec fn Tree.has(self, id: Id) -> Bool { Int(id) < @nodes.size }
pub spec fn Tree.is_folder(self, id: Id) -> Bool { @has(id) and @nodes[id].kind is :folder }

pub spec fn Tree.ids(self) -> [Id] {
  claim result.size == @nodes.size
  claim every id: Id {
    if @has(id) { result[Int(id)] == id }
  }

  range_list(0, @nodes.size).map(at => Id.at(@nodes, at))
}

// It's a file, a link or the like, and isn't litter.
pub spec fn Tree.is_real_file(self, id: Id) -> Bool {
  @has(id) and @nodes[id].kind is not :folder | :litter
}

// `id` is `folder`, or is somewhere below it.
pub spec fn Tree.is_within(self, id: Id, folder: Id) -> Bool {
  decreases Int(id)
  claim if result { @has(id) and folder <= id }
  claim if result and folder != id {
    @nodes[folder].kind is :folder and @depth(folder) < @depth(id)
  }

  @has(id) and (id == folder or (@nodes[id].parent is some(parent) and @is_within(parent, folder)))
}

pub spec fn Tree.depth(self, id: Id) -> Int {
  decreases Int(id)
  claim result >= 0

  if @has(id) and @nodes[id].parent is some(parent) { @depth(parent) + 1 } else { 0 }
}

// All that's marked as litter has a name on the list, or a Mac's.
pub spec fn Tree.has_listed_litter(self, policy: names.Policy) -> Bool {
  every node in @nodes {
    if node.kind is :litter { policy.may_be_litter(node.name) }
  }
}

pub spec fn Tree.marks_no_more_litter(self, earlier: Tree) -> Bool {
  every node in @nodes {
    if node.kind is :litter { earlier.nodes.has(node) }
  }
}

pub proof fn within_is_transitive(tree: Tree, inner: Id, middle: Id, outer: Id) {
  about tree.is_within(inner, middle), tree.is_within(middle, outer)

  decreases Int(inner)

  claim if tree.is_within(inner, middle) and tree.is_within(middle, outer) {
    tree.is_within(inner, outer)
  }

  if tree.has(inner) and tree.nodes[inner].parent is some(parent) {
    within_is_transitive(tree, parent, middle, outer)
  }
}

pub proof fn one_folder_at_each_depth(tree: Tree, id: Id, first: Id, second: Id) {
  decreases Int(id)

  claim if tree.is_within(id, first) and tree.is_within(id, second) and first != second {
    tree.depth(first) != tree.depth(second)
  }

  if tree.has(id) and tree.nodes[id].parent is some(parent) {
    one_folder_at_each_depth(tree, parent, first, second)
  }
}

pub fn Tree.new(real_path: Str) -> Tree {
  location = real_path.split('/').filter(name => not name.is_empty()).map(name => "{name}")
  top = Node { name: location.last() else "", kind: :folder, parent: none }
  Tree { location, nodes: [top] }
}

pub fn Tree.top(self) -> Id { Id.at(@nodes, 0) }

pub fn Tree.add(edit self, parent: Id, name: Str, kind: Kind) -> Id {
  require Int(parent) < @nodes.size and @nodes[parent].kind is :folder

  @nodes.push(Node { name, kind, parent })
  id = Id.at(@nodes, @nodes.size - 1)
  @nodes[parent].children.push(id)
  @by_name_key.get_or_insert((parent, unicode.name_key(name)), []).push(id)
  id
}

pub fn Tree.protect(edit self, folder: Id, shield: Shield) { @nodes[folder].shield = shield }

pub fn Tree.pin(edit self, id: Id) { @nodes[id].is_pinned = true }

pub fn Tree.count_as_real(edit self, id: Id) {
  if @nodes[id].kind is :litter { @nodes[id].kind = :file }
}

pub fn Tree.child(self, folder: Id, name: Str) -> Id? {
  claim if result is some(id) {
    @has(id) and @nodes[id].parent == folder and @nodes[id].name == name
  }

  similar = try @by_name_key.get((folder, unicode.name_key(name)))
  similar.first_where(id => @nodes[id].name == name)
}

// Like `child`, for a name that was written on Windows or a Mac. It may be in another case, or in
// Windows-1252.
pub fn Tree.child_like(self, folder: Id, name: Str) -> Id? {
  if @child(folder, name) is some(exact) { return exact }
  for spelling in ["{name}", encodings.from_windows_1252(system.raw_name_bytes(name))] {
    if @by_name_key.get((folder, unicode.name_key(spelling))) is some([only]) { return only }
  }

  none
}

// The path from the top, whose own path is empty.
pub fn Tree.path(self, id: Id) -> Text {
  parent = @nodes[id].parent else return ""
  below(@path(parent), @nodes[id].name)
}

pub fn below(folder: Str, name: Str) -> Text {
  if folder.is_empty() { name } else { "{folder}/{name}" }
}

pub fn folder_of(path: Str) -> Str { path[..path.find_last('/') else 0] }
