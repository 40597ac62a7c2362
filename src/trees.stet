// A folder tree as it was found.
import system
import unicode

pub type Id = index of Tree.nodes
pub type Kind = folder | file | litter | symlink(target: Text) | special

// What protects a folder, whatever its name.
// - `can_move`: it may still be lifted whole.
// - `is_sealed`: nothing inside it is moved or removed.
pub table Shield | can_move: Bool | is_sealed: Bool | note: Str {
  on_request     | true           | false           | "you asked to keep it"
  private        | true           | false           | "it's more private than the folder above"
  hidden         | true           | true            | "it's a hidden folder"
  read_only      | false          | true            | "you may not change it"
  unreadable     | false          | true            | "you may not read it"
  mounted        | false          | true            | "another disk is mounted here"
}

pub data Node {
  name: Text,
  kind: Kind,
  parent: Id?,
  children: List<Id> = [],
  shield: Shield? = none,
}

pub fn Node.can_move(self) -> Bool { @shield?.can_move else true }
pub fn Node.is_sealed(self) -> Bool { @shield?.is_sealed else false }
pub fn Node.was_listed(self) -> Bool { @shield is not some(:unreadable | :mounted) }

// `location` has the names in the top folder's real path.
pub type Tree {
  pub readonly location: List<Text>,
  pub readonly nodes: List<Node>,
  by_name_key: Map<(Id, Text), List<Id>> = Map(),
}

pub fn Tree.new(real_path: Str) -> Tree {
  location = real_path.split('/').filter(name => not name.is_empty()).map(name => "{name}")
  top = Node { name: location.last() else "", kind: :folder, parent: none }
  Tree { location, nodes: [top] }
}

pub fn Tree.top(self) -> Id { Id.at(@nodes, 0) }

pub fn Tree.add(edit self, parent: Id, name: Str, kind: Kind) -> Id {
  @nodes.push(Node { name, kind, parent })
  id = Id.at(@nodes, @nodes.size - 1)
  @nodes[parent].children.push(id)
  @by_name_key.get_or_insert((parent, unicode.name_key(name)), []).push(id)
  id
}

pub fn Tree.protect(edit self, folder: Id, shield: Shield) { @nodes[folder].shield = shield }

pub fn Tree.count_as_real(edit self, id: Id) {
  if @nodes[id].kind is :litter { @nodes[id].kind = :file }
}

pub fn Tree.child(self, folder: Id, name: Str) -> Id? {
  similar = try @by_name_key.get((folder, unicode.name_key(name)))
  similar.first_where(id => @nodes[id].name == name)
}

// Like `child`, for a name that was written on Windows or a Mac. It may be in another case, or in
// Latin-1.
pub fn Tree.child_like(self, folder: Id, name: Str) -> Id? {
  if @child(folder, name) is some(exact) { return exact }
  for spelling in ["{name}", Text.from_latin1(system.raw_name_bytes(name))] {
    if @by_name_key.get((folder, unicode.name_key(spelling))) is some([only]) { return only }
  }

  none
}

// The path from the top, whose own path is empty.
pub fn Tree.path(self, id: Id) -> Text {
  parent = @nodes[id].parent else return ""
  below(@path(parent), @nodes[id].name)
}

pub fn below(folder: Str, name: Str) -> Text {
  if folder.is_empty() { name } else { "{folder}/{name}" }
}

pub fn folder_of(path: Str) -> Str { path[..path.find_last('/') else 0] }
