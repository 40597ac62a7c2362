// A folder tree as it was found.
import unicode

pub type Id = index of Tree.nodes
pub type Kind = folder | file | litter | symlink | special

// What protects a folder, whatever its name.
// - `can_move`: it may still be lifted whole.
// - `is_sealed`: nothing inside it is moved or removed.
pub table Shield | can_move: Bool | is_sealed: Bool | note: Str {
  on_request     | true           | false           | "you asked to keep it"
  private        | true           | false           | "it's more private than the folder above"
  hidden         | true           | true            | "it's a hidden folder"
  read_only      | false          | true            | "you may not change it"
  unreadable     | false          | true            | "you may not read it"
  mounted        | false          | true            | "another disk is mounted here"
}

pub data Node {
  name: Text,
  kind: Kind,
  parent: Id?,
  children: List<Id> = [],
  shield: Shield? = none,
}

pub fn Node.can_move(self) -> Bool { @shield?.can_move else true }
pub fn Node.is_sealed(self) -> Bool { @shield?.is_sealed else false }

// A folder comes before its children in `nodes`.
pub type Tree { pub readonly nodes: List<Node>, by_name_key: Map<(Id, Text), List<Id>> = Map() }

pub fn Tree.new(top_name: Str) -> Tree {
  Tree { nodes: [Node { name: top_name, kind: :folder, parent: none }] }
}

pub fn Tree.top(self) -> Id { Id.at(@nodes, 0) }

pub fn Tree.add(edit self, parent: Id, name: Str, kind: Kind) -> Id {
  @nodes.push(Node { name, kind, parent })
  id = Id.at(@nodes, @nodes.size - 1)
  @nodes[parent].children.push(id)
  @by_name_key.get_or_insert((parent, unicode.name_key(name)), []).push(id)
  id
}

pub fn Tree.protect(edit self, folder: Id, shield: Shield) { @nodes[folder].shield = shield }

pub fn Tree.child(self, folder: Id, name: Str) -> Id? {
  similar = try @by_name_key.get((folder, unicode.name_key(name)))
  similar.first_where(id => @nodes[id].name == name)
}

// The path from the top, whose own path is empty.
pub fn Tree.path(self, id: Id) -> Text {
  parent = @nodes[id].parent else return ""
  below(@path(parent), @nodes[id].name)
}

pub fn below(folder: Str, name: Str) -> Text {
  if folder.is_empty() { name } else { "{folder}/{name}" }
}

pub fn folder_of(path: Str) -> Str { path[..path.find_last('/') else 0] }
