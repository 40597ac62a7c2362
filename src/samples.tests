// Trees for tests.
import ./mac_litter
import ./names
import ./trees { Id, Tree }

// A path that ends in a slash is an empty folder. Each folder's names are sorted, as in a scan.
pub fn tree_of(paths: [Text]) -> Tree {
  var tree = Tree.new("/society/inbox")
  for parts in paths.map(path => path.split('/').list()).sorted() {
    var folder = tree.top()
    for name in parts[..parts.size - 1] {
      folder = tree.child(folder, name) else tree.add(folder, name, :folder)
    }

    file = parts[parts.size - 1]
    if file.is_empty() { continue }
    is_litter = names.Policy {}.is_litter(file) or mac_litter.has_name(file)
    _ = tree.add(folder, file, if is_litter { :litter } else { :file })
  }

  tree
}

pub fn find(tree: Tree, path: Str) -> Id {
  for id: Id, _ in tree.nodes {
    if tree.path(id) == path { return id }
  }

  panic("the sample has no such path")
}

// There are few names, and files have them too, so that they often repeat and clash.
pub table Word | text: Str {
  export       | "Export"
  new_folder   | "New Folder"
  ashby        | "Ashby"
  ashby_upper  | "ASHBY"
  dated        | "Export 1841"
  scans        | "Scans"
  litter       | "Thumbs.db"
}

pub type Words = List<Word> where 1 <= it.size <= 6

// Spells each as a file's path, leaving out those that would need a file and a folder in one place.
pub fn paths_of(drawn: [Words]) -> List<Text> {
  var paths = List<Text>()
  for words in drawn {
    add_if_it_fits(edit paths, words.map(word => word.text).join("/"))
  }

  paths
}

pub fn add_if_it_fits(edit paths: List<Text>, path: Str) {
  if paths.any(other => other.starts_with("{path}/") or path.starts_with("{other}/")) { return }
  paths.push_unique(path)
}
