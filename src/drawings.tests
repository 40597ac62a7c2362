// Generated trees with several places and years, empty folders, __MACOSX and shields. What each
// name means is written here, so that a test needn't ask the code that it checks.
import ./samples
import ./trees { Id, Shield, Tree }

// Two names may stand in for each other only if they have the same meaning.
pub table Name    | text: Str        | meaning: Str?  | shield: Shield? {
  export          | "Export"         | none           | none
  new_folder      | "New Folder (2)" | none           | none
  scans           | "Scans"          | none           | none
  mirror          | "__MACOSX"       | none           | none
  ashby           | "Ashby"          | "Ashby"        | none
  ashby_upper     | "ASHBY"          | "Ashby"        | none
  download        | "Ashby (1)"      | "Ashby"        | none
  ashby_dated     | "Ashby (1881)"   | "Ashby 1881"   | none
  ash             | "Ash"            | "Ash"          | none
  new_ashby       | "New Ashby"      | "New Ashby"    | none
  new_ashby_lower | "new_ashby"      | "New Ashby"    | none
  ashby_export    | "Ashby Export"   | "Ashby Export" | none
  year            | "1841"           | "1841"         | none
  later_year      | "1851"           | "1851"         | none
  dated           | "Export 1861"    | "1861"         | none
  short_year      | "Export (71)"    | "1871"         | none
  kept            | "Download"       | none           | :on_request
  private         | "Upload"         | none           | :private
  hidden          | ".Export"        | none           | :hidden
  read_only       | "Output"         | none           | :read_only
  mounted         | "Archive"        | none           | :mounted
}

pub fn meaning_of(text: Str) -> Str? {
  (try Name.all.first_where(name => name.text == text)).meaning
}

// Each drawing picks from only four names, so that they often repeat and clash.
pub data Drawing { names: [Name; 4], branches: Branches }

pub type Branches = List<Branch> where it.size <= 10
pub type Pick = Int where 0 <= it < 4
pub type Picks = List<Pick> where 1 <= it.size <= 5

// If it `is_mirrored`, its names are repeated as folders below __MACOSX, even one that's a file's.
pub data Branch { picks: Picks, end: End, is_mirrored: Bool }

pub table End  | suffix: Str {
  is_file      | ""
  is_empty     | "/"
  holds_file   | "/a"
  holds_litter | "/Thumbs.db"
}

// It leaves out those that would need a file and a folder in one place.
pub fn Drawing.paths(self) -> List<Text> {
  var paths = List<Text>()
  for branch in @branches {
    stem = branch.picks.map(pick => @names[pick].text).join("/")
    samples.add_if_it_fits(edit paths, "{stem}{branch.end.suffix}")
    if branch.is_mirrored { samples.add_if_it_fits(edit paths, "__MACOSX/{stem}/._a") }
  }

  paths
}

// Parcels that mostly come in a wrapper and have the same few names, so that they often merge.
pub data Batches { odd_name: Name, parcels: [Parcel; 8] }

// Unless it `has_end`, it holds a file whose name is its own.
pub data Parcel { wrapper: Pick, layers: [Layer?; 3], has_end: Bool, end: End }

pub type Layer = ashby | ashby_upper | year | wrapper | odd

pub fn Batches.paths(self) -> List<Text> {
  @paths_in(["", "Export/", "New Folder (2)/", "temp/Files/"], "Export")
}

// The same parcels in numbered folders, which are wrappers or not by what they hold.
pub fn Batches.numbered_paths(self) -> List<Text> {
  @paths_in(["", "Ashby (1)/", "ashby(2)/Ashby/", "Export/"], "Ashby (1)")
}

fn Batches.paths_in(self, wrappers: [Str; 4], inner_wrapper: Str) -> List<Text> {
  odd = if @odd_name is :mirror { Name.scans } else { @odd_name }
  folders = ["Ashby", "ASHBY", "1841", inner_wrapper, odd.text]
  var paths = List<Text>()
  for number, parcel in @parcels {
    inside = parcel.layers.filter_map(layer => folders[Int(try layer)])
    stem = if inside.is_empty() { "Ashby" } else { inside.join("/") }
    suffix = if parcel.has_end { "{parcel.end.suffix}" } else { "/p{number}" }
    samples.add_if_it_fits(edit paths, "{wrappers[parcel.wrapper]}{stem}{suffix}")
  }

  paths
}

pub fn shielded_tree_of(paths: [Text]) -> Tree {
  plain = samples.tree_of(paths)
  var tree = copy plain
  for id: Id, node in plain.nodes {
    name = Name.all.first_where(known => known.text == node.name) else continue
    if node.kind is :folder and name.shield is some(shield) { tree.protect(id, shield) }
  }

  tree
}
