import ./drawings { Batches, Drawing, Name, shielded_tree_of }
import ./samples { Words, paths_of, tree_of }

// The files and the empty folders that are left.
fn Layout.leaves(self, tree: Tree) -> List<Text> {
  var paths = List<Text>()
  for id: Id, node in tree.nodes {
    if id == tree.top() or not @survives(id) or not @places[id].contents.is_empty() { continue }
    paths.push(if node.kind is :folder { "{@path(id)}/" } else { @path(id) })
  }

  paths.sorted()
}

const joining = names.Policy { joins: true }
const merging = names.Policy { merges: true }
const merging_and_joining = names.Policy { merges: true, joins: true }

fn tidied(paths: [Text], policy: names.Policy = names.Policy {}) -> List<Text> {
  tree = tree_of(paths)
  Layout(tree, policy).leaves(tree)
}

fn is_left_alone(paths: [Text], policy: names.Policy = names.Policy {}) -> Bool {
  tidied(paths, policy) == paths.sorted()
}

test "wrappers and repeats collapse from the bottom up" {
  expect tidied(["New Folder/Ashby/Export/Ashby/1841/a"]) == ["Ashby/1841/a"]
  expect tidied(["Ashby/Ashby/a", "Ashby/Export/b", "Ashby/c"]) == ["Ashby/a", "Ashby/b", "Ashby/c"]
  expect is_left_alone(["Durham/Durham/a", "Durham/Gateshead/b", "York/1841/York/c"])
}

test "a repeat with no real files goes, even beside another folder" {
  expect tidied(["Durham/Durham/{each("", "Thumbs.db")}", "Durham/Gateshead/a"])
    == ["Durham/Gateshead/a"]
}

test "a child may share its wrapper's name" {
  expect tidied(["Export/Export", "Export/a"]) == ["Export", "a"]
  expect tidied(["Ashby/Ashby/Ashby"]) == ["Ashby/Ashby"]
}

test "every wrapper in a clash stays" {
  expect is_left_alone(["Export/a", "Export/b", "A"])
  expect tidied(["Export/a", "New Folder/a", "Temp/b"]) == ["Export/a", "New Folder/a", "b"]
  expect tidied(["Export/Temp", "Temp/a"]) == ["Temp", "a"]
}

test "litter goes only with its folder" {
  expect tidied(["Export/Scans/Thumbs.db", "Export/.DS_Store", "Export/a"]) == ["a"]
  expect is_left_alone(["Ashby 1841/Thumbs.db", "Bolton/", "Scans/a", "Scans/Thumbs.db"])
}

test "a folder below __MACOSX goes if the real one has its name" {
  expect tidied(["Ashby/1841/a", "__MACOSX/Ashby/1841/._a"]) == ["Ashby/1841/a"]
  expect is_left_alone(["Ashby/a", "__MACOSX/Bolton/._a"])
}

test "a folder below __MACOSX stays if only a file, or a folder elsewhere, has its name" {
  expect is_left_alone([each("Ashby", "Kent/Ashby/a"), "__MACOSX/Ashby/._a"])
  expect is_left_alone([each("Kent/1841", "1841/a"), "__MACOSX/Kent/1841/._a"])
}

test "a shield keeps a folder, and may keep what's around it" {
  var tree = tree_of(["Temp/Export/Files/a"])
  shield = each(trees.Shield.all)
  tree.protect(Id.at(tree.nodes, 2), shield)
  expected = match shield {
    :on_request | :private => "Export/a"
    :hidden => "Export/Files/a"
    :read_only | :unreadable | :mounted => "Temp/Export/Files/a"
  }

  expect Layout(tree, names.Policy {}).leaves(tree) == [expected]
}

test "every file keeps a path of its own, with its places and years" (
  drawn: List<Words>,
  joins: Bool,
) {
  tree = tree_of(paths_of(drawn))
  layout = Layout(tree, names.Policy { joins, merges: each(false, true) })
  var taken = Set<Text>()
  for id: Id, node in tree.nodes {
    (before, after) = (tree.path(id), layout.path(id))
    if node.kind is :file { expect layout.survives(id) and after.ends_with(node.name) }
    if layout.survives(id) { expect taken.add(after) }
    for word in ["ashby", "1841"] {
      if before.lower_ascii().contains(word) { expect after.lower_ascii().contains(word) }
    }
  }
}

test "a second pass finds nothing more" (drawn: List<Words>) {
  expect is_left_alone(tidied(paths_of(drawn)))
}

test "lone folders' names are joined when asked" {
  paths: List<Text> = ["Kent/Export/Ash/Ash/1841/a", "Kent/Thumbs.db", "York/1841/a", "York/b"]
  expect tidied(paths, joining) == ["Kent - Ash - 1841/a", "York/1841/a", "York/b"]
}

test "a shielded folder is joined neither to the one above nor to the one below" {
  var tree = tree_of(["Kent/Ash/1841/a"])
  tree.protect(Id.at(tree.nodes, 2), each(trees.Shield.all))
  expect Layout(tree, joining).leaves(tree) == ["Kent/Ash/1841/a"]
}

test "a wrapper that had to stay isn't joined" {
  paths: List<Text> = ["Export/Kent/a", "Kent/b"]
  expect tidied(paths, joining) == paths
}

test "names aren't joined if the result is taken or too long" {
  taken: List<Text> = ["Kent/Ash/a", "kent - ash/b"]
  expect tidied(taken, joining) == taken

  long = "L".repeat(248)
  expect tidied(["{long}/1841/May/a"], joining) == ["{long} - 1841/May/a"]
}

test "of two joins that would make the same name, only the first by name is made" {
  expect tidied(["Ashby/Scans/a", "ASHBY/Scans/b"], joining) == ["ASHBY - Scans/b", "Ashby/Scans/a"]
}

test "a clash that a join ends is left for the next run" {
  once = tidied(["Export/Kent", "Kent/Ash/a"], joining)
  expect once == ["Export/Kent", "Kent - Ash/a"]
  expect tidied(once) == ["Kent", "Kent - Ash/a"]
}

// The places and years in a path, in order, with any that's repeated at once given just once.
fn meanings_in(path: Str) -> List<Text> {
  apart = path.replace(" - ", "/")
  var meanings: List<Text> = apart.split('/').filter_map(name => "{try drawings.meaning_of(name)}")
  meanings.dedup()
  meanings
}

// What the coordinator would complain of, once these paths have been tidied.
fn harms(paths: [Text], joins: Bool, merges: Bool = false) -> List<Text> {
  tree = shielded_tree_of(paths)
  layout = Layout(tree, names.Policy { joins, merges })
  var found = List<Text>(), taken = Set<Text>(), said = Set<Text>(), still_said = Set<Text>()
  for id: Id, node in tree.nodes {
    parent = node.parent else continue
    (before, after) = (tree.path(id), layout.path(id))
    is_in_place = after == trees.below(layout.path(parent), node.name)
    if node.kind is :folder {
      said.extend(meanings_in(before))
      still_said.extend(meanings_in(after))
    }

    if layout.survives(id) and not taken.add(after) { found.push("{before} is overwritten") }
    if node.kind is :file or node.shield is not none {
      if not layout.survives(id) or not "/{after}".ends_with("/{node.name}") {
        found.push("{before} is removed or renamed")
      }
    }

    if node.kind is :file and not is_in_place { found.push("{before} leaves its batch") }

    is_pinned = not node.can_move()
      or is_sealed_in(tree, id)
      or (node.kind is :litter and layout.survives(parent))
    if is_pinned and not (is_in_place and layout.survives(parent)) {
      found.push("{before} leaves its folder")
    }

    // What goes with a download is placed in the folder above it. The name is in the one that's
    // lifted.
    var ways: List<Text> = [after]
    if not layout.survives(id) and before.contains(Name.download.text) {
      above = layout.lineage(id).last() else panic("it begins with the top")
      ways += layout.subfolders(tree, above).map(lifted => layout.path(lifted))
    }

    is_spent_mirror = before.contains("__MACOSX/") and not layout.survives(id)
    meant = meanings_in(before)
    if not is_spent_mirror and ways.all(way => meanings_in(way).first_items(meant.size) != meant) {
      found.push("{before} becomes {after}")
    }
  }

  found + said.difference(still_said).map(meaning => "no folder says {meaning}")
}

fn is_sealed_in(tree: Tree, id: Id) -> Bool {
  tree.nodes[id].parent is some(parent)
    and (tree.nodes[parent].is_sealed() or is_sealed_in(tree, parent))
}

test "no file, place, year or shielded folder is lost" (drawing: Drawing, joins: Bool) {
  expect harms(drawing.paths(), joins, merges: each(false, true)) == []
}

test "merging loses no file, place, year or shielded folder, and splits no batch" (
  batches: Batches,
  joins: Bool,
) {
  expect harms(batches.paths(), joins, merges: true) == []
}

test "no file, place, year or shielded folder is lost among numbered downloads" (
  batches: Batches,
  joins: Bool,
) {
  expect harms(batches.numbered_paths(), joins, merges: each(false, true)) == []
}

test "no file, place, year or shielded folder is lost from any three folders in a row" {
  (outer, joins) = (each(Name.all), each(false, true))
  for middle in Name.all {
    for inner in Name.all {
      for end in ["", "a"] {
        expect harms(["{outer.text}/{middle.text}/{inner.text}/{end}"], joins) == []
      }
    }
  }
}

test "namesakes merge at any depth, and the folder that's there keeps its spelling and litter" {
  expect tidied(
    ["Ash/1841/a", "Ash/Thumbs.db", "Export/ASH/1841/b", "Export/ASH/.DS_Store"],
    merging,
  ) == ["Ash/1841/a", "Ash/1841/b", "Ash/Thumbs.db"]
  expect tidied(["Tr\u{e9}/a", "Export/TRE\u{301} /b"], merging) == ["Tr\u{e9}/a", "Tr\u{e9}/b"]
  expect tidied(["St. Mary/a", "Export/st_mary/b"], merging) == ["St. Mary/a", "st_mary/b"]
}

test "one clash, however deep, keeps a whole wrapper" {
  (present, arriving) = each(("a", "A"), ("a", "a/b"), ("a/b", "a"), ("Thumbs.db", "thumbs.db/b"))
  expect is_left_alone(
    ["Ash/1841/{present}", "Export/Ash/1841/{arriving}", "Export/Kent/c"],
    merging,
  )
}

test "folders don't merge if they have a wrapper's name, or a namesake beside them" {
  expect is_left_alone(["Ash/a", "Ash/Temp/a", "Export/Ash/b", "Export/Ash/Temp/b"], merging)
  expect is_left_alone(
    ["Ash/a", "Export/Ash/b", "{each("", "Export/")}ASH{each("", "/c")}"],
    merging,
  )
  expect tidied(["Ash/a", "Export/Ash/B", "Export/Ash/b"], merging) == ["Ash/B", "Ash/a", "Ash/b"]
}

test "a shield on either folder stops a merge, and so does one that can't leave the arriving one" {
  var tree = tree_of(["Ash/Maps/a", "Export/Ash/Scans/1841/b"])
  shield = each(trees.Shield.all)
  (path, is_merged) = each(
    ("Ash", false),
    ("Export/Ash", false),
    ("Export/Ash/Scans", shield.can_move),
    ("Export/Ash/Scans/1841", true),
    ("Ash/Maps", true),
  )
  tree.protect(samples.find(tree, path), shield)
  expect Layout(tree, merging).leaves(tree)
    == ["Ash/Maps/a", "{if is_merged { "" } else { "Export/" }}Ash/Scans/1841/b"]
}

test "of batches that clash only with each other, the first by name goes" {
  expect tidied(["temp/a", "Upload/a"], merging) == ["a", "temp/a"]
  expect tidied(["Download/a", "Download/b", "Export/b", "a"], merging)
    == ["Download/a", "Download/b", "a", "b"]

  // Download is lifted beside Export, once the litter that held it back has gone.
  late: List<Text> = ["temp/Download/Ash/b", "temp/Download/thumbs.db/c", "temp/Thumbs.db"]
  expect tidied(late + ["Ash/a", "Export/Ash/b"], merging)
    == ["Ash/a", "Ash/b", "Export/Ash/b", "thumbs.db/c"]
}

test "a wrapper that was held back goes once its namesake has" {
  expect tidied(["Ash/a", "Export/Ash/b", "Export/Upload", "Upload/Ash/c"], merging)
    == ["Ash/a", "Ash/b", "Ash/c", "Upload"]
}

test "each batch is tidied before it's merged, and joined only afterwards" {
  expect tidied(["Durham/Gateshead/a", "Export/Durham/Durham/b"], merging)
    == ["Durham/Gateshead/a", "Durham/b"]
  expect tidied(["Kent/1841/a", "Export/Kent/1851/b"], merging_and_joining)
    == ["Kent/1841/a", "Kent/1851/b"]
  expect tidied(["Kent - 1841/a", "Export/Kent/1841/b"], merging_and_joining)
    == ["Kent - 1841/a", "Kent/1841/b"]
}

test "a clash with litter that a merge deletes is left for the next run" {
  once = tidied(["Ash/a", "Export/Ash/Thumbs.db", "Export/Ash/Temp/thumbs.db/b"], merging)
  expect once == ["Ash/Temp/thumbs.db/b", "Ash/a"]
  expect tidied(once, merging) == ["Ash/a", "Ash/thumbs.db/b"]
}

test "a folder is said to have no real files until it receives one" {
  (sent, is_real) = each(("a", true), ("1841/a", true), ("1841/", false), ("Thumbs.db", false))
  tree = tree_of(["Ash/", "Export/Ash/{sent}"])
  expect Layout(tree, merging).places[samples.find(tree, "Ash")].fate
    == if is_real { :stays } else { :kept(:named) }
}

test "a folder with no real files can receive two batches that merge deep inside it" {
  (end, fate) = each(("", Fate.kept(:named)), ("Thumbs.db", Fate.kept(:named)), ("a", Fate.stays))
  tree = tree_of(["Ash/", "Export/Ash/1841/May/", "Upload/Ash/1841/May/{end}"])
  layout = Layout(tree, merging)
  expect layout.leaves(tree) == ["Ash/1841/May/{if end == "a" { end } else { "" }}"]
  expect layout.places[samples.find(tree, "Ash")].fate == fate
}

test "a numbered folder is a wrapper only around a folder with the rest of its name" {
  beside = each("Durham/b", "Durham/Gateshead/b")
  expect tidied(["Durham/Ash (1)/ASH/a", beside]) == ["Durham/ASH/a", beside]
  expect is_left_alone([each("Durham/Durham (1)/a", "Durham/Durham (1)/Ash/a"), beside])
}

test "a numbered download goes with its litter, even if it has no real files" {
  expect tidied(["Ash (1)/ASH/Thumbs.db", "Ash (1)/.DS_Store"]) == ["ASH/Thumbs.db"]
  expect tidied(["Ash (2)/Ash (1)/Ash (1)/ash/a"]) == ["ash/a"]
  expect tidied(["Ash (1) (2)/Ash (1)/a"]) == ["Ash (1)/a"]
}

test "a number that may be a year stays in the path" {
  year = each("51", "1851")
  expect is_left_alone(["Ash ({year})/Ash/a", each("Ash/b", "b")], merging)
  expect tidied(["Ash ({year})/Ash/a"], joining) == ["Ash ({year}) - Ash/a"]
  expect tidied(["Ash {year} ({each("1", year)})/Ash {year}/a"]) == ["Ash {year}/a"]
}

test "a shield keeps a download, and so does an inner folder that can't be moved" {
  var tree = tree_of(["Kent/Ash (1)/Ash/a"])
  shield = each(trees.Shield.all)
  (path, goes) = each(("Kent/Ash (1)", false), ("Kent/Ash (1)/Ash", shield.can_move))
  tree.protect(samples.find(tree, path), shield)
  expect Layout(tree, merging_and_joining).leaves(tree)
    == ["Kent/{if goes { "" } else { "Ash (1)/" }}Ash/a"]
}

test "a download that's held back isn't joined, though what's inside it is" {
  expect tidied(["Ash (1)/Ash/1841/a", "Ash (2)/Ash/b"], joining)
    == ["Ash (1)/Ash - 1841/a", "Ash (2)/Ash/b"]
}

test "a download that's held back isn't merged with a namesake, as other numbered folders are" {
  expect is_left_alone(["Ash/a", "Ash (1)/Ash/a", "Export/Ash (1)/b"], merging)
  expect is_left_alone(["Ash (1)/b", "Export/Ash/a", "Export/Ash (1)/Ash/a"], merging)
  expect tidied(["Ash (1)/a", "Export/Ash (1)/b"], merging) == ["Ash (1)/a", "Ash (1)/b"]
}

test "downloads and other wrappers are merged together, in order of name" {
  expect tidied(["Ash (1)/Ash/a", "Export/Ash/a"], merging) == ["Ash/a", "Export/Ash/a"]
  expect tidied(["York (1)/York/a", "Export/York/a"], merging) == ["York (1)/York/a", "York/a"]
}
