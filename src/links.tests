import ./names
import ./trees
import ./samples { Words, find, paths_of, tree_of }

// What a link in `folder` says once the sample has been tidied, with names joined.
fn afterwards(folder: Str, written: [u8], syntax: Syntax = :symlink) -> Text {
  var tree = tree_of(["Ashby/Export/a", "Ashby/b", "Kent/1841/c", "York/d", "York/e"])
  _ = tree.add(tree.top(), "shortcut", :symlink("Ashby"))
  _ = tree.add(tree.top(), "loop", :symlink("loop/loop"))
  holder = tree.add(find(tree, folder), "holder", :file)
  layout = Layout(tree, names.Policy { joins: true })
  link = Link { start: 0, written, syntax }
  Text.from_latin1(link.adjusted(tree, layout, link.route(tree, holder)) else link.written)
}

test "a link follows what it leads to" {
  expect afterwards("York", "../Ashby/Export/a") == "../Ashby/a"
  expect afterwards("", "./Kent/1841/c") == "./Kent - 1841/c"
  expect afterwards("Ashby", "Export/missing/x") == "missing/x"
}

test "a link to a folder that goes leads to the one that takes its place" {
  expect afterwards("Ashby", "Export") == "."
  expect afterwards("", "Kent/") == "Kent - 1841/"
}

test "a link that's lifted still leads to the same place, inside the tree or not" {
  expect afterwards("Ashby/Export", each("a", "../Export/a")) == "a"
  expect afterwards("Ashby/Export", "../../../maps/x") == "../../maps/x"
  expect afterwards("Ashby/Export", "../../../../../../etc") == "../../../etc"
}

test "a link may come back in from outside, or pass through another" {
  expect afterwards("", "../inbox/Ashby/Export/a") == "Ashby/a"
  expect afterwards("York", "/society/inbox/Ashby/Export/a") == "/society/inbox/Ashby/a"
  expect afterwards("", "shortcut/Export/a") == "shortcut/a"
}

test "a link that will work as it is, or never did, is left as it's written" {
  written = each("../York//d", "/etc/hosts", "/", "missing", "../loop/Export/a")
  expect afterwards("York", written) == written

  absolute = each("/", "/.", "/etc")
  expect afterwards("Ashby/Export", absolute) == absolute
}

test "a link from any file to anything leads there afterwards" (
  drawn: List<Words>,
  joins: Bool,
  first: u8,
  second: u8,
) {
  tree = tree_of(paths_of(drawn))
  layout = Layout(tree, names.Policy { joins, merges: each(false, true) })
  holder = Id.at(tree.nodes, Int(first) % tree.nodes.size)
  target = Id.at(tree.nodes, Int(second) % tree.nodes.size)
  if tree.nodes[holder].kind is not :file { return }

  written = "./{"../".repeat(tree.path(holder).count("/"))}{tree.path(target)}"
  link = Link { start: 0, written: written.bytes, syntax: :symlink }
  adjusted = (link.adjusted(tree, layout, link.route(tree, holder)) else link.written).utf8_lossy()
  var reached: Text = trees.folder_of(layout.path(holder))
  for part in adjusted.split('/').filter(part => part is not "" | ".") {
    expect part != ".." or not reached.is_empty()
    reached = if part == ".." { trees.folder_of(reached) } else { trees.below(reached, part) }
  }

  expect reached == layout.path(target)
}

test "a URL keeps its spelling, and a new name in it is escaped" {
  expect afterwards("", "%41sh&#98;y/export/A", :html_url) == "%41sh&#98;y/A"
  expect afterwards("York", `..\Ashby\Export\a`, :html_url) == `..\Ashby\a`
  expect afterwards("", "Kent/1841/c", each(:html_url, :gedcom_7_url)) == "Kent%20-%201841/c"
  expect afterwards("", "missing/../Ashby/Export/100%", :gedcom_7_url) == "./Ashby/100%"
}

test "an escaped slash stays only before the name that it was written before" {
  expect afterwards("", "Ashby&#47Export&#x2F;a", :html_url) == "Ashby&#x2F;a"
  expect afterwards("", `Ashby\2f Export/a`, :css_url) == "Ashby/a"
  expect afterwards("", `Ashby/Export\2fmissing`, :css_url) == `Ashby\2fmissing`
}

test "an escaped backslash is a slash to a browser, but Markdown makes it part of a name" {
  expect afterwards("", `Ashby\\Export\5c a`, :css_url) == `Ashby\5c a`
  expect afterwards("", "Ashby/Export&bsol;a", :html_url) == "Ashby&bsol;a"

  written = each(`Ashby\\Export/a`, "Ashby&#92;Export/a", `Ash\by/Export/a`)
  expect afterwards("", written, :markdown_url) == written
}

test "Markdown has fewer entities than HTML" {
  written = each("Ashby&#47Export/a", "Ashby&#00000047;Export/a", `Ashby\&sol;Export/a`)
  expect afterwards("", written, :markdown_url) == written
}

test "a name that's written in Latin-1 is found" {
  tree = tree_of(["Tr\u{e9}guier/Export/a", "page"])
  link = Link { start: 0, written: concat(["Tr", [0xe9], "guier/Export/a"]), syntax: :html_url }
  expect link.adjusted(tree, Layout(tree, names.Policy {}), link.route(tree, find(tree, "page")))
    == concat(["Tr", [0xe9], "guier/a"])
}

test "a GEDCOM 5 path keeps its backslashes, and isn't escaped" {
  expect afterwards("", `Kent\1841\c`, :gedcom_5_path(:utf8)) == `Kent - 1841\c`
  expect afterwards("", `Kent\\1841\`, :gedcom_5_path(:utf8)) == `Kent - 1841\`
}

test "a GEDCOM 5 path doubles its @" {
  expect Unescaped("ann@@example", Syntax.gedcom_5_path(:utf8).rules().escapings).text
    == "ann@example".bytes
}

test "a symbolic link is read as the kernel reads it" {
  expect afterwards("", "ashby/Export/a") == "ashby/Export/a"
  expect afterwards("", "missing/../Ashby/Export/a") == "missing/../Ashby/Export/a"
}

test "a URL that could mean either of two folders is left as it's written" {
  tree = tree_of(["ASHBY/Export/a", "Ashby/Export/a", "page"])
  link = Link { start: 0, written: "ashby/Export/a".bytes, syntax: :html_url }
  route = link.route(tree, find(tree, "page"))
  expect link.adjusted(tree, Layout(tree, names.Policy {}), route) is none
}

test "a link follows a merged folder, and keeps its spelling if the folder's name does" {
  tree = tree_of(["Ash/a", "Export/ASH/b", "Export/St Mary/b", "Export/page", "St Mary/a"])
  (written, expected) = each(
    ("ASH", "Ash"),
    ("ASH/b", "Ash/b"),
    ("St Mary/b", "St Mary/b"),
    ("../Export/%53t Mary/", "%53t Mary/"),
  )
  link = Link { start: 0, written: written.bytes, syntax: :html_url }
  layout = Layout(tree, names.Policy { merges: true })
  adjusted = link.adjusted(tree, layout, link.route(tree, find(tree, "Export/page")))
  expect (adjusted else link.written) == expected.bytes
}
