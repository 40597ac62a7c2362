import ./names
import ./samples { tree_of }

fn drawn(paths: [Text], lists_all: Bool = false) -> Text {
  tree = tree_of(paths)
  layout = Layout(tree, names.Policy {})
  section("Before", draw(tree, layout, :before, lists_all))
    + section("After", draw(tree, layout, :after, lists_all))
}

test "a long folder is abridged, but never what will be deleted" {
  paths = List.filled_by(7, page => "Export/p{page}") + ["Export/thumbs.db"]
  expect drawn(paths)
    .contains("p4\n      ├── thumbs.db  [litter, deleted]\n      └── … 2 more files")
  expect drawn(paths, lists_all: true).ends_with("├── p5\n  └── p6\n\n")
}

test "a name can't forge a line of the outline" {
  expect drawn(["a\nAfter:"]).count("\nAfter:") == 1
}

test "folders are never abridged, so nothing that goes is hidden in one" {
  paths = List.filled_by(7, page => "p{page}") + ["york/Export/Thumbs.db"]
  expect drawn(paths).contains("Thumbs.db  [litter, deleted]")
}
