// Draws a tree as it is, or as it will be.
part of reports

type Side = before | after
type Outline { tree: read Tree, layout: read Layout, lists_all: Bool, text: Text = "" }

fn draw(tree: Tree, layout: Layout, side: Side, lists_all: Bool) -> Text {
  var outline = Outline { tree, layout, lists_all }
  outline.text.add("  {outline.label(side, tree.top())}\n")
  outline.add_contents(side, tree.top(), "  ")
  outline.text
}

fn Outline.add_contents(edit self, side: Side, folder: Id, indent: Str) {
  contents = @contents(side, folder)
  shown = @abridged(contents)
  unlisted = contents.size - shown.size
  for at, id in shown {
    is_last = at == shown.size - 1 and unlisted == 0
    (branch, trunk) = if is_last { ("└── ", "    ") } else { ("├── ", "│   ") }
    @text.add("{indent}{branch}{@label(side, id)}\n")
    if @tree.nodes[id].shield != :hidden { @add_contents(side, id, "{indent}{trunk}") }
  }

  if unlisted > 0 {
    @text.add("{indent}└── … {unlisted.with_noun("more file", "more files")}\n")
  }
}

fn Outline.contents(self, side: Side, folder: Id) -> List<Id> {
  match side {
    :before => @tree.nodes[folder].children
    :after => @layout.places[folder].contents.sorted_by(id => @layout.places[id].name)
  }
}

fn Outline.abridged(self, contents: [Id]) -> List<Id> {
  var shown = List<Id>(), files = 0
  for id in contents {
    is_plain = @tree.nodes[id].kind is not :folder and @layout.survives(id)
    if is_plain { files += 1 }
    if @lists_all or not is_plain or files <= items_listed { shown.push(id) }
  }

  shown
}

fn Outline.label(self, side: Side, id: Id) -> Text {
  node = @tree.nodes[id]
  var label = printable(if side is :before { node.name } else { @layout.places[id].name })
  if node.kind is :folder { label.add("/") }
  if side is :before and @note(id) is some(note) { label.add("  [{note}]") }
  label
}

fn Outline.note(self, id: Id) -> Text? {
  match @layout.places[id].fate {
    :stays => "kept: {(try @tree.nodes[id].shield).note}"
    :kept(obstacle) => "kept: {obstacle.note}"
    :unwrapped(reason) => reason.note
    :merged(_) => "merged with its namesake"
    :joined(_) => "joined to the name below"
    :deleted => "litter, deleted"
  }
}
