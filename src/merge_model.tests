// A slow reading of the rules for merging, on folders that simply hold their contents. It shares
// only the rule for which folders are needless with the code that it checks, and has its own
// reading of numbered downloads.
import ./drawings { Batches }
import ./layouts { Layout }
import ./names
import ./trees { Id, Node, Tree }
import ./verdicts

const policy = names.Policy { merges: true }

data Item { id: Id, node: Node, items: List<Item>, is_held_back: Bool = false }

fn item_at(tree: Tree, id: Id) -> Item {
  node = tree.nodes[id]
  Item { id, node, items: node.children.map(child => item_at(tree, child)) }
}

fn Item.real(self) -> List<Item> { @items.filter(item => item.node.kind is not :litter) }
fn Item.can_be_emptied(self) -> Bool { @items.all(item => item.node.can_move()) }
fn Item.without(self, gone: Item) -> List<Item> { @items.filter(item => item.id != gone.id) }

fn Item.namesakes_in(self, others: [Item]) -> List<Item> {
  others.filter(other => other.id != @id and other.node.name.equals_no_case_ascii(@node.name))
}

// The drawn numbers with more than one digit are all years.
fn Item.is_download(self) -> Bool {
  [only] = @real() else return false
  only.node.kind is :folder
    and @node.name.bytes is [.., '(', '0'..='9', ')']
    and names.are_alike(@node.name[..@node.name.size - 3], only.node.name)
}

fn Item.may_merge(self, beside: [Item]) -> Bool {
  @node.kind is :folder
    and @node.shield is none
    and not policy.is_wrapper(@node.name)
    and not @is_download()
    and @namesakes_in(beside).is_empty()
}

// What's there once `source` has been poured in. What can't be is added to `clashes`.
fn poured(source: Item, there: [Item], edit clashes: List<(Id, Id)>) -> List<Item> {
  var after = copy there
  for item in source.real() {
    if item.namesakes_in(there).is_empty() { after.push(item) }
    for other in item.namesakes_in(there) {
      if item.may_merge(source.items) and other.may_merge(there) and item.can_be_emptied() {
        after.retain(kept => kept.id != other.id)
        after.push(Item { ..other, items: poured(item, other.items, edit clashes) })
      } else {
        clashes.push((item.id, other.id))
      }
    }
  }

  after
}

fn Item.why_it_goes(self, folder: Item) -> verdicts.Reason? {
  if @node.kind is not :folder or @node.shield is not none or not @can_be_emptied() { return none }
  if @is_download() { return :wrapper }

  facts = verdicts.Facts {
    name: @node.name,
    parent_name: folder.node.name,
    is_empty: @real().is_empty(),
    downloaded: none,
    has_folders_beside: folder.without(self).any(other => other.node.kind is :folder),
    mirrors_a_folder: false,
  }

  verdicts.why_needless(facts, policy)
}

// The rules without merging. Returns whether anything went.
fn Item.unwrap_all(edit self) -> Bool {
  needless = @items.filter(item => item.why_it_goes(self) is not none)
  going = needless.filter(item => {
    rivals = @without(item) + needless.filter(other => other.id != item.id).flat_map(Item.real)
    item.real().all(inner => inner.namesakes_in(rivals).is_empty())
  })

  for edit item in @items {
    if needless.any(other => other.id == item.id) { item.is_held_back = true }
  }

  for item in going { @items = @without(item) + item.real() }
  not going.is_empty()
}

fn Item.merge_one(edit self) -> Bool {
  for item in @items.sorted_by(other => other.node.name) {
    if item.why_it_goes(self) != :wrapper { continue }

    var clashes = List<(Id, Id)>()
    after = poured(item, @without(item), edit clashes)
    if clashes.is_empty() {
      @items = after
      return true
    }
  }

  false
}

fn Item.tidy(edit self) {
  if @node.is_sealed() { return }
  for edit item in @items { item.tidy() }
  while @unwrap_all() or @merge_one() {}
}

// The new path of everything that's left, by its old one, and the old paths of each clash.
data Outcome { paths: Map<Text, Text> = Map(), clashes: Set<(Text, Text)> = Set() }

fn Outcome.add(edit self, tree: Tree, folder: Item, path: Str) {
  @paths[tree.path(folder.id)] = path
  for item in folder.items {
    var clashes = List<(Id, Id)>()
    if item.is_held_back { _ = poured(item, folder.without(item), edit clashes) }
    for (first, second) in clashes { @clashes.add((tree.path(first), tree.path(second))) }
    @add(tree, item, trees.below(path, item.node.name))
  }
}

fn expect_as_modeled(paths: [Text]) {
  tree = drawings.shielded_tree_of(paths)
  var top = item_at(tree, tree.top()), expected = Outcome {}, found = Outcome {}
  top.tidy()
  expected.add(tree, top, "")

  layout = Layout(tree, policy)
  for id: Id, _ in tree.nodes {
    if layout.survives(id) { found.paths[tree.path(id)] = layout.path(id) }
  }

  for pair in layout.clashes {
    expect found.clashes.add((tree.path(pair.arriving), tree.path(pair.present)))
  }

  expect found == expected
}

test "a layout merges what the model does, and finds the same clashes" (drawn: [Batches; 8]) {
  for batches in drawn { expect_as_modeled(batches.paths()) }
}

test "a layout of numbered downloads merges what the model does, and finds the same clashes" (
  drawn: [Batches; 8],
) {
  for batches in drawn { expect_as_modeled(batches.numbered_paths()) }
}

test "downloads with no real files merge deep inside a folder with none, as in the model" {
  expect_as_modeled([
    "Ashby (1)/ASHBY/1841/Ashby/",
    "Upload/p1",
    "Ashby/Thumbs.db",
    "ashby(2)/Ashby/1841/ASHBY/Thumbs.db",
    "1841/p6",
  ])
}
