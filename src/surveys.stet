// A look at a folder, and the changes that are proposed for it.
import io
import ./layouts { Layout }
import ./names
import ./outlines
import ./plans { Plan }
import ./scanner
import ./trees { Id, Tree }

pub data Survey { tree: Tree, layout: Layout, plan: Plan }

pub fn Survey.new(path: Path, top: io.Folder, policy: names.Policy) -> Survey {
  tree = scanner.scan(path, top, policy)
  layout = Layout(tree, policy)
  plan = Plan(tree, layout)
  Survey { tree, layout, plan }
}

pub fn Survey.has_work(self) -> Bool { not @plan.stages.is_empty() }

pub fn Survey.report(self, lists_all: Bool) -> Text {
  outlines.draw(@tree, @layout, lists_all) + @totals()
}

fn Survey.totals(self) -> Text {
  if not @has_work() { return "Nothing to change.\n" }

  var moved = 0, folders = 0, litter = 0
  for id: Id, node in @tree.nodes {
    if @layout.survives(id) {
      if @layout.places[id].parent != node.parent { moved += 1 }
    } else if node.kind is :folder {
      folders += 1
    } else {
      litter += 1
    }
  }

  "This moves {moved.with_noun("item", "items")}, removes {folders.with_noun("folder", "folders")}"
    + " and deletes {litter.with_noun("litter file", "litter files")}.\n"
}
