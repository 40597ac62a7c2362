// A look at a folder, and the changes that are proposed for it.
import io
import ./clashes { Clash }
import ./digests
import ./findings { Findings }
import ./holders
import ./layouts { Layout }
import ./names
import ./outlines { printable }
import ./plans { Plan }
import ./scanner
import ./trees { Id, Tree }

pub data Survey { tree: Tree, layout: Layout, unsettled: List<Clash>, links: Findings, plan: Plan }

// The rules in path_rules.stet hold of its layout, and each file that its plan deletes has a
// litter file's name. Only one on the list is deleted whatever it holds.
pub spec fn Survey.is_sound(self, policy: names.Policy) -> Bool {
  @layout.is_sound(@tree, policy)
    and (every name in @plan.litter_by_name { policy.lists_litter(name) })
    and every stage in @plan.stages {
      every step in stage {
        if step is :remove(_, litter) {
          every name in litter { policy.may_be_litter(name) }
        }
      }
    }
}

pub fn Survey.new(path: Path, top: io.Folder, policy: names.Policy) -> Survey {
  claim if succeeds { result.is_sound(policy) }

  var tree = scanner.scan(path, top, policy)
  holders.spare_linked_litter(top, edit tree)
  layout = Layout(tree, policy)
  links = findings.examine(top, tree, layout)
  plan = Plan(tree, layout, links.rewrites, policy)
  Survey { tree, layout, unsettled: clashes.examine(top, tree, layout), links, plan }
}

pub fn Survey.has_work(self) -> Bool { not @plan.stages.is_empty() }

// Names this exact plan and the warnings that come with it, so that approving it approves no other.
pub fn Survey.code(self) -> Text { digests.of(@plan.digest() + @warnings()).first_bytes(16) }

pub fn Survey.report(self, lists_all: Bool) -> Text {
  outlines.draw(@tree, @layout, lists_all)
    + clashes.section(@layout, @unsettled)
    + @link_changes(lists_all)
    + @totals()
}

fn Survey.link_changes(self, lists_all: Bool) -> Text {
  var text = ""
  for rewrite in @links.rewrites {
    text.add("  {printable(@layout.path(rewrite.holder))}\n")
    listed = if lists_all { rewrite.edits.size } else { outlines.items_listed }
    for change in rewrite.edits.first_items(listed) {
      (before, after) = (change.link.written.utf8_lossy(), change.adjusted.utf8_lossy())
      text.add("    {printable(before)}  ->  {printable(after)}\n")
    }

    unlisted = rewrite.edits.size - listed
    if unlisted > 0 {
      text.add("    … {unlisted.with_noun("more link", "more links")}\n")
    }
  }

  text.add(@warnings())
  if text.is_empty() { "" } else { "Links:\n{text}\n" }
}

fn Survey.warnings(self) -> Text {
  lines = @links.hindered.map(((holder, hindrance)) => {
    "  {printable(@layout.path(holder))}  [its links may break: {hindrance.note}]\n"
  })

  if @links.office_files == 0 { return lines.join("") }
  lines.join("")
    + "  Office files, PDFs and shortcuts, whose links may break: {@links.office_files}\n"
}

fn Survey.totals(self) -> Text {
  if not @has_work() { return "Nothing to change.\n" }

  var moved = 0, folders = 0, litter = 0
  for id: Id, node in @tree.nodes {
    if @layout.survives(id) {
      if @layout.places[id].parent != node.parent { moved += 1 }
    } else if node.kind is :folder {
      folders += 1
    } else {
      litter += 1
    }
  }

  "This moves {moved.with_noun("item", "items")}, removes {folders.with_noun("folder", "folders")}"
    + " and deletes {litter.with_noun("litter file", "litter files")}.\n"
}
