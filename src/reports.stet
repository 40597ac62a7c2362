// Puts together the report that the coordinator approves. It doesn't look at the disk.
part outlines

import printf
import ./digests
import ./layouts { Layout }
import ./surveys { Survey }
import ./trees { Id, Tree }

// A folder's other files, and a page's other links, are only counted. Files that will be deleted
// are always listed.
const items_listed = 5

pub fn describe(survey: Survey, lists_all: Bool) -> Text {
  section("Before", draw(survey.tree, survey.layout, :before, lists_all))
    + section("After", draw(survey.tree, survey.layout, :after, lists_all))
    + section("Clashes", clash_lines(survey))
    + section("Links", link_lines(survey, lists_all))
    + totals(survey)
}

// Names this exact plan and the warnings that come with it, so that approving it approves no other.
// Rewording a warning therefore changes the code.
pub fn approval_code(survey: Survey) -> Text {
  digests.of(survey.plan.digest() + warning_lines(survey)).first_bytes(16)
}

// Volunteers choose the names, so one mustn't be able to forge a line of the report.
pub fn printable(name: Str) -> Text { printf.replace_control_chars(name) }

fn section(title: Str, lines: Str) -> Text {
  if lines.is_empty() { "" } else { "{title}:\n{lines}\n" }
}

fn new_path(survey: Survey, id: Id) -> Text { printable(survey.layout.path(id)) }

fn clash_lines(survey: Survey) -> Text {
  lines = survey.unsettled.map(clash => {
    (arriving, present) =
      (new_path(survey, clash.pair.arriving), new_path(survey, clash.pair.present))
    "  {arriving}  and  {present}  [{clash.likeness.note}]\n"
  })

  lines.join("")
}

fn link_lines(survey: Survey, lists_all: Bool) -> Text {
  var text = ""
  for rewrite in survey.links.rewrites {
    text.add("  {new_path(survey, rewrite.holder)}\n")
    listed = if lists_all { rewrite.edits.size } else { items_listed }
    for change in rewrite.edits.first_items(listed) {
      (before, after) = (change.link.written.utf8_lossy(), change.adjusted.utf8_lossy())
      text.add("    {printable(before)}  ->  {printable(after)}\n")
    }

    unlisted = rewrite.edits.size - listed
    if unlisted > 0 {
      text.add("    … {unlisted.with_noun("more link", "more links")}\n")
    }
  }

  text + warning_lines(survey)
}

fn warning_lines(survey: Survey) -> Text {
  lines = survey.links.hindered.map(((holder, hindrance)) => {
    "  {new_path(survey, holder)}  [its links may break: {hindrance.note}]\n"
  })

  office_files = survey.links.office_files
  if office_files == 0 { return lines.join("") }
  lines.join("") + "  Office files, PDFs and shortcuts, whose links may break: {office_files}\n"
}

fn totals(survey: Survey) -> Text {
  if not survey.has_work() { return "Nothing to change.\n" }

  var moved = 0, folders = 0, litter = 0
  for id: Id, node in survey.tree.nodes {
    if survey.layout.survives(id) {
      if survey.layout.places[id].parent != node.parent { moved += 1 }
    } else if node.kind is :folder {
      folders += 1
    } else {
      litter += 1
    }
  }

  "This moves {moved.with_noun("item", "items")}, removes {folders.with_noun("folder", "folders")}"
    + " and deletes {litter.with_noun("litter file", "litter files")}.\n"
}
