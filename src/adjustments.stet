// Works out the edits that a holder's links need. It doesn't look at the disk.
import ./digests
import ./formats { Hindrance }
import ./holders { Holder }
import ./layouts { Layout }
import ./links { Link }
import ./spans { Span }
import ./trees { Id, Tree }

pub data Edit { link: Link, adjusted: List<u8> }

// - `doubts`: why some of the links may break all the same.
// - `followed`: where the links are that the search for other paths leaves out.
pub data Adjustment {
  edits: List<Edit> = [],
  doubts: List<Hindrance> = [],
  followed: List<Span> = [],
}

// `on_changed_ways` is what `routes.names_on_changed_ways` gives.
pub fn Adjustment.new(
  holder: Holder,
  tree: Tree,
  layout: Layout,
  on_changed_ways: Set<Text>,
) -> Adjustment {
  var adjustment = Adjustment {}
  for link in holder.links {
    route = link.route(tree, holder.id)
    if route.may_come_back(on_changed_ways) { adjustment.doubts.push_unique(:goes_unseen) }
    if link.has_unknown_encoding(route) { adjustment.doubts.push_unique(:unknown_encoding) }
    if link.is_followed(route) {
      adjustment.followed.push(Span { start: link.start, end: link.end() })
    }

    needed = link.adjusted(tree, layout, route) catch links.Unspellable {} {
      adjustment.doubts.push_unique(:unspellable)
      continue
    }

    if needed is some(adjusted) { adjustment.edits.push(Edit { link, adjusted }) }
  }

  adjustment
}

// `before` and `after` are digests of the holder's contents.
pub data Rewrite { holder: Id, edits: List<Edit>, before: Text, after: Text }

pub fn Rewrite.new(holder: Holder, take edits: List<Edit>) -> Rewrite {
  (before, after) = (digests.of(holder.contents), digests.of(edited(holder.contents, edits)))
  Rewrite { holder: holder.id, edits, before, after }
}

// The edits have to be in order, and not overlap.
pub fn edited(contents: [u8], edits: [Edit]) -> List<u8> {
  var output = List<u8>(), copied = 0
  for change in edits {
    output.extend(contents[copied..change.link.start])
    output.extend(change.adjusted)
    copied = change.link.end()
  }

  output.extend(contents[copied..])
  output
}
