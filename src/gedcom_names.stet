// Writes a new name in a GEDCOM 5 link. That has no escape for a character outside ASCII, so an
// encoding has to be chosen: the one that the link was read in, or else the header's.
part of links

import unicode
import ./encodings { Encoding }

const ends_name = ascii_set("\\\r\n")

fn Link.spell_in_gedcom_5(
  self,
  name: Str,
  declared: Encoding,
  tree: Tree,
  route: routes.Route,
) -> List<u8>? {
  if name.find_in(ends_name) is not none { return none }

  doubled = name.replace("@", "@@")
  if @written.is_ascii() { return declared.spell(doubled) }

  // A Mac writes an accent apart from its letter, and the old link was matched regardless.
  encoding = @encoding_read(tree, route)
  encoding.spell(if encoding is :windows_1252 { unicode.nfc(doubled) } else { doubled })
}

// The encoding in which a link that isn't ASCII was found to name what's on the disk.
fn Link.encoding_read(self, tree: Tree, route: routes.Route) -> Encoding {
  (segments, found) = (@segments(), route.names_found(tree))
  was_decoded = found.any(((at, name)) => {
    unicode.name_key(segments[at].name(@syntax.rules().naming)) != unicode.name_key(name)
  })

  if was_decoded { return :windows_1252 }
  if @unescaped().text.utf8() is not none { return :utf8 }
  if found.any(((_, name)) => Encoding.utf8.spell(name) is none) {
    :as_on_disk
  } else {
    :windows_1252
  }
}
