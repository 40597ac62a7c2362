// Finds the links in GEDCOM files.
import ./links { Link }

// Media files are named by lines such as "1 FILE scans\p1.jpg".
pub fn find(file: [u8]) -> List<Link> {
  var found = List<Link>(), start = 0, follows_gedc = false, has_urls = false
  for line in file.split_where(byte => byte is '\r' | '\n') {
    (tag, value) = (line.trim_start().cut(' ').1 else []).cut(' ')

    // From version 7, paths are written as URLs.
    if follows_gedc and tag == "VERS".bytes and value is some(['7', ..]) { has_urls = true }
    if not tag.is_empty() { follows_gedc = tag == "GEDC".bytes }

    end = start + line.size
    if tag == "FILE".bytes and value is some(path) {
      found += links.if_relative(
        file[..end],
        end - path.size,
        if has_urls { :text_url } else { :plain },
      )
    }

    start = end + 1
  }

  found
}
