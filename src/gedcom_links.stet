// Finds the links in GEDCOM files.
import ./encodings { Encoding }
import ./links { Link }
import ./spans { Span }
import ./syntaxes { Syntax }

// Media files are named by lines such as "1 FILE scans\p1.jpg". The header's FILE is the name of
// the GEDCOM file itself.
pub fn find(file: [u8]) -> List<Link> {
  var paths = List<Span>(), start = 0, last_tag = "", in_header = false, has_urls = false
  var declared = Encoding.utf8
  for line in file.split_where(byte => byte is '\r' | '\n') {
    end = start + line.size
    start = end + 1
    (level, some(rest)) =
      (line.strip_prefix("\u{feff}") else line).trim_start().cut(' ') else continue
    (word, value) = rest.trim_start().cut(' ')
    tag = word.utf8_lossy()
    if tag == "CONC" {
      if last_tag == "FILE" and not in_header { paths[paths.size - 1].end = end }
      continue
    }

    if level == "0".bytes { in_header = tag == "HEAD" }
    if tag == "FILE" and not in_header {
      paths.push(Span { start: end - (value?.size else 0), end })
    }

    if tag == "CHAR" and in_header {
      declared = encoding_named((value else []).utf8_lossy().trim().upper_ascii())
    }

    // From version 7, paths are written as URLs.
    if last_tag == "GEDC" and tag == "VERS" and value is some(['7', ..]) { has_urls = true }
    last_tag = tag
  }

  syntax: Syntax = if has_urls { :gedcom_7_url } else { :gedcom_5_path(declared) }
  paths.flat_map(path => links.if_relative(file[..path.end], path.start, syntax))
}

table encoding_named(name: Str) -> Encoding {
  "ANSI"  => :windows_1252
  "UTF-8" => :utf8
  else    => :ascii
}
