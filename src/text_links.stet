// Finds the links in Markdown and GEDCOM files.
import ./links { Link, Syntax }
import ./web_links

const blanks = ascii_set(" \t")

// Media files are named by lines such as "1 FILE scans\p1.jpg".
pub fn in_gedcom(file: [u8]) -> List<Link> {
  var found = List<Link>(), start = 0, follows_gedc = false, has_urls = false
  for line in file.split_where(byte => byte is '\r' | '\n') {
    (tag, value) = (line.trim_start().cut(' ').1 else []).cut(' ')

    // From version 7, paths are written as URLs.
    if follows_gedc and tag == "VERS".bytes and value is some(['7', ..]) { has_urls = true }
    if not tag.is_empty() { follows_gedc = tag == "GEDC".bytes }

    end = start + line.size
    if tag == "FILE".bytes and value is some(path) {
      found += links.if_relative(
        file[..end],
        end - path.size,
        if has_urls { :text_url } else { :plain },
      )
    }

    start = end + 1
  }

  found
}

pub fn in_markdown(file: [u8]) -> List<Link> {
  text = without_code(file)
  var found = web_links.in_html(text), start = 0
  for line in text.split('\n') {
    end = start + line.size
    if definition_size(line) is some(size) { found += destination(text[..end], start + size).0 }

    var at = start
    while text[at..end].find_bytes("](") is some(offset) {
      (link, next) = destination(text[..end], at + offset + 2)
      found += link
      at = next
    }

    start = end + 1
  }

  // One address may read both as HTML and as Markdown, or have a code span in it.
  var apart = List<Link>()
  for link in found.sorted_by(other => other.start) {
    if file[link.start..link.end()] != link.written { continue }
    if link.start >= (apart.last()?.end() else 0) { apart.push(link) }
  }

  apart
}

// The size of the "[label]:" that begins a line. A footnote's "[^1]:" is followed by prose.
fn definition_size(line: [u8]) -> Int? {
  label = line[..try line.find(']')]
  is_label = label.trim_start().starts_with("[") and not label.trim_start().starts_with("[^")
  if is_label and line[label.size..].starts_with("]:") { label.size + 2 } else { none }
}

// The link in the address at `after`, and where that address ends.
fn destination(line: [u8], after: Int) -> (List<Link>, Int) {
  start = line.skip(after, blanks)
  if line[start..].starts_with("<") {
    close = start + line[start..].find_or_end('>')
    return (links.if_relative(line[..close], start + 1, :text_url), close)
  }

  var end = start, depth = 0
  while end < line.size and not line[end].is_space() {
    if line[end] == '(' { depth += 1 }
    if line[end] == ')' { depth -= 1 }
    if depth < 0 { break }
    end += if line[end..] is ['\\', _, ..] { 2 } else { 1 }
  }

  (links.if_relative(line[..end], start, :text_url), end)
}

// Blanks out fenced blocks and code spans, so that everything else keeps its position.
fn without_code(file: [u8]) -> List<u8> {
  var lines = List<List<u8>>(), fence: List<u8>? = none
  for line in file.split('\n') {
    content = line.trim_start()
    opening = content.first_items(3)
    is_fence = opening == "~~~".bytes
      or (opening == "```".bytes and not content[content.skip(0, "`")..].has('`'))
    if fence is none and not is_fence {
      lines.push(without_spans(line))
      continue
    }

    if fence is none { fence = opening } else if fence == opening { fence = none }
    lines.push(List.filled(line.size, ' '))
  }

  lines.join("\n")
}

// A backtick that's never closed opens no span.
fn without_spans(line: [u8]) -> List<u8> {
  var pieces: List<List<u8>> = line.split('`').map(piece => copy piece)
  for at in 1..pieces.size - 1 by 2 { pieces[at] = List.filled(pieces[at].size, ' ') }
  pieces.join("`")
}
