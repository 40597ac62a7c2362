// What the claims mean by a year, a listed name and the same name.
part of names

spec fn is_separator(byte: u8) -> Bool { byte is ' ' | '_' | '-' | '.' | ',' }

// All of a name's words, in order and in lower case, with one space between each two.
pub spec fn wording(name: Str) -> [u8] {
  opaque
  unicode.name_key(name).bytes.split_where(is_separator).filter(word => word.size > 0).join(" ")
}

spec fn letters(text: [u8]) -> [u8] { text.filter(byte => not is_separator(byte)) }

// `words` is `original`, followed by nothing but marks such as " copy", " 2" and " (2)".
spec fn is_marked(words: [u8], original: [u8]) -> Bool {
  decreases words.size

  words == original
    or (words.ends_with(" copy") and is_marked(words[..words.size - 5], original))
    or (words is [.., ' ', '0'..='9'] and is_marked(words[..words.size - 2], original))
    or (words is [.., ' ', '(', '0'..='9', ')'] and is_marked(words[..words.size - 4], original))
}

spec fn is_copy_of(words: [u8], original: [u8]) -> Bool {
  is_marked(words, original) or (words.starts_with("copy of ") and is_marked(words[8..], original))
}

pub spec fn Policy.lists_wrapper(self, words: [u8]) -> Bool {
  opaque
  (any listed in usual_wrappers { is_copy_of(words, listed) })
    or any listed in @wrappers { is_copy_of(words, wording(listed)) }
}

pub spec fn Policy.lists_litter(self, name: Str) -> Bool {
  opaque
  key = unicode.fold_simple(name)
  (any pattern in usual_litter { glob.matches_wildcard(pattern, key) })
    or any pattern in @litter { glob.matches_wildcard(unicode.fold_simple(pattern), key) }
}

pub spec fn Policy.may_be_litter(self, name: Str) -> Bool {
  opaque
  @lists_litter(name) or name.starts_with("._")
}

pub spec fn lists_label(words: [u8]) -> Bool {
  opaque
  any listed in labels { is_copy_of(words, listed) }
}

// `part` stands in `text` as a whole name. So "Kent - Ash/a" includes Ash, and "Ashby/a" doesn't.
pub spec fn includes(text: [u8], part: [u8]) -> Bool {
  opaque

  claim if text == part { result }

  prove if text == part { stands_at(text, part, 0) }

  any at in 0..=text.size { stands_at(text, part, at) }
}

spec fn stands_at(text: [u8], part: [u8], at: Int) -> Bool {
  end = at + part.size
  appears_at(text, part, at)
    and (at == 0 or appears_at(text, "/", at - 1) or appears_at(text, " - ", at - 3))
    and (end == text.size or appears_at(text, "/", end) or appears_at(text, " - ", end))
}

pub spec fn is_year(text: [u8]) -> Bool { text is ['1' | '2', '0'..='9', '0'..='9', '0'..='9'] }

pub spec fn has_no_year(name: [u8]) -> Bool {
  opaque
  every year: Text {
    if is_year(year) { not name.contains(year) }
  }
}

// Whoever reads `other` learns all that `name` would have told them.
pub spec fn says_as_much(other: Str, name: Str) -> Bool {
  opaque
  wording(other) == wording(name) and keeps_years(other, name)
}

spec fn keeps_years(other: Str, name: Str) -> Bool {
  every year: Text {
    if is_year(year) and name.contains(year) { other.contains(year) }
  }
}

// `name` adds nothing to `inner` but a number in brackets, and no year is found only in that.
pub spec fn is_numbered(name: Str, inner: Str) -> Bool {
  opaque
  name.strip_suffix(")") is some(unclosed)
    and unclosed.cut_last('(') is (rest, some(number))
    and number.size > 0
    and (every byte in number.bytes { byte is '0'..='9' })
    and wording(rest) == wording(inner)
    and keeps_years(inner, name)
    and (number.size != 2 or inner.bytes.split_where(byte => not byte.is_digit()).has(number))
}

// `other` says as much as `name`, apart from the numbers of downloads.
pub spec fn stands_for(other: Text, name: Text) -> Bool {
  opaque
  any steps: Steps { is_reached(other, name, steps.count) }
}

spec data Steps { count: Int }  // A bare Int would stop at 64 bits.

spec fn is_reached(other: Text, name: Text, steps: Int) -> Bool {
  decreases steps
  claim if result { steps >= 0 and keeps_years(other, name) }

  if steps <= 0 { return steps == 0 and other == name }

  any between: Text {
    is_reached(between, name, steps - 1)
      and (says_as_much(other, between) or is_numbered(between, other))
  }
}

// `text` includes `name`, though perhaps in another case, with other separators or without a
// download's number.
pub spec fn spells(text: Str, name: Text) -> Bool {
  opaque
  any other: Text { stands_for(other, name) and includes(text, other) }
}

// Names that differ in any letter or digit, as Ash and Ashby do, never have the same wording.
pub proof fn wording_keeps_every_letter(name: Str) {
  claim letters(wording(name)) == letters(unicode.name_key(name))

  parts = unicode.name_key(name).bytes.split_where(is_separator)
  splitting_keeps_letters(unicode.name_key(name))
  joining_keeps_letters(parts)
}

proof fn splitting_keeps_letters(text: [u8]) {
  claim text.split_where(is_separator).flat_map(letters) == letters(text)
}

proof fn joining_keeps_letters(parts: [[u8]]) {
  claim letters(parts.filter(word => word.size > 0).join(" ")) == parts.flat_map(letters)
}

pub proof fn including_is_transitive(text: [u8], part: [u8], piece: [u8]) {
  about includes(text, part), includes(part, piece)
  claim if includes(text, part) and includes(part, piece) { includes(text, piece) }

  prove every outer in 0..=text.size {
    every inner in 0..=part.size {
      if stands_at(text, part, outer) and stands_at(part, piece, inner) {
        stands_at(text, piece, outer + inner)
      }
    }
  }
}

proof fn joining_includes_both(text: [u8], first: [u8], between: [u8], second: [u8]) {
  require text == first + between + second, between == "/".bytes or between == " - ".bytes
  claim includes(text, first) and includes(text, second)
}

pub proof fn including_spells(text: Str, name: Text) {
  claim if includes(text, name) { spells(text, name) }
  claim every other: Text {
    if includes(text, name) and spells(name, other) { spells(text, other) }
  }
}

pub proof fn one_step_stands_for(other: Text, name: Text) {
  about stands_for(other, name)
  claim if other == name or says_as_much(other, name) or is_numbered(name, other) {
    stands_for(other, name)
  }

  prove if says_as_much(other, name) or is_numbered(name, other) { is_reached(other, name, 1) }
}

proof fn steps_add_up(last: Text, middle: Text, first: Text, later: Int, earlier: Int) {
  decreases later
  claim if is_reached(last, middle, later) and is_reached(middle, first, earlier) {
    is_reached(last, first, later + earlier)
  }

  if later > 0 {
    prove every between: Text {
      if is_reached(between, middle, later - 1) and is_reached(middle, first, earlier) {
        is_reached(between, first, later + earlier - 1)
      }
    } by {
      steps_add_up(between, middle, first, later - 1, earlier)
    }
  }
}

pub proof fn standing_for_is_transitive(last: Text, middle: Text, first: Text) {
  about stands_for(last, middle), stands_for(middle, first)
  claim if stands_for(last, middle) and stands_for(middle, first) { stands_for(last, first) }

  prove every later: Steps {
    every earlier: Steps {
      if is_reached(last, middle, later.count) and is_reached(middle, first, earlier.count) {
        stands_for(last, first)
      }
    }
  } by {
    steps_add_up(last, middle, first, later.count, earlier.count)
  }
}

pub proof fn standing_for_carries_over(other: Text, name: Text) {
  require stands_for(other, name)
  claim if has_no_year(other) { has_no_year(name) }
  claim every text: Text {
    if spells(text, other) { spells(text, name) }
  }
}

pub proof fn spelling_keeps_years(name: Text, year: Text) {
  require is_year(year), name.contains(year)
  claim not has_no_year(name)
  claim every text: Text {
    if spells(text, name) { text.contains(year) }
  }
}

pub proof fn path_includes_its_parts(parts: [Text]) {
  decreases parts.size
  claim every part in parts { includes(parts.join("/"), part) }

  if parts.size > 1 {
    path_includes_its_parts(parts[..parts.size - 1])
    joining_includes_both(
      parts.join("/"),
      parts[..parts.size - 1].join("/"),
      "/",
      parts[parts.size - 1],
    )
  }
}
