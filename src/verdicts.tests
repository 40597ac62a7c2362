fn in_durham(
  name: Str,
  is_empty: Bool = false,
  has_folders_beside: Bool = false,
  downloaded: Str? = none,
) -> Reason? {
  facts = Facts {
    name,
    parent_name: "Durham",
    is_empty,
    downloaded,
    has_folders_beside,
    mirrors_a_folder: false,
  }

  why_needless(facts, names.Policy {})
}

test "a folder with real files is needless if it's a wrapper or a lone repeat" {
  expect in_durham("Export", has_folders_beside: each(false, true)) == :wrapper
  expect in_durham("DURHAM") == :repeat
  expect in_durham("Durham", has_folders_beside: true) is none
  expect in_durham(each("Scans", "Gateshead", "1841")) is none
}

test "an empty folder is needless unless it may name a place or a year" {
  expect in_durham(each("Export", "Scans", "Durham"), is_empty: true) == :only_litter
  expect in_durham(each("Gateshead", "Scans 1841"), is_empty: true) is none
}

test "a numbered folder is a wrapper only if it's a download" {
  expect in_durham("Ash (1)", has_folders_beside: each(false, true), downloaded: "ASH") == :wrapper
  expect in_durham("Durham (1)") is none
}
