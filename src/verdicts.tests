fn in_durham(
  name: Str,
  is_empty: Bool = false,
  has_folders_beside: Bool = false,
  lone_subfolder: Str? = none,
) -> Reason? {
  facts = Facts {
    name,
    parent_name: "Durham",
    is_empty,
    lone_subfolder,
    has_folders_beside,
    mirrors_a_folder: false,
  }

  why_needless(facts, names.Policy {})
}

test "a folder with real files is needless if it's a wrapper or a lone repeat" {
  expect in_durham("Export", has_folders_beside: each(false, true)) == :wrapper
  expect in_durham("DURHAM") == :repeat
  expect in_durham("Durham", has_folders_beside: true) is none
  expect in_durham(each("Scans", "Gateshead", "1841")) is none
}

test "an empty folder is needless unless it may name a place or a year" {
  expect in_durham(each("Export", "Scans", "Durham"), is_empty: true) == :only_litter
  expect in_durham(each("Gateshead", "Scans 1841"), is_empty: true) is none
}

test "a numbered folder is a wrapper only around a folder with the rest of its name" {
  expect in_durham("Ash (1)", has_folders_beside: each(false, true), lone_subfolder: "ASH")
    == :wrapper
  expect in_durham("Durham (1)") is none
  expect in_durham("Durham (1)", lone_subfolder: "Ash") is none
}
