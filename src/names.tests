test "a wrapper is known however it's spelled or numbered" {
  name = each(
    "New Folder",
    "new_folder",
    "New folder (2)",
    "EXPORT",
    "Export - Copy (3)",
    "Copy of Export",
    "untitled folder 2",
  )
  expect Policy {}.is_wrapper(name)
}

test "a name that may hold a place or a year is neither a wrapper nor a label" {
  name = each(
    "Export 1841",
    "Export (1841)",
    "Export (51)",
    "Ashby Export",
    "New",
    "New Mills",
    "Old",
    "Scans 1851",
    "Copy of Ashby",
    "Export ١٨٤١",
    "2",
    "---",
  )
  expect not Policy {}.is_wrapper(name) and not is_label(name)
}

test "the coordinator can add wrappers, but not a year" {
  policy = Policy { wrappers: ["To Send", "Disk 1", "1841"] }
  expect policy.is_wrapper("to_send (2)") and policy.is_wrapper("Disk 1")
  expect not policy.is_wrapper("Disk 2") and not policy.is_wrapper("1841")
}

test "names are alike only if all their words are" {
  expect are_alike("St. Mary", "st_mary") and are_alike("Tr\u{e9}guier", "TRE\u{301}GUIER")
  expect not are_alike("Ashby", each("New Ashby", "Ashby 1841", "Ashby (2)", "Ash by"))
}

test "a download's name is the inner one, and then digits in round brackets" {
  expect is_download_of(
    "St. Mary{each("", " ")}({each("0", "9", "012", "100", "0001", "3000")})",
    "st_mary",
  )
  expect is_download_of("Barton (Kent) (1) (2)", "BARTON (KENT) (1)")
  expect is_download_of("Barton ({"9".repeat(200)})", "Barton")
}

test "a name isn't a download's unless it adds just a number in round brackets" {
  for end in [
    "", " 1", " ()", " (a)", " (-1)", " (1 )", " (١)", " [1]", " 1)", " (1) ", " (1) (2)",
  ] {
    expect not is_download_of("Barton{end}", "Barton")
  }

  expect not is_download_of("Barton (1)", each("Great Barton", "Bart", "Barton (1)", "Barton 1"))
}

test "a number that may be a year is a download's only if the inner name has it too" {
  year = each("01", "51", "1000", "1851", "2999", "18510330", "30031851")
  expect not is_download_of("Census ({year})", "Census")
  expect not is_download_of("Census 1510 ({year})", "Census 1510")
  expect is_download_of("Census {year} ({each("1", year)})", "census_{year}")
}

test "litter is matched by its whole name" {
  expect Policy {}.is_litter(each(".DS_Store", "THUMBS.DB", "Icon\r"))
  expect not Policy {}.is_litter(each("Thumbs.db.txt", "Icon", ".notes", "._scan.jpg", "a.bak"))
  expect Policy { litter: ["*.BAK"] }.is_litter("a.bak")
}
