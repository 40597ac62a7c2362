test "a wrapper is known however it's spelled or numbered" {
  name = each(
    "New Folder",
    "new_folder",
    "New folder (2)",
    "EXPORT",
    "Export - Copy (3)",
    "Copy of Export",
    "untitled folder 2",
  )
  expect Policy {}.is_wrapper(name)
}

test "a name that may hold a place or a year is neither a wrapper nor a label" {
  name = each(
    "Export 1841",
    "Export (1841)",
    "Export (51)",
    "Ashby Export",
    "New",
    "New Mills",
    "Old",
    "Scans 1851",
    "Copy of Ashby",
    "Export ١٨٤١",
    "2",
    "---",
  )
  expect not Policy {}.is_wrapper(name) and not is_label(name)
}

test "the coordinator can add wrappers, but not a year" {
  policy = Policy { wrappers: ["To Send", "Disk 1", "1841"] }
  expect policy.is_wrapper("to_send (2)") and policy.is_wrapper("Disk 1")
  expect not policy.is_wrapper("Disk 2") and not policy.is_wrapper("1841")
}

test "names are alike only if all their words are" {
  expect are_alike("St. Mary", "st_mary") and are_alike("Tr\u{e9}guier", "TRE\u{301}GUIER")
  expect not are_alike("Ashby", each("New Ashby", "Ashby 1841", "Ashby (2)", "Ash by"))
}

test "litter is matched by its whole name" {
  expect Policy {}.is_litter(each(".DS_Store", "THUMBS.DB", "Icon\r"))
  expect not Policy {}.is_litter(each("Thumbs.db.txt", "Icon", ".notes", "._scan.jpg", "a.bak"))
  expect Policy { litter: ["*.BAK"] }.is_litter("a.bak")
}
