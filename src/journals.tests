import ./holders

test "every folder that gained a name is synced before any that only lost one" {
  relink = plans.Relink { path: "York/i.md", draft: plans.draft_path(0), before: "", after: "" }
  stage: List<Step> = [:move("Export/a", "a"), :move("Kent/Temp/b", "Kent/b"), :relink(relink)]
  expect changed_folders(stage) == ["", "Kent", "York", "Export", "Kent/Temp", work_folder]
}

test "an older build's plan keeps the digest that it was sealed with" {
  saved = `{"stages":[[{"move":["Export/a","a"]}],[{"remove":["Export",[]]}]]}`
  expect json.decode_saved<Plan>(saved).digest() == holders.digest(saved)
}
