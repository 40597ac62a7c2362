// What others may do to the folder at any moment of a cleanup.
import file_details
import io
import tasks
import server/scenarios { CommandResult, main_host, remove_file, run_command, write_file }
import ../main {
  add_symlink, apply_during, as_sent, done, expect_joined_and_relinked, files, names_in, on_host,
  stat_of, with_inbox, with_joins_and_links,
}
import ../trees

// Puts a file named "late" in the folder if that's still there, and returns whether it was.
fn add_late_file(folder: Str) -> Bool {
  is_there = main_host().edit_disk(disk => disk.is_folder("inbox/{folder}"))
  if is_there { write_file("inbox/{folder}/late", "burials") }
  is_there
}

test "a folder that gains a real file at any moment isn't removed" with scenarios {
  with_inbox(["Export/Temp/Thumbs.db"], () => {
    (outcome, arrived) = apply_during(() => add_late_file("Export/Temp"))

    if arrived == true {
      expect outcome.exit_code is 1 | 4 and files().has("Export/Temp/late=burials")
    } else {
      expect outcome == done and files().is_empty()
    }
  })
}

test "a wrapper that has stepped aside stays if it gains a file" with scenarios {
  aside = "Export (unwrapped 1)"
  with_inbox(["Export/Export"], () => {
    (outcome, arrived) = apply_during(() => add_late_file(aside))

    if arrived == true {
      expect files() == ["{aside}/late=burials", "Export=Export/Export"]
      expect outcome == CommandResult {
        exit_code: 4,
        stderr: "Kept {aside}: something new was put there.\nDone.\n",
      }
    }
  })
}

test "a file that arrives at any moment of a join is kept, with its place" with scenarios {
  folder = each("Kent", "Kent/1841", "Kent/1841/Export")
  with_joins_and_links(() => {
    sent_to = stat_of(folder) else panic("the sample has it")
    (outcome, arrived) = apply_during(() => add_late_file(folder), "--join", 600)

    if arrived == true {
      [late] = files().filter(file => file.ends_with("/late=burials")) else panic("it was lost")
      expect stat_of(trees.folder_of(late)) is some(found) and found.is_same_file(sent_to)
      expect folder.split('/').all(name => late.contains(name))

      // The innermost of the joined folders is renamed, with whatever it holds.
      expect outcome.exit_code == 1
        or outcome.exit_code == if folder == "Kent/1841" { 0 } else { 4 }
    } else {
      expect outcome == done and names_in("") == ["Kent - 1841", "latest"]
    }

    if outcome.exit_code == 1 {
      expect files().filter(file => not file.ends_with("=burials"))
        == as_sent(["Kent/1841/Export/Export", "Kent/Thumbs.db"])
    } else {
      expect_joined_and_relinked()
    }
  })
}

test "a merged folder that gains a file at any moment stays, with those above it" with scenarios {
  with_inbox(["Ash/1841/a", "Export/ASH/1841/b"], () => {
    (outcome, arrived) = apply_during(() => add_late_file("Export/ASH/1841"), "--merge", 400)

    merged: List<Text> = ["Ash/1841/a=Ash/1841/a", "Ash/1841/b=Export/ASH/1841/b"]
    late: List<Text> = ["Export/ASH/1841/late=burials"]
    if arrived != true {
      expect outcome == done and files() == merged and names_in("") == ["Ash"]
    } else if outcome.exit_code == 1 {
      expect files() == as_sent(["Ash/1841/a", "Export/ASH/1841/b"]) + late
    } else {
      kept = ["Export/ASH/1841", "Export/ASH", "Export"].map(
        folder => "Kept {folder}: something new was put there.\n"
      )
      expect outcome == CommandResult { exit_code: 4, stderr: "{kept.join("")}Done.\n" }
      expect files() == merged + late
    }
  })
}

// Puts a file at `path` unless the one from `source` has been moved there, and returns whether it
// did.
fn take_name(path: Str, source: Str) -> Bool {
  is_free = not files().has("{path}={source}")
  if is_free { write_file("inbox/{path}", "late") }
  is_free
}

test "a file that takes a wanted name stops the run, which resumes once it's gone" with scenarios {
  with_inbox(["Export/a"], () => {
    (outcome, arrived) = apply_during(() => take_name("a", source: "Export/a"))

    if arrived == true {
      expect files().has("a=late") and files().has("Export/a=Export/a")
      if outcome.stdout.ends_with("Nothing to change.\n") { return }

      expect outcome.exit_code == 3

      // The work folder may hold drafts of private pages.
      work_folder = on_host(() => file_details.metadata("inbox/.unwrap-folders", false))
      expect work_folder is some(found) and (found.mode & 0o077) == 0
      expect run_command("preview inbox").stderr.contains("run resume")
      remove_file("inbox/a")
      expect run_command("resume inbox") == done
    }

    expect files() == ["a=Export/a"]
  })
}

test "a name that's taken at any moment where a merge is going isn't overwritten" with scenarios {
  with_inbox(["Ash/a", "Export/Ash/b"], () => {
    (outcome, arrived) =
      apply_during(() => take_name("Ash/b", source: "Export/Ash/b"), "--merge", 300)

    if arrived == true {
      expect files().has("Ash/b=late") and files().has("Export/Ash/b=Export/Ash/b")
      if outcome.stdout.ends_with("[different contents]\n\nNothing to change.\n") { return }

      expect outcome.exit_code == 3
      remove_file("inbox/Ash/b")
      expect run_command("resume inbox") == done
    }

    expect files() == ["Ash/a=Ash/a", "Ash/b=Export/Ash/b"]
  })
}

test "a page that's edited at any moment keeps the edit" with scenarios {
  with_inbox(["Export/a"], () => {
    write_file("inbox/i.htm", "<a href=Export/a>")
    (outcome, edited) = apply_during(() => {
      was_adjusted = files().has("i.htm=<a href=a>")
      write_file("inbox/i.htm", "corrected")
      was_adjusted
    })

    if edited is not none { expect files().has("i.htm=corrected") }
    if edited == false { expect outcome.exit_code != 0 }
  })
}

test "a page that's opened at any moment, and written much later, keeps the edit" with scenarios {
  with_inbox(["Export/a"], () => {
    write_file("inbox/i.htm", "<a href=Export/a>")
    (_, edited) = apply_during(() => on_host(() => {
      page = io.open_to_write("inbox/i.htm")
      _ = tasks.sleep(2m)  // The run goes on after one minute.
      page.add("corrected")
      true
    }))

    expect run_command("resume inbox").exit_code is 0 | 4
    if edited == true {
      expect on_host(() => io.read_text("inbox/i.htm")).ends_with("corrected")
    }
  })
}

test "a file or a folder that takes a symbolic link's place at any moment is kept" with scenarios {
  late = each("latest", "latest/late")
  with_inbox(["Export/a"], () => {
    add_symlink("latest", "Export/a")
    (_, arrived) = apply_during(() => {
      on_host(() => io.remove("inbox/latest"))
      write_file("inbox/{late}", "burials")
      true
    })

    if arrived == true { expect files().has("{late}=burials") }
  })
}
