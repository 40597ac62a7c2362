// Two runs on one folder, or on one folder and another inside it.
import io
import system
import server/scenarios {
  CommandResult, check_concurrent, main_host, run_command, start_command, wait, write_file,
}
import ../main {
  add_symlink, apply_during, approved, begin_cleanup, can_begin_cleanup, done, files, names_in,
  on_host, stat_of, with_files, with_inbox,
}
import ../names
import ../plans

test "two runs at once take turns" with scenarios {
  with_inbox(["Export/Export"], () => {
    command = approved()
    check_concurrent(command, each(command, "preview inbox"))
  })
}

test "two merges at once take turns" with scenarios {
  with_inbox(["Ash/a", "Export/Ash/b"], () => {
    command = approved("--merge")
    check_concurrent(command, command)
  })
}

test "resume waits for a run that's under way" with scenarios {
  with_inbox(["Export/Export"], () => check_concurrent(approved(), "resume inbox"))
}

test "a run on a subfolder, at any moment of another, loses no file" with scenarios {
  sent: List<Text> = ["Kent/1841/Export/Export", "Kent/1841/Export/a"]
  with_inbox(sent, () => {
    _ = apply_during(
      () => run_command("apply inbox/Kent", input: "y\n").exit_code == 0,
      "--join",
      400,
    )
    found = files().filter(file => not file.starts_with(".unwrap-folders/"))
    expect found.size == sent.size
    for path in sent {
      [file] = found.filter(other => other.ends_with("={path}")) else panic("it was lost")
      expect file.cut('=').0.contains("Kent") and file.cut('=').0.contains("1841")
    }
  })
}

const unfinished = "is unfinished: run resume on it first\n"

test "a folder inside an unfinished cleanup is refused, and its linked litter is kept"
    with scenarios {
  with_files(
    [("Ashby/i.html", "<img src=Export/Scans/p.bak>"), ("Ashby/Export/Scans/p.bak", "")],
    () => {
      begin_cleanup(names.Policy { litter: ["*.bak"] })
      on_host(() => io.rename("inbox/Ashby/Export/Scans", "inbox/Ashby/Scans"))
      stopped = files()
      expect run_command("apply inbox/Ashby --litter *.bak", input: "y\n") == CommandResult {
        exit_code: 2,
        stderr: "unwrap-folders: a cleanup of /here/inbox {unfinished}",
      }

      expect files() == stopped

      expect run_command("resume inbox") == done
      expect files() == ["Ashby/Scans/p.bak=", "Ashby/i.html=<img src=Scans/p.bak>"]
    },
  )
}

test "a folder is refused just if a cleanup above it is unfinished, however it's reached"
    with scenarios {
  (begun, is_above) = each(("inbox", true), ("inbox/Kent", true), ("inbox/Ken", false))
  reached = each("inbox/Kent/Ash", "/here/inbox/Kent/Ash/", "inbox/Ken/../Kent/./Ash/.", "latest")
  command = each("preview", "apply")
  with_inbox(["Ken/Export/a", "Kent/Ash/Export/a"], () => {
    add_symlink("../latest", "inbox/Kent/Ash")
    begin_cleanup(folder: system.any_path(begun))
    stopped = files()
    ran = run_command("{command} {reached}", input: "y\n")
    if is_above {
      expect ran == CommandResult {
        exit_code: 2,
        stderr: "unwrap-folders: a cleanup of /here/{begun} {unfinished}",
      }

      expect files() == stopped
    } else {
      expect ran.exit_code == 0 and ran.stdout.contains("Export/  [a wrapper, unwrapped]")
    }
  })
}

test "a cleanup that begins above while I'm asked stops me, even if it moves my folder"
    with scenarios {
  with_inbox(["Export/Ashby/Temp/a"], () => {
    asking = start_command("apply inbox/Export/Ashby")
    wait(1m)
    begin_cleanup()
    if each(false, true) {
      on_host(() => io.rename("inbox/Export/Ashby", "inbox/Ashby"))
    }

    stopped = files()
    asking.type_text("y\n")
    expect asking.wait_for_exit(1m) == 2 and files() == stopped
    expect asking.stderr().ends_with("/here/inbox {unfinished}")
  })
}

test "whenever a cleanup begins above or below a run, nothing inside it then changes"
    with scenarios {
  other = each(".", "inbox/Kent")
  with_inbox(["Kent/Export/a"], () => {
    (outcome, began) = apply_during(() => {
      if not can_begin_cleanup(names.Policy {}, system.any_path(other)) { return false }
      write_file("inbox/Kent/was over", "{stat_of("Kent/Export") is none}")
      true
    })

    if began != true {
      expect outcome == done
    } else if files().has("Kent/was over=true") {
      expect outcome == done and files().has("Kent/a=Kent/Export/a")
    } else {
      expect files().has("Kent/Export/a=Kent/Export/a")
      expect outcome.exit_code == 2 and outcome.stderr.ends_with(unfinished)
      expect not names_in("").has(plans.work_folder)
    }
  })
}

test "a folder above that I may not look into doesn't stop me, or hide one above it"
    with scenarios {
  is_begun = each(false, true)
  with_inbox(["Kent/Ash/Export/a"], () => {
    if is_begun { begin_cleanup() }
    main_host().edit_disk(disk => { disk.denied = ["inbox/Kent/.unwrap-folders"] })
    expect run_command("apply inbox/Kent/Ash", input: "y\n").exit_code
      == if is_begun { 2 } else { 0 }
  })
}
