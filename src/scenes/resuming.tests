// Finishing a cleanup that was cut short, and refusing one that may have come from elsewhere.
import file_details
import io
import json
import server/scenarios { CommandResult, main_host, power_loss, run_command, write_file }
import ../drawings
import ../main {
  act_as_nfs, add_symlink, approved, as_sent, begin_cleanup, done, entries,
  expect_joined_and_relinked, files, names_in, on_host, parish, plant, question, stat_of,
  with_files, with_inbox, with_joins_and_links,
}
import ../plans

test "a full disk stops the run before anything has moved" with scenarios {
  with_inbox(parish, () => {
    main_host().edit_disk(disk => { disk.free_bytes = 0 })
    expect run_command(approved()).exit_code == 2 and files() == as_sent(parish)
    expect run_command("preview inbox").exit_code == 0
  })
}

// Does what a coordinator would once `command` has failed, and then cuts the power.
fn finish_after_failure(command: Str) {
  expect run_command("resume inbox").exit_code == 0
  expect run_command(command).exit_code == 0  // The first run may not have begun.
  power_loss()
}

// Each has to be somewhere, under its own name of one letter.
fn expect_none_lost(paths: [Text]) {
  for path in paths {
    expect files().any(file => file.ends_with("{path.last_bytes(2)}={path}"))
  }
}

test "after a kill, a power cut or a disk error, the cleanup can be finished" with scenarios {
  with_inbox(["Export/Ashby/Ashby/Ashby", "Export/Export", "Export/Thumbs.db"], () => {
    write_file("inbox/Export/i.htm", "<a href=Ashby/Ashby/Ashby>")
    command = approved()
    _ = simulate(() => run_command(command))
    finish_after_failure(command)
    expect files() == [
      "Ashby/Ashby=Export/Ashby/Ashby/Ashby",
      "Export=Export/Export",
      "i.htm=<a href=Ashby/Ashby>",
    ]
  })
}

test "after any failure, a cleanup with joins and symbolic links can be finished" with scenarios {
  is_nfs = each(false, true)
  with_joins_and_links(() => {
    if is_nfs { act_as_nfs() }
    command = approved("--join")
    _ = simulate(() => run_command(command))
    finish_after_failure(command)
    expect entries().map(entry => entry.name)
      == ["Kent - 1841", "Kent - 1841/Export", "Kent - 1841/back", "latest"]
    expect files() == ["Kent - 1841/Export=Kent/1841/Export/Export"]
    expect_joined_and_relinked()
  })
}

// Ash is lifted and receives two batches. Its empty Scans steps aside for one that receives too.
test "after any failure, a merge has lost nothing and can be finished" with scenarios {
  set_time_limit(120s)
  is_nfs = each(false, true)
  real: List<Text> = ["Download/Files/Ash/a", "Export/Ash/Scans/b", "Upload/ASH/scans/c"]
  with_inbox(real + ["Download/Files/Ash/Scans/Thumbs.db", "Export/Ash/Thumbs.db"], () => {
    add_symlink("Upload/ASH/latest", "scans/c")
    if is_nfs { act_as_nfs() }
    command = approved("--merge")
    _ = simulate(() => run_command(command))
    expect_none_lost(real)
    finish_after_failure(command)
    expect files() == ["Ash/Scans/b={real[1]}", "Ash/Scans/c={real[2]}", "Ash/a={real[0]}"]
    expect entries().size == 6 and stat_of("Ash/latest") == stat_of("Ash/Scans/c")
  })
}

test "after any failure, a download has lost nothing and can be finished" with scenarios {
  set_time_limit(120s)
  staying: List<Text> = ["Ash (2)/Ash/a", "Ash (2)/Ash/d", "Ash/a"]
  going: List<Text> = ["Ash (1)/Ash/b", "Ash (1)/Ash/c"]
  with_inbox(staying + going + ["Ash (1)/Thumbs.db"], () => {
    command = approved("--merge")
    _ = simulate(() => run_command(command))
    expect_none_lost(staying + going)
    finish_after_failure(command)
    expect files() == as_sent(staying) + ["Ash/b={going[0]}", "Ash/c={going[1]}"]
    expect names_in("") == ["Ash", "Ash (2)"]
  })
}

test "resume keeps a file that a volunteer sent in a folder named like its own" with scenarios {
  sent: List<Text> = [".unwrap-folders/{each("burials", "draft-1841.txt", "draft-1/burials")}"]
  with_inbox(sent, () => {
    refused = run_command("resume inbox")
    expect files() == as_sent(sent)
    expect refused.exit_code == 2 and refused.stderr.contains("inbox/.unwrap-folders")
  })
}

test "resume doesn't obey a plan that a volunteer sent" with scenarios {
  with_inbox(["Ashby 1841/burials"], () => {
    plant([:remove("Ashby 1841", ["burials"])])
    refused = run_command("resume inbox")
    expect files().has("Ashby 1841/burials=Ashby 1841/burials")
    expect refused.exit_code == 1
  })
}

const targets: [Str; 4] = ["Ashby", "Ashby/a", "Bolton/a", "a"]

data PlantedStep { moves: Bool, from: drawings.Pick, to: drawings.Pick }

fn PlantedStep.step(self) -> plans.Step {
  if @moves { :move(targets[@from], targets[@to]) } else { :remove(targets[@from], ["a"]) }
}

test "no command changes anything without a yes, whatever plan it finds" (
  planted: List<PlantedStep>,
) with scenarios {
  with_inbox(["Ashby/a", "Bolton/a"], () => {
    plant(planted.map(drawn => drawn.step()))
    sent = files()
    for command in ["preview", "apply", "resume"] {
      expect run_command("{command} inbox", input: "n\n").exit_code != 0
      expect files() == sent
    }
  })
}

type Tampering = copied | given_away | plan_replaced

test "resume shows a journal that isn't plainly its own, and finishes it on a yes" with scenarios {
  with_inbox(["Export/Thumbs.db", "Export/a"], () => {
    begin_cleanup()
    match each(Tampering.all) {
      :copied => on_host(() => {
        io.rename("inbox/.unwrap-folders", "original")
        io.make_folders("inbox/.unwrap-folders")
        for name in io.list_names("original") {
          io.copy_file("original/{name}", "inbox/.unwrap-folders/{name}")
          io.remove("original/{name}")
        }
      })
      :given_away => on_host(() => file_details.chown("inbox/.unwrap-folders", 7, none))
      :plan_replaced => {
        plan = plans.Plan { stages: [[:move("Export/a", "a"), :remove("Export", ["Thumbs.db"])]] }
        write_file("inbox/.unwrap-folders/plan.json", json.encode(plan))
      }
    }

    resumed = run_command("resume inbox", input: "y\n")
    expect resumed.stdout.contains(
      "  move Export/a  ->  a\n  remove Export/, and delete from it: Thumbs.db\n"
    )
    expect resumed.exit_code == 0 and files() == ["a=Export/a"]
  })
}

test "resume lists just the steps that are left of a copied cleanup" with scenarios {
  with_inbox(["Export/a"], () => {
    write_file("inbox/i.md", "[a](Export/a)")
    begin_cleanup()
    on_host(() => io.rename("inbox/Export/a", "inbox/a"))
    write_file("inbox/.unwrap-folders/progress.json", `{"stages_done": 1, "seal": "another's"}`)

    expect run_command("resume inbox", input: "y\n") == CommandResult {
      ..done,
      stdout: """
        This cleanup may have come from someone else, and its steps haven't been checked:
          replace i.md with .unwrap-folders/draft-0
          remove Export/
        Unless you began it, answer no and move .unwrap-folders out of the folder.
        {question}
        """,
    }

    expect files() == ["a=Export/a", "i.md=[a](a)"]
  })
}

test "resume reads a journal as earlier builds wrote it, and takes the steps that are left"
    with scenarios {
  plan = `{"stages":[[{"move":["Export/a.csv","a.csv"]}],[{"move":["Temp/b.csv","b.csv"]}],`
    + `[{"remove":["Export",["Thumbs.db"]]},{"remove":["Temp",[]]}]]}`
  sent: List<(Text, Text)> = [
    (".unwrap-folders/plan.json", plan),
    (".unwrap-folders/progress.json", `{"stages_done":1}`),
    ("a.csv", "Smith\n"),
    ("Export/Thumbs.db", "x\n"),
    ("Temp/b.csv", "Jones\n"),
  ]

  steps = """
    This cleanup may have come from someone else, and its steps haven't been checked:
      move Temp/b.csv  ->  b.csv
      remove Export/, and delete from it: Thumbs.db
      remove Temp/
    Unless you began it, answer no and move .unwrap-folders out of the folder.
    {question}
    """

  with_files(sent, () => {
    expect run_command("resume inbox", input: "y\n") == CommandResult { ..done, stdout: steps }
    expect files() == ["a.csv=Smith\n", "b.csv=Jones\n"]
  })
}
