// Command lines that are refused.
import server/scenarios { CommandResult, run_command }
import ../main { as_sent, files, with_inbox }

test "a missing folder, and a wrapper that may be a year, are refused" with scenarios {
  with_inbox([], () => {
    expect run_command("preview x")
      == CommandResult { exit_code: 2, stderr: "unwrap-folders: \"x\": no such file or folder\n" }

    refused = run_command("preview inbox --wrapper 'Export 1841'")
    expect refused.exit_code == 2 and refused.stderr.contains("may hold a year")
  })
}

test "a path after --keep is refused, since no name could match it" with scenarios {
  with_inbox(["Export/a"], () => {
    refused = run_command("apply inbox --keep {each("Export/", "inbox/Export")}", input: "y\n")
    expect files() == as_sent(["Export/a"])
    expect refused.exit_code == 2 and refused.stderr.contains("with no slash")
  })
}
