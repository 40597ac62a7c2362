import io
import system
import ./names
import ./journals { Journal }
import ./plans
import ./reports
import ./surveys { Survey }

pub table Outcome | exit_code: u8 {
  done            | 0
  not_approved    | 1
  not_started     | 2
  stopped         | 3
  surprised       | 4
}

pub fn preview(path: Path, policy: names.Policy, lists_all: Bool) -> Outcome {
  // A preview changes nothing.
  claim never uses files except [files.read, io.Folder.lock]

  top = io.Folder.open_to_read(path)
  _lock = top.lock(shared: true)
  survey = Survey(path, top, policy)
  io.write_stdout(reports.describe(survey, lists_all))
  if survey.has_work() {
    code = reports.approval_code(survey)
    io.write_stdout("To go ahead, run apply with the same options and --approve {code}\n")
  }

  :done
}

pub fn apply(path: Path, policy: names.Policy, lists_all: Bool, given_code: Text?) -> Outcome {
  // The only plan that's carried out is the one whose code was approved.
  claim before carry_out(_, chosen) {
    if given_code is some(code) {
      reports.approval_code(chosen) == code
    } else {
      last ask returned some(code) and reports.approval_code(chosen) == code
    }
  }

  claim before carry_out(_, chosen) { chosen.is_sound(policy) }
  claim never uses files except [files.read, io.Folder.open_to_edit, io.Folder.lock, carry_out]

  top = io.Folder.open_to_edit(path)
  _lock = top.lock()
  var survey = Survey(path, top, policy)
  if not survey.has_work() {
    io.write_stdout(reports.describe(survey, lists_all))
    return :done
  }

  approved = given_code else ask(survey, lists_all) else return refuse("Not approved.")

  // The answer may have taken hours.
  if given_code is none { survey = Survey(path, top, policy) }
  if reports.approval_code(survey) != approved {
    return refuse("These aren't the changes that were approved, so preview them again.")
  }

  carry_out(top, survey)
}

// Returns the survey's code if the coordinator says yes.
fn ask(survey: Survey, lists_all: Bool) -> Text? {
  claim if succeeds and result is some(code) { code == reports.approval_code(survey) }
  claim if succeeds and result is not none { last confirm returned true }
  claim before confirm(shown) {
    last reports.describe(_, _) returned report and report == shown
  }

  if confirm(reports.describe(survey, lists_all)) { reports.approval_code(survey) } else { none }
}

fn confirm(changes: Str) -> Bool {
  // Only "y" or "yes" approves, in either case.
  claim if succeeds {
    any io.read_stdin_line(_) returned line {
      result == (line is some(answer) and answer.utf8_lossy().trim().lower_ascii() is "y" | "yes")
    }
  }

  io.write_stdout("{changes}Make these changes? [y/N] ")
  answer = io.read_stdin_line(system.no_limit) else return false
  answer.utf8_lossy().trim().lower_ascii() is "y" | "yes"
}

fn refuse(reason: Str) -> Outcome {
  io.print_error("{reason} Nothing was changed.")
  :not_approved
}

pub fn resume(path: Path) -> Outcome {
  // It takes no step of a plan from elsewhere until the coordinator has said yes.
  claim before finish(_, chosen) {
    (last Journal.was_begun_here(checked, _) returned true and checked == chosen)
      or last confirm returned true
  }

  claim never uses files except [
    files.read,
    io.Folder.open_to_edit,
    io.Folder.lock,
    journals.discard,
    finish,
  ]

  top = io.Folder.open_to_edit(path)
  _lock = top.lock()
  journal = journals.pending(top) else {
    // A run may have stopped before its first step, or after its last.
    journals.discard(top)
    io.print_error("No changes were half made.")
    return :done
  }

  if not journal.was_begun_here(top) and not confirm(unknown_cleanup(journal)) {
    return refuse("Not approved.")
  }

  finish(top, journal)
}

fn unknown_cleanup(journal: Journal) -> Text {
  steps = journal.steps_left().map(step => "  {reports.printable(step.description())}\n")
  "This cleanup may have come from someone else, and its steps haven't been checked:\n"
    + steps.join("")
    + "Unless you began it, answer no and move {plans.work_folder} out of the folder.\n"
}

fn carry_out(top: io.Folder, survey: Survey) -> Outcome {
  claim before finish(_, chosen) { chosen.plan == survey.plan }
  claim never uses files except [journals.begin, journals.discard, finish]

  journal = journals.begin(top, survey) catch e {
    journals.discard(top) catch left { Log.line("unwrap-folders: {left}") }
    fail e
  }

  finish(top, journal)
}

fn finish(top: io.Folder, journal: Journal) -> Outcome {
  var outcome = Outcome.done
  journal.finish(top, surprise => {
    io.print_error(reports.printable(surprise.message()))
    outcome = :surprised
  }) catch e {
    io.print_error("unwrap-folders: {e}\nStopped partway. Put that right, and then run resume.")
    return :stopped
  }

  io.print_error("Done.")
  outcome
}
