import cli
import io
import ./commands { Outcome }
import ./names

// Files are changed only by carrying out a plan, or by resuming one.
claim never uses files except [
  files.read,
  io.Folder.open_to_edit,
  io.Folder.lock,
  commands.carry_out,
  commands.resume,
]

claim never uses commands.carry_out except [commands.apply]

// Any folder may have gained a real file, so none is deleted along with whatever it holds.
claim never uses io.Folder.remove_tree
claim never uses io.remove_tree

// Collapses needless layers of folders, and removes folders that hold only system litter.
type Command =
  | preview(folder: cli.File, Choices)  // show the outline before and after, and change nothing
  | apply(folder: cli.File, Apply)      // show the outline, ask, and make the changes
  | resume(folder: cli.File)            // finish an approved cleanup that was cut short

data Apply {
  approve: Text?,  // don't ask, if the changes are those for which preview gave this code
  choices: Choices,
}

data Choices {
  merge: Bool,             // merge a wrapper's folders into those that have the same names
  join: Bool,              // join a folder and its only subfolder, as in "Kent - 1841"
  litter: List<Text>,      // also count files that match this as litter, as in '*.bak'
  wrapper: List<Wrapper>,  // also count this folder name as saying nothing
  keep: List<Name>,        // never remove or rename a folder with this name
  all: Bool,               // list every file in the outline
}

type Name = Text where not it.has('/'), "has to be a folder's name, with no slash"
type Wrapper = Text where not names.may_hold_year(it), "may hold a year, which is never dropped"

Command is cli.Cli
Apply is cli.Cli { approve as "--approve CODE" }

Choices is cli.Cli {
  litter as "--litter PATTERN", wrapper as "--wrapper NAME", keep as "--keep NAME"
}

fn Choices.policy(self) -> names.Policy {
  names.Policy {
    litter: @litter,
    wrappers: @wrapper.map(name => "{name}"),
    kept: @keep.map(name => "{name}"),
    joins: @join,
    merges: @merge,
  }
}

fn run(command: Command) -> Outcome {
  match command {
    :preview(folder, choices) => commands.preview(folder.path(), choices.policy(), choices.all)
    :apply(folder, Apply { approve, choices }) => {
      commands.apply(folder.path(), choices.policy(), choices.all, approve)
    }
    :resume(folder) => commands.resume(folder.path())
  }
}

fn main() -> u8 {
  command = cli.read<Command>("unwrap-folders") catch e { return cli.report(e) }
  outcome = run(command) catch e {
    return io.report(Outcome.not_started.exit_code, "unwrap-folders: {e}")
  }

  outcome.exit_code
}
