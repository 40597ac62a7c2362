import cli
import io
import system
import ./layouts { Layout }
import ./names
import ./outlines
import ./scanner

// Collapses needless layers of folders, and removes folders that hold only system litter.
type Command =
  | preview(folder: cli.File, Choices)  // show the outline before and after, and change nothing

data Choices {
  litter: List<Text>,      // also count files that match this as litter, as in '*.bak'
  wrapper: List<Wrapper>,  // also count this folder name as saying nothing
  keep: List<Text>,        // never remove or rename a folder with this name
  all: Bool,               // list every file in the outline
}

type Wrapper = Text where not names.may_hold_year(it), "may hold a year, which is never dropped"

Command is cli.Cli

Choices is cli.Cli {
  litter as "--litter PATTERN", wrapper as "--wrapper NAME", keep as "--keep NAME"
}

fn Choices.lists(self) -> names.Lists {
  names.Lists { litter: @litter, wrappers: @wrapper.map(name => "{name}"), kept: @keep }
}

fn preview(path: Path, choices: Choices) {
  tree = scanner.scan(path, io.Folder.open_to_read(path), choices.lists())
  io.write_stdout(outlines.draw(tree, Layout(tree, choices.lists()), choices.all))
}

fn main() -> u8 {
  command = cli.read<Command>("unwrap-folders") catch e { return cli.report(e) }
  :preview(folder, choices) = command
  preview(folder.path(), choices) catch e { return io.report(2, "unwrap-folders: {e}") }
  0
}
