import io
import system { FakeDisk }
import ./names
import ./samples { Word, Words, paths_of }
import ./surveys { Survey }
import ./trees { Id }

with Fs, Disk, FileInfo, FileControl = FakeDisk.new()

fn survey_of(files: [(Text, Text)], joins: Bool = false) -> Survey {
  io.make_folders("inbox")
  for (path, contents) in files { Fs.write_file("inbox/{path}", contents) }
  Survey("inbox", io.Folder.open_to_read("inbox"), names.Policy { joins })
}

// The new paths of the files that are said to mention a path that changes.
fn warned_in(survey: Survey) -> List<Text> {
  survey.report(lists_all: true).lines().filter_map(line => {
    "{(try line.strip_suffix("  [its links may break: it mentions a path that changes]")).trim()}"
  })
}

// The way from the folder of the file at `from`, up no further than it has to go.
fn relative_path(from: Str, to: Str) -> Text {
  var folder = trees.folder_of(from), ups = ""
  while not folder.is_empty() and not to.starts_with("{folder}/") {
    folder = trees.folder_of(folder)
    ups.add("../")
  }

  "{ups}{to[folder.size..].trim_prefix("/")}"
}

test "a path from any file to another still works afterwards, or is warned of" (
  drawn: List<Words>,
  joins: Bool,
  first: u8,
  second: u8,
) {
  plain = survey_of(paths_of(drawn).map(path => (path, "")), joins)
  var files = List<Id>()
  for id: Id, node in plain.tree.nodes {
    if node.kind is :file { files.push(id) }
  }

  if files.is_empty() { return }
  (holder, target) = (files[Int(first) % files.size], files[Int(second) % files.size])
  written = relative_path(plain.tree.path(holder), plain.tree.path(target))
  survey = survey_of([(plain.tree.path(holder), "Smith,{written},1841")], joins)

  expect survey.plan == plain.plan
  if written != relative_path(survey.layout.path(holder), survey.layout.path(target)) {
    expect warned_in(survey) == [survey.layout.path(holder)]
  }
}

type Piece = name(Word) | escaped(Word) | slash | backslash | up | top | blank

fn Piece.text(self) -> Text {
  match self {
    :name(word) => word.text
    :escaped(word) => word.text.upper_ascii().replace(" ", "%20")
    :slash => "/"
    :backslash => "\\"
    :up => ".."
    :top => "inbox"
    :blank => " "
  }
}

// The ticket's rule, read slowly.
fn should_warn(survey: Survey, file: Id, text: Str) -> Bool {
  Survey { tree, layout, .. } = survey
  read_as = text.lower_ascii().replace("%20", " ").replace("\\", "/")
  for id: Id, folder in tree.nodes {
    if folder.kind is not :folder or layout.survives(id) { continue }

    is_above = tree.path(file).starts_with("{tree.path(id)}/")
    paths = folder.children.map(child => "{folder.name}/{tree.nodes[child].name}")
      + if is_above { tree.nodes.map(node => "../{node.name}") } else { [] }
    if paths.any(path => read_as.contains(path.lower_ascii())) { return true }
  }

  false
}

test "just the files that the rule names are warned of, in the outline's order" (
  drawn: List<Words>,
  joins: Bool,
  phrases: List<[Piece; 3]>,
) {
  text = phrases.map(pieces => pieces.map(piece => piece.text()).join("")).join(each("", "/"))
  survey = survey_of(paths_of(drawn).map(path => (path, text)), joins)
  var expected = List<Text>()
  for id: Id, node in survey.tree.nodes {
    if node.kind is :file and should_warn(survey, id, text) {
      expected.push(survey.layout.path(id))
    }
  }

  expect warned_in(survey) == expected
}
