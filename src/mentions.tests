import file_details
import system { FakeDisk }
import ./drawings { Batches }
import ./names
import ./reports
import ./samples { Word, Words, paths_of }
import ./surveys { Survey }

with Fs, Disk, FileInfo, FileControl = FakeDisk.new()

fn survey_of(files: [(Text, Text)], joins: Bool = false, merges: Bool = false) -> Survey {
  io.make_folders("inbox")
  for (path, contents) in files {
    if path.ends_with("/") {
      io.make_folders(system.any_path("inbox/{path}"))
    } else {
      Fs.write_file("inbox/{path}", contents)
    }
  }

  Survey("inbox", io.Folder.open_to_read("inbox"), names.Policy { joins, merges })
}

// The new paths of the files that are said to mention a path that changes.
fn warned_in(survey: Survey) -> List<Text> {
  reports.describe(survey, lists_all: true).lines().filter_map(line => {
    "{(try line.strip_suffix("  [its links may break: it mentions a path that changes]")).trim()}"
  })
}

// The way from the folder of the file at `from`, up no further than it has to go.
fn relative_path(from: Str, to: Str) -> Text {
  var folder = trees.folder_of(from), ups = ""
  while not folder.is_empty() and not to.starts_with("{folder}/") {
    folder = trees.folder_of(folder)
    ups.add("../")
  }

  "{ups}{to[folder.size..].trim_prefix("/")}"
}

test "a path from any file to another still works afterwards, or is warned of" (
  drawn: List<Words>,
  joins: Bool,
  first: u8,
  second: u8,
) {
  expect_works_or_warns(paths_of(drawn), joins, false, first, second)
}

test "a path between files in merged batches still works afterwards, or is warned of" (
  batches: Batches,
  joins: Bool,
  first: u8,
  second: u8,
) {
  expect_works_or_warns(batches.paths(), joins, true, first, second)
}

fn expect_works_or_warns(paths: [Text], joins: Bool, merges: Bool, first: u8, second: u8) {
  plain = survey_of(paths.map(path => (path, "")), joins, merges)
  var files = List<Id>()
  for id: Id, node in plain.tree.nodes {
    if node.kind is :file { files.push(id) }
  }

  if files.is_empty() { return }
  (holder, target) = (files[Int(first) % files.size], files[Int(second) % files.size])
  written = relative_path(plain.tree.path(holder), plain.tree.path(target))
  survey = survey_of([(plain.tree.path(holder), "Smith,{written},1841")], joins, merges)

  expect survey.plan == plain.plan
  if written != relative_path(survey.layout.path(holder), survey.layout.path(target)) {
    expect warned_in(survey) == [survey.layout.path(holder)]
  }
}

type Piece = name(Word) | escaped(Word) | slash | backslash | up | top | blank

fn Piece.text(self) -> Text {
  match self {
    :name(word) => word.text
    :escaped(word) => word.text.upper_ascii().replace(" ", "%20")
    :slash => "/"
    :backslash => "\\"
    :up => ".."
    :top => "inbox"
    :blank => " "
  }
}

// README.md's rule for paths that aren't adjusted, read slowly.
fn should_warn(survey: Survey, file: Id, text: Str) -> Bool {
  Survey { tree, layout, .. } = survey
  read_as = text.lower_ascii().replace("%20", " ").replace("\\", "/")
  for id: Id, folder in tree.nodes {
    if folder.kind is not :folder or layout.survives(id) { continue }

    is_above = tree.path(file).starts_with("{tree.path(id)}/")
    paths = folder.children.map(child => "{folder.name}/{tree.nodes[child].name}")
      + if is_above { tree.nodes.map(node => "../{node.name}") } else { [] }
    if paths.any(path => read_as.contains(path.lower_ascii())) { return true }
  }

  false
}

test "just the files that the rule names are warned of, in the outline's order" (
  drawn: List<Words>,
  joins: Bool,
  phrases: List<[Piece; 3]>,
) {
  text = phrases.map(pieces => pieces.map(piece => piece.text()).join("")).join(each("", "/"))
  survey = survey_of(paths_of(drawn).map(path => (path, text)), joins)
  var expected = List<Text>()
  for id: Id, node in survey.tree.nodes {
    if node.kind is :file and should_warn(survey, id, text) {
      expected.push(survey.layout.path(id))
    }
  }

  expect warned_in(survey) == expected
}

test "a path is found wherever a piece of its file ends" {
  tree = samples.tree_of(["New Folder/Tr\u{e9}guier 5%"])
  paths = ChangedPaths(tree, Layout(tree, names.Policy {}))
  (text, is_path) = each(
    ("see new%20FOLDER\\TR\u{c9}GUIER%205%", true),
    ("see ../new%20folder", true),
    ("see New Folder/Tr\u{e9}guier 5%20", false),
    ("see New%2 Folder/Tr\u{e9}guier 5%", false),
  )
  size = each(1..=text.size)
  var search = Search { paths, is_lifted: true }, is_found = false
  for piece in text.bytes.chunks(size) { is_found = is_found or search.finds(piece) }
  expect (is_found or search.finds([0])) == is_path
}

test "a long page's links are left out wherever they fall, and the rest is searched to its end" {
  (ending, expected) = each(("", 0), ("Export/a", 1))
  page = " ".repeat(300_000) + "<a href=Export/a>".repeat(20_000) + ending
  expect warned_in(survey_of([("Export/a", ""), ("i.htm", page)])).size == expected
}

test "only a zero byte among the first 1,024 stops a file being searched" {
  (name, at) = (each("i.csv", "i.htm"), each(1023, 1024))
  survey = survey_of([("Export/a", ""), (name, "{" ".repeat(at)}\u{0}Export/a")])
  expect warned_in(survey).size == if at == 1024 { 1 } else { 0 }
}

test "a name that isn't UTF-8 is found by its bytes, and a name's own %20 is a blank too" {
  name = each(concat(["Tr", [0xe9]]), concat(["p%201"]), concat([`scans\p1`]))
  Fs.write_file("inbox/i.csv", concat(["export/", name]))
  expect warned_in(survey_of([("Export/{system.decode_file_name(name)}", "")])) == ["i.csv"]
}

test "a page whose links can't be followed is searched whole" {
  survey = survey_of([("Export/a", ""), ("i.htm", "<base href=x><a href=Export/a>")])
  expect survey.links.hindered.map(found => found.1) == [:has_base, :mentions_path]
}

test "litter isn't searched, and a mention doesn't spare it" {
  survey = survey_of([("Export/Thumbs.db", "Export/Thumbs.db"), ("i.csv", "Export/Thumbs.db")])
  expect warned_in(survey) == ["i.csv"]
  expect survey.plan.stages == [[:remove("Export", ["Thumbs.db"])]]
}

test "a file that can't be read is named once, unless it's an office file" {
  for name in ["a.csv", "b.htm", "c.pdf"] {
    Fs.write_file("inbox/{name}", "")
    file_details.chmod("inbox/{name}", 0)
  }

  expect reports.describe(survey_of([("Export/a", "")]), lists_all: true).contains("""
    Links:
      a.csv  [its links may break: you may not read it]
      b.htm  [its links may break: you may not read it]
      Office files, PDFs and shortcuts, whose links may break: 1

    This
    """)
}

test "each kind of office file is counted in any case, but not a Mac's litter or a folder" {
  ending = each("doc", "docx", "xls", "xlsx", "ppt", "pptx", "odt", "ods", "odp", "pdf", "lnk")
  survey = survey_of([
    ("Export/a", ""),
    ("._a.{ending}", ""),
    ("a.{ending}", "Export/a"),
    ("b.{ending.upper_ascii()}", "Export/a"),
    ("c.{ending}/d{ending}", "Export/a"),
  ])
  expect survey.links.office_files == 2 and warned_in(survey) == ["c.{ending}/d{ending}"]
}

test "a merged folder counts as going unless it ends up in one that keeps exactly its name" {
  (first, last, joins, is_warned) = each(
    ("Kent/1841/b", "Kent/1841/c", false, false),
    ("KENT/b", "Kent/1841/c", false, false),
    ("KENT/1841/b", "Kent/1841/c", false, true),
    ("Kent/1841/b", "KENT/1841/c", false, true),
    ("Kent/1841/b", "Kent/1841/c", true, true),
    ("Kent/1841/b", "Kent/1851/c", true, false),
  )
  sent: List<(Text, Text)> = [
    ("Export/Temp/i.csv", "Kent/1841/a"),
    ("Export/Temp/Kent/1841/a", ""),
    ("Export/{first}", ""),
    (last, ""),
  ]
  expect warned_in(survey_of(sent, joins, merges: true)) == if is_warned { ["i.csv"] } else { [] }
}
