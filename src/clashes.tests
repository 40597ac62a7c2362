import file_details
import system { FakeDisk }
import ./names
import ./reports
import ./surveys { Survey }

with Fs, Disk, FileInfo, FileControl = FakeDisk.new()

// The lines of the section, once these empty files have been added.
fn listed(paths: [Text], joins: Bool = false) -> List<Text> {
  for path in paths { Fs.write_file("inbox/{path}", "") }
  survey = Survey("inbox", io.Folder.open_to_read("inbox"), names.Policy { joins, merges: true })
  report = reports.describe(survey, lists_all: false)
  rest = report.cut_text("\n\nClashes:\n").1 else return []
  rest.cut_text("\n\n").0.lines().map(line => "{line.trim()}")
}

test "files differ by any one byte, or by their size" {
  size = each(1, piece_size, piece_size + 1, 3 * piece_size)
  sent = List.filled_by(size, at => u8(at % 251))
  (other, note) = each(
    (sent, "same"),
    (sent + [0], "different"),
    (concat([sent[..size - 1]]), "different"),
    (concat([sent[..size - 1], [255]]), "different"),
    (concat([[255], sent[1..]]), "different"),
  )
  Fs.write_file("inbox/Export/a", sent)
  Fs.write_file("inbox/a", other)
  expect listed([]) == ["Export/a  and  a  [{note} contents]"]
}

test "a link or an unreadable file isn't compared, even by its size" {
  Fs.write_file("inbox/Export/a", each("", "burials"))
  Fs.write_file("inbox/a", "")
  odd = system.any_path(each("inbox/a", "inbox/Export/a"))
  if each(true, false) {
    file_details.chmod(odd, 0)
  } else {
    io.rename(odd, "{odd}.txt")
    file_details.make_symlink("a.txt", odd)
  }

  expect listed([]) == ["Export/a  and  a  [can't be merged]"]
}

test "litter that holds back a wrapper is compared too, unless a join deletes it" {
  Fs.write_file("inbox/Export/Kent/._a", "burials")
  expect listed(["Kent/._a", "Kent/1841/a"])
    == ["Export/Kent/._a  and  Kent/._a  [different contents]"]
  expect listed([], joins: true) == []
}

test "every pair is listed, in the order of the After outline" {
  sent: List<Text> = [
    "A/c", "a/c", "Temp/a/b", "Temp/Export/Ash/b", "Temp/Ash 2/b", "Ash/b", "Ash 2/b",
  ]
  expect listed(sent + ["York/York/a", "York/A", "York/a"]) == [
    "Temp/Ash/b  and  Ash/b  [same contents]",
    "Temp/Ash 2/b  and  Ash 2/b  [same contents]",
    "Temp/a  and  A  [can't be merged]",
    "Temp/a  and  a  [can't be merged]",
    "York/York/a  and  York/A  [same contents]",
    "York/York/a  and  York/a  [same contents]",
  ]
}

test "a wrapper that's merged along with its clash is judged where it ends up" {
  expect listed(["Ash/b", "Export/Ash/Temp/a", "Export/Ash/Temp/b", "Export/Ash/a"])
    == ["Ash/Temp/a  and  Ash/a  [same contents]", "Ash/Temp/b  and  Ash/b  [same contents]"]
}

test "two wrappers that both stay don't hold each other back" {
  expect listed(["Export/a", "Export/b", "Temp/a", "Temp/b", "a"])
    == ["Export/a  and  a  [same contents]", "Temp/a  and  a  [same contents]"]
}

test "a pair has its joined paths, and a join's own clash isn't listed" {
  sent: List<Text> = [
    "Export/Kent/1841/a", "Kent/1841/a", "Kent/b", "York/York - 1/a", "York/York/1/a",
  ]
  expect listed(sent, joins: true) == ["Export/Kent - 1841/a  and  Kent/1841/a  [same contents]"]
}

test "a name can't forge a line of the clashes" {
  expect listed(["Export/a\nb", "a\nb"]) == ["Export/a\u{fffd}b  and  a\u{fffd}b  [same contents]"]
}
