// A Mac keeps what it knows of a file in another beside it, such as ._p1.jpg. Anyone may use such a
// name, so it isn't enough to make a file litter.
import io

const mark: List<u8> = [0x00, 0x05, 0x16, 0x07]

pub fn has_name(name: Str) -> Bool { name.starts_with("._") }

// It's false of a file that can't be read, for whatever reason.
pub fn has_contents(folder: io.Folder, path: Str) -> Bool {
  claim never uses files except [files.read]
  claim every contents: List<u8> {
    if result and io.holds(folder.name_of(path), contents) {
      contents is [] | [0x00, 0x05, 0x16, 0x07, ..]
    }
  }

  {
    file = folder.open(path)
    file.size() == 0 or file.read_exact(0, mark.size) == mark
  } catch _ {
    false
  }
}
