// The ways in which a document may turn a name into bytes.
import system

// With `as_on_disk`, it has the name's own bytes, which needn't be UTF-8.
pub type Encoding = ascii | utf8 | windows_1252 | as_on_disk

// It's none if this encoding lacks one of the name's characters.
pub fn Encoding.spell(self, name: Str) -> List<u8>? {
  bytes = system.raw_name_bytes(name)
  match self {
    :ascii => if bytes.is_ascii() { bytes } else { none }
    :utf8 => if bytes.utf8() is not none { bytes } else { none }
    :windows_1252 => to_windows_1252(name)
    :as_on_disk => bytes
  }
}

// Windows-1252 is Latin-1, but for the bytes from 0x80 to 0x9f.
const windows_extras: List<Char> =
  "€\u{81}‚ƒ„…†‡ˆ‰Š‹Œ\u{8d}Ž\u{8f}\u{90}‘’“”•–—˜™š›œ\u{9d}žŸ".char_list()

pub fn from_windows_1252(bytes: [u8]) -> Text {
  var text = ""
  for byte in bytes {
    text.push_char(if 0x80 <= byte <= 0x9f { windows_extras[byte - 0x80] } else { Char(byte) })
  }

  text
}

fn to_windows_1252(text: Str) -> List<u8>? {
  var bytes = List<u8>()
  for char in text.chars {
    if windows_extras.find(char) is some(at) {
      bytes.push(u8(0x80 + at))
    } else if char is '\u{80}'..='\u{9f}' {
      return none
    } else {
      bytes.push(try u8.of(Int(char)))
    }
  }

  bytes
}
