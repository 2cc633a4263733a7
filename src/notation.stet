// How addresses, sizes and permissions are written, in maps and in reports.
import ./board { Permissions }

const units: List<(Text, Int)> = [("G", 1 << 30), ("M", 1 << 20), ("K", 1 << 10)]

// Reads a number such as 4096, 0x2000_0000 or 192K.
pub fn parse_number(word: Str) -> Int? {
  for (suffix, bytes) in units {
    if word.strip_suffix(suffix) is some(count) {
      return (try parse_count(count)).checked_mul(bytes)
    }
  }

  parse_count(word)
}

fn parse_count(word: Str) -> Int? {
  digits = word.replace("_", "")
  if digits.strip_prefix("0x") is some(hex) { return hex.parse_digits(16) }

  // 08000000 is more likely to be hexadecimal with its 0x left off than to be eight million.
  if digits.size > 1 and digits.starts_with("0") { return none }
  digits.parse_digits(10)
}

pub fn parse_permissions(word: Str) -> Permissions? {
  permissions = Permissions {
    can_read: word.has('r'),
    can_write: word.has('w'),
    can_execute: word.has('x'),
  }

  if permissions.letters() == word { permissions } else { none }
}

pub fn hex(number: Int) -> Text { "0x{number.hex(8)}" }

// Uses the largest unit that's exact.
pub fn size_text(size: Int) -> Text {
  for (suffix, bytes) in units {
    if size > 0 and size % bytes == 0 { return "{size / bytes}{suffix}" }
  }

  "{size}"
}
