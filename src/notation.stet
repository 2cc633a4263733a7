// How addresses, sizes and permissions are written, in maps and in reports.
import ./board { Address, Permissions }
import ./printing { is_word }

const units: List<(Text, Int)> = [("G", 1 << 30), ("M", 1 << 20), ("K", 1 << 10)]

// Reads a number such as 4096, 0x2000_0000 or 192K.
pub fn parse_number(word: Str) -> Int? {
  claim if result is some(number) { spells_number(word, number) }
  claim every number: Int {
    if spells_number(word, number) { result == number }
  }

  for (suffix, bytes) in units {
    if word.strip_suffix(suffix) is some(count) {
      return (try parse_count(count)).checked_mul(bytes)
    }
  }

  parse_count(word)
}

fn parse_count(word: Str) -> Int? {
  claim if result is some(count) { count_in(word) == count }
  claim if count_in(word) is some(count) and count <= Int.max_value() { result == count }

  digits = word.replace("_", "")
  prove digits == word.bytes.filter(byte => byte != '_') by { without_underscores(word) }
  if digits.strip_prefix("0x") is some(hex) { return hex.parse_digits(16) }

  // 08000000 is more likely to be hexadecimal with its 0x left off than to be eight million.
  if digits.size > 1 and digits.starts_with("0") { return none }
  digits.parse_digits(10)
}

pub fn parse_permissions(word: Str) -> Permissions? {
  claim if result is some(permissions) { spells_permissions(word, permissions) }
  claim every permissions: Permissions {
    if spells_permissions(word, permissions) { result == permissions }
  }

  claim (result is not none) == is_permissions(word)

  permissions = Permissions {
    can_read: word.has('r'),
    can_write: word.has('w'),
    can_execute: word.has('x'),
  }

  if permissions.letters() == word { permissions } else { none }
}

pub fn hex(number: Address) -> Text {
  claim spells_number(result, number) and is_word(result)

  digits = number.hex(8)

  // Without these steps, the proof takes a long search.
  prove value_in(digits, 16) == Int(number)
  proof hex_reads_back(digits)
  "0x{digits}"
}

// Uses the largest unit that's exact.
pub fn size_text(size: Size) -> Text {
  claim spells_number(result, size) and is_word(result)

  for (suffix, bytes) in units {
    if size > 0 and size % bytes == 0 { return "{size / bytes}{suffix}" }
  }

  "{size}"
}

// The rest of this file is what the words mean, as README.md has it.

pub spec fn spells_number(word: [u8], number: Int) -> Bool { number_in(word) == number }

pub spec fn number_in(word: [u8]) -> Int? {
  suffix = word.last() else return none
  unit = match suffix {
    'K' => 1024
    'M' => 1024 * 1024
    'G' => 1024 * 1024 * 1024
    else => 1
  }

  count = count_in(if unit == 1 { word } else { word[..word.size - 1] }) else return none
  count * unit
}

spec fn count_in(word: [u8]) -> Int? {
  claim if result is some(count) { count >= 0 }

  digits = word.filter(byte => byte != '_')
  if digits.size <= 1 or digits[0] != '0' { return value_in(digits, 10) }
  if digits[1] == 'x' { value_in(digits[2..], 16) } else { none }
}

spec fn value_in(digits: [u8], radix: Int) -> Int? {
  if digits.size == 0 or any digit in digits { digit_of(digit) >= radix } { return none }
  value_of_digits(digits, radix)
}

pub spec fn spells_permissions(word: [u8], permissions: Permissions) -> Bool {
  word.size == 3
    and word[0] == (if permissions.can_read { 'r' } else { '-' })
    and word[1] == (if permissions.can_write { 'w' } else { '-' })
    and word[2] == (if permissions.can_execute { 'x' } else { '-' })
}

pub spec fn is_permissions(word: [u8]) -> Bool {
  word.size == 3 and word[0] is 'r' | '-' and word[1] is 'w' | '-' and word[2] is 'x' | '-'
}

proof fn without_underscores(word: [u8]) {
  claim word.replace("_", "") == word.filter(byte => byte != '_')
}

proof fn hex_reads_back(digits: [u8]) {
  require value_in(digits, 16) is not none
  claim number_in("0x" + digits) == value_in(digits, 16) and is_word("0x" + digits)

  prove ("0x" + digits).filter(byte => byte != '_') == "0x" + digits
}
