// Builds lines from words, and text from lines, in such a way that they split into the same again.

// It has no spaces, control characters or #.
pub spec fn is_word(word: [u8]) -> Bool {
  word.size > 0 and every byte in word { byte > ' ' and byte != '#' }
}

pub spec fn is_one_line(line: [u8]) -> Bool {
  every byte in line { byte >= ' ' }
}

// It doesn't stop partway through a line.
pub spec fn has_whole_lines(text: [u8]) -> Bool { text.size == 0 or text[text.size - 1] == '\n' }

// A line so far, which the next word won't run into.
pub type Line { pub readonly text: Text }
  claim @text.size == 0 or @text[@text.size - 1] == ' '
  claim every byte in @text.bytes { byte >= ' ' and byte != '#' }

pub spec fn Line.words(self) -> [[u8]] { @text.bytes.word_list() }

pub fn Line.new() -> Line {
  claim result.words() == []

  Line { text: "" }
}

pub fn Line.indented() -> Line {
  claim result.words() == []

  Line { text: "  " }
}

// Adds a word and a space, or more spaces if it takes those to fill `width`.
pub fn Line.add(edit self, word: Str, width: Int = 0) {
  proved require is_word(word)
  claim @words() == (old self).words() + [word.bytes]

  @text.add(word)
  @text.push(' ')
  for _ in word.size + 1..width { @text.push(' ') }
}

// Ends the line with some more words, or a comment.
pub fn Line.end(take self, rest: Str) -> Text {
  claim result == (old self).text + rest and (is_one_line(result) or not is_one_line(rest))
  claim result.bytes.word_list() == (old self).words() + rest.bytes.word_list()
  claim if is_word(rest) {
    result.bytes.word_list() == (old self).words() + [rest.bytes]
  }

  @text + rest
}

pub fn add_line(edit text: Text, line: Str) {
  proved require has_whole_lines(text) and is_one_line(line)
  claim has_whole_lines(text)
    and text.bytes.line_list() == (old text).bytes.line_list() + [line.bytes]

  text.add(line)
  text.push('\n')
}
