// Builds lines from words, and text from lines, in such a way that they split into the same again.
part proofs/printing

// It has no spaces, control characters or #.
pub spec fn is_word(word: [u8]) -> Bool {
  word.size > 0 and every byte in word { byte > ' ' and byte != '#' }
}

pub spec fn is_one_line(line: [u8]) -> Bool {
  every byte in line { byte >= ' ' }
}

// It doesn't stop partway through a line.
pub spec fn has_whole_lines(text: [u8]) -> Bool { text.size == 0 or text[text.size - 1] == '\n' }

// A line so far, which the next word won't run into.
pub type Line { pub readonly text: Text }
  claim @text.size == 0 or @text[@text.size - 1] == ' '
  claim every byte in @text.bytes { byte >= ' ' and byte != '#' }

pub spec fn Line.words(self) -> [[u8]] { @text.bytes.word_list() }

pub fn Line.new() -> Line {
  claim result.words() == []

  Line { text: "" }
}

pub fn Line.indented() -> Line {
  claim result.words() == []

  Line { text: "  " }
}

// Adds a word and a space, or more spaces if it takes those to fill `width`.
pub fn Line.add(edit self, word: Str, width: Int = 0) {
  proved require is_word(word)
  claim @words() == (old self).words() + [word.bytes]

  spec before = @text.bytes
  @text.add(word)
  @text.push(' ')
  proof words_join(before, word.bytes + [' '])
  proof one_word(word, [' '])
  for _ in word.size + 1..width {
    invariant @text.size > 0
      and @text[@text.size - 1] == ' '
      and @text.bytes.word_list() == before.word_list() + [word.bytes]
    invariant every byte in @text.bytes { byte >= ' ' and byte != '#' }

    proof words_join(@text, [' '])
    @text.push(' ')
  }
}

// Ends the line with some more words, or a comment.
pub fn Line.end(take self, rest: Str) -> Text {
  claim result == (old self).text + rest and (is_one_line(result) or not is_one_line(rest))
  claim result.bytes.word_list() == (old self).words() + rest.bytes.word_list()
  claim if is_word(rest) {
    result.bytes.word_list() == (old self).words() + [rest.bytes]
  }

  proof words_join(@text, rest)
  prove if is_word(rest) { rest.bytes.word_list() == [rest.bytes] } by { one_word(rest, []) }
  @text + rest
}

pub fn add_line(edit text: Text, line: Str) {
  proved require has_whole_lines(text) and is_one_line(line)
  claim has_whole_lines(text)
    and text.bytes.line_list() == (old text).bytes.line_list() + [line.bytes]

  proof lines_join(text, line.bytes + ['\n'])
  proof one_line(line)
  text.add(line)
  text.push('\n')
}

pub proof fn lines_join(first: [u8], second: [u8]) {
  require has_whole_lines(first)
  decreases first.size
  claim (first + second).line_list() == first.line_list() + second.line_list()

  if first.size > 0 {
    end = first.find_or_end('\n')
    prove end < first.size and (first + second).find_or_end('\n') == end
    prove (first + second)[end + 1..] == first[end + 1..] + second
    lines_join(first[end + 1..], second)
  }
}

pub proof fn one_word(word: [u8], spaces: [u8]) {
  require is_word(word), every byte in spaces { byte == ' ' }
  claim (word + spaces).word_list() == [word]

  prove (word + spaces).word_start(0) == 0
  prove (word + spaces).word_end(1) == word.size
  prove spaces.word_start(0) == spaces.size
}
