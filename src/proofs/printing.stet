part of printing

proof fn one_line(line: [u8]) {
  require is_one_line(line)
  claim (line + ['\n']).line_list() == [line]

  prove (line + ['\n']).find_or_end('\n') == line.size
}

proof fn words_join(first: [u8], second: [u8]) {
  require first.size == 0 or first[first.size - 1] == ' '
  decreases first.size
  claim (first + second).word_list() == first.word_list() + second.word_list()

  both = first + second
  start = first.word_start(0)
  if start == first.size {
    skip_spaces(first, second)
  } else {
    end = first.word_end(start + 1)
    prove both.word_start(0) == start
    prove end < first.size and both.word_end(start + 1) == end
    prove both[end..] == first[end..] + second and both[start..end] == first[start..end]
    words_join(first[end..], second)
  }
}

proof fn skip_spaces(spaces: [u8], rest: [u8]) {
  require spaces.word_start(0) == spaces.size
  claim (spaces + rest).word_list() == rest.word_list()

  both = spaces + rest
  start = rest.word_start(0)
  prove both.word_start(0) == spaces.size + start
  if start < rest.size {
    end = rest.word_end(start + 1)
    prove both.word_end(spaces.size + start + 1) == spaces.size + end
    prove both[spaces.size + end..] == rest[end..]
    prove both[spaces.size + start..spaces.size + end] == rest[start..end]
  }
}
