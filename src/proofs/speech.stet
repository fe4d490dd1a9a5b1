part of speech

// The line has these words, and the last has no mark yet.
spec fn is_unfinished(line: [u8], words: [Word]) -> Bool {
  printed = line.word_list()
  are_printed_as(words, printed)
    and if line.size == 0 {
      words.size == 0
    } else {
      words.size > 0
        and line[line.size - 1] > ' '
        and printed[words.size - 1] == words[words.size - 1].bytes
    }
}

proof fn add_word(line: [u8], words: [Word], word: Word) {
  require are_printed_as(words, line.word_list())
  claim is_unfinished(line + [' '] + word.bytes, words + [word])

  split_at_space(line, word.bytes)
  one_word(word.bytes)
}

proof fn add_mark(line: [u8], words: [Word], mark: u8) {
  require is_unfinished(line, words), line.size > 0, mark is ',' | ';' | ':' | '.' | '?'
  claim are_printed_as(words, (line + [mark]).word_list())

  lengthen_last_word(line, mark)
}

proof fn one_word(word: [u8]) {
  require word.size > 0, every byte in word { byte > ' ' }
  claim word.word_list() == [word]

  prove word.word_start(0) == 0 and word.word_end(1) == word.size
}

proof fn split_at_space(a: [u8], b: [u8]) {
  decreases a.size
  claim (a + [' '] + b).word_list() == a.word_list() + b.word_list()

  both = a + [' '] + b
  start = a.word_start(0)
  if start == a.size {
    prove both.word_start(0) == a.size + 1 + b.word_start(0)
    if b.word_start(0) < b.size {
      end = b.word_end(b.word_start(0) + 1)
      prove both.word_end(both.word_start(0) + 1) == a.size + 1 + end
      prove both[a.size + 1 + end..] == b[end..]
      prove both[both.word_start(0)..a.size + 1 + end] == b[b.word_start(0)..end]
    }
  } else {
    end = a.word_end(start + 1)
    prove both.word_start(0) == start and both.word_end(start + 1) == end
    prove both[end..] == a[end..] + [' '] + b and both[start..end] == a[start..end]
    split_at_space(a[end..], b)
  }
}

proof fn lengthen_last_word(line: [u8], byte: u8) {
  require line.size > 0, line[line.size - 1] > ' ', byte > ' '
  decreases line.size

  spec words = line.word_list()
  claim words.size > 0
    and (line + [byte]).word_list() == words[..words.size - 1] + [words[words.size - 1] + [byte]]

  longer = line + [byte]
  start = line.word_start(0)
  prove start < line.size and longer.word_start(0) == start
  end = line.word_end(start + 1)
  if end == line.size {
    prove longer.word_end(start + 1) == longer.size
    prove longer[start..longer.size] == line[start..end] + [byte]
    prove line[end..].word_list().size == 0 and longer[longer.size..].word_list().size == 0
  } else {
    prove longer.word_end(start + 1) == end
    prove longer[end..] == line[end..] + [byte] and longer[start..end] == line[start..end]
    lengthen_last_word(line[end..], byte)
  }
}
