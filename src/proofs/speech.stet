part of speech

// The line has these words, and the last has no mark yet.
spec fn is_unfinished(line: [u8], words: [Word]) -> Bool {
  printed = line.word_list()
  are_printed_as(words, printed)
    and if line.size == 0 {
      words.size == 0
    } else {
      words.size > 0
        and line[line.size - 1] > ' '
        and printed[words.size - 1] == words[words.size - 1].bytes
    }
}

proof fn add_word(line: [u8], words: [Word], word: Word) {
  require are_printed_as(words, line.word_list())
  claim is_unfinished(line + [' '] + word.bytes, words + [word])
}

proof fn add_mark(line: [u8], words: [Word], mark: u8) {
  require is_unfinished(line, words), line.size > 0, mark is ',' | ';' | ':' | '.' | '?'
  claim are_printed_as(words, (line + [mark]).word_list())

  lengthen_last_word(line, mark)
}

proof fn lengthen_last_word(line: [u8], byte: u8) {
  require line.size > 0, line[line.size - 1] > ' ', byte > ' '
  decreases line.size

  spec words = line.word_list()
  claim words.size > 0
    and (line + [byte]).word_list() == words[..words.size - 1] + [words[words.size - 1] + [byte]]

  start = line.word_start(0)
  end = line.word_end(start + 1)
  if end < line.size { lengthen_last_word(line[end..], byte) }
}
