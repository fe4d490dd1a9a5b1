part of pronounce

// The line speaks the connectors in its first `end` bytes. Those end in a space, so adding to the
// line can't change their words.
spec fn speaks_them_by(line: [u8], end: Int, chars: [Char]) -> Bool {
  0 <= end <= line.size
    and (end == 0 or line[end - 1] == ' ')
    and speaks_connectors(line[..end].word_list(), chars)
}

proof fn add_connector(line: [u8], end: Int, chars: [Char], c: Char) {
  require speaks_them_by(line, end, chars), c is '-' | '_'
  claim speaks_connectors((line + [' '] + connector_name(c) + [' ']).word_list(), chars + [c])

  whole_line_speaks_them(line, end, chars)
}

proof fn whole_line_speaks_them(line: [u8], end: Int, chars: [Char]) {
  require speaks_them_by(line, end, chars)
  claim speaks_connectors(line.word_list(), chars)

  if end > 0 { split_at_space(line[..end - 1], line[end..]) }

  add_words(line[..end].word_list(), line[end..].word_list(), chars)
}

proof fn add_words(said: [[u8]], extra: [[u8]], chars: [Char]) {
  require speaks_connectors(said, chars)
  decreases extra.size + chars.size
  claim speaks_connectors(said + extra, chars)

  if chars.last() is some(c) {
    if c is not '-' | '_' {
      add_words(said, extra, chars[..chars.size - 1])
    } else if extra.size > 0 {
      add_words(said, extra[..extra.size - 1], chars)
    }
  }
}

proof fn split_at_space(left: [u8], right: [u8]) {
  decreases left.size
  claim (left + [' '] + right).word_list() == left.word_list() + right.word_list()

  start = left.word_start(0)
  if start < left.size { split_at_space(left[left.word_end(start + 1)..], right) }
}

// Spelling loses no hyphen or underscore. An accent can't join the word for one, since it only
// joins a last word that none of them needs.
pub proof fn spelling_speaks_connectors(chars: [Char]) {
  decreases chars.size

  spec said = spelling(chars)
  claim speaks_connectors(said, chars)
  claim if ends_in_letter_or_digit(chars) { speaks_connectors(said[..said.size - 1], chars) }

  if chars.last() is some(c) {
    earlier = chars[..chars.size - 1]
    spelling_speaks_connectors(earlier)
    before = spelling(earlier)
    if not (is_accent(c) and ends_in_letter_or_digit(earlier)) {
      add_words(before, said[before.size..said.size - 1], earlier)
    }
  }
}
