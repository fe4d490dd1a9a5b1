// Finds different trees that sound the same.
import unicode
import ./speech { Token }
import ./tree { Tree }

// Maps each word to the one that stands for its group of homophones. That's one which mixes letters
// and digits if the group has any, since such a word is heard in pieces.
pub type Homophones { groups: Map<Text, Text> = Map() }

pub fn Homophones.new() -> Homophones { Homophones {} }

// Merges the groups of two words.
pub fn Homophones.add(edit self, a: Str, b: Str) {
  var kept = @group_of(a), merged = @group_of(b)
  if pieces(merged).size > 1 { swap(edit kept, edit merged) }
  for _, edit group in @groups {
    if group == merged { group = kept }
  }

  @groups[merged] = kept
}

// Capitals and apostrophes can't be heard.
fn Homophones.group_of(self, word: Str) -> Text {
  key = if word.is_ascii() { word.lower_ascii() } else { unicode.name_key(with_one_i(word)) }
  heard = key.replace("'", "")
  @groups.get(heard) else heard
}

const dot_above = '\u{307}'

// Turkish pairs İ with i and I with ı, while other languages pair I with i. A word doesn't tell its
// language, so this leaves only I and i. Other accents may come between a letter and its dot.
fn with_one_i(word: Str) -> Text {
  if not word.chars.any(c => c is 'İ' | 'ı' or c == dot_above) { return word }

  var plain = "", is_on_i = false
  for c in unicode.nfd(word).chars {
    if unicode.category(c) is not :nonspacing_mark { is_on_i = c is 'I' | 'i' | 'ı' }
    if is_on_i and c == dot_above { continue }
    plain.push_char(if c == 'ı' { 'i' } else { c })
  }

  plain
}

// Returns a text that's the same for readings that sound the same. Pauses are left out, since
// they're easy to miss in fast speech.
pub fn Homophones.sound_of(self, tokens: [Token]) -> Text {
  var sound = ""
  for token in tokens {
    :word(word) = token else continue
    for piece in pieces(word) {
      for heard in pieces(@group_of(piece)) { sound.add("{@group_of(heard)} ") }
    }
  }

  sound
}

// "x1" sounds like "x 1".
fn pieces(word: Str) -> List<Str> {
  var found = List<Str>(), start = 0
  for end in 1..=word.size {
    if end < word.size and word[end].is_digit() == word[start].is_digit() { continue }
    found.push(word[start..end])
    start = end
  }

  found
}

// The positions of two trees that differ, but sound the same.
pub data Clash { first: Int, other: Int }

// Compares each tree with the first that has its sound. `sounds` has an entry for each tree.
pub fn clashes(trees: [Tree], sounds: [Text]) -> List<Clash> {
  require trees.size == sounds.size

  claim every clash in result { clash.is_real(trees, sounds) }

  // Each tree is reported with the first that has its sound, unless they're the same code.
  claim every clash: Clash {
    if clash.is_due(trees, sounds) { result.has(clash) }
  }

  var first_by_sound = Map<Text, Int>(), found = List<Clash>()
  for other, sound in sounds {
    invariant every heard, at in first_by_sound { 0 <= at < other and sounds[at] == heard }
    invariant every at in 0..other {
      first_by_sound.get(sounds[at]) is some(earliest) and earliest <= at
    }

    first = first_by_sound.get_or_insert(sound, other)
    if not trees[first].is_same_code(trees[other]) { found.push(Clash { first, other }) }
  }

  found
}

spec fn Clash.is_real(self, trees: [Tree], sounds: [Text]) -> Bool {
  0 <= @first <= @other < min(trees.size, sounds.size)
    and sounds[@first] == sounds[@other]
    and not trees[@first].is_same_code(trees[@other])
}

// The clash is real, and no tree before its first has that sound.
pub spec fn Clash.is_due(self, trees: [Tree], sounds: [Text]) -> Bool {
  @is_real(trees, sounds) and every before in 0..@first { sounds[before] != sounds[@first] }
}
