// A reading whose deeper parts can be left as summaries, and how it's fitted to a word budget.
import ./place { Place }
import ./speech { Token, word_count }

// A summary takes this many words besides its label, as in "place 7".
const place_words = 2

// "More place 7.12" takes this many.
const more_words = 3

// With any fewer, a reading might have room for nothing but "more".
pub type Budget = Int where it >= 5, "has to be at least 5 words"

// A passage that's still in a list of parts when it's spoken is heard as a summary.
pub type Part = token(Token) | passage(Frozen<Passage>)

pub data Passage {
  place: Place,
  label: List<Token>,
  parts: List<Part>,
  is_folded: Bool = false,  // it stays a summary however much room there is
}

pub type Detail = everything | all_but_folded | within(Budget)

// What would be heard if every passage were opened, all the way down.
pub spec fn content(parts: [Part]) -> [Token] { parts.flat_map(part => part_content(part)) }

spec fn part_content(part: Part) -> [Token] {
  match part {
    :token(token) => [token]
    :passage(passage) => passage.parts.flat_map(inner => part_content(inner))
  }
}

// The place that's printed for a passage, and the words that it stands for.
pub spec data Summary { place: Place, hidden: List<Token> }

pub spec fn Passage.summary(self) -> Summary { Summary { place: @place, hidden: content(@parts) } }

// Every summary that could be heard for the parts, at any depth.
pub spec fn summaries(parts: [Part]) -> [Summary] { parts.flat_map(part => part_summaries(part)) }

pub spec fn part_summaries(part: Part) -> [Summary] {
  match part {
    :token(_) => []
    :passage(passage) =>
      [passage.value.summary()] + passage.parts.flat_map(inner => part_summaries(inner))
  }
}

spec fn has_summaries_of(parts: [Part], shown: [Part]) -> Bool {
  every summary in summaries(shown) { summaries(parts).has(summary) }
}

// The summary is a "more" place that skips at least one of the parts of `place`, and hides the
// others.
pub spec fn Summary.is_more_of(self, parts: [Part], place: Place) -> Bool {
  end = @place.skipped - place.skipped
  @place.node == place.node
    and @place.mode == place.mode
    and 0 < end < parts.size
    and @hidden == content(parts[end..])
}

// Each summary that's shown is one of the parts' own, or else a "more" place for the last of them.
pub spec fn has_true_summaries(shown: [Part], parts: [Part], place: Place) -> Bool {
  every part in shown {
    if part is :passage(passage) {
      summaries(parts).has(passage.value.summary())
        or passage.value.summary().is_more_of(parts, place)
    }
  }
}

proof fn inner_summaries_are_true(shown: [Part], parts: [Part], place: Place) {
  about has_true_summaries(shown, parts, place)
  claim if has_summaries_of(parts, shown) { has_true_summaries(shown, parts, place) }

  prove every part in shown {
    if part is :passage(passage) { summaries(shown).has(passage.value.summary()) }
  }
}

// `spoken` claims that this is how many words it returns.
spec fn words_heard(parts: [Part]) -> Int { parts.sum(part => part_words(part)) }

spec fn part_words(part: Part) -> Int {
  match part {
    :token(token) => if token is :word(_) { 1 } else { 0 }
    :passage(passage) => passage.label.count(token => token is :word(_)) + 2
  }
}

// Returns the parts of `place`, opened as far as `detail` says.
pub fn show(parts: [Part], place: Place, detail: Detail) -> List<Part> {
  // Summarizing never loses, adds or reorders a word.
  claim content(result) == content(parts)
  claim has_true_summaries(result, parts, place)
  claim if detail is :within(budget) { words_heard(result) <= budget }
  claim if detail is :everything {
    every part in result { part is :token(_) }
  }

  match detail {
    :everything => open_all(parts, keeps_folds: false)
    :all_but_folded => open_all(parts, keeps_folds: true)
    :within(budget) => fit(parts, place, budget)
  }
}

pub fn token_parts(tokens: [Token]) -> List<Part> {
  claim content(result) == tokens and summaries(result).is_empty()

  tokens.map(token => Part.token(token))
}

pub fn Part.folded(self) -> Part {
  claim part_summaries(result) == part_summaries(self)
  claim part_content(result) == part_content(self)

  :passage(passage) = self else return self
  :passage(Frozen.of(Passage { ..passage.value, is_folded: true }))
}

// A passage that's no longer than its summary is always spoken. So opening a passage never saves
// words, and `fit` reaches the whole reading whenever the budget has room for it.
pub fn Passage.into_parts(take self) -> List<Part> {
  claim content(result) == content((old self).parts)
  claim every summary in summaries(result) {
    summary == (old self).summary() or summaries((old self).parts).has(summary)
  }

  if length(@parts) <= @summary_length() { @parts } else { [:passage(Frozen.of(self))] }
}

fn Passage.summary_length(self) -> Int { word_count(@label) + place_words }

// Returns how many words it takes to speak the parts, with each passage as a summary.
pub fn length(parts: [Part]) -> Int {
  claim result == words_heard(parts)

  parts.sum(part => part.length())
}

pub fn Part.length(self) -> Int {
  match self {
    :token(:word(_)) => 1
    :token(:pause(_)) => 0
    :passage(passage) => passage.value.summary_length()
  }
}

pub fn spoken(parts: [Part]) -> List<Token> {
  claim result == parts.flat_map(part => match part {
    :token(token) => [token]
    :passage(passage) => passage.value.spoken()
  })

  claim word_count(result) == words_heard(parts)
  claim if every part in parts { part is :token(_) } { result == content(parts) }

  var tokens = List<Token>()
  for part in parts {
    match part {
      :token(token) => tokens.push(token)
      :passage(passage) => tokens.append(passage.value.spoken())
    }
  }

  tokens
}

fn Passage.spoken(self) -> List<Token> {
  // The last word that she hears of a summary is the place to ask for.
  claim result[result.size - 2] is :word(number) and number == @place.text()

  @label + [:word("place"), :word(@place.text()), :pause(:comma)]
}

fn open_all(parts: [Part], keeps_folds: Bool) -> List<Part> {
  var opened = List<Part>()
  add_opened(edit opened, parts, keeps_folds)
  opened
}

fn add_opened(edit opened: List<Part>, parts: [Part], keeps_folds: Bool) {
  claim content(opened) == content(old opened) + content(parts)
  claim every summary in summaries(opened) {
    summaries(old opened).has(summary) or summaries(parts).has(summary)
  }

  claim if not keeps_folds and (old opened).all(part => part is :token(_)) {
    opened.all(part => part is :token(_))
  }

  for part in parts {
    if part is :passage(passage) and not (keeps_folds and passage.is_folded) {
      add_opened(edit opened, passage.parts, keeps_folds)
    } else {
      opened.push(part)
    }
  }
}

// Opens as many passages as the budget allows, the shallowest first. The parts are those of
// `place`.
fn fit(parts: [Part], place: Place, budget: Budget) -> List<Part> {
  claim content(result) == content(parts)
  claim words_heard(result) <= budget
  claim has_true_summaries(result, parts, place)

  if length(parts) > budget { return first_page(parts, place, budget) }

  var shown = copy parts
  loop { shown = open_level(shown, budget) else return shown }
}

// Opens each passage that there's room for, by one level. Returns none if there wasn't any.
fn open_level(parts: [Part], budget: Budget) -> List<Part>? {
  proved require words_heard(parts) <= budget

  claim if result is some(opened) {
    content(opened) == content(parts)
      and words_heard(opened) <= budget
      and has_summaries_of(parts, opened)
  }

  var opened = List<Part>(), spare = budget - length(parts), has_opened = false
  for at, part in parts {
    invariant content(opened) == content(parts[..at])
    invariant has_summaries_of(parts[..at], opened)
    invariant spare >= 0 and words_heard(opened) + words_heard(parts[at..]) + spare == budget

    if part is :passage(passage)
        and not passage.is_folded
        and length(passage.parts) - part.length() <= spare {
      spare -= length(passage.parts) - part.length()
      opened.extend(passage.parts)
      has_opened = true
    } else {
      opened.push(part)
    }
  }

  if has_opened { opened } else { none }
}

// Even as summaries the parts are too long, so the last of them go behind a "more" place.
fn first_page(parts: [Part], place: Place, budget: Budget) -> List<Part> {
  claim content(result) == content(parts)
  claim words_heard(result) <= budget
  claim has_true_summaries(result, parts, place)

  room = budget - more_words
  short = parts.map(part => part.shortened(room))
  prove content(short) == content(parts)
  prove summaries(short) == summaries(parts)
  prove has_true_summaries(short, parts, place)
  if length(short) <= budget { return short }

  end = page_end(short, room)
  prove 0 < end < parts.size
  prove content(short[end..]) == content(parts[end..])
  more = Passage {
    place: Place { ..place, skipped: place.skipped + end },
    label: [:pause(:comma), :word("more")],
    parts: short[end..],
  }

  var page = copy short[..end]
  page.push(:passage(Frozen.of(more)))
  page
}

// A summary that wouldn't fit on any page goes without its label.
fn Part.shortened(self, room: Int) -> Part {
  claim part_content(result) == part_content(self)
  claim part_summaries(result) == part_summaries(self)
  claim if room >= place_words { part_words(result) <= room }

  if self is :passage(passage) and @length() > room {
    :passage(Frozen.of(Passage { ..passage.value, label: [] }))
  } else {
    self
  }
}

// Returns how many parts go on the page. It ends at a pause or a summary if that fills half of it,
// so as not to stop in the middle of a phrase.
fn page_end(parts: [Part], room: Int) -> Size {
  proved require room >= 0

  claim result <= parts.size and words_heard(parts[..result]) <= room
  claim if parts.size > 0 and part_words(parts[0]) <= room { result > 0 }

  var end = 0, used = 0, last_break: Size? = none
  while end < parts.size and used + parts[end].length() <= room {
    invariant 0 <= end <= parts.size and used == words_heard(parts[..end]) and used <= room

    used += parts[end].length()
    if parts[end] is not :token(:word(_)) and used >= room - used { last_break = end + 1 }
    end += 1
  }

  last_break else end
}
