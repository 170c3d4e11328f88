// The groups file, whose phrases move a mention such as "mouse traps" out of the main table.
import unicode
import ./list_file
import ./tokens { Token }
import ./words

// Where a phrase's words stand. Those of "* bait taken" are after the name.
pub type Side = before | after

// `words` are in lower case, as `words.split` gives them, and the one next to the name is first.
data Phrase { side: Side, words: List<Text> }

// A group is known by its position in `titles`.
pub type Groups {
  pub readonly titles: List<Text> = [],
  group_of: Map<Phrase, Size> = Map(),
  most_words: Size = 0,
}
  claim every phrase, group in @group_of {
    group < @titles.size and 1 <= phrase.words.size <= @most_words
  }

// A phrase of `size` words that was found beside a name.
pub data Match { group: Size, side: Side, size: Size }

pub type FileError =
  | no_groups
  | no_title(line: Int)
  | no_phrase(line: Int)
  | bad_phrase(line: Int, phrase: Text)
  | shared_phrase(line: Int, phrase: Text, owner: Text)

pub fn FileError.message(self) -> Text {
  match self {
    :no_groups => "the file has no groups"
    :no_title(line) => "line {line}: there's no title. Start with one and a colon, as in \"Signs:\""
    :no_phrase(line) => "line {line}: there's no phrase after the title"
    :bad_phrase(line, phrase) => "line {line}: \"{phrase}\" isn't a phrase. "
      + "Phrases have words of letters and one *, first or last, and commas go between them"
    :shared_phrase(line, phrase, owner) => "line {line}: \"{phrase}\" is already in {owner}"
  }
}

// With no groups, every mention stays in the main table.
pub fn Groups.new() -> Groups { Groups {} }

// Each line holds a title, a colon, and phrases with commas between them.
pub fn parse(text: Str) -> Groups {
  var groups = Groups(), group_of_title = Map<Text, Size>()
  for index, line in list_file.lines(text) {
    if unicode.trim(line).is_empty() { continue }
    (start, some(rest)) = line.cut(':') else fail FileError.no_title(index + 1)
    title = unicode.words(start).join(" ")
    if title.is_empty() { fail FileError.no_title(index + 1) }
    group = copy group_of_title.get_or_insert(unicode.name_key(title), groups.titles.size)
    if group == groups.titles.size { groups.titles.push(title) }

    spellings = list_file.items(rest)
    if spellings.is_empty() { fail FileError.no_phrase(index + 1) }
    for spelling in spellings { groups.add(spelling, group, index + 1) }
  }

  if groups.titles.is_empty() { fail FileError.no_groups }
  groups
}

fn Groups.add(edit self, spelling: Str, group: Size, line: Int) {
  require group < @titles.size

  phrase = read_phrase(spelling) else fail FileError.bad_phrase(line, spelling)
  if @group_of.get(phrase) is some(owner) and owner != group {
    fail FileError.shared_phrase(line, spelling, @titles[owner])
  }

  @most_words = max(@most_words, phrase.words.size)
  @group_of[phrase] = group
}

fn read_phrase(spelling: Str) -> Phrase? {
  (side, rest) = match spelling.split('*').list() {
    ["", after_star] => (Side.after, after_star)
    [before_star, ""] => (Side.before, before_star)
    else => return none
  }

  var found = words.split(rest).map(word => word.text)
  if found.is_empty() or not words.has_only_letters(rest) { return none }
  if side is :before { found.reverse() }
  Phrase { side, words: found }
}

// Finds the phrase that decides the group of the name at `at`.
pub fn Groups.find(self, note: [Token], at: Size) -> Match? {
  require at < note.size

  // A mention is only moved by a phrase that stands beside it, and goes to that phrase's group.
  claim if result is some(found) { is_match(self, found, note, at) }

  // If any phrase stands there, it's moved, and none of them beats the one that's chosen.
  claim every phrase, _ in @group_of {
    if fits(phrase, note, at) { result is some(found) and not beats(phrase, found) }
  }

  @longest_match(note, at, :after) else @longest_match(note, at, :before)
}

fn Groups.longest_match(self, note: [Token], at: Size, side: Side) -> Match? {
  require at < note.size

  claim if result is some(found) { found.side == side and is_match(self, found, note, at) }
  claim is_longest(self, result, note, at, side, @most_words)

  var phrase = Phrase { side, words: [] }, longest: Match? = none
  for size in 1..@most_words + 1 {
    // `phrase` is the words so far, and no other of its size fits.
    invariant phrase.side == side and phrase.words.size == size - 1 and fits(phrase, note, at)

    // A phrase matches what the note says, even if that's a label.
    token = token_beside(note, at, side, size) else break
    phrase.words.push(token.word.text)
    if @group_of.get(phrase) is some(group) { longest = Match { group, side, size } }
  }

  longest
}

// The token that's `distance` from the name, unless it's a name too, or the clause ends just short
// of it.
fn token_beside(note: [Token], at: Size, side: Side, distance: Size) -> read Token? {
  (place, gap_at) = match side {
    :before => (at - distance, at - distance + 1)
    :after => (at + distance, at + distance)
  }

  token = try note.get(place)
  if token.role is :species(_) or note[gap_at].word.gap.ends_clause() { none } else { token }
}

// Whether the phrase's words stand straight beside the name, in its clause and outside any name.
spec fn fits(phrase: Phrase, note: [Token], at: Int) -> Bool {
  every between, word in phrase.words {
    if phrase.side is :after {
      is_word(note, at + 1 + between, word) and is_joined(note, at + 1 + between)
    } else {
      is_word(note, at - 1 - between, word) and is_joined(note, at - between)
    }
  }
}

spec fn is_word(note: [Token], at: Int, word: Text) -> Bool {
  note.get(at) is some(token) and token.word.text == word and token.role is not :species(_)
}

// Whether the token at `at` is in the same clause as the one before it.
spec fn is_joined(note: [Token], at: Int) -> Bool {
  note.get(at) is some(token) and token.word.gap is :attached | :space | :abbreviation
}

spec fn is_match(groups: Groups, found: Match, note: [Token], at: Int) -> Bool {
  any phrase, group in groups.group_of {
    fits(phrase, note, at)
      and group == found.group
      and phrase.side == found.side
      and phrase.words.size == found.size
  }
}

// Whether `longest` is as long as any phrase on that side that fits, of those with at most `limit`
// words.
spec fn is_longest(
  groups: Groups,
  longest: Match?,
  note: [Token],
  at: Int,
  side: Side,
  limit: Int,
) -> Bool {
  every phrase, _ in groups.group_of {
    if phrase.side == side and phrase.words.size <= limit and fits(phrase, note, at) {
      longest is some(found) and found.size >= phrase.words.size
    }
  }
}

spec fn beats(phrase: Phrase, found: Match) -> Bool {
  if phrase.side == found.side { phrase.words.size > found.size } else { phrase.side is :after }
}
