// The groups file, whose phrases move a mention such as "mouse traps" out of the main table.
import unicode
import ./list_file
import ./words

// Where a phrase's words stand. Those of "* bait taken" are after the name.
pub type Side = before | after

// `words` are in lower case, as `words.split` gives them.
data Phrase { side: Side, words: List<Text> }

// A group is known by its position in `titles`.
pub type Groups { pub readonly titles: List<Text> = [], group_of: Map<Phrase, Size> = Map() }

pub type FileError =
  | no_groups
  | no_title(line: Int)
  | no_phrase(line: Int)
  | bad_phrase(line: Int, phrase: Text)
  | shared_phrase(line: Int, phrase: Text, owner: Text)

pub fn FileError.message(self) -> Text {
  match self {
    :no_groups => "the file has no groups"
    :no_title(line) => "line {line}: there's no title. Start with one and a colon, as in \"Signs:\""
    :no_phrase(line) => "line {line}: there's no phrase after the title"
    :bad_phrase(line, phrase) => "line {line}: \"{phrase}\" isn't a phrase. "
      + "Phrases have words of letters and one *, first or last, and commas go between them"
    :shared_phrase(line, phrase, owner) => "line {line}: \"{phrase}\" is already in {owner}"
  }
}

// Each line holds a title, a colon, and phrases with commas between them.
pub fn parse(text: Str) -> Groups {
  var groups = Groups {}, group_of_title = Map<Text, Size>()
  for index, line in list_file.lines(text) {
    if unicode.trim(line).is_empty() { continue }
    (start, some(rest)) = line.cut(':') else fail FileError.no_title(index + 1)
    title = unicode.words(start).join(" ")
    if title.is_empty() { fail FileError.no_title(index + 1) }
    group = copy group_of_title.get_or_insert(unicode.name_key(title), groups.titles.size)
    if group == groups.titles.size { groups.titles.push(title) }

    spellings = list_file.items(rest)
    if spellings.is_empty() { fail FileError.no_phrase(index + 1) }
    for spelling in spellings { groups.add(spelling, group, index + 1) }
  }

  if groups.titles.is_empty() { fail FileError.no_groups }
  groups
}

fn Groups.add(edit self, spelling: Str, group: Size, line: Int) {
  phrase = read_phrase(spelling) else fail FileError.bad_phrase(line, spelling)
  if @group_of.get(phrase) is some(owner) and owner != group {
    fail FileError.shared_phrase(line, spelling, @titles[owner])
  }

  @group_of[phrase] = group
}

fn read_phrase(spelling: Str) -> Phrase? {
  (side, rest) = match spelling.split('*').list() {
    ["", after_star] => (Side.after, after_star)
    [before_star, ""] => (Side.before, before_star)
    else => return none
  }

  found = words.split(rest).map(word => word.text)
  if found.is_empty() or not words.has_only_letters(rest) {
    none
  } else {
    Phrase { side, words: found }
  }
}
