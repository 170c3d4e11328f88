// The species list, and the search for its names in a note.
import unicode
import extra/multi_search
import ./list_file
import ./longest { Mention }
import ./words { Word }

// A species is known by its position in `names`.
pub type SpeciesList {
  pub readonly names: List<Text>,
  searcher: multi_search.Searcher,
  species_of_needle: List<Int>,
}

// The words from `first` up to but not including `end` name this species.
pub data Found { first: Int, end: Int, species: Int }

pub type ListError =
  | no_species
  | too_large
  | bad_name(line: Int, name: Text)
  | two_in_one(line: Int, name: Text)
  | shared_name(line: Int, name: Text, owner: Text)

pub fn ListError.message(self) -> Text {
  match self {
    :no_species => "the list has no species"
    :too_large => "the list is too large to search"
    :bad_name(line, name) =>
      "line {line}: \"{name}\" isn't a name. Names have letters, and commas go between them"
    :two_in_one(line, name) => "line {line}: \"{name}\" has a bracket or a slash. "
      + "Put commas between names, and # before a comment"
    :shared_name(line, name, owner) => "line {line}: \"{name}\" is already a name for {owner}"
  }
}

// Each line holds a species' name and then its variants, with commas between them.
pub fn parse(text: Str) -> SpeciesList {
  var names = List<Text>(), owners = Map<Text, Int>()
  for index, line in list_file.lines(text) {
    variants = list_file.items(line)
    name = variants.first() else continue
    species = names.size
    names.push(name)
    for variant in variants {
      if not is_name(variant) { fail ListError.bad_name(index + 1, variant) }
      if may_be_two_names(variant) { fail ListError.two_in_one(index + 1, variant) }
      needle = spell_out(words.split(variant)).text
      if owners.get(needle) is some(owner) and owner != species {
        fail ListError.shared_name(index + 1, variant, names[owner])
      }

      owners[needle] = species
    }
  }

  if names.is_empty() { fail ListError.no_species }
  needles = owners.keys()
  searcher = multi_search.compile(needles.map(n => n.bytes), :overlapping, ignore_case: false)
    else fail ListError.too_large
  SpeciesList { names, searcher, species_of_needle: owners.values() }
}

const other_separators = ascii_set(":;|=\t")

// A list with the wrong separator would otherwise load as a few long names that match nothing.
fn is_name(name: Str) -> Bool {
  name.chars.any(c => unicode.is_letter(c)) and name.find_in(other_separators) is none
}

const brackets_and_slash = ascii_set("()[]/")

// As "mouse/mice" and "rat (Rattus)" are, which would match neither. "c/roach" is just one.
fn may_be_two_names(name: Str) -> Bool {
  (start, letters) = unicode.split_prefix_where(name, c => not unicode.is_letter(c))
  after_first_letter = letters[letters.first_chars(1).size..]
  (start + after_first_letter.trim_prefix("/")).find_in(brackets_and_slash) is not none
}

// Returns the species that a note's words name, in order. No two of them share a word.
pub fn SpeciesList.find(self, note: [Word]) -> List<Found> {
  spelled = spell_out(note)
  var mentions = List<Mention>()

  // Matches come in the order of their ends, so the kept ones are in order too.
  @searcher.each_end(spelled.text, (end, needle) => {
    start = end - @searcher.needle_size(needle)
    mentions.push(Mention { start: start + 1, end: end - 1, species: @species_of_needle[needle] })
  })

  longest.keep_longest(mentions, spelled.text.size).map(at => Found {
    first: spelled.words_before(mentions[at].start),
    end: spelled.words_before(mentions[at].end),
    species: mentions[at].species,
  })
}

// Words as they're searched, with the offset of each. There's a space on both sides of every word,
// so "rat" can't match in "grate".
type Spelled { text: Text, starts: List<Int> }

fn Spelled.words_before(self, offset: Int) -> Int {
  @starts.partition_point(start => start < offset)
}

// A name can run over a line break, since exports wrap lines. It can only run over other
// punctuation if it has that itself, as "B. germanica" does. No name has a blank line.
fn spell_out(phrase: [Word]) -> Spelled {
  var text = " ", starts = List<Int>()
  for word in phrase {
    match word.gap {
      :attached | :space | :line_break => {}
      :pause => text.add(", ")
      :abbreviation | :full_stop => text.add(". ")
      :blank_line => text.add("\n ")
    }

    starts.push(text.size)
    text.add(word.text)
    text.push(' ')
  }

  Spelled { text, starts }
}
