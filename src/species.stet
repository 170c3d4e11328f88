// The species list, and the search for its names in a note.
import unicode
import extra/multi_search
import ./list_file
import ./longest { Mention }
import ./words { Word }

// A species is known by its position in `names`.
pub type SpeciesList {
  pub readonly names: List<Text>,
  searcher: multi_search.Searcher,
  needles: List<Needle>,
}

// The searcher takes a slash for any other mark that ends a clause. So if a name has one,
// `slash_at` says which of its words has to come after a slash in the note.
data Needle { species: Int, slash_at: Size? }

// The words from `first` up to but not including `end` name this species.
pub data Found { first: Int, end: Int, species: Int }

pub type ListError =
  | no_species
  | too_large
  | bad_name(line: Int, name: Text)
  | two_in_one(line: Int, name: Text)
  | shared_name(line: Int, name: Text, owner: Text)

pub fn ListError.message(self) -> Text {
  match self {
    :no_species => "the list has no species"
    :too_large => "the list is too large to search"
    :bad_name(line, name) =>
      "line {line}: \"{name}\" isn't a name. Names have letters, and commas go between them"
    :two_in_one(line, name) => "line {line}: \"{name}\" has a bracket or a slash. "
      + "Put commas between names, and # before a comment"
    :shared_name(line, name, owner) => "line {line}: \"{name}\" is already a name for {owner}"
  }
}

// Each line holds a species' name and then its variants, with commas between them.
pub fn parse(text: Str) -> SpeciesList {
  var names = List<Text>(), needles = Map<Text, Needle>()
  for index, line in list_file.lines(text) {
    variants = list_file.items(line)
    name = variants.first() else continue
    species = names.size
    names.push(name)
    for variant in variants {
      if not is_name(variant) { fail ListError.bad_name(index + 1, variant) }
      if may_be_two_names(variant) { fail ListError.two_in_one(index + 1, variant) }
      name_words = words.split(variant)
      slash_at = name_words.find_where(word => word.gap is :slash)
      edit needle = needles.get_or_insert(spell_out(name_words).text, Needle { species, slash_at })
      if needle.species != species {
        fail ListError.shared_name(index + 1, variant, names[needle.species])
      }

      // If the species is also spelled with another mark there, any mark will do.
      if slash_at is none { needle.slash_at = none }
    }
  }

  if names.is_empty() { fail ListError.no_species }
  texts = needles.keys()
  searcher = multi_search.compile(texts.map(n => n.bytes), :overlapping, ignore_case: false)
    else fail ListError.too_large
  SpeciesList { names, searcher, needles: needles.values() }
}

const other_separators = ascii_set(":;|=\t")

// A list with the wrong separator would otherwise load as a few long names that match nothing.
fn is_name(name: Str) -> Bool {
  name.chars.any(c => unicode.is_letter(c)) and name.find_in(other_separators) is none
}

const brackets_and_slash = ascii_set("()[]/")

// As "mouse/mice" and "rat (Rattus)" are, which would match neither. "c/roach" is just one.
fn may_be_two_names(name: Str) -> Bool {
  (start, letters) = unicode.split_prefix_where(name, c => not unicode.is_letter(c))
  after_first_letter = letters[letters.first_chars(1).size..]
  (start + after_first_letter.trim_prefix("/")).find_in(brackets_and_slash) is not none
}

// Returns the species that a note's words name, in order. No two of them share a word.
pub fn SpeciesList.find(self, note: [Word]) -> List<Found> {
  spelled = spell_out(note)
  var mentions = List<Mention>()

  // Matches come in the order of their ends, so the kept ones are in order too.
  @searcher.each_end(spelled.text, (end, needle) => {
    start = end - @searcher.needle_size(needle)
    lacks_slash = @needles[needle].slash_at is some(at)
      and note[spelled.words_before(start) + at].gap is not :slash
    if not lacks_slash {
      mentions.push(Mention { start: start + 1, end: end - 1, species: @needles[needle].species })
    }
  })

  longest.keep_longest(mentions, spelled.text.size).map(at => Found {
    first: spelled.words_before(mentions[at].start),
    end: spelled.words_before(mentions[at].end),
    species: mentions[at].species,
  })
}

// Words as they're searched, with the offset of each. There's a space on both sides of every word,
// so "rat" can't match in "grate".
type Spelled { text: Text, starts: List<Int> }

fn Spelled.words_before(self, offset: Int) -> Int {
  @starts.partition_point(start => start < offset)
}

// A name can run over a line break, since exports wrap lines. It can only run over other
// punctuation if it has that itself, as "B. germanica" does. No name has a blank line.
fn spell_out(phrase: [Word]) -> Spelled {
  var text = " ", starts = List<Int>()
  for word in phrase {
    match word.gap {
      :attached | :space | :line_break => {}
      :slash | :pause => text.add(", ")
      :abbreviation | :full_stop => text.add(". ")
      :blank_line => text.add("\n ")
    }

    starts.push(text.size)
    text.add(word.text)
    text.push(' ')
  }

  Spelled { text, starts }
}
