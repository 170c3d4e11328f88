// Says what part each word of a note plays.
import ./numbers { Term }
import ./species { SpeciesList }
import ./words { Gap, Word }

pub type Role = species(Int) | term(Term) | plain

// A word, or all the words of a species' name. `word` has the first one's text and gap.
pub data Token { role: Role, word: Word }

// Names are found first, so the "two" of "two-spotted mite" is never a quantity.
pub fn of(note: Str, list: SpeciesList) -> List<Token> {
  all_words = words.split(note)
  var tokens = List<Token>(), at = 0
  for found in list.find(all_words) {
    for word in all_words[at..found.first] { add_word(edit tokens, word) }
    name = Word { ..all_words[found.first], end: all_words[found.end - 1].end }
    tokens.push(Token { role: :species(found.species), word: name })
    at = found.end
  }

  for word in all_words[at..] { add_word(edit tokens, word) }

  tokens
}

fn add_word(edit tokens: List<Token>, word: Word) {
  follows_article = tokens.last()?.role == :term(:article) and word.gap is :space
  tokens.push(Token { role: role_of(word.text, follows_article), word })
}

fn role_of(word: Str, follows_article: Bool) -> Role {
  if numbers.term_of(word) is some(term) { return :term(term) }
  match word {
    "lot" | "load" | "ton" | "number" if follows_article => :term(:vague)
    else => :plain
  }
}

pub fn Token.term(self) -> Term? {
  if @role is :term(term) { term } else { none }
}

pub fn Token.is_in_digits(self) -> Bool { @role is :term(_) and numbers.is_in_digits(@word.text) }

// Whether this word is a quantity even by itself, as "a" and "and" aren't.
pub fn Token.is_quantity(self) -> Bool {
  @term() is some(term) and term is not :article | :and_word
}
