// Says what part each word of a note plays.
import unicode
import ./numbers { Term }
import ./species { SpeciesList }
import ./words { Gap, Word }

pub type Role =
  | species(Int)
  | term(Term)
  | label    // A number after it is a name, as in "trap 4".
  | measure  // A number before it isn't a count, as in "5 mm" and "2nd".
  | denial   // As in "no mice".
  | plain

// A word, or all the words of a species' name. `word` has the first one's text and gap.
pub data Token { role: Role, word: Word }

// Names are found first, so the "two" of "two-spotted mite" is never a quantity.
pub fn of(note: Str, list: SpeciesList) -> List<Token> {
  all_words = words.split(note)
  var tokens = List<Token>(), at = 0
  for found in list.find(all_words) {
    add_words(edit tokens, all_words[at..found.first])
    name = Word { ..all_words[found.first], end: all_words[found.end - 1].end }
    tokens.push(Token { role: :species(found.species), word: name })
    at = found.end
  }

  add_words(edit tokens, all_words[at..])
  tokens
}

// `run` is the words between two names.
fn add_words(edit tokens: List<Token>, run: [Word]) {
  for at, word in run {
    previous = if word.gap is :space { tokens.last() } else { none }
    next = if run.get(at + 1) is some(after) and not after.gap.ends_clause() {
      after.text[..]
    } else {
      ""
    }

    role = role_of(word.text, previous, next)
    tokens.push(Token { role, word })
  }
}

// `previous` is the token before, if there's only a space between them. `next` is the word after,
// or is empty at the end of a clause.
fn role_of(word: Str, previous: read Token?, next: Str) -> Role {
  if numbers.term_of(word) is some(term) { return :term(term) }
  if measures.has(word) { return :measure }
  if denominators.has(word) and previous?.is_quantity() == true { return :term(:vague) }
  match word {
    "number" | "numbers" if next == "of" => :term(:vague)
    "number" if numbers.is_in_digits(next) or numbers.term_of(next) is some(:small(_) | :tens(_)) =>
      :label
    "lot" | "load" | "ton" | "number" if previous?.word.text == "a" => :term(:vague)
    "trap" | "station" | "room" | "unit" if not is_determiner(previous?.word) => :label
    "number" | "#" => :label
    "no" | "none" | "neither" | "nor" => :denial
    else => :plain
  }
}

// These make a fraction of a number before them. "Third" and "fifth" may be floors, so they don't.
const denominators: List<Text> = [
  "halves", "thirds", "quarter", "quarters", "fourths", "fifths", "sixths", "sevenths", "eighths",
  "ninths", "tenths",
]

// After one of these, "trap" needs no number to name it, so "in the trap 3 mice" has three mice.
const determiners: List<Text> = ["a", "the", "this", "that", "each", "one", "another"]

// The "A" of "unit 4A" isn't one.
fn is_determiner(word: read Word?) -> Bool {
  word is some(whole) and whole.gap is not :attached and determiners.has(whole.text)
}

// README.md gives this list to users.
const measures: Set<Text> = Set.of([
  // Weight
  "mg", "g", "gram", "grams", "kg", "kgs", "kilo", "kilos", "kilogram", "kilograms", "oz", "ounce",
  "ounces", "lb", "lbs", "pound", "pounds",
  // Volume
  "ml", "l", "litre", "litres", "liter", "liters", "gal", "gals", "gallon", "gallons", "qt",
  "quart", "quarts", "pint", "pints", "fl",
  // Size
  "mm", "cm", "m", "metre", "metres", "meter", "meters", "inch", "inches", "ft", "foot", "feet",
  "yd", "yds", "yard", "yards", "sq", "square",
  // Time
  "am", "pm", "min", "mins", "minute", "minutes", "hr", "hrs", "hour", "hours", "day", "days",
  "night", "nights", "wk", "wks", "week", "weeks", "month", "months", "yr", "yrs", "year", "years",
  // Other
  "°", "f", "c", "degree", "degrees", "%", "percent",
  // The endings of ordinals
  "st", "nd", "rd", "th",
])

// Puts a space for the power of a unit, as in "m²" or "m^2", which would otherwise be a code.
pub fn without_powers(note: Str) -> Text {
  if note.is_ascii() and not note.has('^') { return note }
  var kept = "", letters = "", is_after_caret = false
  for c in note.chars {
    is_power = (c is '²' | '³' | '^' and measures.has(letters)) or (is_after_caret and c.is_digit())
    is_after_caret = is_power and c is not '²' | '³'
    kept.push_char(if is_power { ' ' } else { c })
    if unicode.is_letter(c) { letters.push_char(c.lower_ascii()) } else { letters.clear() }
  }

  kept
}

pub fn Token.term(self) -> Term? {
  if @role is :term(term) { term } else { none }
}

pub fn Token.is_in_digits(self) -> Bool { @role is :term(_) and numbers.is_in_digits(@word.text) }

// Whether this word is a quantity even by itself, as "a" and "and" aren't.
pub fn Token.is_quantity(self) -> Bool {
  @term() is some(term) and term is not :article | :and_word
}
