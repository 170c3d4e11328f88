// Says what part each word of a note plays.
import unicode
import ./numbers { Term }
import ./site_labels { SiteLabels }
import ./species { SpeciesList }
import ./words { Gap, Word }

pub type Role =
  | species(Int)
  | term(Term)
  | place             // "Trap" or a label. A number after it says which one, and isn't a count.
  | number_sign       // "Number" or "#", which takes a number as "trap" does.
  | measure           // A number before it isn't a count, as in "5 mm" and "2nd".
  | measure_or_place  // A label that's a unit too, as "yard" may be. It's both.
  | denial            // As in "no mice".
  | plain

// A word, or all the words of a species' name or of a unit such as "m2". `word` has the first one's
// gap, and for a name, just the first one's text. Any word may be a name's or a label, and keeps
// its text if so. That's why a rule about one word, such as "or", has to look at the role too.
pub data Token { role: Role, word: Word }

// Names are found first, so the "two" of "two-spotted mite" is never a quantity or a place's
// number, and the "drain" of "drain fly" never a label.
pub fn of(note: Str, list: SpeciesList, labels: SiteLabels) -> List<Token> {
  // The species are those that the note's own words name, whatever the labels are.
  claim species_in(result) == list.find(words.split(note)).map(found => found.species)

  all_words = words.split(note)
  names = list.find(all_words)

  var tokens = List<Token>(), at = 0
  for found in names {
    add_words(edit tokens, all_words[at..found.first], labels)
    name = Word { ..all_words[found.first], end: all_words[found.end - 1].end }
    tokens.push(Token { role: :species(found.species), word: name })
    at = found.end
  }

  add_words(edit tokens, all_words[at..], labels)
  tokens
}

// `run` is the words between two names.
fn add_words(edit tokens: List<Token>, run: [Word], labels: SiteLabels) {
  claim species_in(tokens) == species_in(old tokens)

  for at, word in run {
    if is_power_of_unit(tokens, run[at..]) {
      edit unit = tokens[tokens.size - 1]
      text = unit.word.text + word.text.first_bytes(1)
      area = Word { text, gap: unit.word.gap, start: unit.word.start, end: word.start + 1 }
      unit = Token { role: :measure, word: area }

      // The range "5 m2-10 m2" was split with "2-10" as one word.
      rest = word.after_first_digit() else continue
      tokens.push(Token { role: role_of([rest], 0, "", labels), word: rest })
    } else {
      tokens.push(token_of(run, at, tokens, labels))
    }
  }
}

// `before` is the tokens so far.
fn token_of(run: [Word], at: Int, before: [Token], labels: SiteLabels) -> Token {
  // A label is a place's word, just as "trap" is, and it makes no other word one.
  claim if labels.is_label(run, at) { result.is_place() }
  claim if result.is_place() { labels.is_label(run, at) or places.has(run[at].text) }

  // No word's text is changed, and none is made a species.
  claim result.word.text == run[at].text and result.role is not :species(_)

  word = run[at]
  if labels.is_label(run, at) {
    return Token { role: role_of_label(word.text, before), word }
  }

  has_previous = at > 0 and word.gap is :space
  previous: Str = if has_previous { before[before.size - 1].word.text } else { "" }
  gap: Gap = if is_one_ordinal(previous, word.text) { :attached } else { word.gap }
  Token { role: role_of(run, at, previous, labels), word: Word { ..word, gap } }
}

// A number before a unit is never counted, so the "yard" of "5 yard 3" is still a unit. That of
// "4/12 yard 3" needn't be, since what's before it has no value.
fn role_of_label(label: Str, before: [Token]) -> Role {
  is_unit = measures.has(label) and before.last()?.role is not some(:term(:vague | :half))
  if is_unit { :measure_or_place } else { :place }
}

// Whether `rest` starts with the 2 of "20 m2". That of "20 m25", "20 m2a" or "20 m-2" is in a code.
fn is_power_of_unit(before: [Token], rest: [Word]) -> Bool {
  [.., unit] = before else return false
  digits = rest[0]
  if unit.role is :species(_) or unit.word.end != digits.start { return false }
  is_digit_alone = digits.text.size == 1
    and not (rest.get(1) is some(next) and next.start == digits.end and next.is_in_letters())
  (is_digit_alone or digits.after_first_digit() is not none)
    and areas.has(unit.word.text + digits.text.first_bytes(1))
    and not unit.word.gap.ends_clause()
    and ends_with_number(before[..before.size - 1])
}

// Whether a unit that came next would be straight after a number, or after "a couple of".
fn ends_with_number(tokens: [Token]) -> Bool {
  match tokens {
    [.., couple, last] if last.word.text == "of" =>
      couple.word.text == "couple" and couple.is_quantity() and not last.word.gap.ends_clause()

    // The digits of "B12" belong to that code, but "x12" is a number. Unlike other tests for a
    // code, this one allows no hyphen, since the 10 of "5 m-10 m2" is a number too.
    [.., letters, last]
      if letters.role is not :species(_)
        and letters.word.end == last.word.start
        and letters.word.is_in_letters()
        and not letters.is_plain("x") => false
    [.., last] => last.is_number()
    [] => false
  }
}

// `previous` is the last token's text, and is empty unless there's just a space between the two.
fn role_of(run: [Word], at: Int, previous: Str, labels: SiteLabels) -> Role {
  word = run[at].text
  if numbers.term_of(word) is some(term) { return :term(term) }
  if measures.has(word) { return :measure }
  match word {
    "number" | "numbers" if word_after(run, at, labels) == "of" => :term(:vague)
    "number" if numbers.is_simple_number(word_after(run, at, labels)) => :number_sign
    "lot" | "load" | "ton" | "number" if previous == "a" => :term(:vague)
    "number" | "#" => :number_sign
    "no" | "none" | "neither" | "nor" => :denial
    _ if places.has(word) => :place
    _ if denominators.has(word) and numbers.is_simple_number(previous) => :term(:vague)
    else => :plain
  }
}

// This is empty at the end of a clause, and for a label, which has lost its own meaning.
fn word_after(run: [Word], at: Int, labels: SiteLabels) -> Str {
  next = run.get(at + 1) else return ""
  if next.gap.ends_clause() or labels.is_label(run, at + 1) { "" } else { next.text }
}

// "Twenty first" is read as if it had its hyphen.
fn is_one_ordinal(previous: Str, word: Str) -> Bool {
  ordinals.has(word) and numbers.term_of(previous) is some(:tens(_))
}

const ordinals: List<Text> = [
  "first", "second", "third", "fourth", "fifth", "sixth", "seventh", "eighth", "ninth",
]

const places: List<Text> = ["trap", "station", "room", "unit"]

// These make a fraction of a number before them. "Third" and "fifth" may be floors, so they don't.
const denominators: List<Text> = [
  "halves", "thirds", "quarter", "quarters", "fourths", "fifths", "sixths", "sevenths", "eighths",
  "ninths", "tenths",
]

// LIMITS.md gives this list to users.
const measures: Set<Text> = Set.of([
  // Weight
  "mg", "g", "gram", "grams", "kg", "kgs", "kilo", "kilos", "kilogram", "kilograms", "oz", "ounce",
  "ounces", "lb", "lbs", "pound", "pounds",
  // Volume
  "ml", "l", "litre", "litres", "liter", "liters", "gal", "gals", "gallon", "gallons", "qt",
  "quart", "quarts", "pint", "pints", "fl",
  // Size
  "mm", "cm", "m", "metre", "metres", "meter", "meters", "inch", "inches", "ft", "foot", "feet",
  "yd", "yds", "yard", "yards", "sq", "square",
  // Time
  "am", "pm", "min", "mins", "minute", "minutes", "hr", "hrs", "hour", "hours", "day", "days",
  "night", "nights", "wk", "wks", "week", "weeks", "month", "months", "yr", "yrs", "year", "years",
  // Other
  "°", "f", "c", "degree", "degrees", "%", "percent",
  // The endings of ordinals
  "st", "nd", "rd", "th",
])

// These are units only straight after a number. LIMITS.md gives this list too.
const areas: List<Text> = ["mm2", "cm2", "cm3", "m2", "m3", "ft2", "ft3", "yd2", "yd3"]

// Puts a space for the power of a unit, as in "m²" or "m^2", which would otherwise be a code.
pub fn without_powers(note: Str) -> Text {
  if note.is_ascii() and not note.has('^') { return note }
  var kept = "", letters = "", is_after_caret = false, is_blanked = false
  for c in note.chars {
    is_power = (c is '²' | '³' | '^' and measures.has(letters)) or (is_after_caret and c.is_digit())
    is_after_caret = is_power and c is not '²' | '³'

    // The asterisk of "m²*" goes too, since a space before it could make it a bullet.
    is_blanked = is_power or (is_blanked and c == '*')
    kept.push_char(if is_blanked { ' ' } else { c })
    if unicode.is_letter(c) { letters.push_char(c.lower_ascii()) } else { letters.clear() }
  }

  kept
}

pub fn Token.term(self) -> Term? {
  if @role is :term(term) { term } else { none }
}

// Whether this is `word`, with no other role.
pub fn Token.is_plain(self, word: Str) -> Bool { @role is :plain and @word.text == word }

pub fn Token.is_place(self) -> Bool { @role is :place | :measure_or_place }

// Whether a number straight after this says which one is meant, as in "trap 4" and "#4".
pub fn Token.takes_number(self) -> Bool { @is_place() or @role is :number_sign }

pub fn Token.is_unit(self) -> Bool { @role is :measure | :measure_or_place }

pub fn Token.is_in_digits(self) -> Bool { @role is :term(_) and numbers.is_in_digits(@word.text) }

// As `numbers.is_number`, but never true of a name or a label.
pub fn Token.is_number(self) -> Bool { @is_in_digits() or @term()?.is_number_word() == true }

// Whether this word is a quantity even by itself, as "a" and "and" aren't.
pub fn Token.is_quantity(self) -> Bool {
  @term() is some(term) and term is not :article | :and_word
}

// The token at `at`, unless punctuation or the end of the note comes first.
pub fn in_clause(rest: [Token], at: Int) -> read Token? {
  token = try rest.get(at)
  if token.word.gap.ends_clause() { none } else { token }
}

// Whether the token at `at` is joined on to the one before it, and isn't a name.
pub fn is_suffix(rest: [Token], at: Int) -> Bool {
  rest.get(at) is some(token) and token.word.gap is :attached and token.role is not :species(_)
}

pub spec fn follows_sentence(token: Token) -> Bool {
  token.word.gap is :full_stop | :line_break | :blank_line
}

// Whether the first `size` tokens can be read together without passing a species or a sentence's
// end.
pub spec fn is_one_step(rest: [Token], size: Int) -> Bool {
  1 <= size <= rest.size and every at in 1..size {
    rest[at].role is not :species(_) and not follows_sentence(rest[at])
  }
}

pub spec fn names_in(note: [Token]) -> Int { note.count(token => token.role is :species(_)) }

pub spec fn species_in(tokens: [Token]) -> [Int] { tokens.flat_map(token => species_of(token)) }

spec fn species_of(token: Token) -> [Int] {
  if token.role is :species(species) { [species] } else { [] }
}
