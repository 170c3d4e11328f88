// The words that quantities are made of, and what a phrase of them is worth.
import ./counting { Count }
import ./words

pub type Term =
  | digits(Count)
  | small(Count)  // zero to nineteen
  | tens(Count)   // twenty to ninety
  | scale(Count)  // multiplies what's before it
  | article
  | half
  | and_word
  | vague  // a quantity with no exact whole value, such as "several" or "2-3"

// `word` is in lower case, as `words.split` gives it.
pub fn term_of(word: Str) -> Term? {
  if is_in_digits(word) {
    return if read_digits(word) is some(n) { :digits(n) } else { :vague }
  }

  if small_numbers.find_where(known => known == word) is some(n) { return :small(n) }
  if tens.find_where(known => known == word) is some(n) { return :tens(20 + 10 * n) }
  if vague_words.has(word) { return :vague }
  match word {
    "single" => :small(1)
    "pair" | "couple" => :small(2)
    "dozen" => :scale(12)
    "hundred" => :scale(100)
    "thousand" => :scale(1000)
    "million" => :scale(1_000_000)
    "a" | "an" => :article
    "half" => :half
    "and" => :and_word
    else => none
  }
}

const small_numbers: List<Text> = [
  "zero", "one", "two", "three", "four", "five", "six", "seven", "eight", "nine", "ten", "eleven",
  "twelve", "thirteen", "fourteen", "fifteen", "sixteen", "seventeen", "eighteen", "nineteen",
]

const tens: List<Text> = [
  "twenty", "thirty", "forty", "fifty", "sixty", "seventy", "eighty", "ninety",
]

const vague_words: List<Text> = [
  "several", "some", "few", "many", "multiple", "numerous", "various", "countless", "plenty",
  "lots", "loads", "tons", "handful", "bunch", "cluster", "clusters", "swarm", "swarms", "pairs",
  "tens", "dozens", "scores", "hundreds", "thousands", "millions", "billion", "billions",
]

pub fn is_in_digits(word: Str) -> Bool {
  word.trim_prefix(".").trim_prefix("^").chars.first() is some(c) and words.is_numeral(c)
}

// As "four", "pair" and "dozen" are, but not "a", "half" or "several".
pub fn Term.is_number_word(self) -> Bool { self is :small(_) | :tens(_) | :scale(_) }

// Digits are a number even if they can't be read, as those of "room 2.14" can't.
pub fn is_number(word: Str) -> Bool {
  is_in_digits(word) or term_of(word)?.is_number_word() == true
}

// Leaves out "dozen", "hundred" and the like, which multiply. "Three quarters" is a fraction, but
// "a dozen quarters" is twelve. "A number ten" says which one, but "a number hundred" is as vague
// as "several hundred".
pub fn is_simple_number(word: Str) -> Bool {
  is_number(word) and term_of(word) is not some(:scale(_))
}

// Reads "1200" or "1,200". Anything else with punctuation in it may be a range, a date or a
// decimal.
fn read_digits(word: Str) -> Count? {
  groups = word.split(',').list()
  if groups.size > 1 {
    is_grouped = groups[0].size <= 3
      and not word.starts_with("0")
      and groups[1..].all(group => group.size == 3)
    if not is_grouped { return none }
  }

  Count.of(try groups.join("").parse_digits(10))
}

// Returns none unless the whole phrase is one exact number, so "two three" is never read as 5
// or 23.
pub fn value_of(phrase: [Term]) -> Count? {
  // One vague word leaves the whole phrase without a value, as in "several hundred".
  claim if phrase.has(:vague) { result is none }

  match phrase {
    [:half, :scale(12)] | [:article, :half, :scale(12)] | [:half, :article, :scale(12)] => 6
    [:article] => 1
    else => value_with_scales(phrase, [1_000_000, 1000, 100, 12])
  }
}

// Splits the phrase at its largest scale, as in "two | hundred | and five". `scales` are the ones
// that it may still use, largest first.
fn value_with_scales(phrase: [Term], scales: [Count]) -> Count? {
  claim if phrase.has(:vague) { result is none }

  scale = scales.first() else return value_without_scales(phrase)
  at = phrase.find(:scale(scale)) else return value_with_scales(phrase, scales[1..])
  times = match phrase[..at] {
    [] | [:article] => 1
    else => try value_with_scales(phrase[..at], scales[1..])
  }

  rest = match phrase[at + 1..] {
    [] => 0
    [:scale(_), ..] => return none
    [:and_word, ..] => try value_with_scales(phrase[at + 2..], scales[1..])
    _ if scale == 12 => return none  // "A dozen two" isn't fourteen.
    else => try value_with_scales(phrase[at + 1..], scales[1..])
  }

  if rest >= scale { return none }
  Count.of(try (try times.checked_mul(scale)).checked_add(rest))
}

fn value_without_scales(phrase: [Term]) -> Count? {
  match phrase {
    [:digits(n)] | [:small(n)] | [:tens(n)] => n
    [:tens(n), :small(ones)] if 1 <= ones <= 9 => n + ones
    else => none
  }
}
