// Finds the numbers that stand before a unit, as in "5 lb", and so aren't counts.
import unicode
import ./identifiers
import ./number_phrases
import ./tokens { Token, follows_sentence, in_clause, is_suffix }

// If the number in the first `size` tokens starts a measure, returns the size of it all.
pub fn size_of(rest: [Token], size: Int) -> Int? {
  // "2 three inch" and "twenty two-inch" may hold a count too, so they're left to be listed.
  is_one_number = size == 1
    or (number_phrases.value_of(rest[..size]) is not none and not has_hyphenated_end(rest, size))
  if not is_one_number { return none }
  is_longer = is_fraction_of_number(rest, size) or is_of_after_couple(rest, size)
  end = try end_of_unit(rest, if is_longer { size + 1 } else { size })

  // A label may still take the number after it, as in "5 yard 3 mice".
  if rest[end - 1].role is :measure_or_place { end - 1 } else { end }
}

// Whether hyphens join the last number of a phrase to the next word, but not to the phrase's start.
fn has_hyphenated_end(rest: [Token], size: Int) -> Bool {
  last_space = rest[1..size].find_last_where(token => token.word.gap is :space) else return false
  is_suffix(rest, size) and rest[1 + last_space].role is :term(:small(_) | :tens(_))
}

// As the "1/2" of "2 1/2" is. NFKC spells "½" with a fraction slash.
fn is_fraction_of_number(rest: [Token], at: Int) -> Bool {
  token = in_clause(rest, at) else return false
  rest[at - 1].role is :term(:digits(_))
    and token.is_in_digits()
    and unicode.nfkc(token.word.text).chars.any(c => c is '/' | '\u{2044}')
}

// As in "a couple of lbs".
fn is_of_after_couple(rest: [Token], at: Int) -> Bool {
  token = in_clause(rest, at) else return false
  token.is_plain("of")
    and rest[at - 1].role is :term(:small(_))
    and rest[at - 1].word.text == "couple"
}

// Where the unit at `from` ends, if there's one there. The "ST" of "3 ST4 mice" starts a code
// instead. But the "kg-10" of "5 kg-10 kg" is no code, and the whole range is taken.
pub fn end_of_unit(rest: [Token], from: Int) -> Int? {
  claim if result is some(end) { is_measure(rest, from, end) }
  claim if result is none and is_unit_at(rest, from) { has_joined_digits(rest, from) }

  var at = from
  while in_clause(rest, at)?.is_unit() == true {
    // What has been passed so far is the start of a range.
    invariant at == from or is_measure(rest, from, at)

    if not identifiers.starts_with_code(rest[at..]) { return at + 1 }
    has_hyphen = rest[at].word.end < rest[at + 1].word.start
    if not has_hyphen { break }
    at += 2
  }

  none
}

pub spec fn is_unit_in_clause(token: Token) -> Bool {
  token.role is :measure | :measure_or_place
    and token.word.gap is :attached | :space | :abbreviation
}

pub spec fn is_unit_at(rest: [Token], at: Int) -> Bool {
  rest.get(at) is some(token) and is_unit_in_clause(token)
}

// Whether the token at `at` is the start of a code, such as "ST4" or "lb-3".
pub spec fn has_joined_digits(rest: [Token], at: Int) -> Bool {
  rest.get(at + 1) is some(next) and next.is_in_digits() and next.word.gap is :attached
}

// Whether these tokens are a unit, or the rest of a range, as "kg-10 kg" is.
spec fn is_measure(rest: [Token], from: Int, end: Int) -> Bool {
  0 <= from < end <= rest.size
    and is_unit_in_clause(rest[from])
    and every token in rest[from..end] {
      not follows_sentence(token)
        and (token.role is :measure | :measure_or_place
          or (token.role is :term(_) and token.word.gap is :attached))
    }
}
