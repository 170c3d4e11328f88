// Finds the numbers that say which thing is meant, and not how many. Such an identifier is a
// place's number, as in "trap 4", or a code, as in "B12".
import ./number_phrases
import ./numbers
import ./tokens { Token, in_clause, is_one_step, is_suffix }

pub fn starts_with_identifier(rest: [Token]) -> Bool {
  starts_with_code(rest) or starts_with_place_number(rest) or starts_with_no_and_digits(rest)
}

// Whether `rest` starts with letters or "#" that have digits joined on, as in "B12", "ST-4" and
// "#4". This goes by the spelling alone, so it's true of "x3" and "RAT3" too.
pub fn looks_like_code(rest: [Token]) -> Bool {
  [first, digits, ..] = rest else return false
  digits.word.gap is :attached
    and numbers.is_in_digits(digits.word.text)
    and (first.word.is_in_letters() or first.word.text == "#")
}

// A code is only read as one if no part of it is needed for a count. So "x3" and "TEN4" are
// quantities, and "RAT3" has a name.
pub fn starts_with_code(rest: [Token]) -> Bool {
  looks_like_code(rest)
    and rest[1].is_in_digits()
    and rest[0].role is not :species(_)
    and not (rest[0].is_quantity() or rest[0].is_plain("x"))
}

// As in "trap 4" and "trap-four", but not "trap4", which is a code whatever its letters are.
pub fn starts_with_place_number(rest: [Token]) -> Bool {
  next = in_clause(rest, 1) else return false
  rest[0].takes_number() and next.is_number() and not starts_with_code(rest)
}

// As in "no. 4" and "no 4". Unlike "trap", "no" takes no number in words.
pub fn starts_with_no_and_digits(rest: [Token]) -> Bool {
  next = in_clause(rest, 1) else return false
  rest[0].role is :denial and rest[0].word.text == "no" and next.is_in_digits()
}

// How many tokens the identifier at the start of `rest` has.
pub fn size_of(rest: [Token]) -> Int {
  proved require starts_with_identifier(rest)

  claim is_one_step(rest, result)

  var size = 1 + size_of_number(rest[1..])

  // The "Unit" of "B4-Unit 214" is no suffix, or its number would be left to be counted.
  while is_suffix(rest, size) and not starts_with_place_number(rest[size..]) { size += 1 }
  size
}

// In words, it may be several tokens, as in "trap twenty five". But "trap four two" is trap four.
fn size_of_number(rest: [Token]) -> Int {
  claim is_one_step(rest, result)
  claim result == 1 or every at in 0..result { rest[at].role is not :term(:vague) }

  if rest[0].is_in_digits() { return 1 }
  phrase = rest[..number_phrases.size_of(rest)]
  size = 1 + (phrase[1..].find_where(token => token.word.text is "or" | "to") else phrase.size - 1)
  if number_phrases.value_of(rest[..size]) is none { 1 } else { size }
}

// If the first `size` tokens go on as a range, as in "station 3 to 7", returns the size of it all.
pub fn size_of_range(rest: [Token], size: Int) -> Int? {
  claim if is_one_step(rest, size) and result is some(whole) { is_one_step(rest, whole) }

  if number_phrases.size_of_link(rest, size) is none or rest[size].word.text is not "or" | "to" {
    return none
  }

  size - 1 + number_phrases.size_of(rest[size - 1..])
}

// Whether `rest` starts with the "a" of "a trap 3", which makes no difference, just as "the"
// doesn't.
pub fn is_article_of_place(rest: [Token]) -> Bool {
  rest[0].word.text == "a"
    and in_clause(rest, 1)?.is_place() == true
    and starts_with_identifier(rest[1..])
}

// As in "one | trap 3", but not "twenty one | trap 3" or "one | number 3".
pub fn is_place_after_one(before: [Token], rest: [Token]) -> Bool {
  [.., last] = before else return false
  last.word.text == "one"
    and last.word.gap is not :attached
    and before.get(before.size - 2)?.role is not some(:term(:tens(_)))
    and rest[0].word.gap is :space
    and rest[0].is_place()
    and starts_with_place_number(rest)
}
