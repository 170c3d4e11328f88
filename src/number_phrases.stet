// Finds where a quantity such as "two hundred and five" ends, and what it's worth.
import unicode
import ./counting { Count }
import ./numbers
import ./tokens { Token, in_clause, is_one_step, is_suffix }

// Quantity words that stand together are read together, so that the end of "two or three" or of
// "several hundred" isn't taken for an exact count.
pub fn size_of(rest: [Token]) -> Int {
  claim if rest.size > 0 { is_one_step(rest, result) }

  var size = 1
  while in_clause(rest, size) is some(next) {
    is_half_a = next.role is :term(:article)
      and (rest[size - 1].role is :term(:half) or is_half_a_dozen_in_digits(rest[size - 1..]))
    if is_half_a or (next.is_quantity() and not next.is_in_digits()) {
      size += 1
    } else if size_of_link(rest, size) is some(link_size) {
      size += link_size
    } else {
      break
    }
  }

  size
}

// "1/2 a dozen" is one phrase, but "4/12 a dozen" is a date and then twelve.
fn is_half_a_dozen_in_digits(rest: [Token]) -> Bool {
  unicode.nfkc(rest[0].word.text) is "1/2" | "1\u{2044}2"
    and in_clause(rest, 2)?.role == :term(:scale(12))
}

// The size of a link at `at`, such as "to 3", "or a dozen" or "of hundred", with its first quantity
// word.
pub fn size_of_link(rest: [Token], at: Int) -> Int? {
  link = try in_clause(rest, at)
  has_article = in_clause(rest, at + 1)?.role == :term(:article)
  size = if has_article { 3 } else { 2 }
  last = try in_clause(rest, at + size - 1)
  is_link = link.role is :plain | :term(:and_word) and match link.word.text {
    "and" | "or" | "to" => last.is_quantity() and not (has_article and last.is_in_digits())
    "of" => last.role is :term(:scale(_))
    else => false
  }

  if is_link { size } else { none }
}

// As in "a dozen" and "a few".
pub fn has_quantity_after_article(rest: [Token]) -> Bool {
  next = in_clause(rest, 1) else return false
  next.role is :term(:scale(_) | :vague | :half) and not next.is_in_digits()
}

pub fn value_of(phrase: [Token]) -> Count? {
  claim if any token in phrase { token.role is :term(:vague) } { result is none }

  terms = phrase.filter_map(token => token.term())
  if terms.size < phrase.size { none } else { numbers.value_of(terms) }
}

// Adds any suffix to the first `size` tokens. One such as that of "100s", "100's" or "one-way"
// leaves them without a value, but "3x" is just 3. The tokens' offsets are in `text`.
pub fn size_with_suffix(rest: [Token], size: Int, text: Str) -> Int {
  claim if is_one_step(rest, size) { is_one_step(rest, result) }

  var end = size
  while spoils_number(rest, end, text) { end += 1 }
  end
}

fn spoils_number(rest: [Token], at: Int, text: Str) -> Bool {
  if not is_suffix(rest, at) { return is_apostrophe_s(rest, at, text) }
  not rest[at].is_plain("x") or is_apostrophe_s(rest, at + 1, text)
}

// Any role but a name will do, since "100's 4" is no count even if "s" is a label.
fn is_apostrophe_s(rest: [Token], at: Int, text: Str) -> Bool {
  token = in_clause(rest, at) else return false
  token.role is not :species(_)
    and token.word.text == "s"
    and text[rest[at - 1].word.end..token.word.start] is "'" | "’" | "‘"
}
