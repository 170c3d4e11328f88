// The terms and the lemmas that the claims in clues.stet use. None of this is run.
part of clues

spec fn species_among(clues: [Clue]) -> [Clue] { clues.filter(clue => clue is :species(_)) }

spec fn without_quantities(clues: [Clue]) -> [Clue] {
  clues.filter(clue => clue is not :quantity(_))
}

spec fn only_adds_quantities(before: [Clue], after: [Clue]) -> Bool {
  before.is_prefix_of(after)
    and species_among(after) == species_among(before)
    and without_quantities(after) == without_quantities(before)
}

spec fn species_named_by(token: Token) -> [Clue] {
  if token.role is :species(species) { [:species(species)] } else { [] }
}

spec fn outline_of(token: Token) -> [Clue] {
  if follows_sentence(token) {
    [Clue.sentence_end] + species_named_by(token)
  } else {
    species_named_by(token)
  }
}

// Whether at most one clue was added, and that may stand straight before the token at `at`.
spec fn counts_no_measure(before: [Clue], after: [Clue], rest: [Token], at: Int) -> Bool {
  after.size == before.size
    or (after.size == before.size + 1 and is_safe_before(after[before.size], rest, at))
}

spec fn is_safe_before(clue: Clue, rest: [Token], at: Int) -> Bool {
  :quantity(quantity) = clue else return true
  quantity.count is none
    or not is_unit_at(rest, at)
    or (has_joined_digits(rest, at) and quantity.is_far)
}

// Whether the token at `at` has no exact value, and stands apart from all that could make it an
// identifier or a measure, as in "trap 2-3", "B2.5" and "2-3 kg". No vague word is in
// `words_after_denial`, but only tests know that.
spec fn is_vague_quantity(all_tokens: [Token], at: Int) -> Bool {
  token = all_tokens.get(at) else return false
  token.role is :term(:vague)
    and token.word.gap is not :attached
    and not (token.is_in_digits()
      and all_tokens.get(at - 1)?.role is some(:place | :number_sign | :measure_or_place | :denial))
    and not (all_tokens.get(at + 1) is some(next) and is_unit_in_clause(next))
    and not denials.words_after_denial.has(token.word.text)
}

// Whether the clue is a quantity that couldn't be read, with all the text from `first` to `last`.
spec fn quotes(clue: Clue, text: Str, first: Token, last: Token) -> Bool {
  clue is :quantity(quantity)
    and quantity.count is none
    and 0 <= first.word.start <= last.word.end <= text.size
    and quantity.text.bytes == text.bytes[first.word.start..last.word.end]
}

spec fn has_vague_quantity(rest: [Token], size: Int) -> Bool {
  any at in 0..size { is_vague_quantity(rest, at) }
}

spec fn ends_by_quoting(clues: [Clue], text: Str, rest: [Token], size: Int) -> Bool {
  1 <= size <= rest.size
    and clues.last() is some(clue)
    and quotes(clue, text, rest[0], rest[size - 1])
}

spec fn is_quoted(clues: [Clue], text: Str, all_tokens: [Token], at: Int) -> Bool {
  0 <= at < all_tokens.size and any place in 0..clues.size {
    any first in 0..=at {
      without_quantities(clues[..place])
          == all_tokens[..first + 1].flat_map(token => outline_of(token))
        and is_one_step(all_tokens[first..], at - first + 1)
        and any last in at..all_tokens.size {
          quotes(clues[place], text, all_tokens[first], all_tokens[last])
        }
    }
  }
}

proof fn only_the_first_matters(all_tokens: [Token], at: Int, size: Int) {
  require 0 <= at < all_tokens.size, is_one_step(all_tokens[at..], size)

  claim all_tokens[..at + size].flat_map(token => species_named_by(token))
    == all_tokens[..at].flat_map(token => species_named_by(token))
      + species_named_by(all_tokens[at])
  claim all_tokens[..at + size].flat_map(token => outline_of(token))
    == all_tokens[..at].flat_map(token => outline_of(token)) + outline_of(all_tokens[at])

  if size > 1 { only_the_first_matters(all_tokens, at, size - 1) }
}

proof fn one_clue_for_each_name(all_tokens: [Token]) {
  claim all_tokens.flat_map(token => species_named_by(token)).size
    == all_tokens.count(token => token.role is :species(_))

  if all_tokens.size > 0 { one_clue_for_each_name(all_tokens[..all_tokens.size - 1]) }
}
