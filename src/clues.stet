// Picks out of a note what the counting rules need: species, quantities and the ends of sentences.
// This module walks the tokens and makes the clues. Where each run of tokens ends is decided by
// identifiers, number_phrases, measures and denials.
part clue_specs

import ./counting { Clue, Count, Quantity }
import ./denials
import ./identifiers { starts_with_identifier }
import ./measures { has_joined_digits, is_unit_at, is_unit_in_clause }
import ./number_phrases
import ./site_labels { SiteLabels }
import ./species { SpeciesList }
import ./tokens { Token, follows_sentence, in_clause, is_one_step, is_suffix }
import ./words

// A note's clues, and the tokens that they were read from. The tokens' offsets are in `text`.
pub type Findings {
  pub readonly text: Text,
  pub readonly tokens: List<Token>,
  pub readonly clues: List<Clue>,
}
  // The tokens and the clues have the same species, in the same order.
  claim species_among(@clues) == @tokens.flat_map(token => species_named_by(token))
  claim @clues.count(clue => clue is :species(_))
    == @tokens.count(token => token.role is :species(_))

pub fn find(note: Str, list: SpeciesList, labels: SiteLabels) -> Findings {
  // The species come from the note and the list alone, so labels never add, lose or change one.
  claim tokens.species_in(result.tokens)
    == list.find(words.split(tokens.without_powers(words.normalize(note))))
      .map(found => found.species)

  // The text that's kept is the one that was read.
  claim result.text == tokens.without_powers(words.normalize(note))

  text = tokens.without_powers(words.normalize(note))
  all_tokens = tokens.of(text, list, labels)
  found = among(all_tokens, text)
  proof one_clue_for_each_name(all_tokens)
  Findings { text, tokens: all_tokens, clues: found }
}

fn among(all_tokens: [Token], text: Str) -> List<Clue> {
  // No quantity, unit or identifier swallows a species, and no species is made up.
  claim species_among(result) == all_tokens.flat_map(token => species_named_by(token))

  // Nor is the end of a sentence lost or moved.
  claim without_quantities(result) == all_tokens.flat_map(token => outline_of(token))

  // A vague word, or digits that can't be read, is always quoted in a quantity that has no count,
  // and that stands in the word's own place among the species and the ends of sentences.
  claim every at in 0..all_tokens.size {
    if is_vague_quantity(all_tokens, at) { is_quoted(result, text, all_tokens, at) }
  }

  var finder = Finder { text, clues: [] }, at = 0, last_read = all_tokens[..0]
  while at < all_tokens.size {
    // Each claim holds of the tokens that have been read so far.
    invariant 0 <= at <= all_tokens.size
    invariant species_among(finder.clues)
      == all_tokens[..at].flat_map(token => species_named_by(token))
    invariant without_quantities(finder.clues)
      == all_tokens[..at].flat_map(token => outline_of(token))

    invariant finder.text == text
    invariant every done in 0..at {
      if is_vague_quantity(all_tokens, done) { is_quoted(finder.clues, text, all_tokens, done) }
    }

    gap = all_tokens[at].word.gap
    if gap.ends_clause() { finder.hint = none }
    if gap.ends_sentence() { finder.end_sentence() }
    size = finder.read(all_tokens[at..], last_read)
    proof only_the_first_matters(all_tokens, at, size)

    // If a vague token was among those just read, the newest clue quotes it.
    prove every done in at..at + size {
      if is_vague_quantity(all_tokens, done) {
        is_vague_quantity(all_tokens[at..], done - at)
          and quotes(
            finder.clues[finder.clues.size - 1],
            text,
            all_tokens[at],
            all_tokens[at + size - 1],
          )
      }
    }

    // That clue stands in the token's own place. Saying so here saves the prover a long search.
    prove every done in at..at + size {
      if is_vague_quantity(all_tokens, done) { is_quoted(finder.clues, text, all_tokens, done) }
    }

    last_read = all_tokens[at..at + size]
    at += size
  }

  finder.clues
}

// A hint, such as "a", only becomes a quantity if a species comes next in the same clause.
type Finder {
  text: Str,
  clues: List<Clue>,
  hint: Quantity? = none,
  sentence_has_denial: Bool = false,
}

fn Finder.end_sentence(edit self) {
  @clues.push(:sentence_end)
  @sentence_has_denial = false
}

// Reads from the start of `rest`, and returns how many tokens that took. `last_read` is the tokens
// that the call before took.
fn Finder.read(edit self, rest: [Token], last_read: [Token]) -> Int {
  claim is_one_step(rest, result)
  claim species_among(@clues) == species_among(old @clues) + species_named_by(rest[0])
  claim without_quantities(@clues) == without_quantities(old @clues) + species_named_by(rest[0])
  claim (old @clues).is_prefix_of(@clues) and @text == old @text
  claim if has_vague_quantity(rest, result) { ends_by_quoting(@clues, @text, rest, result) }

  // A number straight before a unit only has a count if that unit begins a code, and then it's
  // marked to be checked. All that a species can add is a hint, such as "a" or "no".
  claim rest[0].role is :species(_) or counts_no_measure(old @clues, @clues, rest, result)

  if starts_with_identifier(rest) and not @is_counted_place(last_read, rest) {
    return @read_identifier(rest)
  }

  match rest[0].role {
    :species(species) => {
      if @hint.take() is some(hint) { @clues.push(:quantity(hint)) }
      @clues.push(:species(species))
    }
    :term(:article) if not number_phrases.has_quantity_after_article(rest) => @read_article(rest)
    :denial => return @read_denial(rest)

    // A quantity applies to one species only, so the rats of "no mice or rats" count as one. This
    // gets them listed.
    :plain if rest[0].word.text == "or" and @sentence_has_denial and @hint is none =>
      @hint = @quantity(rest[..1], none)
    :term(:and_word) | :place | :number_sign | :measure | :measure_or_place | :plain => {}
    :term(_) => return @read_phrase(rest)
  }

  1
}

// The 3 of "one trap 3 mice" is a quantity. That's only safe where the "one" was read as a quantity
// too, since it then applies to no species, and gets the note listed. That of "room one" wasn't.
fn Finder.is_counted_place(self, last_read: [Token], rest: [Token]) -> Bool {
  identifiers.is_place_after_one(last_read, rest)
    and @clues.last() is some(:quantity(quantity))
    and quantity.number_end == last_read[last_read.size - 1].word.end
}

// "A" and "an" mean one, but not in "no marks from a mouse" or "a trap 3".
fn Finder.read_article(edit self, rest: [Token]) {
  may_be_denied = @sentence_has_denial and @hint is not none
  if not may_be_denied and not identifiers.is_article_of_place(rest) {
    @hint = @quantity(rest[..1], 1)
  }
}

// An identifier isn't a quantity. But "trap 4 mice" could mean either, so where it might be the
// species' only quantity, it's one that couldn't be read.
fn Finder.read_identifier(edit self, rest: [Token]) -> Int {
  proved require starts_with_identifier(rest)

  claim is_one_step(rest, result) and only_adds_quantities(old @clues, @clues)
  claim if has_vague_quantity(rest, result) { ends_by_quoting(@clues, @text, rest, result) }
  claim counts_no_measure(old @clues, @clues, rest, result)

  size = identifiers.size_of(rest)

  // "Station 3 to 7" may be a range of stations or of animals, but it's never seven of them.
  if identifiers.size_of_range(rest, size) is some(whole) { return @read_quantity(rest, whole) }
  if @clues.last() is not some(:quantity(_)) { @hint = @quantity(rest[..size], none) }

  size
}

// A denial that isn't plainly zero is a quantity that couldn't be read.
fn Finder.read_denial(edit self, rest: [Token]) -> Int {
  proved require rest.first()?.role == :denial

  claim is_one_step(rest, result) and not has_vague_quantity(rest, result)

  @sentence_has_denial = true
  size = denials.size_before_species(rest)
  @hint = @quantity(rest[..1], if size is none { none } else { 0 })
  size else 1
}

fn Finder.read_phrase(edit self, rest: [Token]) -> Int {
  claim if rest.size > 0 { is_one_step(rest, result) }
  claim if has_vague_quantity(rest, result) { ends_by_quoting(@clues, @text, rest, result) }
  claim counts_no_measure(old @clues, @clues, rest, result)

  size = number_phrases.size_of(rest)
  measures.size_of(rest, size) else @read_quantity(rest, size)
}

// Makes a quantity of the first `size_before_suffix` tokens, and of any suffix.
fn Finder.read_quantity(edit self, rest: [Token], size_before_suffix: Int) -> Int {
  claim if is_one_step(rest, size_before_suffix) { is_one_step(rest, result) }
  claim only_adds_quantities(old @clues, @clues)
  claim if has_vague_quantity(rest, result) { ends_by_quoting(@clues, @text, rest, result) }
  claim counts_no_measure(old @clues, @clues, rest, result)

  size = number_phrases.size_with_suffix(rest, size_before_suffix, @text)
  @hint = none

  // The suffix of "two-hundred-50 g" brings it up to a unit, so that has no count.
  count = if measures.end_of_unit(rest, size) is none {
    number_phrases.value_of(rest[..size])
  } else {
    none
  }

  // "5 ST-3 mice" is five mice, but it can't be told from "5 lb-3 mice".
  is_far = in_clause(rest, size)?.is_unit() == true or not is_species_near(rest[size..])

  // The only suffix that can be left is the "x" of "3x", which belongs to the number.
  number_end = rest[if is_suffix(rest, size) { size } else { size - 1 }].word.end
  @clues.push(:quantity(Quantity { ..@quantity(rest[..size], count), is_far, number_end }))
  size
}

fn Finder.quantity(self, phrase: [Token], count: Count?) -> Quantity {
  Quantity { text: @text[phrase[0].word.start..phrase[phrase.size - 1].word.end], count }
}

// Whether a species comes after at most two words and no punctuation, as in "3 large dead rats".
fn is_species_near(rest: [Token]) -> Bool {
  for at in 0..=2 {
    token = in_clause(rest, at) else return false
    if token.word.gap is :abbreviation { return false }
    if token.role is :species(_) { return true }
  }

  false
}
