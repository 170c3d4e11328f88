// Picks out of a note what the counting rules need: species, quantities and the ends of sentences.
import ./counting { Clue, Count, Quantity }
import ./numbers
import ./species { SpeciesList }
import ./tokens { Token }
import ./words

pub fn find(note: Str, list: SpeciesList) -> List<Clue> {
  text = words.normalize(note)
  all_tokens = tokens.of(text, list)
  var finder = Finder { text, clues: [] }, at = 0
  while at < all_tokens.size {
    gap = all_tokens[at].word.gap
    if gap.ends_clause() { finder.hint = none }
    if gap.ends_sentence() { finder.clues.push(:sentence_end) }
    at += finder.read(all_tokens[at..])
  }

  finder.clues
}

// A hint, such as "a", only becomes a quantity if a species comes next in the same clause.
type Finder { text: Str, clues: List<Clue>, hint: Quantity? = none }

// Reads from the start of `rest`, and returns how many tokens that took.
fn Finder.read(edit self, rest: [Token]) -> Int {
  match rest[0].role {
    :species(species) => {
      if @hint.take() is some(hint) { @clues.push(:quantity(hint)) }
      @clues.push(:species(species))
    }
    :term(:article) if not has_quantity_after_article(rest) => @hint = @quantity(rest[..1], 1)
    :term(:and_word) | :plain => {}
    :term(_) => return @read_phrase(rest)
  }

  1
}

fn Finder.read_phrase(edit self, rest: [Token]) -> Int {
  phrase = rest[..phrase_size(rest)]
  @hint = none
  @clues.push(:quantity(@quantity(phrase, value_of(phrase))))
  phrase.size
}

fn Finder.quantity(self, phrase: [Token], count: Count?) -> Quantity {
  Quantity { text: @text[phrase[0].word.start..phrase[phrase.size - 1].word.end], count }
}

// The token at `at`, unless punctuation or the end of the note comes first.
fn in_clause(rest: [Token], at: Int) -> read Token? {
  token = try rest.get(at)
  if token.word.gap.ends_clause() { none } else { token }
}

// As in "a dozen" and "a few".
fn has_quantity_after_article(rest: [Token]) -> Bool {
  next = in_clause(rest, 1) else return false
  next.role is :term(:scale(_) | :vague | :half) and not next.is_in_digits()
}

// Quantity words that stand together are read together, so that the end of "two or three" or of
// "several hundred" isn't taken for an exact count.
fn phrase_size(rest: [Token]) -> Int {
  var size = 1
  while in_clause(rest, size) is some(next) {
    is_link = next.word.text is "and" | "or" | "to" and next.role is not :species(_)
    is_half_a = next.role is :term(:article) and rest[size - 1].role is :term(:half)
    if is_half_a or (next.is_quantity() and not next.is_in_digits()) {
      size += 1
    } else if is_link and in_clause(rest, size + 1) is some(after) and after.is_quantity() {
      size += 2
    } else {
      break
    }
  }

  size
}

fn value_of(phrase: [Token]) -> Count? {
  terms = phrase.filter_map(token => token.term())
  if terms.size < phrase.size { none } else { numbers.value_of(terms) }
}
