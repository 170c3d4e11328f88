// A slow reader of notes, written from SPEC.md, README.md and NOTES.md, for tests to compare the
// real one with. It shares no code with it, and knows only the words that a Piece can have.

pub const pests = """
  cockroach, roaches
  german cockroach, german roaches, G roaches, B. germanica
  giant german cockroach, giant german roaches
  mouse, mice
  rat
  black rat
  rat snake
  snake
  two-spotted mite, two spotted mites
  """

// The pieces are chosen to run into each other, as in "black | rat snake" and "3 | G | roaches".
pub table Piece | text: Str {
  mice          | "mice"
  roaches       | "roaches"
  german        | "German"
  giant         | "giant german"
  germanica     | "B. germanica"
  rat           | "rat"
  black         | "black"
  rat_snake     | "rat snake"
  snake         | "snake"
  mites         | "spotted mites"
  three         | "3"
  two           | "two"
  twenty        | "Twenty"
  first         | "first"
  range         | "2-3"
  few           | "few"
  article       | "a"
  denial        | "no"
  none_word     | "None"
  sign_of       | "sign of"
  or_word       | "or"
  and_word      | "and"
  the           | "the"
  trap          | "trap"
  trap_three    | "Trap 3"
  code          | "ST4"
  unit          | "G"
  measure       | "5kg"
  area          | "m2"
  filler        | "seen"
}

pub table Mark | text: Str {
  comma        | ", "
  dash         | " - "
  period       | ". "
  question     | "? "
  new_line     | "\n"
  blank_line   | "\n\n"
  new_item     | ";\r\n"
  bullet       | " * "
  bullet_line  | "\n*"
}

pub type Pieces = List<Piece> where 1 <= it.size <= 6
pub type Draft = List<(Pieces, Mark)> where it.size <= 6

pub fn written(draft: Draft) -> Text {
  draft.map(((pieces, mark)) => pieces.map(piece => piece.text).join(" ") + mark.text).join("")
}

// These are made of the pieces' words, and run into each other, into names and into quantities.
pub table Pattern | text: Str {
  trap            | "* trap"
  seen            | "* seen"
  seen_trap       | "* seen trap"
  sign            | "* sign"
  sign_of         | "* sign of"
  black           | "* black"
  two             | "* two"
  after_of        | "of *"
  after_sign_of   | "sign of *"
  after_the       | "the *"
  after_the_trap  | "the trap *"
  after_two_seen  | "two seen *"
  after_german    | "german *"
  after_no        | "no *"
}

pub table Group | title: Str {
  signs         | "Signs"
  kit           | "Kit"
  dead          | "Found dead"
}

pub type Phrases = Map<Pattern, Group>

pub const all_phrases: Phrases =
  Map.of(Pattern.all, pattern => (pattern, Group.all[Int(pattern) % Group.all.size]))

// The lines of a groups file, one for each phrase.
pub fn lines_of(phrases: Phrases) -> List<Text> {
  phrases.map((pattern, group) => "{group.title}: {pattern.text}")
}

// These are the pieces' words too, so a label may be in a name or a phrase, or have its own rules.
pub type Label = seen | trap | black | german | rat | two | few | a | no | of | sign | the | g

pub data Count { species: Text, group: Group?, count: Int }

// The species as the lists give it.
pub fn Count.describe(self) -> Text {
  if @group is some(group) { "{@species} ({group.title})" } else { @species }
}

// Each mention's count, and what the note adds to three of the lists.
pub data Reading {
  counts: List<Count> = [],
  may_hide_animals: Bool = false,
  unread: List<Text> = [],
  to_check: List<Text> = [],
}

pub fn read(note: Str, phrases: Phrases, labels: [Label] = []) -> Reading {
  words = with_sentences(with_areas(with_labels(with_names(words_in(note)), labels)))
  items = items_in(words)
  has_species = items.any(item => item is :species(_))
  var reading = Reading {}
  for at, item in items {
    if item is :species(word_at) {
      reading.counts.push(count_of(words, word_at, quantity_of(items, at), phrases))
      if best_match(words, word_at, phrases) is some(found)
          and found.may_hide_animals(words, quantity_of(items, at)) {
        reading.may_hide_animals = true
      }

      if quantity_of(items, at) is none and first_denial(words, word_at) is some(denial) {
        mention = count_of(words, word_at, none, phrases).describe()
        reading.to_check.push("\"{denial}\": {mention} counted as 1")
      }
    }

    quantity = item.quantity() else continue
    target = next_species(items, at)
    is_applied = target is some((to, _)) and quantity_of(items, to) == quantity
    effect = if is_applied and target is some((_, word_at)) {
      "{count_of(words, word_at, quantity, phrases).describe()} counted as {quantity.count else 1}"
    } else {
      "applied to no species"
    }

    // "A", "no" and the like are nothing unless they apply to a species.
    if item is not :number(_) and not is_applied { continue }
    detail = "\"{quantity.text}\": {effect}"
    if quantity.count is none {
      reading.unread.push(detail)
    } else if has_species and (quantity.is_far or not is_applied) {
      reading.to_check.push(detail)
    }
  }

  reading
}

fn count_of(words: [Word], at: Int, quantity: Quantity?, phrases: Phrases) -> Count {
  Count {
    species: words[at].species else panic("there's a name at `at`"),
    group: best_match(words, at, phrases)?.group,
    count: quantity?.count else 1,
  }
}

// The first "no" or "none" in the same sentence as the word at `at`, but for the "no" of "no 3".
fn first_denial(words: [Word], at: Int) -> Text? {
  for other, word in words {
    is_apart = words[min(at, other) + 1..max(at, other) + 1].any(between => between.starts_sentence)
    is_trap_number = words.get(other + 1) is some(next)
      and next.is_in_digits()
      and (next.is_in_same_clause() or next.lead == ". ")
    if not is_apart and (word.own() == "none" or (word.lower() == "no" and not is_trap_number)) {
      return word.text
    }
  }

  none
}

// The words from `first` up to `end` are a name and its phrase.
data Match { group: Group, first: Int, end: Int, is_after_name: Bool }

// Lays each phrase over the note, with its star on the name at `at`.
fn best_match(words: [Word], at: Int, phrases: Phrases) -> Match? {
  var matches = List<Match>()
  for pattern, group in phrases {
    parts = pattern.text.words().list()
    first = at - (parts.find("*") else panic("every pattern has a star"))
    end = first + parts.size
    if first >= 0
        and end <= words.size
        and words[first + 1..end].all(word => word.is_in_same_clause())
        and every i, part in parts { part == "*" or part == words[first + i].own() } {
      matches.push(Match { group, first, end, is_after_name: first == at })
    }
  }

  matches.max_by(found => (found.is_after_name, found.end - found.first))
}

fn Match.may_hide_animals(self, words: [Word], quantity: Quantity?) -> Bool {
  has_place = words.get(@end) is some(next)
    and next.is_in_same_clause()
    and (next.is_in_digits() or next.is_code())
  has_place
    or (quantity is some(number)
      and number.count is not none
      and number.text.lower_ascii() is not "a" | "no" | "none"
      and number.at + number.text.words().count() < @first)
}

// `lead` is the text between this word and the one before. A whole name is one Word.
data Word {
  lead: Text,
  text: Text,
  species: Text? = none,
  is_area: Bool = false,
  is_label: Bool = false,
  starts_sentence: Bool = false,
}

fn Word.own(self) -> Text {
  if @species is none { @text.lower_ascii() } else { "" }
}

fn Word.lower(self) -> Text {
  if @is_label { "trap" } else { @own() }
}

fn Word.is_in_same_clause(self) -> Bool { @lead is "" | " " }
fn Word.follows_stop(self) -> Bool { @lead is ". " | "? " | "\n\n" | ";\r\n" | "\n*" }
fn Word.is_in_digits(self) -> Bool { @lower() is "3" | "2-3" | "5kg" }
fn Word.is_in_letters(self) -> Bool { @lower() is "two" | "twenty" | "few" }
fn Word.is_number(self) -> Bool { @is_in_digits() or @is_in_letters() }
fn Word.is_unit(self) -> Bool { @lower() == "g" or @is_area }
fn Word.is_code(self) -> Bool { @lower() is "st4" | "m2" and not @is_area }

fn words_in(note: Str) -> List<Word> {
  var words = List<Word>(), lead = ""
  for c in note.bytes {
    is_in_word = not words.is_empty() and lead.is_empty()
    if not (c.is_letter() or c.is_digit() or (c == '-' and is_in_word)) {
      lead.push_char(Char(c))
      continue
    }

    if not is_in_word { words.push(Word { lead: replace(edit lead, ""), text: "" }) }
    words[words.size - 1].text.push_char(Char(c))
  }

  words
}

// Each spelling in `pests`, in lower case, with its species.
const species_named: Map<Text, Text> = Map.of_pairs(pests.lines().flat_map(line => {
  spellings = line.split_text(", ").map(spelling => "{spelling}")
  spellings.map(spelling => (spelling.lower_ascii(), "{spellings[0]}"))
}))

data Mention { first: Int, end: Int, size: Int, species: Text }

// Tries every run of words as a name, and keeps those that no overlapping one beats.
fn with_names(words: [Word]) -> List<Word> {
  var mentions = List<Mention>()
  for first in 0..words.size {
    for end in first + 1..=min(first + 3, words.size) {
      spelling = joined(words[first..end]).replace("\n", " ").lower_ascii()
      if species_named.get(spelling) is some(species) {
        mentions.push(Mention { first, end, size: spelling.size, species })
      }
    }
  }

  kept = mentions.filter(mention => not mentions.any(other => {
    other.first < mention.end
      and mention.first < other.end
      and (other.size, -other.first) > (mention.size, -mention.first)
  }))

  var merged = List<Word>()
  for at, word in words {
    mention = kept.first_where(name => name.first <= at < name.end)
    if mention is none or mention?.first == at {
      merged.push(Word { ..word, species: mention?.species })
    }
  }

  merged
}

// A label is only one where a number comes straight after it.
fn with_labels(words: [Word], labels: [Label]) -> List<Word> {
  List.filled_by(words.size, at => {
    has_number = words.get(at + 1) is some(next)
      and next.is_in_same_clause()
      and (next.is_in_digits() or next.lower() is "two" | "twenty")
    is_label = has_number and labels.any(label => label.name == words[at].own())
    Word { ..words[at], is_label }
  })
}

// "m2" is a unit straight after a number, and a code anywhere else.
fn with_areas(words: [Word]) -> List<Word> {
  List.filled_by(words.size, at => {
    follows_number =
      words[at].lead == " " and words.get(at - 1)?.lower() is some("3" | "2-3" | "two" | "twenty")
    Word { ..words[at], is_area: follows_number and words[at].lower() == "m2" }
  })
}

// The period of "no. 3" ends nothing.
fn with_sentences(words: [Word]) -> List<Word> {
  List.filled_by(words.size, at => {
    word = words[at]
    is_trap_number =
      word.lead == ". " and word.is_in_digits() and words.get(at - 1)?.lower() == "no"
    Word {
      ..word,
      starts_sentence: (word.follows_stop() or word.lead == "\n") and not is_trap_number,
    }
  })
}

fn joined(words: [Word]) -> Text {
  words[0].text + words[1..].map(word => word.lead + word.text).join("")
}

// `at` is where its words start, which tells two that look alike apart.
data Quantity { at: Int, text: Text, count: Int?, is_far: Bool = false }

type Item =
  | species(Int)  // where its name is among the words
  | number(Quantity)
  | place(Quantity)  // a trap's number, or a code
  | article(Quantity)
  | denial(Quantity)
  | or_word(Quantity)
  | clause_end
  | sentence_end

fn Item.quantity(self) -> Quantity? {
  match self {
    :number(q) | :place(q) | :article(q) | :denial(q) | :or_word(q) => q
    :species(_) | :clause_end | :sentence_end => none
  }
}

fn items_in(words: [Word]) -> List<Item> {
  var items = List<Item>(), at = 0
  while at < words.size {
    word = words[at]
    if not word.is_in_same_clause() { items.push(:clause_end) }
    if word.starts_sentence { items.push(:sentence_end) }

    clause_size = 1
      + (words[at + 1..].find_where(next => not next.is_in_same_clause()) else words.size - at - 1)
    clause = words[at..at + clause_size]
    place_size = size_of_place(words, at, clause).map(size => with_ordinal(words[at..], size))
    range_size = size_of_range(words[at..], place_size)
    size = with_ordinal(words[at..], range_size else place_size else size_of_phrase(clause))
    text = joined(words[at..at + size]).words().list().join(" ")
    unread = Quantity { at, text, count: none }
    after = clause[min(size, clause.size)..]
    at += size

    if word.species is not none {
      items.push(:species(unread.at))
    } else if range_size is not none {
      items.push(:number(unread))
    } else if place_size is not none {
      items.push(:place(unread))
    } else if word.is_number() or size > 1 {
      count = value_of(text)
      is_one_number = size == 1 or count is not none
      if text == "5kg" or (is_one_number and after.first()?.is_unit() == true) { continue }

      // A number is never counted before a unit, even one that's a label.
      if count is not none and after.first()?.own() == "g" { continue }
      items.push(:number(Quantity { ..unread, count, is_far: is_far(after) }))
    } else if word.lower() == "a" {
      // Before a trap and its number, it makes no difference.
      if after.first()?.lower() == "trap" and size_of_place(words, at, after) is not none {
        continue
      }

      items.push(:article(Quantity { ..unread, count: 1 }))
    } else if word.lower() is "no" | "none" {
      next = after.first_where(other => other.lower() is not "sign" | "of" | "a" | "or")
      count: Int? = if next?.species is none { none } else { 0 }
      items.push(:denial(Quantity { ..unread, count }))
    } else if word.lower() == "or" {
      items.push(:or_word(unread))
    }
  }

  items
}

// If the first `size` words end in "twenty", a "first" straight after them goes with them.
fn with_ordinal(rest: [Word], size: Int) -> Int {
  has_ordinal = rest[size - 1].lower() == "twenty"
    and rest.get(size) is some(next)
    and next.lead == " "
    and next.lower() == "first"
  if has_ordinal { size + 1 } else { size }
}

// How many words from `at` name a trap, if any do.
fn size_of_place(words: [Word], at: Int, clause: [Word]) -> Int? {
  word = words[at]
  if word.is_code() { return 1 }
  next = try words.get(at + 1)
  if word.lower() == "no" and next.is_in_digits() and (clause.size > 1 or next.lead == ". ") {
    return 2
  }

  if word.lower() != "trap" or clause.size == 1 { return none }
  if next.is_in_digits() { return 2 }
  if next.lower() is not "two" | "twenty" { return none }
  phrase = clause[1..1 + size_of_phrase(clause[1..])]
  size = phrase.find_where(other => other.lower() == "or") else phrase.size
  if value_of(joined(clause[1..1 + size])) is none { 2 } else { 1 + size }
}

// "Trap 3 or two" may be a range, whether of traps or of animals.
fn size_of_range(rest: [Word], place_size: Int?) -> Int? {
  after = rest[(try place_size)..]
  clause = after[..(after.find_where(word => not word.is_in_same_clause()) else after.size)]
  if clause.first()?.lower() != "or" { return none }
  (try place_size) + (try size_from_link(clause))
}

// The "or" or "and" that starts `clause`, with the number after it.
fn size_from_link(clause: [Word]) -> Int? {
  match clause[1..] {
    [next, ..] if next.is_number() => 1 + size_of_phrase(clause[1..])
    [article, next, ..] if article.lower() == "a" and next.is_in_letters() =>
      2 + size_of_phrase(clause[2..])
    else => none
  }
}

// Number words run together, and "or" or "and" joins any two numbers. Any other word is alone.
fn size_of_phrase(clause: [Word]) -> Int {
  if clause[0].lower() == "5kg" { return 1 }
  is_a_few = clause[0].lower() == "a" and clause.get(1)?.lower() == "few"
  if not (clause[0].is_number() or is_a_few) { return 1 }
  match clause[1..] {
    [next, ..] if next.is_in_letters() => 1 + size_of_phrase(clause[1..])
    [link, ..] if link.lower() is "or" | "and" => 1 + (size_from_link(clause[1..]) else 0)
    else => 1
  }
}

fn value_of(phrase: Str) -> Int? {
  match phrase.lower_ascii() {
    "two" => 2
    "3" => 3
    "twenty" => 20
    "twenty two" => 22
    else => none
  }
}

// Letters and digits are separate words, so "ST4" is two. Each of the model's codes begins with a
// unit, so a number straight before one is always listed.
fn is_far(rest_of_clause: [Word]) -> Bool {
  if rest_of_clause.first()?.is_code() == true { return true }
  species_at = rest_of_clause.find_where(word => word.species is not none) else return true
  rest_of_clause[..species_at].sum(word => if word.is_code() or word.lower() == "5kg" {
    2
  } else {
    1
  }) > 2
}

fn next_species(items: [Item], from: Int) -> (Int, Int)? {
  for at in from..items.size {
    if items[at] is :species(word_at) { return (at, word_at) }
  }

  none
}

// The items after the last one that `is_start` accepts.
fn since(items: [Item], is_start: fn(Item) -> Bool) -> [Item] {
  items[(items.find_last_where(is_start) else -1) + 1..]
}

// Looks back from the species at `at` for its quantity.
fn quantity_of(items: [Item], at: Int) -> Quantity? {
  sentence = since(items[..at], item => item is :sentence_end)
  reach = since(sentence, item => item is :species(_))
  number = reach.last_where(item => item is :number(_))?.quantity()
  nearer = since(reach, item => item is :number(_) | :clause_end)

  // After a "no", an "a" or an "or" only counts if nothing else in the clause does.
  denied_from =
    sentence.first_where(item => item is :denial(_))?.quantity()?.at else Int.max_value()
  firm = nearer.last_where(item => match item {
    :denial(_) => true
    :place(_) => number is none
    :article(article) => article.at < denied_from
    else => false
  })

  weak = nearer.first_where(item => match item {
    :article(quantity) | :or_word(quantity) => quantity.at > denied_from
    else => false
  })

  firm?.quantity() else weak?.quantity() else number
}
