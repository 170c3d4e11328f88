// What the tests of reading a note share: ways to read one, and words to make one from.
import time { Date }
import ./clues
import ./counting { Clue, Count, Quantity }
import ./groups { Groups }
import ./notes { Note }
import ./review
import ./season { Legend }
import ./site_labels { SiteLabels }
import ./species { SpeciesList }

pub const pests = """
  cockroach, cockroaches
  german cockroach, german cockroaches, B. germanica
  mouse, mice
  rat, rats
  two-spotted mite, two-spotted mites
  """

// Leaves out where each number is, so that the clues of different notes can be compared.
pub fn clues_in(note: Str, list: SpeciesList, labels: SiteLabels = SiteLabels()) -> List<Clue> {
  clues.find(note, list, labels).clues.map(clue => match clue {
    :quantity(quantity) => :quantity(Quantity { ..quantity, number_end: none })
    else => clue
  })
}

// Gives each count, and then each quantity that couldn't be read, as in "2 mouse, ?several".
pub fn counted(note: Str, labels: SiteLabels = SiteLabels()) -> Text {
  list = species.parse(pests)
  found = clues_in(note, list, labels)
  counts = counting.sightings(found).map(seen => "{seen.count} {list.names[seen.species]}")
  unread = found.filter_map(clue => {
    if clue is :quantity(quantity) and quantity.count is none { "?{quantity.text}" } else { none }
  })

  (counts + unread).join(", ")
}

pub fn sightings_in(note: Str) -> List<(Int, Int)> {
  counting.sightings(clues_in(note, species.parse(pests))).map(seen => (seen.species, seen.count))
}

// A note's counts, and the lists as they're printed.
pub data Answer { counts: List<Count>, lists: Text }

pub fn answer(text: Str, list: SpeciesList, labels: SiteLabels = SiteLabels()) -> Answer {
  note = Note { line: 2, site: "Mill", date: Date { year: 2026, month: 4, day: 1 }, text }
  all_notes = season.count([note], list, labels, Groups())
  Answer {
    counts: all_notes[0].sightings.map(seen => seen.count),
    lists: review.format(all_notes, Legend { species: list.names, groups: [] }),
  }
}

// Everything that the counts and the lists are made from, with `word` quoted as `other`.
pub fn clues_quoting(note: Str, word: Str, other: Str) -> List<Clue> {
  quoting(clues_in(note, species.parse(pests)), word, other)
}

pub fn quoting(found: [Clue], word: Str, other: Str) -> List<Clue> {
  found.map(clue => match clue {
    :quantity(quantity) =>
      :quantity(Quantity { ..quantity, text: quantity.text.replace(word, other) })
    else => clue
  })
}

pub fn expect_read_alike(before: Str, word: Str, other: Str, after: Str) {
  expect (before, clues_quoting("{before}{word}{after}", word, other), after)
    == (before, clues_in("{before}{other}{after}", species.parse(pests)), after)
}

// Random text seldom has these, and it's their combinations that could trip the finder.
pub const fragments: List<Text> = [
  "mice", "german", "cockroaches", "two", "spotted", "mite", "twenty", "hundred", "dozen", "half",
  "a", "and", "or", "no", "of", "few", "trap", "#", "x", "cm", "é", "4", "9223372036854775807",
]

const separators: List<Text> = [" ", " ", " ", "", "-", ", ", ". ", "\n"]

pub type Picks = List<(u8, u8)>

pub fn pick(choices: [Text], n: u8) -> Text { choices[Int(n) % choices.size] }

pub fn mix(picks: Picks) -> Text {
  picks.map(((word, separator)) => pick(fragments, word) + pick(separators, separator)).join("")
}

// The units are written out again here, so that a slip in the code's list shows.
pub const unit_words: List<Text> = """
  st nd rd th am pm mm cm inch inches ft feet kg oz ml hour hours day days week weeks month months
  mg g gram grams kgs kilo kilos kilogram kilograms ounce ounces lb lbs pound pounds
  l litre litres liter liters gal gals gallon gallons qt quart quarts pint pints fl
  m metre metres meter meters foot yd yds yard yards sq square
  min mins minute minutes hr hrs night nights wk wks yr yrs year years
  f c degree degrees percent
  """.words()
  .map(word => "{word}")

pub const areas: List<Text> = ["mm2", "cm2", "cm3", "m2", "m3", "ft2", "ft3", "yd2", "yd3"]

pub fn powers_of(unit: Text) -> List<Text> {
  if unit_words.has(unit) { ["{unit}²", "{unit}³", "{unit}^2", "{unit}^3"] } else { [] }
}
