import ./counting { Quantity }
import ./note_helpers {
  Picks, answer, clues_in, clues_quoting, counted, expect_read_alike, mix, pests, pick, unit_words,
}
import ./site_labels { SiteLabels }
import ./species { SpeciesList }

test "an identifier isn't a quantity" {
  identifier =
    each("trap 4", "Trap #4", "trap no. 4", "station twenty-five", "room 2.14", "B12", "A-3")
  expect counted("{identifier}, mice droppings") == "1 mouse"
  expect counted("{identifier} 3 mice") == "3 mouse"
  expect counted("{identifier} had a mouse") == "1 mouse"
  expect counted("3 in {identifier} were mice") == "3 mouse"
}

test "a number after a place's word, number, no or # is an identifier" {
  word = each("trap", "station", "room", "unit", "number", "no.", "no", "#")
  expect counted("{word} 4 mice") == "1 mouse, ?{word} 4"
  expect counted("in {word} 4, mice") == "1 mouse"
  expect counted("3 in {word} 4 were mice") == "3 mouse"
}

test "a trap's number that could be a quantity is listed" {
  expect counted("trap 4 mice") == "1 mouse, ?trap 4"
  expect counted("set a new trap 3 mice caught") == "1 mouse, ?trap 3"
  expect counted("unit 4b had mice") == "1 mouse, ?unit 4b"
}

test "no word of a trap's number is a quantity" {
  identifier = each("trap twenty five", "room one hundred twelve", "unit two hundred and five")
  expect counted("{identifier}, mice droppings") == "1 mouse"
  expect counted("{identifier} mice") == "1 mouse, ?{identifier}"
  expect counted("{identifier} 3 mice") == "3 mouse"
}

test "a number that can't be part of a trap's number is a quantity" {
  expect counted("trap {each("four twelve", "20 twelve", "4 dozen", "four a dozen")} mice")
    == "12 mouse"
}

test "a number after a trap can still be a quantity" {
  expect counted("{each("trap:", "in the trap,", "in one trap", "trap 4 and", "traps")} 3 mice")
    == "3 mouse"
}

test "a place's number isn't counted after another place's, or for being a large one in words" {
  expect counted("{each("Number one ", "room one hundred one ", "B4-")}Unit 214 has rats")
    == "1 rat, ?Unit 214"
  expect counted("Room hundred and twelve has rats") == "1 rat, ?Room hundred and twelve"
  expect counted("one yard 3 mice", site_labels.parse("yard")) == "1 mouse, ?yard 3"
}

test "a, the and the like make no difference before a place's word or a label" {
  (list, labels) = (species.parse(pests), site_labels.parse("bay,yard"))
  word = each("trap", "station", "room", "unit", "bay", "yard")
  for lead_in in "a the this that each another The A".words() {
    for before in ["", "in ", "Building: ", "12 checked, ", "no ", "no mice or "] {
      for after in ["3 mice", "three had a mouse, rats", "3, mice", "3 to 7 mice", "#3, 2 mice"] {
        expect answer("{before}{lead_in} {word} {after}", list, labels)
          == answer("{before}{word} {after}", list, labels)
      }
    }
  }

  expect counted("{each("in", "at", "and", "glue")} {word} 3 mice", labels) == "1 mouse, ?{word} 3"
}

test "number and # take a number even after the" {
  word = each("number", "#")
  expect counted("the {word} 3 mice") == "1 mouse, ?{word} 3"
}

test "a place takes its number after an identifier that ends in A or one" {
  expect counted("{each("unit 4B", "unit 4A", "unit 4-A", "room twenty-one")} trap 3 mice")
    == "1 mouse, ?trap 3"
}

test "a place takes its number after Zone A, room one or a" {
  expect counted("Zone A station 12 rat activity") == "1 rat, ?station 12"
  expect counted("room one trap 3 mice") == "1 mouse, ?trap 3"
  expect counted("A trap 3 mice. In a trap 2 rats") == "1 mouse, 1 rat, ?trap 3, ?trap 2"
}

const alphabet: List<Text> = "ABCDEFGHIJKLMNOPQRSTUVWXYZ".chars.map(letter => "{letter}")

test "a place takes its number, whatever the place or the species before it is called" {
  rest = "{each("trap", "station", "room", "unit")} 12"
  for letter in alphabet {
    for place in ["Zone {letter}", "ZONE {letter}", "room {letter.lower_ascii()}"] {
      expect counted("{place} {rest} rats") == "1 rat, ?{rest}"
    }
  }

  for number in ["one", "two", "twenty one"] {
    expect counted("room {number} {rest} rats") == "1 rat, ?{rest}"
  }

  for name in ["A. aegypti", "one-spotted mite", "the usual"] {
    list = species.parse("{name}\nrats")
    expect counting.sightings(clues_in("{name} {rest} rats", list)).map(seen => seen.count)
      == [1, 1]
  }
}

test "after the quantity one, a place's word takes no number" {
  word = each("trap", "station", "room", "unit")
  expect counted("in one {word} {each("3", "three")} mice") == "3 mouse"
  expect counted("in one, {word} 3 had a mouse, rats") == "1 mouse, 1 rat"
  expect counted("one. {word} 3 mice") == "1 mouse, ?{word} 3"
  expect counted("one {word} #3, 2 mice") == "2 mouse"
  expect counted("one {word} 3 mice, {word} 4 rats") == "3 mouse, 1 rat, ?{word} 4"
  expect counted("one {each("{word}3", "number 3", "# 3")} mice") == "1 mouse"
  expect counted("twenty{each(" ", "-")}one {word} 3 mice") == "21 mouse"
  expect counted("{each("twenty,", "B4-twenty")} one {word} 3 mice") == "3 mouse"
  expect counted("station 3 to one {word} 4 mice") == "4 mouse, ?station 3 to one"
}

// If a count depends on which number it is, that number was counted.
fn expect_listed_if_counted(before: Str, after: Str, list: SpeciesList, labels: SiteLabels) {
  for (one, other) in [("37", "41"), ("seven", "eight"), ("hundred", "thousand")] {
    found = answer("{before}{one}{after}", list, labels)
    is_counted = found.counts != answer("{before}{other}{after}", list, labels).counts
    expect (before, one, after, is_counted and found.lists.is_empty())
      == (before, one, after, false)
  }
}

// These may make a place's word part of something else, or end just before it.
const lead_ins: List<Text> = [
  "", "the", "A", "that", "one", "twenty", "room hundred", "and", "room", "number", "B4", "4", "no",
  "Bldg.", "yard", "mice",
]

test "a number after a place's word is only counted if it's listed, whatever comes before" {
  (list, labels) = (species.parse(pests), site_labels.parse("bay,yard"))
  place = each("trap", "station", "room", "unit", "number", "#", "bay", "yard")
  gap = each(" ", "-")
  for first in lead_ins {
    for second in lead_ins {
      expect_listed_if_counted("{first} {second}{gap}{place} ", " had rats", list, labels)
    }
  }
}

// A long note nearly always has something listed.
type FewPicks = Picks where it.size <= 3

test "a number after a place's word is only counted if it's listed, in any note" (
  before: FewPicks,
  after: FewPicks,
) {
  (list, labels) = (species.parse(pests), site_labels.parse("bay,yard"))
  for lead_in in lead_ins {
    for place in ["trap ", "unit-", "bay ", "yard "] {
      expect_listed_if_counted(
        "{mix(before)} {lead_in} {place}",
        " {mix(after)} rats",
        list,
        labels,
      )
    }
  }
}

fn expect_same_as_b12(before: Str, letters: Str, after: Str) {
  expect_read_alike(before, "{letters}12", "B12", after)
}

// Words that mean something else when they stand alone.
const words_in_codes: List<Text> =
  "AND NONE NEITHER NOR TRAP STATION ROOM UNIT NUMBER THE LOT NEW DEAD".words()
    .map(word => "{word}")

test "a code of one or two letters, or of a word that the tool knows, is read as B12 would be" {
  pairs = alphabet.flat_map(first => alphabet.map(second => first + second))
  for letters in alphabet + pairs + words_in_codes {
    if letters == "X" { continue }  // "x12" is a quantity.
    expect_same_as_b12("", letters, " mice")
    expect_same_as_b12("no mice, ", letters, " or rats")
    expect_same_as_b12("3 in ", letters, " were mice")
  }
}

test "a code that could be the end of a quantity is listed, and its digits aren't counted" {
  code = each("OR12", "TO12", "AND12", "TEN12", "FEW12")
  expect counted("3 {code} mice") == "1 mouse, ?3 {code}"
}

test "a code may run on into # and more digits, but not into a place and its number" {
  expect counted("B4-#4 mice") == "1 mouse, ?B4-#4"
  expect counted("B4-trap 4 mice") == "1 mouse, ?trap 4"
}

test "a sign doesn't make a code" {
  expect counted("80{each("%", "°")}{each("", "-")}3 mice") == "3 mouse"
}

// The one difference is that a number just before a code that begins with a unit is always marked.
fn expect_unit_code_like_b12(before: Str, unit: Str, after: Str) {
  list = species.parse(pests)
  var expected = clues_in("{before}B12{after}", list)
  earlier = clues_in(before, list)
  if before.ends_with(" ") and earlier.last() is some(:quantity(quantity)) {
    expected[earlier.size - 1] = :quantity(Quantity { ..quantity, is_far: true })
  }

  code = "{unit.upper_ascii()}12"
  expect clues_quoting("{before}{code}{after}", code, "B12") == expected
}

test "every unit makes a code like B12, even after a number" {
  before = each("", "3 ", "3", "three ", "several ", "3 in ", "no ", "a ", "trap ", "5 kg ")
  after = each(" mice", ", mice", " 2 mice", "b mice", " day mice", " ST4 mice")
  for unit in unit_words { expect_unit_code_like_b12(before, unit, after) }
}

test "a code is read as B12 would be, in any note" (before: Picks, unit: u8, after: Picks) {
  expect_unit_code_like_b12("{mix(before)} ", pick(unit_words, unit), " {mix(after)} mice")
}
