import ./note_helpers {
  Picks, answer, areas, clues_in, clues_quoting, counted, expect_read_alike, fragments, mix, pests,
  pick, powers_of, sightings_in, unit_words,
}
import ./species

test "the spec's example" {
  expect counted(
    "two german cockroaches in trap 4, several mice droppings, one cockroach near sink"
  ) == "2 german cockroach, 1 mouse, 1 cockroach, ?several"
}

test "a quantity goes to the nearest species after it, however far that is" {
  expect counted("3 mice and rats") == "3 mouse, 1 rat"
  expect counted("Three very large, dead rats; mouse") == "3 rat, 1 mouse"
  expect counted("mice: 3") == "1 mouse"
  expect counted("checked 12, found 3 mice") == "3 mouse"
}

test "a quantity stays in its sentence" {
  expect counted("Caught 3{each(". ", ".", "! ", "?", "\n", "\u{b}")}Mouse by door") == "1 mouse"
  expect counted("3 B. germanica") == "3 german cockroach"
  expect counted("3 german\ncockroaches") == "3 german cockroach"
}

test "a sentence may end in no, and the next begin with digits" {
  expect counted("Checked 12 traps, bait taken: no{each("! ", "? ", ".\n", ";\n")}3 mice seen")
    == "3 mouse"
}

test "a number in a name is part of the name" {
  expect counted("twenty two-spotted mites") == "20 two-spotted mite"
  expect counted("two spotted mites") == "1 two-spotted mite"
}

test "a line may be wrapped at the hyphen of a name" {
  expect counted("two german-\ncockroaches") == "2 german cockroach"
  expect counted("3 two-\r\nspotted mites") == "3 two-spotted mite"
}

test "an article is a quantity only within its clause" {
  expect counted("checked 12 and found a dead mouse") == "1 mouse"
  expect counted("3 under a sink, all mice") == "3 mouse"
}

test "a number that names a trap isn't a quantity" {
  name = each("trap 4", "Trap #4", "trap no. 4", "station twenty-five", "room 2.14", "B12", "A-3")
  expect counted("{name}, mice droppings") == "1 mouse"
  expect counted("{name} 3 mice") == "3 mouse"
  expect counted("{name} had a mouse") == "1 mouse"
  expect counted("3 in {name} were mice") == "3 mouse"
}

test "a trap's number that could be a quantity is listed" {
  expect counted("trap 4 mice") == "1 mouse, ?trap 4"
  expect counted("set a new trap 3 mice caught") == "1 mouse, ?trap 3"
  expect counted("unit 4b had mice") == "1 mouse, ?unit 4b"
}

test "no word of a trap's number is a quantity" {
  name = each("trap twenty five", "room one hundred twelve", "unit two hundred and five")
  expect counted("{name}, mice droppings") == "1 mouse"
  expect counted("{name} mice") == "1 mouse, ?{name}"
  expect counted("{name} 3 mice") == "3 mouse"
}

test "a number that can't be part of a trap's number is a quantity" {
  expect counted("trap {each("four twelve", "20 twelve", "4 dozen", "four a dozen")} mice")
    == "12 mouse"
}

test "a number after a trap can still be a quantity" {
  expect counted("{each("trap:", "in the trap,", "in one trap", "trap 4 and", "traps")} 3 mice")
    == "3 mouse"
}

test "a measure isn't a quantity" {
  expect counted("{each("2nd floor", "at 10:30 am", "after two weeks", "80%")} mice") == "1 mouse"
  expect counted("2 three-inch cockroaches") == "1 cockroach, ?2 three-inch"
  expect counted("two 5 cm cockroaches") == "2 cockroach"
}

test "a count isn't lost in the size that follows it" {
  expect counted("twenty two-inch cockroaches") == "1 cockroach, ?twenty two-inch"
  expect counted("a dozen two inch cockroaches") == "1 cockroach, ?a dozen two"
  expect counted("{each("twenty-two-inch", "twenty two inch", "two hundred-inch")} rat run")
    == "1 rat"
}

test "a squared or cubed unit isn't a code" {
  expect counted("Treated {each("20 m²", "20 ft²", "30M³")} for mice") == "1 mouse"
  expect counted("B² mice") == "1 mouse, ?B²"
}

test "a unit and its power may be one character" {
  expect counted("Treated 20 {each("㎟", "㎠", "㎡", "㎣", "㎤", "㎥")} for mice") == "1 mouse"
}

test "a power that's typed with a caret isn't a count" {
  expect counted("Treated 20 m^2 for mice") == "1 mouse"
  expect counted("B^2 mice") == "1 mouse, ?B^2"
}

test "a whole number and its fraction are one measure" {
  expect counted("{each("2 1/2 lb", "2 ½ kg", "2½ lb")} rat bait") == "1 rat"
  expect counted("{each("two 1/2 lb", "2 1.5 lb", "2, 1/2 lb")} rats") == "2 rat"
  expect counted("2 1/2 rats") == "1 rat, ?1/2"
}

test "a hyphen after a unit makes a code, unless it's in a range" {
  expect counted("ST-4 mice") == "1 mouse, ?ST-4"
  expect counted("3 {each("ST-4", "ST-4 FT-12")} mice") == "3 mouse"
  expect counted("{each("5 kg-10 kg", "9am-5pm", "1st-3rd", "2 cm-4 cm-6 cm")} mice") == "1 mouse"
}

test "a sign doesn't make a code" {
  expect counted("80{each("%", "°")}{each("", "-")}3 mice") == "3 mouse"
}

test "no means zero" {
  expect counted("{each("No", "no sign of", "no live or dead", "12 checked, no")} mice")
    == "0 mouse"
  expect counted("no evidence of a rat") == "0 rat"
  expect counted("neither mice nor rats") == "0 mouse, 0 rat"
}

test "a no that may be about something else never hides a pest" {
  expect counted("no activity{each(",", ".")} mouse in trap 2") == "1 mouse"
  expect counted("no bait left as mice ate it") == "1 mouse, ?no"
  expect counted("No holes or marks from a mouse") == "1 mouse, ?No"
  expect counted("no more than 5 mice") == "5 mouse"
}

test "no applies to one species, and the next is listed" {
  expect counted("no mice or rats") == "0 mouse, 1 rat, ?or"
  expect counted("no mice. cockroach or rat") == "0 mouse, 1 cockroach, 1 rat"
}

test "any note can be read" (note: Text) { _ = counted(note) }

test "any mix of the finder's words can be read" (picks: Picks) {
  expect counted("{mix(picks)}. Seven rats").contains("7 rat")
}

// Unlike the model's notes, these have words that are run together or hyphenated.
test "nothing in one sentence changes how another is read" (first: Picks, second: Picks) {
  list = species.parse(pests)
  one = "{mix(first)} seen"
  other = "{mix(second)} mice"
  for ending in [". ", "! ", "\n"] {
    expect clues_in("{one}{ending}{other}", list)
      == clues_in(one, list) + [:sentence_end] + clues_in(other, list)
  }
}

// A period and a space can be part of "no. 4", and a bare line break part of a name.
test "whatever words stand on each side of a sentence's end, it ends there" {
  list = species.parse(pests)
  ending = each("! ", "?", "... ", ".) ", ".\n", ";\r\n", "\n- ", "\n\n")
  for last in fragments {
    for first in fragments {
      (one, other) = ("12 checked, {last}", "{first} mice")
      expect clues_in("{one}{ending}{other}", list)
        == clues_in(one, list) + [:sentence_end] + clues_in(other, list)
    }
  }
}

const units: List<Text> = unit_words + ["%", "°"]

test "a number before any unit is neither counted nor listed" {
  number = each("5", "5 ", "5-", "1.5 ", "2-3 ", "2 3/4 ", "2 ¾", "twenty-five ", "two dozen ")
  list = species.parse(pests)
  for unit in units {
    for spelling in [unit, unit.upper_ascii()] + powers_of(unit) {
      expect clues_in("Used {number}{spelling} rat bait", list) == clues_in("Used rat bait", list)
    }
  }
}

test "any count in words before any hyphenated size is listed with it" {
  count = each("two", "twelve", "twenty", "a dozen", "two dozen", "a hundred", "3 thousand")
  for size in ["one", "nine", "twelve", "twenty", "twenty-five"] {
    note = unit_words.map(unit => "{count} {size}-{unit} rats. ").join("")
    expect counted(note)
      == "1 rat, ".repeat(unit_words.size)
        + unit_words.map(unit => "?{count} {size}-{unit}").join(", ")
  }
}

test "a couple of any unit is neither counted nor listed" {
  for unit in units {
    expect counted("Used a couple of {unit} rat bait") == "1 rat"
  }
}

test "the size of a measure changes no count, in any note" (before: Picks, unit: u8, after: Picks) {
  (one, other) = each(("37", "41"), ("37 ", "41 "), ("37 1/2 ", "41 1/2 "), ("seven ", "eight "))
  rest = "{pick(units, unit)} {mix(after)} mice"
  expect sightings_in("{mix(before)} {one}{rest}") == sightings_in("{mix(before)} {other}{rest}")
}

test "after any number, an area or a volume is read as its plain unit is" {
  number = each(
    "20",
    "20 ",
    "20-",
    "1.5 ",
    "2-3 ",
    "2 1/2 ",
    "½ ",
    "twenty ",
    "two dozen ",
    "a couple of ",
    "two or three ",
    "twenty two-",
    "two 20 ",
    "3x4",
    "room 20 ",
    "5 m-10 ",
  )
  for area in areas {
    for spelling in [area, area.upper_ascii()] {
      expect_read_alike(number, spelling, spelling[..area.size - 1], " rats")
    }
  }
}

test "whatever follows an area, it's read as its plain unit is" {
  for mark in [" ", "-", "–", ",", ":", "/", ". ", "\n"] {
    for next in fragments + ["10 m", "10-20 m", "quarters"] {
      expect_read_alike("20 ", "m2", "m", "{mark}{next} rats")
    }
  }

  expect counted("{each("5 m2-10 m2", "5m3-10m3-20m3", "20 m2 10 m2")} rats") == "1 rat"
  expect counted("20m2rats") == "1 rat"
}

test "an area is read as its plain unit is, in any note" (before: Picks, at: u8, after: Picks) {
  area = pick(areas, at).upper_ascii()
  number = each("37", "37 ", "seven ")
  expect_read_alike("{mix(before)} {number}", area, area[..area.size - 1], " {mix(after)} mice")
}

test "anywhere but straight after a number, an area's letters and digit are a code" {
  before = each("", "3, ", "3\n", "3 in ", "3 mice ", "several ", "a ", "no ", "5 kg ", "B12 ")
  for area in areas {
    expect_read_alike(before, area.upper_ascii(), "ST2", " mice")
  }
}

test "no other unit and digits make an area" {
  for unit in unit_words {
    for digits in ["1", "2", "3", "4", "02", "25", "2.5", "2a", "2²", "-2"] {
      if areas.has("{unit}{digits}") { continue }
      expect counted("7 {unit}{digits} mice") == "7 mouse"
    }
  }
}

test "an area's letters and digit may be part of a name" {
  list = species.parse("M2 mice\nM rats\nrats")
  expect counting.sightings(clues_in("3 M2 mice, 4 M2 rats", list))
      .map(seen => (seen.species, seen.count))
    == [(0, 3), (2, 1)]
}

fn expect_same_as_b12(before: Str, letters: Str, after: Str) {
  expect_read_alike(before, "{letters}12", "B12", after)
}

// Whether each quantity that has a count is marked to be checked.
fn marks_in(note: Str) -> List<(Text, Bool)> {
  clues_in(note, species.parse(pests)).filter_map(clue => {
    if clue is :quantity(quantity) and quantity.count is not none {
      (quantity.text, quantity.is_far)
    } else {
      none
    }
  })
}

test "any number straight before a code that begins with any unit is marked to be checked" {
  number = each("3", "1,200", "three", "twenty-five", "a dozen")
  ending = each("4", "-4", "25", "4.5")
  for unit in unit_words {
    for spelling in [unit, unit.upper_ascii()] {
      expect marks_in("{number} {spelling}{ending} mice") == [(number, true)]
    }
  }

  expect marks_in("{number} B{ending} mice") == [(number, false)]
}

test "a number that ends in joined digits isn't counted before a unit" {
  expect counted("two-hundred-50 g rat bait") == "1 rat, ?two-hundred-50"
}

// The one difference is that a number just before a code that begins with a unit is always marked.
fn expect_unit_code_like_b12(before: Str, unit: Str, after: Str) {
  list = species.parse(pests)
  var expected = clues_in("{before}B12{after}", list)
  earlier = clues_in(before, list)
  if before.ends_with(" ") and earlier.last() is some(:quantity(quantity)) {
    expected[earlier.size - 1] = :quantity(Quantity { ..quantity, is_far: true })
  }

  code = "{unit.upper_ascii()}12"
  expect clues_quoting("{before}{code}{after}", code, "B12") == expected
}

test "every unit makes a code like B12, even after a number" {
  before = each("", "3 ", "3", "three ", "several ", "3 in ", "no ", "a ", "trap ", "5 kg ")
  after = each(" mice", ", mice", " 2 mice", "b mice", " day mice", " ST4 mice")
  for unit in unit_words { expect_unit_code_like_b12(before, unit, after) }
}

test "a code is read as B12 would be, in any note" (before: Picks, unit: u8, after: Picks) {
  expect_unit_code_like_b12("{mix(before)} ", pick(unit_words, unit), " {mix(after)} mice")
}

const words_that_keep_no_at_zero = """
  sign signs evidence trace traces activity sighting sightings of from a an any live dead or new
  fresh more further other visible
  """

test "no is zero across any of the words that it allows" {
  denial = each("no", "none", "neither", "nor")
  for word in words_that_keep_no_at_zero.words() {
    expect counted("{denial} {word} mice") == "0 mouse"
    expect counted("{denial} {word} bait mice") == "1 mouse, ?{denial}"
    expect counted("{denial} {word}, mice") == "1 mouse"
  }

  expect counted("{denial} {words_that_keep_no_at_zero.words().list().join(" ")} mice") == "0 mouse"
}

// A word that's added to this list can turn a pest that was seen into a zero.
test "no allows no other words" {
  expect words_after_denial.sorted().join(" ")
    == words_that_keep_no_at_zero.words().list().sorted().join(" ")
}

test "a number after any label is a name" {
  label = each("trap", "station", "room", "unit", "number", "no.", "no", "#")
  expect counted("{label} 4 mice") == "1 mouse, ?{label} 4"
  expect counted("in {label} 4, mice") == "1 mouse"
  expect counted("3 in {label} 4 were mice") == "3 mouse"
}

test "a determiner makes no difference before a place's word or a label" {
  (list, labels) = (species.parse(pests), site_labels.parse("bay,yard"))
  label = each("trap", "station", "room", "unit", "bay", "yard")
  for determiner in "a the this that each another The A".words() {
    for before in ["", "in ", "Building: ", "12 checked, ", "no ", "no mice or "] {
      for after in ["3 mice", "three had a mouse, rats", "3, mice", "3 to 7 mice", "#3, 2 mice"] {
        expect answer("{before}{determiner} {label} {after}", list, labels)
          == answer("{before}{label} {after}", list, labels)
      }
    }
  }

  expect counted("{each("in", "at", "and", "glue")} {label} 3 mice", labels)
    == "1 mouse, ?{label} 3"
}

test "after the quantity one, a place's word takes no number" {
  label = each("trap", "station", "room", "unit")
  expect counted("in one {label} {each("3", "three")} mice") == "3 mouse"
  expect counted("in one, {label} 3 had a mouse, rats") == "1 mouse, 1 rat"
  expect counted("one. {label} 3 mice") == "1 mouse, ?{label} 3"
  expect counted("one {label} #3, 2 mice") == "2 mouse"
  expect counted("one {label} 3 mice, {label} 4 rats") == "3 mouse, 1 rat, ?{label} 4"
  expect counted("one {each("{label}3", "number 3", "# 3")} mice") == "1 mouse"
  expect counted("twenty{each(" ", "-")}one {label} 3 mice") == "21 mouse"
}

test "a place's number isn't counted after another place's, or for being a large one in words" {
  expect counted("{each("Number one ", "room one hundred one ", "B4-")}Unit 214 has rats")
    == "1 rat, ?Unit 214"
  expect counted("Room hundred and twelve has rats") == "1 rat, ?Room hundred and twelve"
  expect counted("one yard 3 mice", site_labels.parse("yard")) == "1 mouse, ?yard 3"
}

test "the end of a name isn't a determiner" {
  expect counted("{each("unit 4B", "unit 4A", "unit 4-A", "room twenty-one")} trap 3 mice")
    == "1 mouse, ?trap 3"
}

test "the name of a zone or a room isn't a determiner" {
  expect counted("Zone A station 12 rat activity") == "1 rat, ?station 12"
  expect counted("room one trap 3 mice") == "1 mouse, ?trap 3"
  expect counted("A trap 3 mice. In a trap 2 rats") == "1 mouse, 1 rat, ?trap 3, ?trap 2"
}

test "a determiner doesn't stop number or # from naming a thing" {
  label = each("number", "#")
  expect counted("the {label} 3 mice") == "1 mouse, ?{label} 3"
}

const alphabet: List<Text> = "ABCDEFGHIJKLMNOPQRSTUVWXYZ".chars.map(letter => "{letter}")

// Words that mean something else when they stand alone.
const words_in_codes: List<Text> =
  "AND NONE NEITHER NOR TRAP STATION ROOM UNIT NUMBER THE LOT NEW DEAD".words()
    .map(word => "{word}")

test "a code of one or two letters, or of a word that the tool knows, is read as B12 would be" {
  pairs = alphabet.flat_map(first => alphabet.map(second => first + second))
  for letters in alphabet + pairs + words_in_codes {
    if letters == "X" { continue }  // "x12" is a quantity.
    expect_same_as_b12("", letters, " mice")
    expect_same_as_b12("no mice, ", letters, " or rats")
    expect_same_as_b12("3 in ", letters, " were mice")
  }
}

test "a trap's number is a name, whatever the place or the species before it is called" {
  rest = "{each("trap", "station", "room", "unit")} 12"
  for letter in alphabet {
    for place in ["Zone {letter}", "ZONE {letter}", "room {letter.lower_ascii()}"] {
      expect counted("{place} {rest} rats") == "1 rat, ?{rest}"
    }
  }

  for number in ["one", "two", "twenty one"] {
    expect counted("room {number} {rest} rats") == "1 rat, ?{rest}"
  }

  for name in ["A. aegypti", "one-spotted mite", "the usual"] {
    list = species.parse("{name}\nrats")
    expect counting.sightings(clues_in("{name} {rest} rats", list)).map(seen => seen.count)
      == [1, 1]
  }
}

test "a code that could be the end of a quantity is listed, and its digits aren't counted" {
  code = each("OR12", "TO12", "AND12", "TEN12", "FEW12")
  expect counted("3 {code} mice") == "1 mouse, ?3 {code}"
}

// If a count depends on which number it is, that number was counted.
fn expect_listed_if_counted(before: Str, after: Str, list: SpeciesList, labels: SiteLabels) {
  for (one, other) in [("37", "41"), ("seven", "eight"), ("hundred", "thousand")] {
    found = answer("{before}{one}{after}", list, labels)
    is_counted = found.counts != answer("{before}{other}{after}", list, labels).counts
    expect (before, one, after, is_counted and found.lists.is_empty())
      == (before, one, after, false)
  }
}

// These may make a place's word part of something else, or end just before it.
const lead_ins: List<Text> = [
  "", "the", "A", "that", "one", "twenty", "room hundred", "and", "room", "number", "B4", "4", "no",
  "Bldg.", "yard", "mice",
]

test "a number after a place's word is only counted if it's listed, whatever comes before" {
  (list, labels) = (species.parse(pests), site_labels.parse("bay,yard"))
  place = each("trap", "station", "room", "unit", "number", "#", "bay", "yard")
  gap = each(" ", "-")
  for first in lead_ins {
    for second in lead_ins {
      expect_listed_if_counted("{first} {second}{gap}{place} ", " had rats", list, labels)
    }
  }
}

// A long note nearly always has something listed.
type FewPicks = Picks where it.size <= 3

test "a number after a place's word is only counted if it's listed, in any note" (
  before: FewPicks,
  after: FewPicks,
) {
  (list, labels) = (species.parse(pests), site_labels.parse("bay,yard"))
  for lead_in in lead_ins {
    for place in ["trap ", "unit-", "bay ", "yard "] {
      expect_listed_if_counted(
        "{mix(before)} {lead_in} {place}",
        " {mix(after)} rats",
        list,
        labels,
      )
    }
  }
}

test "an asterisk after a unit's power isn't a bullet" {
  expect counted("no {each("m²", "m^2")}{each("*", "**")} rats") == "1 rat, ?no"
}
