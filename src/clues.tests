import ./note_helpers {
  Picks, answer, areas, clues_in, clues_quoting, counted, expect_read_alike, fragments, mix, pests,
  pick, powers_of, quoting, sightings_in, unit_words,
}
import ./species

test "the spec's example" {
  expect counted(
    "two german cockroaches in trap 4, several mice droppings, one cockroach near sink"
  ) == "2 german cockroach, 1 mouse, 1 cockroach, ?several"
}

test "a quantity goes to the nearest species after it, however far that is" {
  expect counted("3 mice and rats") == "3 mouse, 1 rat"
  expect counted("Three very large, dead rats; mouse") == "3 rat, 1 mouse"
  expect counted("mice: 3") == "1 mouse"
  expect counted("checked 12, found 3 mice") == "3 mouse"
}

test "a quantity stays in its sentence" {
  expect counted("Caught 3{each(". ", ".", "! ", "?", "\n", "\u{b}")}Mouse by door") == "1 mouse"
  expect counted("3 B. germanica") == "3 german cockroach"
  expect counted("3 german\ncockroaches") == "3 german cockroach"
}

test "a sentence may end in no, and the next begin with digits" {
  expect counted("Checked 12 traps, bait taken: no{each("! ", "? ", ".\n", ";\n")}3 mice seen")
    == "3 mouse"
}

test "a quantity may take several words" {
  expect counted("twenty-five mice, half a dozen rats") == "25 mouse, 6 rat"
  expect counted("a hundred and two mice and a pair of rats") == "102 mouse, 2 rat"
  expect counted("twenty, five mice") == "5 mouse"
  expect counted("some 20 mice") == "20 mouse, ?some"
}

test "a quantity that can't be read counts as one, and is quoted whole" {
  phrase = each(
    "Several",
    "a few",
    "A lot",
    "a number",
    "two or three",
    "2 to 3",
    "2-3",
    "two-three",
    "2.5",
    "several hundred",
    "99999999999999999999",
  )
  expect counted("12 checked, {phrase} of mice") == "1 mouse, ?{phrase}"
  expect counted("mice in parking lot") == "1 mouse"
}

test "the end of a range isn't an exact count" {
  expect counted("from station 3 to 7 rat droppings") == "1 rat, ?station 3 to 7"
  expect counted("two or a dozen mice") == "1 mouse, ?two or a dozen"
  expect counted("2 and a half dozen mice") == "1 mouse, ?2 and a half dozen"
}

test "any range is one quantity that can't be read, even if it starts as a name" {
  lows: List<Text> = [
    "2", "two", "twenty five", "a dozen", "2.5", "trap 2", "room twenty five", "no. 2", "B2", "#2a",
  ]
  highs: List<Text> = [
    "7", "seven", "thirty-one", "7 hundred", "a dozen", "a couple", "a few", "a half dozen",
    "half a dozen", "a hundred and five", "7 or 8", "7b",
  ]
  link = each("or", "to")
  for low in lows {
    for high in highs {
      expect counted("12 checked, {low} {link} {high} mice") == "1 mouse, ?{low} {link} {high}"
    }
  }
}

test "a number may go on after of" {
  expect counted("a couple of lbs rat bait") == "1 rat"
  expect counted("a couple of hundred mice") == "1 mouse, ?couple of hundred"
  expect counted("half of a dozen mice") == "1 mouse, ?half of a dozen"
  expect counted("a couple of two inch mice") == "2 mouse"
}

test "a fraction in words isn't a count" {
  expect counted("two thirds of rat bait eaten") == "1 rat, ?two thirds"
  expect counted("3 in staff quarters were mice") == "3 mouse"
}

test "a word that multiplies makes no fraction, and leaves a number vague" {
  expect counted("a dozen quarters had mice") == "12 mouse"
  expect counted("a number ten, mice") == "1 mouse"
  expect counted("a number hundred, mice") == "1 mouse, ?a number hundred"
}

test "no number is exact when a fraction's word, or of and a larger number, comes next" {
  number = each("3", "three", "twenty one", "couple")
  parts = "halves thirds quarter quarters fourths fifths sixths sevenths eighths ninths tenths"
  for part in parts.words() {
    expect counted("{number} {part} of rat bait") == "1 rat, ?{number} {part}"
  }

  for scale in "dozen hundred thousand million".words() {
    expect counted("{number} of {scale} rats") == "1 rat, ?{number} of {scale}"
    expect counted("{number} of a {scale} rats") == "1 rat, ?{number} of a {scale}"
  }
}

// A number that applies to no species is listed however near one is.
fn as_listed(clues: [Clue]) -> List<Clue> {
  List.filled_by(clues.size, at => match clues[at] {
    :quantity(quantity) if clues.get(at + 1) is not some(:species(_)) =>
      :quantity(Quantity { ..quantity, is_far: true })
    else => clues[at]
  })
}

const halves: List<Text> = ["1/2", "½", "1\u{2044}2", "１/２"]

test "1/2 a dozen is read as 1/2 dozen is, in any note" (before: Picks, after: Picks) {
  start = "{mix(before)} {each("seen", "seen 2", "3 or")}"
  for half in halves {
    with_a = clues_quoting("{start} {half} A DOZEN {mix(after)} mice", "A DOZEN", "dozen")
    without_a = clues_in("{start} {half} dozen {mix(after)} mice", species.parse(pests))
    expect as_listed(with_a) == as_listed(without_a)
  }
}

test "a dozen is twelve after any digits but a half" {
  for above in 0..=12 {
    for below in 0..=12 {
      for digits in [
        "{above}/{below}",
        "{above}-{below}",
        "{above}.{below}",
        "{above}/{below}/26",
      ] {
        expected = if digits == "1/2" { "1 mouse, ?1/2 a dozen" } else { "12 mouse, ?{digits}" }
        expect counted("{digits} a dozen mice") == expected
      }
    }
  }

  expect counted("½ A DOZEN mice") == "1 mouse, ?½ A DOZEN"
  expect counted("1 or 1/2 a dozen mice") == "1 mouse, ?1 or 1/2 a dozen"
  expect counted("¼ a dozen mice") == "12 mouse, ?¼"
  expect counted("1/2, a dozen mice") == "12 mouse, ?1/2"
  expect counted("1/2 a mouse") == "1 mouse, ?1/2"
}

test "a decimal without its zero isn't a whole number in a new sentence" {
  expect counted("{each("", "Used ", "Used (", "Used:", "~", "3 rooms, ")}.5 bag rat bait")
    == "1 rat, ?.5"
  expect counted("two .5 lb rats") == "2 rat"
  expect counted("{each("Empty.", "Empty...", "Empty?.", "(Empty).", "Empty . ")}5 rats") == "5 rat"
}

test "a number in a name is part of the name" {
  expect counted("twenty two-spotted mites") == "20 two-spotted mite"
  expect counted("two spotted mites") == "1 two-spotted mite"
}

test "a line may be wrapped at the hyphen of a name" {
  expect counted("two german-\ncockroaches") == "2 german cockroach"
  expect counted("3 two-\r\nspotted mites") == "3 two-spotted mite"
}

test "an article is a quantity only within its clause" {
  expect counted("checked 12 and found a dead mouse") == "1 mouse"
  expect counted("3 under a sink, all mice") == "3 mouse"
}

test "a number that names a trap isn't a quantity" {
  name = each("trap 4", "Trap #4", "trap no. 4", "station twenty-five", "room 2.14", "B12", "A-3")
  expect counted("{name}, mice droppings") == "1 mouse"
  expect counted("{name} 3 mice") == "3 mouse"
  expect counted("{name} had a mouse") == "1 mouse"
  expect counted("3 in {name} were mice") == "3 mouse"
}

test "a trap's number that could be a quantity is listed" {
  expect counted("trap 4 mice") == "1 mouse, ?trap 4"
  expect counted("set a new trap 3 mice caught") == "1 mouse, ?trap 3"
  expect counted("unit 4b had mice") == "1 mouse, ?unit 4b"
}

test "no word of a trap's number is a quantity" {
  name = each("trap twenty five", "room one hundred twelve", "unit two hundred and five")
  expect counted("{name}, mice droppings") == "1 mouse"
  expect counted("{name} mice") == "1 mouse, ?{name}"
  expect counted("{name} 3 mice") == "3 mouse"
}

test "a number that can't be part of a trap's number is a quantity" {
  expect counted("trap {each("four twelve", "20 twelve", "4 dozen", "four a dozen")} mice")
    == "12 mouse"
}

test "a number after a trap can still be a quantity" {
  expect counted("{each("trap:", "in the trap,", "in one trap", "trap 4 and", "traps")} 3 mice")
    == "3 mouse"
}

test "a measure isn't a quantity" {
  expect counted("{each("2nd floor", "at 10:30 am", "after two weeks", "80%")} mice") == "1 mouse"
  expect counted("2 three-inch cockroaches") == "1 cockroach, ?2 three-inch"
  expect counted("two 5 cm cockroaches") == "2 cockroach"
}

test "an ordinal in two words isn't a count" {
  expect counted("twenty first floor mice") == "1 mouse, ?twenty first"
  expect counted("Three first instar cockroaches") == "3 cockroach"
}

const tens = "twenty thirty forty fifty sixty seventy eighty Ninety"
const ordinals = "first second third fourth fifth sixth seventh eighth NINTH"

test "every ordinal in two words is quoted whole, and no other number takes an ordinal" {
  for ordinal in ordinals.words() {
    for ten in tens.words() {
      for phrase in ["{ten} {ordinal}", "two hundred and {ten} {ordinal}"] {
        expect counted("12 checked, {phrase} floor mice") == "1 mouse, ?{phrase}"
      }
    }

    for number in ["20 ", "twenty, ", "twenty tenth ", "twenty - "] {
      expect counted("{number}{ordinal} instar mice") == "20 mouse"
    }

    expect counted("twenty one {ordinal} instar mice") == "21 mouse"
    expect counted("ten {ordinal} instar mice") == "10 mouse"
  }
}

test "an ordinal in two words is read as with a hyphen, in any note" (before: Picks, after: Picks) {
  start = "{mix(before)} {each("", "trap ", "2 or ")}"
  expect_read_alike(start, "forty third", "forty-third", " {mix(after)} mice")
}

test "an ordinal may be part of a name" {
  list = species.parse("first instar roaches")
  expect counting.sightings(clues_in("twenty first instar roaches", list))[0].count == 20
}

test "a count isn't lost in the size that follows it" {
  expect counted("twenty two-inch cockroaches") == "1 cockroach, ?twenty two-inch"
  expect counted("a dozen two inch cockroaches") == "1 cockroach, ?a dozen two"
  expect counted("{each("twenty-two-inch", "twenty two inch", "two hundred-inch")} rat run")
    == "1 rat"
}

test "a squared or cubed unit isn't a code" {
  expect counted("Treated {each("20 m²", "20 ft²", "30M³")} for mice") == "1 mouse"
  expect counted("B² mice") == "1 mouse, ?B²"
}

test "a unit and its power may be one character" {
  expect counted("Treated 20 {each("㎟", "㎠", "㎡", "㎣", "㎤", "㎥")} for mice") == "1 mouse"
}

test "a raised digit isn't part of the number before it" {
  power = each("10²", "10^2", "3¹⁰")
  expect counted("{power} mice") == "1 mouse, ?{power}"
}

test "a power that's typed with a caret isn't a count" {
  expect counted("Treated 20 m^2 for mice") == "1 mouse"
  expect counted("B^2 mice") == "1 mouse, ?B^2"
}

test "a footnote's mark or a fraction doesn't turn into plain digits" {
  expect counted("Bait eaten² rats") == "1 rat, ?eaten²"
  expect counted("3 mice² rats") == "3 mouse, 1 rat, ?²"
  expect counted("①3 mice") == "1 mouse, ?①3"
  expect counted("3½ mice") == "1 mouse, ?3½"
  expect counted("20 ｍ² for mice") == "1 mouse"
}

test "no numeral but a plain digit is counted, and each is quoted as it was written" {
  numerals = List
    .filled_by(0x20000, code => Char.of(u32(code)) else ' ')
    .filter(c => unicode.category(c) is :other_number)
  expect numerals.has('₂')

  // One long note is much quicker than a short one for each.
  (before, after) = each(("", ""), ("3", ""), ("", "3"))
  note = numerals.map(c => "{before}{c}{after} mice. ").join("")
  expect counted(note)
    == "1 mouse, ".repeat(numerals.size) + numerals.map(c => "?{before}{c}{after}").join(", ")
}

test "a whole number and its fraction are one measure" {
  expect counted("{each("2 1/2 lb", "2 ½ kg", "2½ lb")} rat bait") == "1 rat"
  expect counted("{each("two 1/2 lb", "2 1.5 lb", "2, 1/2 lb")} rats") == "2 rat"
  expect counted("2 1/2 rats") == "1 rat, ?1/2"
}

test "a hyphen after a unit makes a code, unless it's in a range" {
  expect counted("ST-4 mice") == "1 mouse, ?ST-4"
  expect counted("3 {each("ST-4", "ST-4 FT-12")} mice") == "3 mouse"
  expect counted("{each("5 kg-10 kg", "9am-5pm", "1st-3rd", "2 cm-4 cm-6 cm")} mice") == "1 mouse"
}

test "a sign doesn't make a code" {
  expect counted("80{each("%", "°")}{each("", "-")}3 mice") == "3 mouse"
}

test "a number that's joined to a word is read only if that's x or a species" {
  expect counted(each("3mice", "3x mice", "x3 mice", "3 x mice")) == "3 mouse"
  expect counted("100s of mice") == "1 mouse, ?100s"
  expect counted("1O mice") == "1 mouse, ?1O"
}

test "no means zero" {
  expect counted("{each("No", "no sign of", "no live or dead", "12 checked, no")} mice")
    == "0 mouse"
  expect counted("no evidence of a rat") == "0 rat"
  expect counted("neither mice nor rats") == "0 mouse, 0 rat"
}

test "a no that may be about something else never hides a pest" {
  expect counted("no activity{each(",", ".")} mouse in trap 2") == "1 mouse"
  expect counted("no bait left as mice ate it") == "1 mouse, ?no"
  expect counted("No holes or marks from a mouse") == "1 mouse, ?No"
  expect counted("no more than 5 mice") == "5 mouse"
}

test "no applies to one species, and the next is listed" {
  expect counted("no mice or rats") == "0 mouse, 1 rat, ?or"
  expect counted("no mice. cockroach or rat") == "0 mouse, 1 cockroach, 1 rat"
}

test "any note can be read" (note: Text) { _ = counted(note) }

test "any mix of the finder's words can be read" (picks: Picks) {
  expect counted("{mix(picks)}. Seven rats").contains("7 rat")
}

// Unlike the model's notes, these have words that are run together or hyphenated.
test "nothing in one sentence changes how another is read" (first: Picks, second: Picks) {
  list = species.parse(pests)
  one = "{mix(first)} seen"
  other = "{mix(second)} mice"
  for ending in [". ", "! ", "\n"] {
    expect clues_in("{one}{ending}{other}", list)
      == clues_in(one, list) + [:sentence_end] + clues_in(other, list)
  }
}

// A period and a space can be part of "no. 4", and a bare line break part of a name.
test "whatever words stand on each side of a sentence's end, it ends there" {
  list = species.parse(pests)
  ending = each("! ", "?", "... ", ".) ", ".\n", ";\r\n", "\n- ", "\n\n")
  for last in fragments {
    for first in fragments {
      (one, other) = ("12 checked, {last}", "{first} mice")
      expect clues_in("{one}{ending}{other}", list)
        == clues_in(one, list) + [:sentence_end] + clues_in(other, list)
    }
  }
}

const units: List<Text> = unit_words + ["%", "°"]

test "a number before any unit is neither counted nor listed" {
  number = each("5", "5 ", "5-", "1.5 ", "2-3 ", "2 3/4 ", "2 ¾", "twenty-five ", "two dozen ")
  list = species.parse(pests)
  for unit in units {
    for spelling in [unit, unit.upper_ascii()] + powers_of(unit) {
      expect clues_in("Used {number}{spelling} rat bait", list) == clues_in("Used rat bait", list)
    }
  }
}

test "any count in words before any hyphenated size is listed with it" {
  count = each("two", "twelve", "twenty", "a dozen", "two dozen", "a hundred", "3 thousand")
  for size in ["one", "nine", "twelve", "twenty", "twenty-five"] {
    note = unit_words.map(unit => "{count} {size}-{unit} rats. ").join("")
    expect counted(note)
      == "1 rat, ".repeat(unit_words.size)
        + unit_words.map(unit => "?{count} {size}-{unit}").join(", ")
  }
}

test "a couple of any unit is neither counted nor listed" {
  for unit in units {
    expect counted("Used a couple of {unit} rat bait") == "1 rat"
  }
}

test "the size of a measure changes no count, in any note" (before: Picks, unit: u8, after: Picks) {
  (one, other) = each(("37", "41"), ("37 ", "41 "), ("37 1/2 ", "41 1/2 "), ("seven ", "eight "))
  rest = "{pick(units, unit)} {mix(after)} mice"
  expect sightings_in("{mix(before)} {one}{rest}") == sightings_in("{mix(before)} {other}{rest}")
}

test "the size of a power changes no count, in any note" (before: Picks, after: Picks) {
  for base in fragments {
    (start, rest) = ("{mix(before)}{base}", " {mix(after)} mice")
    expect sightings_in("{start}^37{rest}") == sightings_in("{start}^41{rest}")
  }
}

test "after any number, an area or a volume is read as its plain unit is" {
  number = each(
    "20",
    "20 ",
    "20-",
    "1.5 ",
    "2-3 ",
    "2 1/2 ",
    "½ ",
    "twenty ",
    "two dozen ",
    "a couple of ",
    "two or three ",
    "twenty two-",
    "two 20 ",
    "3x4",
    "room 20 ",
    "5 m-10 ",
  )
  for area in areas {
    for spelling in [area, area.upper_ascii()] {
      expect_read_alike(number, spelling, spelling[..area.size - 1], " rats")
    }
  }
}

test "whatever follows an area, it's read as its plain unit is" {
  for mark in [" ", "-", "–", ",", ":", "/", ". ", "\n"] {
    for next in fragments + ["10 m", "10-20 m", "quarters"] {
      expect_read_alike("20 ", "m2", "m", "{mark}{next} rats")
    }
  }

  expect counted("{each("5 m2-10 m2", "5m3-10m3-20m3", "20 m2 10 m2")} rats") == "1 rat"
  expect counted("20m2rats") == "1 rat"
}

test "an area is read as its plain unit is, in any note" (before: Picks, at: u8, after: Picks) {
  area = pick(areas, at).upper_ascii()
  number = each("37", "37 ", "seven ")
  expect_read_alike("{mix(before)} {number}", area, area[..area.size - 1], " {mix(after)} mice")
}

test "anywhere but straight after a number, an area's letters and digit are a code" {
  before = each("", "3, ", "3\n", "3 in ", "3 mice ", "several ", "a ", "no ", "5 kg ", "B12 ")
  for area in areas {
    expect_read_alike(before, area.upper_ascii(), "ST2", " mice")
  }
}

test "no other unit and digits make an area" {
  for unit in unit_words {
    for digits in ["1", "2", "3", "4", "02", "25", "2.5", "2a", "2²", "-2"] {
      if areas.has("{unit}{digits}") { continue }
      expect counted("7 {unit}{digits} mice") == "7 mouse"
    }
  }
}

test "an area's letters and digit may be part of a name" {
  list = species.parse("M2 mice\nM rats\nrats")
  expect counting.sightings(clues_in("3 M2 mice, 4 M2 rats", list))
      .map(seen => (seen.species, seen.count))
    == [(0, 3), (2, 1)]
}

fn expect_same_as_b12(before: Str, letters: Str, after: Str) {
  expect_read_alike(before, "{letters}12", "B12", after)
}

// Whether each quantity that has a count is marked to be checked.
fn marks_in(note: Str) -> List<(Text, Bool)> {
  clues_in(note, species.parse(pests)).filter_map(clue => {
    if clue is :quantity(quantity) and quantity.count is not none {
      (quantity.text, quantity.is_far)
    } else {
      none
    }
  })
}

test "any number straight before a code that begins with any unit is marked to be checked" {
  number = each("3", "1,200", "three", "twenty-five", "a dozen")
  ending = each("4", "-4", "25", "4.5")
  for unit in unit_words {
    for spelling in [unit, unit.upper_ascii()] {
      expect marks_in("{number} {spelling}{ending} mice") == [(number, true)]
    }
  }

  expect marks_in("{number} B{ending} mice") == [(number, false)]
}

test "a number that ends in joined digits isn't counted before a unit" {
  expect counted("two-hundred-50 g rat bait") == "1 rat, ?two-hundred-50"
}

// The one difference is that a number just before a code that begins with a unit is always marked.
fn expect_unit_code_like_b12(before: Str, unit: Str, after: Str) {
  list = species.parse(pests)
  var expected = clues_in("{before}B12{after}", list)
  earlier = clues_in(before, list)
  if before.ends_with(" ") and earlier.last() is some(:quantity(quantity)) {
    expected[earlier.size - 1] = :quantity(Quantity { ..quantity, is_far: true })
  }

  code = "{unit.upper_ascii()}12"
  expect clues_quoting("{before}{code}{after}", code, "B12") == expected
}

test "every unit makes a code like B12, even after a number" {
  before = each("", "3 ", "3", "three ", "several ", "3 in ", "no ", "a ", "trap ", "5 kg ")
  after = each(" mice", ", mice", " 2 mice", "b mice", " day mice", " ST4 mice")
  for unit in unit_words { expect_unit_code_like_b12(before, unit, after) }
}

test "a code is read as B12 would be, in any note" (before: Picks, unit: u8, after: Picks) {
  expect_unit_code_like_b12("{mix(before)} ", pick(unit_words, unit), " {mix(after)} mice")
}

// Like the units, the words below are written out again, so that a slip in the code's lists shows.
const vague_words = """
  several some few many multiple numerous various countless plenty lots loads tons handful bunch
  cluster clusters swarm swarms pairs tens dozens scores hundreds thousands millions billion
  billions half
  """

test "every vague word is listed, and keeps an earlier number from its species" {
  for word in vague_words.words() {
    expect counted("12 checked, {word} mice") == "1 mouse, ?{word}"
    expect counted("a {word} of rats") == "1 rat, ?a {word}"
    expect counted("two {word} of rats") == "1 rat, ?two {word}"
    expect counted(word.upper_ascii()) == "?{word.upper_ascii()}"
  }
}

test "lot, load, ton and number are vague only straight after a" {
  word = each("lot", "load", "ton", "number")
  expect counted("12 checked, a {word} of mice") == "1 mouse, ?a {word}"
  expect counted("3 in {each("the", "bay A,")} {word} were mice") == "3 mouse"
}

test "number is vague in a large number of, and a label in a number 4 trap" {
  expect counted("a large number of mice") == "1 mouse, ?number"
  expect counted("large numbers of mice") == "1 mouse, ?numbers"
  expect counted("a number 4 trap caught mice") == "1 mouse, ?number 4"
}

test "what follows number says what it means, whatever is before it" {
  for word in fragments + ["large", "the", "in"] {
    for vague in ["number", "numbers"] {
      expect counted("12 checked, {word} {vague} of rats").contains("1 rat, ?")
    }

    for name in ["7", "seven", "seventy"] {
      expect sightings_in("{word} number {name} rats") == sightings_in("{word} number 8 rats")
    }
  }
}

const words_that_keep_no_at_zero = """
  sign signs evidence trace traces activity sighting sightings of from a an any live dead or new
  fresh more further other visible
  """

test "no is zero across any of the words that it allows" {
  denial = each("no", "none", "neither", "nor")
  for word in words_that_keep_no_at_zero.words() {
    expect counted("{denial} {word} mice") == "0 mouse"
    expect counted("{denial} {word} bait mice") == "1 mouse, ?{denial}"
    expect counted("{denial} {word}, mice") == "1 mouse"
  }

  expect counted("{denial} {words_that_keep_no_at_zero.words().list().join(" ")} mice") == "0 mouse"
}

// A word that's added to this list can turn a pest that was seen into a zero.
test "no allows no other words" {
  expect words_after_denial.sorted().join(" ")
    == words_that_keep_no_at_zero.words().list().sorted().join(" ")
}

test "a number after any label is a name" {
  label = each("trap", "station", "room", "unit", "number", "no.", "no", "#")
  expect counted("{label} 4 mice") == "1 mouse, ?{label} 4"
  expect counted("in {label} 4, mice") == "1 mouse"
  expect counted("3 in {label} 4 were mice") == "3 mouse"
}

test "a determiner makes no difference before a place's word or a label" {
  (list, labels) = (species.parse(pests), site_labels.parse("bay,yard"))
  label = each("trap", "station", "room", "unit", "bay", "yard")
  for determiner in "a the this that each another The A".words() {
    for before in ["", "in ", "Building: ", "12 checked, ", "no ", "no mice or "] {
      for after in ["3 mice", "three had a mouse, rats", "3, mice", "3 to 7 mice", "#3, 2 mice"] {
        expect answer("{before}{determiner} {label} {after}", list, labels)
          == answer("{before}{label} {after}", list, labels)
      }
    }
  }

  expect counted("{each("in", "at", "and", "glue")} {label} 3 mice", labels)
    == "1 mouse, ?{label} 3"
}

test "after the quantity one, a place's word takes no number" {
  label = each("trap", "station", "room", "unit")
  expect counted("in one {label} {each("3", "three")} mice") == "3 mouse"
  expect counted("in one, {label} 3 had a mouse, rats") == "1 mouse, 1 rat"
  expect counted("one. {label} 3 mice") == "1 mouse, ?{label} 3"
  expect counted("one {label} #3, 2 mice") == "2 mouse"
  expect counted("one {label} 3 mice, {label} 4 rats") == "3 mouse, 1 rat, ?{label} 4"
  expect counted("one {each("{label}3", "number 3", "# 3")} mice") == "1 mouse"
  expect counted("twenty{each(" ", "-")}one {label} 3 mice") == "21 mouse"
}

test "a place's number isn't counted after another place's, or for being a large one in words" {
  expect counted("{each("Number one ", "room one hundred one ", "B4-")}Unit 214 has rats")
    == "1 rat, ?Unit 214"
  expect counted("Room hundred and twelve has rats") == "1 rat, ?Room hundred and twelve"
  expect counted("one yard 3 mice", site_labels.parse("yard")) == "1 mouse, ?yard 3"
}

test "the end of a name isn't a determiner" {
  expect counted("{each("unit 4B", "unit 4A", "unit 4-A", "room twenty-one")} trap 3 mice")
    == "1 mouse, ?trap 3"
}

test "the name of a zone or a room isn't a determiner" {
  expect counted("Zone A station 12 rat activity") == "1 rat, ?station 12"
  expect counted("room one trap 3 mice") == "1 mouse, ?trap 3"
  expect counted("A trap 3 mice. In a trap 2 rats") == "1 mouse, 1 rat, ?trap 3, ?trap 2"
}

test "a determiner doesn't stop number or # from naming a thing" {
  label = each("number", "#")
  expect counted("the {label} 3 mice") == "1 mouse, ?{label} 3"
}

const alphabet: List<Text> = "ABCDEFGHIJKLMNOPQRSTUVWXYZ".chars.map(letter => "{letter}")

// Words that mean something else when they stand alone.
const words_in_codes: List<Text> =
  "AND NONE NEITHER NOR TRAP STATION ROOM UNIT NUMBER THE LOT NEW DEAD".words()
    .map(word => "{word}")

test "a code of one or two letters, or of a word that the tool knows, is read as B12 would be" {
  pairs = alphabet.flat_map(first => alphabet.map(second => first + second))
  for letters in alphabet + pairs + words_in_codes {
    if letters == "X" { continue }  // "x12" is a quantity.
    expect_same_as_b12("", letters, " mice")
    expect_same_as_b12("no mice, ", letters, " or rats")
    expect_same_as_b12("3 in ", letters, " were mice")
  }
}

test "a trap's number is a name, whatever the place or the species before it is called" {
  rest = "{each("trap", "station", "room", "unit")} 12"
  for letter in alphabet {
    for place in ["Zone {letter}", "ZONE {letter}", "room {letter.lower_ascii()}"] {
      expect counted("{place} {rest} rats") == "1 rat, ?{rest}"
    }
  }

  for number in ["one", "two", "twenty one"] {
    expect counted("room {number} {rest} rats") == "1 rat, ?{rest}"
  }

  for name in ["A. aegypti", "one-spotted mite", "the usual"] {
    list = species.parse("{name}\nrats")
    expect counting.sightings(clues_in("{name} {rest} rats", list)).map(seen => seen.count)
      == [1, 1]
  }
}

test "a code that could be the end of a quantity is listed, and its digits aren't counted" {
  code = each("OR12", "TO12", "AND12", "TEN12", "FEW12")
  expect counted("3 {code} mice") == "1 mouse, ?3 {code}"
}

// If a count depends on which number it is, that number was counted.
fn expect_listed_if_counted(before: Str, after: Str, list: SpeciesList, labels: SiteLabels) {
  for (one, other) in [("37", "41"), ("seven", "eight"), ("hundred", "thousand")] {
    found = answer("{before}{one}{after}", list, labels)
    is_counted = found.counts != answer("{before}{other}{after}", list, labels).counts
    expect (before, one, after, is_counted and found.lists.is_empty())
      == (before, one, after, false)
  }
}

// These may make a place's word part of something else, or end just before it.
const lead_ins: List<Text> = [
  "", "the", "A", "that", "one", "twenty", "room hundred", "and", "room", "number", "B4", "4", "no",
  "Bldg.", "yard", "mice",
]

test "a number after a place's word is only counted if it's listed, whatever comes before" {
  (list, labels) = (species.parse(pests), site_labels.parse("bay,yard"))
  place = each("trap", "station", "room", "unit", "number", "#", "bay", "yard")
  gap = each(" ", "-")
  for first in lead_ins {
    for second in lead_ins {
      expect_listed_if_counted("{first} {second}{gap}{place} ", " had rats", list, labels)
    }
  }
}

// A long note nearly always has something listed.
type FewPicks = Picks where it.size <= 3

test "a number after a place's word is only counted if it's listed, in any note" (
  before: FewPicks,
  after: FewPicks,
) {
  (list, labels) = (species.parse(pests), site_labels.parse("bay,yard"))
  for lead_in in lead_ins {
    for place in ["trap ", "unit-", "bay ", "yard "] {
      expect_listed_if_counted(
        "{mix(before)} {lead_in} {place}",
        " {mix(after)} rats",
        list,
        labels,
      )
    }
  }
}

const apostrophes: List<Text> = ["'", "’", "‘"]

test "any quantity with 's joined on is listed whole, and counts as one" {
  ending = "{each(apostrophes)}{each("s", "S")}"
  for quantity in [
    "100",
    "1,000",
    "2.5",
    "2-3",
    "½",
    "one",
    "twenty-five",
    "two hundred",
    "a dozen",
    "half a dozen",
    "pair",
    "3x",
    "several",
    "a lot",
    "2 or 3",
    "10{ending}-20",
  ] {
    expect counted("12 checked, {quantity}{ending} of mice") == "1 mouse, ?{quantity}{ending}"
  }
}

test "the size of a number with 's changes no count, in any note" (before: Picks, after: Picks) {
  (one, other) = each(("37", "41"), ("seven", "eight"), ("hundred", "thousand"))
  for apostrophe in apostrophes {
    (start, rest) = ("{mix(before)} ", "{apostrophe}s {mix(after)} mice")
    expect sightings_in("{start}{one}{rest}") == sightings_in("{start}{other}{rest}")
  }
}

test "no other apostrophe changes a quantity" {
  expect counted(each("3 's' mice", "3' s mice", "'3' mice", "3'small' mice", "3 tenant's mice"))
    == "3 mouse"
  expect counted("unit 4's mice") == "1 mouse, ?unit 4"
}

test "an asterisk after a unit's power isn't a bullet" {
  expect counted("no {each("m²", "m^2")}{each("*", "**")} rats") == "1 rat, ?no"
}
