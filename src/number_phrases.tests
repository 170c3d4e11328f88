import ./counting { Clue, Quantity }
import ./note_helpers {
  Picks, clues_in, clues_quoting, counted, expect_read_alike, fragments, mix, pests, sightings_in,
}
import ./species

test "a quantity may take several words" {
  expect counted("twenty-five mice, half a dozen rats") == "25 mouse, 6 rat"
  expect counted("a hundred and two mice and a pair of rats") == "102 mouse, 2 rat"
  expect counted("twenty, five mice") == "5 mouse"
  expect counted("some 20 mice") == "20 mouse, ?some"
}

test "a number may go on after of" {
  expect counted("a couple of lbs rat bait") == "1 rat"
  expect counted("a couple of hundred mice") == "1 mouse, ?couple of hundred"
  expect counted("half of a dozen mice") == "1 mouse, ?half of a dozen"
  expect counted("a couple of two inch mice") == "2 mouse"
}

test "a number that's joined to a word is read only if that's x or a species" {
  expect counted(each("3mice", "3x mice", "x3 mice", "3 x mice")) == "3 mouse"
  expect counted("100s of mice") == "1 mouse, ?100s"
  expect counted("1O mice") == "1 mouse, ?1O"
}

// These are written out again, so that a slip in the code's list shows.
const vague_words = """
  several some few many multiple numerous various countless plenty lots loads tons handful bunch
  cluster clusters swarm swarms pairs tens dozens scores hundreds thousands millions billion
  billions half
  """

test "every vague word is listed, and keeps an earlier number from its species" {
  for word in vague_words.words() {
    expect counted("12 checked, {word} mice") == "1 mouse, ?{word}"
    expect counted("a {word} of rats") == "1 rat, ?a {word}"
    expect counted("two {word} of rats") == "1 rat, ?two {word}"
    expect counted(word.upper_ascii()) == "?{word.upper_ascii()}"
  }
}

test "a quantity that can't be read counts as one, and is quoted whole" {
  phrase = each(
    "Several",
    "a few",
    "A lot",
    "a number",
    "two or three",
    "2 to 3",
    "2-3",
    "two-three",
    "2.5",
    "several hundred",
    "99999999999999999999",
  )
  expect counted("12 checked, {phrase} of mice") == "1 mouse, ?{phrase}"
  expect counted("mice in parking lot") == "1 mouse"
}

test "lot, load, ton and number are vague only straight after a" {
  word = each("lot", "load", "ton", "number")
  expect counted("12 checked, a {word} of mice") == "1 mouse, ?a {word}"
  expect counted("3 in {each("the", "bay A,")} {word} were mice") == "3 mouse"
}

test "number is vague in a large number of, and takes the 4 of a number 4 trap" {
  expect counted("a large number of mice") == "1 mouse, ?number"
  expect counted("large numbers of mice") == "1 mouse, ?numbers"
  expect counted("a number 4 trap caught mice") == "1 mouse, ?number 4"
}

test "what follows number says what it means, whatever is before it" {
  for word in fragments + ["large", "the", "in"] {
    for vague in ["number", "numbers"] {
      expect counted("12 checked, {word} {vague} of rats").contains("1 rat, ?")
    }

    for number in ["7", "seven", "seventy"] {
      expect sightings_in("{word} number {number} rats") == sightings_in("{word} number 8 rats")
    }
  }
}

test "the end of a range isn't an exact count" {
  expect counted("from station 3 to 7 rat droppings") == "1 rat, ?station 3 to 7"
  expect counted("two or a dozen mice") == "1 mouse, ?two or a dozen"
  expect counted("2 and a half dozen mice") == "1 mouse, ?2 and a half dozen"
}

test "any range is one quantity that can't be read, even if it starts as an identifier" {
  lows: List<Text> = [
    "2", "two", "twenty five", "a dozen", "2.5", "trap 2", "room twenty five", "no. 2", "B2", "#2a",
  ]
  highs: List<Text> = [
    "7", "seven", "thirty-one", "7 hundred", "a dozen", "a couple", "a few", "a half dozen",
    "half a dozen", "a hundred and five", "7 or 8", "7b",
  ]
  link = each("or", "to")
  for low in lows {
    for high in highs {
      expect counted("12 checked, {low} {link} {high} mice") == "1 mouse, ?{low} {link} {high}"
    }
  }
}

test "a fraction in words isn't a count" {
  expect counted("two thirds of rat bait eaten") == "1 rat, ?two thirds"
  expect counted("3 in staff quarters were mice") == "3 mouse"
}

test "a dozen quarters is no fraction, and a number hundred is vague" {
  expect counted("a dozen quarters had mice") == "12 mouse"
  expect counted("a number ten, mice") == "1 mouse"
  expect counted("a number hundred, mice") == "1 mouse, ?a number hundred"
}

test "no number is exact when a fraction's word, or of and a larger number, comes next" {
  number = each("3", "three", "twenty one", "couple")
  parts = "halves thirds quarter quarters fourths fifths sixths sevenths eighths ninths tenths"
  for part in parts.words() {
    expect counted("{number} {part} of rat bait") == "1 rat, ?{number} {part}"
  }

  for scale in "dozen hundred thousand million".words() {
    expect counted("{number} of {scale} rats") == "1 rat, ?{number} of {scale}"
    expect counted("{number} of a {scale} rats") == "1 rat, ?{number} of a {scale}"
  }
}

// A number that applies to no species is listed however near one is.
fn as_listed(clues: [Clue]) -> List<Clue> {
  List.filled_by(clues.size, at => match clues[at] {
    :quantity(quantity) if clues.get(at + 1) is not some(:species(_)) =>
      :quantity(Quantity { ..quantity, is_far: true })
    else => clues[at]
  })
}

const halves: List<Text> = ["1/2", "½", "1\u{2044}2", "１/２"]

test "1/2 a dozen is read as 1/2 dozen is, in any note" (before: Picks, after: Picks) {
  start = "{mix(before)} {each("seen", "seen 2", "3 or")}"
  for half in halves {
    with_a = clues_quoting("{start} {half} A DOZEN {mix(after)} mice", "A DOZEN", "dozen")
    without_a = clues_in("{start} {half} dozen {mix(after)} mice", species.parse(pests))
    expect as_listed(with_a) == as_listed(without_a)
  }
}

test "a dozen is twelve after any digits but a half" {
  for above in 0..=12 {
    for below in 0..=12 {
      for digits in [
        "{above}/{below}",
        "{above}-{below}",
        "{above}.{below}",
        "{above}/{below}/26",
      ] {
        expected = if digits == "1/2" { "1 mouse, ?1/2 a dozen" } else { "12 mouse, ?{digits}" }
        expect counted("{digits} a dozen mice") == expected
      }
    }
  }

  expect counted("½ A DOZEN mice") == "1 mouse, ?½ A DOZEN"
  expect counted("1 or 1/2 a dozen mice") == "1 mouse, ?1 or 1/2 a dozen"
  expect counted("¼ a dozen mice") == "12 mouse, ?¼"
  expect counted("1/2, a dozen mice") == "12 mouse, ?1/2"
  expect counted("1/2 a mouse") == "1 mouse, ?1/2"
}

test "a decimal without its zero isn't a whole number in a new sentence" {
  expect counted("{each("", "Used ", "Used (", "Used:", "~", "3 rooms, ")}.5 bag rat bait")
    == "1 rat, ?.5"
  expect counted("two .5 lb rats") == "2 rat"
  expect counted("{each("Empty.", "Empty...", "Empty?.", "(Empty).", "Empty . ")}5 rats") == "5 rat"
}

test "an ordinal in two words isn't a count" {
  expect counted("twenty first floor mice") == "1 mouse, ?twenty first"
  expect counted("Three first instar cockroaches") == "3 cockroach"
}

const tens = "twenty thirty forty fifty sixty seventy eighty Ninety"
const ordinals = "first second third fourth fifth sixth seventh eighth NINTH"

test "every ordinal in two words is quoted whole, and no other number takes an ordinal" {
  for ordinal in ordinals.words() {
    for ten in tens.words() {
      for phrase in ["{ten} {ordinal}", "two hundred and {ten} {ordinal}"] {
        expect counted("12 checked, {phrase} floor mice") == "1 mouse, ?{phrase}"
      }
    }

    for number in ["20 ", "twenty, ", "twenty tenth ", "twenty - "] {
      expect counted("{number}{ordinal} instar mice") == "20 mouse"
    }

    expect counted("twenty one {ordinal} instar mice") == "21 mouse"
    expect counted("ten {ordinal} instar mice") == "10 mouse"
  }
}

test "an ordinal in two words is read as with a hyphen, in any note" (before: Picks, after: Picks) {
  start = "{mix(before)} {each("", "trap ", "2 or ")}"
  expect_read_alike(start, "forty third", "forty-third", " {mix(after)} mice")
}

test "an ordinal may be part of a name" {
  list = species.parse("first instar roaches")
  expect counting.sightings(clues_in("twenty first instar roaches", list))[0].count == 20
}

test "a raised digit isn't part of the number before it" {
  power = each("10²", "10^2", "3¹⁰")
  expect counted("{power} mice") == "1 mouse, ?{power}"
}

test "a footnote's mark or a fraction doesn't turn into plain digits" {
  expect counted("Bait eaten² rats") == "1 rat, ?eaten²"
  expect counted("3 mice² rats") == "3 mouse, 1 rat, ?²"
  expect counted("①3 mice") == "1 mouse, ?①3"
  expect counted("3½ mice") == "1 mouse, ?3½"
  expect counted("20 ｍ² for mice") == "1 mouse"
}

test "no numeral but a plain digit is counted, and each is quoted as it was written" {
  numerals = List
    .filled_by(0x20000, code => Char.of(u32(code)) else ' ')
    .filter(c => unicode.category(c) is :other_number)
  expect numerals.has('₂')

  // One long note is much quicker than a short one for each.
  (before, after) = each(("", ""), ("3", ""), ("", "3"))
  note = numerals.map(c => "{before}{c}{after} mice. ").join("")
  expect counted(note)
    == "1 mouse, ".repeat(numerals.size) + numerals.map(c => "?{before}{c}{after}").join(", ")
}

test "the size of a power changes no count, in any note" (before: Picks, after: Picks) {
  for base in fragments {
    (start, rest) = ("{mix(before)}{base}", " {mix(after)} mice")
    expect sightings_in("{start}^37{rest}") == sightings_in("{start}^41{rest}")
  }
}

const apostrophes: List<Text> = ["'", "’", "‘"]

test "any quantity with 's joined on is listed whole, and counts as one" {
  ending = "{each(apostrophes)}{each("s", "S")}"
  for quantity in [
    "100",
    "1,000",
    "2.5",
    "2-3",
    "½",
    "one",
    "twenty-five",
    "two hundred",
    "a dozen",
    "half a dozen",
    "pair",
    "3x",
    "several",
    "a lot",
    "2 or 3",
    "10{ending}-20",
  ] {
    expect counted("12 checked, {quantity}{ending} of mice") == "1 mouse, ?{quantity}{ending}"
  }
}

test "the size of a number with 's changes no count, in any note" (before: Picks, after: Picks) {
  (one, other) = each(("37", "41"), ("seven", "eight"), ("hundred", "thousand"))
  for apostrophe in apostrophes {
    (start, rest) = ("{mix(before)} ", "{apostrophe}s {mix(after)} mice")
    expect sightings_in("{start}{one}{rest}") == sightings_in("{start}{other}{rest}")
  }
}

test "no other apostrophe changes a quantity" {
  expect counted(each("3 's' mice", "3' s mice", "'3' mice", "3'small' mice", "3 tenant's mice"))
    == "3 mouse"
  expect counted("unit 4's mice") == "1 mouse, ?unit 4"
}
