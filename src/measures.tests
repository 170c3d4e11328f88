import ./counting
import ./note_helpers {
  Picks, areas, clues_in, counted, expect_read_alike, fragments, mix, pests, pick, powers_of,
  sightings_in, unit_words,
}
import ./species

test "a measure isn't a quantity" {
  expect counted("{each("2nd floor", "at 10:30 am", "after two weeks", "80%")} mice") == "1 mouse"
  expect counted("2 three-inch cockroaches") == "1 cockroach, ?2 three-inch"
  expect counted("two 5 cm cockroaches") == "2 cockroach"
}

const units: List<Text> = unit_words + ["%", "°"]

test "a number before any unit is neither counted nor listed" {
  number = each("5", "5 ", "5-", "1.5 ", "2-3 ", "2 3/4 ", "2 ¾", "twenty-five ", "two dozen ")
  list = species.parse(pests)
  for unit in units {
    for spelling in [unit, unit.upper_ascii()] + powers_of(unit) {
      expect clues_in("Used {number}{spelling} rat bait", list) == clues_in("Used rat bait", list)
    }
  }
}

test "a couple of any unit is neither counted nor listed" {
  for unit in units {
    expect counted("Used a couple of {unit} rat bait") == "1 rat"
  }
}

test "a whole number and its fraction are one measure" {
  expect counted("{each("2 1/2 lb", "2 ½ kg", "2½ lb")} rat bait") == "1 rat"
  expect counted("{each("two 1/2 lb", "2 1.5 lb", "2, 1/2 lb")} rats") == "2 rat"
  expect counted("2 1/2 rats") == "1 rat, ?1/2"
}

test "the size of a measure changes no count, in any note" (before: Picks, unit: u8, after: Picks) {
  (one, other) = each(("37", "41"), ("37 ", "41 "), ("37 1/2 ", "41 1/2 "), ("seven ", "eight "))
  rest = "{pick(units, unit)} {mix(after)} mice"
  expect sightings_in("{mix(before)} {one}{rest}") == sightings_in("{mix(before)} {other}{rest}")
}

test "a number that ends in joined digits isn't counted before a unit" {
  expect counted("two-hundred-50 g rat bait") == "1 rat, ?two-hundred-50"
}

test "a count isn't lost in the size that follows it" {
  expect counted("twenty two-inch cockroaches") == "1 cockroach, ?twenty two-inch"
  expect counted("a dozen two inch cockroaches") == "1 cockroach, ?a dozen two"
  expect counted("{each("twenty-two-inch", "twenty two inch", "two hundred-inch")} rat run")
    == "1 rat"
}

test "any count in words before any hyphenated size is listed with it" {
  count = each("two", "twelve", "twenty", "a dozen", "two dozen", "a hundred", "3 thousand")
  for size in ["one", "nine", "twelve", "twenty", "twenty-five"] {
    note = unit_words.map(unit => "{count} {size}-{unit} rats. ").join("")
    expect counted(note)
      == "1 rat, ".repeat(unit_words.size)
        + unit_words.map(unit => "?{count} {size}-{unit}").join(", ")
  }
}

test "a hyphen after a unit makes a code, unless it's in a range" {
  expect counted("ST-4 mice") == "1 mouse, ?ST-4"
  expect counted("3 {each("ST-4", "ST-4 FT-12")} mice") == "3 mouse"
  expect counted("{each("5 kg-10 kg", "9am-5pm", "1st-3rd", "2 cm-4 cm-6 cm")} mice") == "1 mouse"
}

// Whether each quantity that has a count is marked to be checked.
fn marks_in(note: Str) -> List<(Text, Bool)> {
  clues_in(note, species.parse(pests)).filter_map(clue => {
    if clue is :quantity(quantity) and quantity.count is not none {
      (quantity.text, quantity.is_far)
    } else {
      none
    }
  })
}

test "any number straight before a code that begins with any unit is marked to be checked" {
  number = each("3", "1,200", "three", "twenty-five", "a dozen")
  ending = each("4", "-4", "25", "4.5")
  for unit in unit_words {
    for spelling in [unit, unit.upper_ascii()] {
      expect marks_in("{number} {spelling}{ending} mice") == [(number, true)]
    }
  }

  expect marks_in("{number} B{ending} mice") == [(number, false)]
}

test "a squared or cubed unit isn't a code" {
  expect counted("Treated {each("20 m²", "20 ft²", "30M³")} for mice") == "1 mouse"
  expect counted("B² mice") == "1 mouse, ?B²"
}

test "a unit and its power may be one character" {
  expect counted("Treated 20 {each("㎟", "㎠", "㎡", "㎣", "㎤", "㎥")} for mice") == "1 mouse"
}

test "a power that's typed with a caret isn't a count" {
  expect counted("Treated 20 m^2 for mice") == "1 mouse"
  expect counted("B^2 mice") == "1 mouse, ?B^2"
}

test "an asterisk after a unit's power isn't a bullet" {
  expect counted("no {each("m²", "m^2")}{each("*", "**")} rats") == "1 rat, ?no"
}

test "after any number, an area or a volume is read as its plain unit is" {
  number = each(
    "20",
    "20 ",
    "20-",
    "1.5 ",
    "2-3 ",
    "2 1/2 ",
    "½ ",
    "twenty ",
    "two dozen ",
    "a couple of ",
    "two or three ",
    "twenty two-",
    "two 20 ",
    "3x4",
    "room 20 ",
    "5 m-10 ",
  )
  for area in areas {
    for spelling in [area, area.upper_ascii()] {
      expect_read_alike(number, spelling, spelling[..area.size - 1], " rats")
    }
  }
}

test "whatever follows an area, it's read as its plain unit is" {
  for mark in [" ", "-", "–", ",", ":", "/", ". ", "\n"] {
    for next in fragments + ["10 m", "10-20 m", "quarters"] {
      expect_read_alike("20 ", "m2", "m", "{mark}{next} rats")
    }
  }

  expect counted("{each("5 m2-10 m2", "5m3-10m3-20m3", "20 m2 10 m2")} rats") == "1 rat"
  expect counted("20m2rats") == "1 rat"
}

test "an area is read as its plain unit is, in any note" (before: Picks, at: u8, after: Picks) {
  area = pick(areas, at).upper_ascii()
  number = each("37", "37 ", "seven ")
  expect_read_alike("{mix(before)} {number}", area, area[..area.size - 1], " {mix(after)} mice")
}

test "anywhere but straight after a number, an area's letters and digit are a code" {
  before = each("", "3, ", "3\n", "3 in ", "3 mice ", "several ", "a ", "no ", "5 kg ", "B12 ")
  for area in areas {
    expect_read_alike(before, area.upper_ascii(), "ST2", " mice")
  }
}

test "no other unit and digits make an area" {
  for unit in unit_words {
    for digits in ["1", "2", "3", "4", "02", "25", "2.5", "2a", "2²", "-2"] {
      if areas.has("{unit}{digits}") { continue }
      expect counted("7 {unit}{digits} mice") == "7 mouse"
    }
  }
}

test "an area's letters and digit may be part of a name" {
  list = species.parse("M2 mice\nM rats\nrats")
  expect counting.sightings(clues_in("3 M2 mice, 4 M2 rats", list))
      .map(seen => (seen.species, seen.count))
    == [(0, 3), (2, 1)]
}
