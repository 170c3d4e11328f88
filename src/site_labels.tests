import ./counting { Quantity }
import ./note_helpers {
  Picks, answer, areas, clues_in, counted, mix, pests, powers_of, quoting, unit_words,
}
import ./species

fn labels_in(value: Str) -> Text { parse(value).labels.keys().sorted().join(" ") }

test "case, spaces, a spare comma and a repeat are ignored" {
  expect labels_in(" Bay , BOARD,,bay,trap") == "bay board trap"
  expect labels_in(",\u{a0}apt\t,\u{200b},") == "apt"
}

test "a label is spelled as a note's words are" {
  expect labels_in("ÉTAGE,e\u{301}tage,\u{ff21}pt,mon\u{ad}itor,Straße")
    == "apt monitor strasse étage"
}

test "a label that isn't one word of letters is refused, as it was written" {
  bad = each(
    "glue board",
    "glue-board",
    "glue\u{200b}board",
    "Bay2",
    "bay２",
    "m²",
    "7",
    "apt.",
    "-bay",
    "bay-",
    "bay's",
    "apt;bay",
    "#",
    "*",
  )
  expect parse("apt, {bad} ,bay") fails ValueError.bad_labels([bad])
}

test "a value with no label is refused" {
  expect parse(each("", " ", ",", " , ", "\u{ad}")) fails :no_labels
}

fn outcome(spellings: [Text]) -> Text {
  labels_in(spellings.join(",")) catch e { e.message() }
}

test "the order of the labels changes nothing, even in a refusal" (others: List<Text>, cut: u8) {
  for spellings in [others, others + ["bay", "Apt", "BAY"], ["bay 2", "apt.", "board"] + others] {
    at = Int(cut) % (spellings.size + 1)
    expect outcome(spellings[at..] + spellings[..at].reversed()) == outcome(spellings)
  }
}

test "a site's label names a place, and is quoted as it was written" {
  labels = parse("board,apt,bay,étage")
  expect counted("Apt 12, mice in kitchen", labels) == "1 mouse"
  expect counted("Glue board 7 had mice", labels) == "1 mouse, ?board 7"
  expect counted("ÉTAGE two rats", labels) == "1 rat, ?ÉTAGE two"
  expect counted("In the bay 3 mice", labels) == "1 mouse, ?bay 3"
  expect counted("bay a trap 3 mice", labels) == "1 mouse, ?trap 3"
  expect counted("Apt. 12 mice", labels) == "12 mouse"
}

test "a label only matches a whole word" {
  expect counted("{each("cupboard", "boards", "boardroom")} 2 mice", parse("board")) == "2 mouse"
}

test "a label that's in a name is part of it" {
  labels = parse("german,spotted,mice,b")
  expect counted("3 german cockroaches, 2 B. germanica, two-spotted mite", labels)
    == "3 german cockroach, 2 german cockroach, 1 two-spotted mite"
  expect counted("mice 4 rats, german 4 rats", labels) == "1 mouse, 4 rat, 1 rat, ?german 4"
}

test "a label has lost its own meaning to the words beside it too" {
  labels = parse("x,of,two,first,dead")
  expect counted("x12 m2 mice", labels) == "1 mouse, ?m2"
  expect counted("3x 4, mice", labels) == "4 mouse, ?3x"
  expect counted("number of 3, mice", labels) == "1 mouse"
  expect counted("a number two 3, mice", labels) == "1 mouse, ?a number"
  expect counted("twenty first 4, mice", labels) == "20 mouse"
  expect counted("no dead 4 mice", labels) == "1 mouse, ?dead 4"
}

// These are all the words that start a number in the notes below.
fn is_number_word(word: Str) -> Bool {
  word.bytes.any(c => c.is_digit())
    or word is "couple" | "two" | "four" | "twenty" | "dozen" | "hundred"
}

// Wherever a number comes straight after the label, it's written in capitals, which `mix` has none
// of. Anywhere else it has to mean what it does without the option.
fn expect_read_as_trap(note: Str, label: Str) {
  list = species.parse(pests)
  all_words = words.split(note)
  names = list.find(all_words)
  var own = "", with_trap = "", at = 0
  for place, word in all_words {
    has_number = all_words.get(place + 1) is some(next)
      and next.gap is :attached | :space
      and is_number_word(next.text)
      and not names.any(name => name.first == place + 1)
    if word.text != label or not has_number { continue }
    own.add(note[at..word.start] + label.upper_ascii())
    with_trap.add(note[at..word.start] + "TRAP")
    at = word.end
  }

  found = clues_in(own + note[at..], list, parse(label))
  expect (note, quoting(found, label.upper_ascii(), "TRAP"))
    == (note, clues_in(with_trap + note[at..], list))
}

// All but the first have a rule of their own when they aren't labels.
const label_words: List<Text> = """
  bay station twenty hundred few half a and or to of no number lot x the one dead first quarters
  """.words()
  .map(word => "{word}")

test "any label is read as trap just before a number, in any note" (before: Picks, after: Picks) {
  for label in label_words {
    expect_read_as_trap("{mix(before)}{label} {mix(after)} mice", label)
  }
}

test "any label is read as trap just before a number, whatever stands beside it" {
  label = each(label_words)
  for before in ["", "3 ", "3", "3 in ", "no ", "a ", "the ", "twenty ", "room ", "a couple "] {
    for after in ["", " 4", "4", "-4", ". 4", " four", " 4 to 7", " of", " a trap 4", " 4,"] {
      expect_read_as_trap("{before}{label}{after} mice", label)
    }
  }
}

test "no label changes an answer unless a number comes straight after it" {
  list = species.parse(pests)
  before = each("", "3 ", "no ", "an ", "forty ", "trap ", "4/12 ", "rats: ")
  for label in label_words + ["none", "yard"] {
    labels = parse(label)
    for after in ["", " of", " few", ", 4", ". 4", "\n4", " #4", " two-spotted mites and"] {
      note = "{before}{label}{after} mice"
      expect (note, answer(note, list, labels)) == (note, answer(note, list))
    }
  }
}

test "a number before a unit isn't counted, even if that unit is a label" {
  list = species.parse(pests)
  labels = parse(unit_words.join(","))
  number = each("5", "5 ", "5-", "one ", "twenty-five ", "two dozen ", "couple of ", "5 m-10 ")
  for unit in unit_words + areas + powers_of("yard") {
    expect clues_in("Used {number}{unit} rat bait", list, labels) == clues_in("Used rat bait", list)
  }

  expect counted("two-hundred-50 g rat bait", labels) == "1 rat, ?two-hundred-50"
}

test "a number before a code that begins with a unit is marked, even if that unit is a label" {
  list = species.parse(pests)
  ending = each("4", "-4")
  for unit in unit_words {
    expect clues_in("3 {unit}{ending} mice", list, parse(unit))[0]
      == :quantity(Quantity { text: "3", count: 3, is_far: true })
  }
}

test "a label that's a unit still takes the number after it" {
  labels = parse("yard")
  expect counted("{each("", "building 2 ", "5 yard-10 ")}yard 3 mice", labels) == "1 mouse, ?yard 3"
  expect counted("2 yard{each(" ", "-")}three, rats", labels) == "1 rat"
}

test "a label that's a unit is read as trap would be, except after a number that has a value" {
  before = each("", "3, ", "3 in ", "the ", "no ", "room 4 ", "B12 ", "4/12 ", "2 1/2 ", "half ")
  for after in ["", " 4", "4", "-4", " four", " 4 to 7", " 4,"] {
    expect_read_as_trap("{before}yard{after} mice", "yard")
  }
}

test "the number between two such labels belongs to the first" {
  expect_read_as_trap("yard 2 yard 3 mice", "yard")
  expect counted("the yard 2 yard 3 mice", parse("yard")) == "1 mouse, ?yard 3"
}
