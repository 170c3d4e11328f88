import ./note_helpers { Picks, clues_in, counted, fragments, mix, pests }
import ./species

test "the spec's example" {
  expect counted(
    "two german cockroaches in trap 4, several mice droppings, one cockroach near sink"
  ) == "2 german cockroach, 1 mouse, 1 cockroach, ?several"
}

test "a quantity goes to the nearest species after it, however far that is" {
  expect counted("3 mice and rats") == "3 mouse, 1 rat"
  expect counted("Three very large, dead rats; mouse") == "3 rat, 1 mouse"
  expect counted("mice: 3") == "1 mouse"
  expect counted("checked 12, found 3 mice") == "3 mouse"
}

test "a quantity stays in its sentence" {
  expect counted("Caught 3{each(". ", ".", "! ", "?", "\n", "\u{b}")}Mouse by door") == "1 mouse"
  expect counted("3 B. germanica") == "3 german cockroach"
  expect counted("3 german\ncockroaches") == "3 german cockroach"
}

test "a sentence may end in no, and the next begin with digits" {
  expect counted("Checked 12 traps, bait taken: no{each("! ", "? ", ".\n", ";\n")}3 mice seen")
    == "3 mouse"
}

test "a number in a name is part of the name" {
  expect counted("twenty two-spotted mites") == "20 two-spotted mite"
  expect counted("two spotted mites") == "1 two-spotted mite"
}

test "a line may be wrapped at the hyphen of a name" {
  expect counted("two german-\ncockroaches") == "2 german cockroach"
  expect counted("3 two-\r\nspotted mites") == "3 two-spotted mite"
}

test "an article is a quantity only within its clause" {
  expect counted("checked 12 and found a dead mouse") == "1 mouse"
  expect counted("3 under a sink, all mice") == "3 mouse"
}

test "any note can be read" (note: Text) { _ = counted(note) }

test "any mix of the finder's words can be read" (picks: Picks) {
  expect counted("{mix(picks)}. Seven rats").contains("7 rat")
}

// Unlike the model's notes, these have words that are run together or hyphenated.
test "nothing in one sentence changes how another is read" (first: Picks, second: Picks) {
  list = species.parse(pests)
  one = "{mix(first)} seen"
  other = "{mix(second)} mice"
  for ending in [". ", "! ", "\n"] {
    expect clues_in("{one}{ending}{other}", list)
      == clues_in(one, list) + [:sentence_end] + clues_in(other, list)
  }
}

// A period and a space can be part of "no. 4", and a bare line break part of a name.
test "whatever words stand on each side of a sentence's end, it ends there" {
  list = species.parse(pests)
  ending = each("! ", "?", "... ", ".) ", ".\n", ";\r\n", "\n- ", "\n\n")
  for last in fragments {
    for first in fragments {
      (one, other) = ("12 checked, {last}", "{first} mice")
      expect clues_in("{one}{ending}{other}", list)
        == clues_in(one, list) + [:sentence_end] + clues_in(other, list)
    }
  }
}
