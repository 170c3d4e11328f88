import ./groups
import ./site_labels { SiteLabels }
import ./species

const pests = "mouse, mice\nrat, rats\nblack rat\n4 spot beetle"
const file = "Signs: * droppings, signs of *, pair of *\nKit: * trap, * bait station"

fn may_hide(note: Str) -> Bool {
  findings = clues.find(note, species.parse(pests), SiteLabels())
  sightings(findings, groups.parse(file)).any(seen => seen.may_hide_animals)
}

const grouped: List<Text> = ["mouse trap", "black rat bait station", "signs of rats"]

test "digits, a code or # straight after a name and its phrase put the group in doubt" {
  mention = each(grouped)
  for place in [
    "4", "4B", "2-3", "4/12", "½", "5 kg", "4 spot beetle", "B4", "ST-4", "m2", "x3", "RAT3", "#",
    "#B",
  ] {
    for gap in [" ", "-"] { expect may_hide("{mention}{gap}{place}") }
    for gap in [", ", " (", " - ", ". ", "\n", " in "] {
      expect not may_hide("{mention}{gap}{place}")
    }

    expect not may_hide("mice {place}")
  }

  expect may_hide("{mention}4") and may_hide("{mention}#4")
}

test "nothing else after them does" {
  expect not may_hide("{each(grouped)} {each("", "four", "no. 4", "B 4", "A-B", "%4", "rats")}")
}

test "a number is in doubt if a word outside the phrase comes before the name" {
  mention = each(grouped)
  for number in [
    "2", "1,200", "twenty-five", "a dozen", "half a dozen", "single", "zero", "3x", "x3",
  ] {
    for gap in [" in ", " traps, ", " 5 kg ", " x ", " in trap 4 "] {
      expect may_hide("Caught {number}{gap}{mention}")
      expect not may_hide("Caught {number}{gap}mice")
    }

    for gap in [" ", ", ", ". Old ", " mice in "] {
      expect not may_hide("Caught {number}{gap}{mention}")
    }

    // A measure is no quantity, but the 3 of "3x kg" isn't straight before its unit.
    expect may_hide("Caught {number} kg of {mention}") == (number == "3x")
  }
}

test "a quantity that isn't a number, or can't be read, puts nothing in doubt" {
  quantity = each("a", "an", "no", "none", "several", "2-3", "trap 4", "12 checked, a")
  expect not may_hide("{quantity} new {each(grouped)}")
}

test "a number may be part of the phrase" {
  expect not may_hide("saw a pair of rats")
  expect may_hide("a pair of rat droppings")
}

test "offsets hold where a note has to be normalized" {
  start = "ÉTÉ \u{ad}\u{ff21} 20 m², "
  expect may_hide("{start}２ in mouse trap") and not may_hide("{start}２ mouse trap")
}
