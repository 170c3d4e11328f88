// Decides which table each of a note's mentions goes in.
import ./clues { Findings }
import ./counting { Clue, Sighting }
import ./groups { Groups }
import ./numbers
import ./tokens { Token }

pub fn sightings(findings: Findings, groups: Groups) -> List<Sighting> {
  // No mention is lost or added, and each keeps the species and the count that it has without
  // groups.
  claim result.map(seen => without_group(seen)) == counting.sightings(findings.clues)

  // Each is in the main table or in that of one of the groups.
  claim every seen in result {
    if seen.group is some(group) { group < groups.titles.size }
  }

  // Only a group can put a mention in doubt.
  claim every seen in result {
    if seen.may_hide_animals { seen.group is not none }
  }

  var found = counting.sightings(findings.clues), mentions = 0
  for at, token in findings.tokens {
    if token.role is not :species(_) { continue }
    mentions += 1
    phrase = groups.find(findings.tokens, at) else continue

    // These are the tokens on each side of the name and its phrase.
    (before, after) = match phrase.side {
      :before => (findings.tokens[..at - phrase.size], findings.tokens[at + 1..])
      :after => (findings.tokens[..at], findings.tokens[at + 1 + phrase.size..])
    }

    edit seen = found[mentions - 1]
    seen.group = phrase.group
    seen.may_hide_animals =
      starts_with_place(after) or is_apart_from_number(seen, findings.clues, before)
  }

  found
}

// As the end of "2 mice trap 4", "mouse trap B4" or "rat trap #7" does, which may say where the
// animals were.
fn starts_with_place(after: [Token]) -> Bool {
  [next, ..] = after else return false
  is_code = next.word.is_in_letters()
    and after.get(1) is some(digits)
    and digits.word.gap is :attached
    and numbers.is_in_digits(digits.word.text)
  not next.word.gap.ends_clause()
    and (numbers.is_in_digits(next.word.text) or is_code or next.word.text == "#")
}

// As in "caught 2 in mouse trap", where the 2 may not be a number of traps.
fn is_apart_from_number(seen: Sighting, all_clues: [Clue], before: [Token]) -> Bool {
  seen.quantity_at is some(at)
    and all_clues[at] is :quantity(quantity)
    and quantity.count is not none
    and quantity.number_end is some(end)
    and before.last() is some(token)
    and token.word.start >= end
}

spec fn without_group(seen: Sighting) -> Sighting {
  Sighting { ..seen, group: none, may_hide_animals: false }
}
