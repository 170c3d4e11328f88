// Decides which table each of a note's mentions goes in.
import ./clues { Findings }
import ./counting { Clue, Sighting }
import ./groups { Groups }
import ./identifiers
import ./no_or_none
import ./numbers
import ./tokens { Token, names_in }

pub fn sightings(findings: Findings, groups: Groups) -> List<Sighting> {
  // No mention is lost or added, and each keeps all that it has without groups.
  claim result.map(seen => counting.without_group(seen)) == no_or_none.marked_sightings(findings)

  // Each is in the main table or in that of one of the groups.
  claim every seen in result {
    if seen.group is some(group) { group < groups.titles.size }
  }

  // The phrase beside a mention's own name decides which.
  claim every at, token in findings.tokens {
    if token.role is :species(_) {
      result.get(names_in(findings.tokens[..at])) is some(seen)
        and seen.group == groups.find(findings.tokens, at)?.group
    }
  }

  // Only a group can put a mention in doubt.
  claim every seen in result {
    if seen.may_hide_animals { seen.group is not none }
  }

  var found = no_or_none.marked_sightings(findings), mentions = 0
  spec plain = found
  for at, token in findings.tokens {
    invariant mentions == names_in(findings.tokens[..at])
    invariant every i, seen in found {
      counting.without_group(seen) == plain[i] and (i < mentions or seen.group is none)
    }

    invariant every done in 0..at {
      if findings.tokens[done].role is :species(_) {
        names_in(findings.tokens[..done]) < mentions
          and found.get(names_in(findings.tokens[..done])) is some(seen)
          and seen.group == groups.find(findings.tokens, done)?.group
      }
    }

    if token.role is :species(_) {
      put_in_group(edit found[mentions], findings, at, groups)
      mentions += 1
    }
  }

  found
}

// `at` is the token of the mention's name.
fn put_in_group(edit seen: Sighting, findings: Findings, at: Size, groups: Groups) {
  phrase = groups.find(findings.tokens, at) else return

  // These are the tokens on each side of the name and its phrase.
  (before, after) = match phrase.side {
    :before => (findings.tokens[..at - phrase.size], findings.tokens[at + 1..])
    :after => (findings.tokens[..at], findings.tokens[at + 1 + phrase.size..])
  }

  seen.group = phrase.group
  seen.may_hide_animals =
    may_start_with_identifier(after) or is_apart_from_number(seen, findings.clues, before)
}

// As the end of "2 mice trap 4", "mouse trap B4" or "rat trap #7" does, which may say where the
// animals were. This only gets a note listed, so anything that looks like one will do, even "x3".
fn may_start_with_identifier(after: [Token]) -> Bool {
  next = tokens.in_clause(after, 0) else return false
  numbers.is_in_digits(next.word.text)
    or next.word.text == "#"
    or identifiers.looks_like_code(after)
}

// As in "caught 2 in mouse trap", where the 2 may not be a number of traps.
fn is_apart_from_number(seen: Sighting, all_clues: [Clue], before: [Token]) -> Bool {
  seen.quantity_at is some(at)
    and all_clues[at] is :quantity(quantity)
    and quantity.count is not none
    and quantity.number_end is some(end)
    and before.last() is some(token)
    and token.word.start >= end
}
