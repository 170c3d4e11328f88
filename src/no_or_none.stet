// Marks a mention with the "no" or "none" that may be about it, as in "Rats: none".
import ./clues { Findings }
import ./counting { Sighting }
import ./identifiers
import ./tokens { Token, names_in }

// Returns the note's sightings. One that has no quantity is marked with the first such word in its
// sentence.
pub fn marked_sightings(findings: Findings) -> List<Sighting> {
  spec note = findings.tokens

  // No mention is lost or added, and the mark is all that changes.
  claim result.map(seen => Sighting { ..seen, no_or_none: none })
    == counting.sightings(findings.clues)
  claim every seen in result { seen.group is none and not seen.may_hide_animals }

  // A mention is marked exactly when it has no quantity and its sentence has such a word.
  claim every at, token in note {
    if token.role is :species(_) {
      result.get(names_in(note[..at])) is some(seen) and is_marked_rightly(seen, note, at)
    }
  }

  // No "none" outside a name is ever passed over, whatever it was read as.
  claim every at, token in note {
    every other, said in note {
      if token.role is :species(_)
          and said.role is not :species(_)
          and said.word.text == "none"
          and share_sentence(note, at, other) {
        result.get(names_in(note[..at])) is some(seen)
          and (seen.quantity_at is not none or seen.no_or_none is not none)
      }
    }
  }

  var sightings = counting.sightings(findings.clues), mentions = 0, first: Size? = none
  spec plain = sightings
  for at, token in findings.tokens {
    invariant mentions == names_in(note[..at])
    invariant sightings.size == plain.size and every i, seen in sightings {
      Sighting { ..seen, no_or_none: none } == plain[i]
        and (i < mentions or seen.no_or_none is none)
    }

    invariant at == 0 or (first is not none) == has_no_or_none(note, at - 1)
    invariant every done in 0..at {
      if note[done].role is :species(_) {
        names_in(note[..done]) < mentions
          and sightings.get(names_in(note[..done])) is some(seen)
          and is_marked_rightly(seen, note, done)
      }
    }

    if at == 0 or token.word.gap.ends_sentence() { first = first_in_sentence(findings.tokens, at) }
    if token.role is not :species(_) { continue }
    if sightings[mentions].quantity_at is none and first is some(said) {
      word = findings.tokens[said].word
      sightings[mentions].no_or_none = findings.text[word.start..word.end]
    }

    mentions += 1
  }

  sightings
}

fn first_in_sentence(note: [Token], start: Size) -> Size? {
  proved require start < note.size and (start == 0 or note[start].word.gap.ends_sentence())

  claim (result is not none) == has_no_or_none(note, start)

  for at in start..note.size {
    if at > start and note[at].word.gap.ends_sentence() { break }
    if is_no_or_none(note, at) { return at }
  }

  none
}

// The "no" of "no. 4" isn't one. "None" always is, even in a code or as a site's label.
fn is_no_or_none(note: [Token], at: Int) -> Bool {
  token = note.get(at) else return false
  if token.role is :species(_) { return false }
  if token.word.text == "none" { return true }
  token.role is :denial
    and token.word.text == "no"
    and not identifiers.starts_with_no_and_digits(note[at..])
}

spec fn is_marked_rightly(seen: Sighting, note: [Token], at: Int) -> Bool {
  (seen.no_or_none is not none) == (seen.quantity_at is none and has_no_or_none(note, at))
}

spec fn has_no_or_none(note: [Token], at: Int) -> Bool {
  any other in 0..note.size {
    is_no_or_none(note, other) and share_sentence(note, at, other)
  }
}

spec fn share_sentence(note: [Token], a: Int, b: Int) -> Bool {
  every at, token in note {
    if a < at <= b or b < at <= a { token.word.gap is not :full_stop | :line_break | :blank_line }
  }
}
