// Finds the "no" or "none" that may be about a mention, as in "Rats: none" or "no rats, mice".
import ./tokens { Token, names_in }

// Returns the first such word in each mention's sentence, as `text` has it. The key is how many
// mentions come before that one.
pub fn by_mention(note: [Token], text: Str) -> Map<Int, Text> {
  // A mention has one exactly when its sentence does.
  claim every at, token in note {
    if token.role is :species(_) { result.has(names_in(note[..at])) == has_denial(note, at) }
  }

  // No "none" outside a name is ever passed over, whatever it was read as.
  claim every at, token in note {
    every other, said in note {
      if token.role is :species(_)
          and said.role is not :species(_)
          and said.word.text == "none"
          and share_sentence(note, at, other) {
        result.has(names_in(note[..at]))
      }
    }
  }

  var found = Map<Int, Text>(), mentions = 0, first: Size? = none
  for at, token in note {
    invariant mentions == names_in(note[..at])
    invariant every key, _ in found { key < mentions }
    invariant at == 0 or (first is not none) == has_denial(note, at - 1)
    invariant every done in 0..at {
      if note[done].role is :species(_) {
        names_in(note[..done]) < mentions
          and found.has(names_in(note[..done])) == has_denial(note, done)
      }
    }

    if at == 0 or token.word.gap.ends_sentence() { first = first_in_sentence(note, at) }
    if token.role is not :species(_) { continue }
    if first is some(denial) {
      found[mentions] = text[note[denial].word.start..note[denial].word.end]
    }

    mentions += 1
  }

  found
}

fn first_in_sentence(note: [Token], start: Size) -> Size? {
  proved require start < note.size and (start == 0 or note[start].word.gap.ends_sentence())

  claim (result is not none) == has_denial(note, start)

  for at in start..note.size {
    if at > start and note[at].word.gap.ends_sentence() { break }
    if is_denial(note, at) { return at }
  }

  none
}

// The "no" of "no. 4" isn't one. "None" always is, even in a code or as a site's label.
fn is_denial(note: [Token], at: Int) -> Bool {
  token = note.get(at) else return false
  if token.role is :species(_) { return false }
  if token.word.text == "none" { return true }
  token.role is :denial
    and token.word.text == "no"
    and not (note.get(at + 1) is some(next)
      and next.is_in_digits()
      and not next.word.gap.ends_clause())
}

spec fn has_denial(note: [Token], at: Int) -> Bool {
  any other in 0..note.size { is_denial(note, other) and share_sentence(note, at, other) }
}

spec fn share_sentence(note: [Token], a: Int, b: Int) -> Bool {
  every at, token in note {
    if a < at <= b or b < at <= a { token.word.gap is not :full_stop | :line_break | :blank_line }
  }
}
