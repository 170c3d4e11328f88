// Finds the "no" or "none" that may be about a mention, as in "Rats: none" or "no rats, mice".
import ./tokens { Token }

// Returns the first such word in each mention's sentence, as `text` has it. The key is how many
// mentions come before that one.
pub fn by_mention(note: [Token], text: Str) -> Map<Int, Text> {
  // A mention has one exactly when its sentence does.
  claim every at, token in note {
    if token.role is :species(_) {
      result.has(tokens.names_in(note[..at]))
        == any other in 0..note.size { is_denial(note, other) and share_sentence(note, at, other) }
    }
  }

  var found = Map<Int, Text>(), mentions = 0, first: Size? = none
  for at, token in note {
    if at == 0 or token.word.gap.ends_sentence() { first = first_in_sentence(note, at) }
    if token.role is not :species(_) { continue }
    if first is some(denial) {
      found[mentions] = text[note[denial].word.start..note[denial].word.end]
    }

    mentions += 1
  }

  found
}

fn first_in_sentence(note: [Token], start: Size) -> Size? {
  for at in start..note.size {
    if at > start and note[at].word.gap.ends_sentence() { break }
    if is_denial(note, at) { return at }
  }

  none
}

// The "no" of "no. 4" isn't one. "None" always is, even in a code or as a site's label.
fn is_denial(note: [Token], at: Int) -> Bool {
  token = note.get(at) else return false
  if token.role is :species(_) { return false }
  if token.word.own_text() == "none" { return true }
  token.word.text == "no"
    and not (note.get(at + 1) is some(next)
      and next.is_in_digits()
      and not next.word.gap.ends_clause())
}

spec fn share_sentence(note: [Token], a: Int, b: Int) -> Bool {
  every at, token in note {
    if a < at <= b or b < at <= a { token.word.gap is not :full_stop | :line_break | :blank_line }
  }
}
