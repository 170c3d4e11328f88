// Splits a note, or a species name, into words.
import unicode

// What lies between a word and the one before it, from the weakest break to the strongest.
pub type Gap =
  | attached  // "B12", "twenty-five"
  | space
  | abbreviation  // the period of "no. 4", which ends nothing
  | slash         // one slash, and no other punctuation
  | pause         // a comma, a colon, a bracket, a spaced dash, a bullet and so on
  | line_break    // with no punctuation but a hyphen, so it may be just a wrapped line
  | full_stop     // . ! ? or a line break with punctuation
  | blank_line    // with or without punctuation

// A run of letters, a number in digits, or one of the signs # % °. `text` is in lower case, and
// `start` and `end` are byte offsets in the text that was split.
pub data Word { text: Text, gap: Gap, start: Int, end: Int }

type Kind = letter | digit | sign

pub fn Gap.ends_sentence(self) -> Bool { self is :line_break | :full_stop | :blank_line }
pub fn Gap.ends_clause(self) -> Bool { self is :slash | :pause or @ends_sentence() }

// Gives one spelling to what Unicode can spell in several ways, and drops invisible characters such
// as soft hyphens. Text goes through this before it's split.
pub fn normalize(text: Str) -> Text {
  if text.is_ascii() { return text }
  var normal = "", pending = ""
  for c in text.chars {
    // NFKC would make 102 of "10²", and the code "m2" of "㎡", so these go around it.
    if spelling_to_keep(c) is some(spelling) {
      normal.add(unicode.nfkc(replace(edit pending, "")) + spelling)
    } else if c == '\u{200b}' {
      pending.push(' ')  // A zero-width space is invisible, but it does separate words.
    } else if not unicode.is_default_ignorable(c) {
      pending.push_char(c)
    }
  }

  normal + unicode.nfkc(pending)
}

fn spelling_to_keep(c: Char) -> Text? {
  match c {
    '㎟' => "mm²"
    '㎠' => "cm²"
    '㎡' => "m²"
    '㎣' => "mm³"
    '㎤' => "cm³"
    '㎥' => "m³"
    else => if unicode.category(c) is :other_number { "{c}" } else { none }
  }
}

// A digit, or a character such as ², ½ or ①.
pub fn is_numeral(c: Char) -> Bool { unicode.category(c) is :decimal_number | :other_number }

pub fn split(text: Str) -> List<Word> {
  chars = unicode.char_indices(text).list()
  var words = List<Word>(), at = 0, gap_start = 0
  while at < chars.size {
    (start, first) = chars[at]
    first_kind = if is_mark_before_number(chars, at) { Kind.digit } else { kind_of(first) }
    at += 1
    kind = first_kind else continue
    while at < chars.size and continues(kind, chars[at..]) { at += 1 }
    end = if at < chars.size { chars[at].0 } else { text.size }
    between = text[gap_start..start]
    gap: Gap = match words.last()?.text {
      none => :space
      some("no") if kind is :digit and between.trim_chars(" ") == "." => :abbreviation
      else => gap_of(between)
    }

    words.push(Word { text: unicode.fold_full(text[start..end]), gap, start, end })
    gap_start = end
  }

  words
}

pub fn Word.is_in_letters(self) -> Bool { @text.chars.first() is some(c) and kind_of(c) == :letter }

// Whether there's nothing but words of letters, white space and hyphens.
pub fn has_only_letters(text: Str) -> Bool {
  text.chars.all(c => kind_of(c) == :letter or c.is_space() or is_hyphen("{c}"))
}

// The "10" of "2-10" or of "2,10", as a word of its own. A decimal such as "2.5" is never cut.
pub fn Word.after_first_digit(self) -> Word? {
  (at, mark) = try unicode.char_indices(@text).get(1)
  end = at + mark.utf8_size()
  gap = gap_of(@text[at..end])
  if mark is not ',' | ':' | '/' and gap is not :attached { return none }
  Word { text: @text[end..], gap, start: @start + end, end: @end }
}

fn kind_of(c: Char) -> Kind? {
  if c is '#' | '%' | '°' { return :sign }
  if is_numeral(c) { return :digit }
  is_mark = unicode.category(c) is :nonspacing_mark | :spacing_mark
  if unicode.is_letter(c) or is_mark { :letter } else { none }
}

// The caret of "m^2" and the point of "used .5 bag" start a number, but the point of "empty.5 mice"
// ends a sentence.
fn is_mark_before_number(chars: [(Size, Char)], at: Int) -> Bool {
  [(_, mark), (_, next), ..] = chars[at..] else return false
  if mark is not '.' | '^' or not unicode.is_digit(next) { return false }
  may_end_sentence = chars.get(at - 1) is some((_, previous))
    and (kind_of(previous) is not none or previous is '.' | '!' | '?' | ')' | ']')
  mark == '^' or not may_end_sentence
}

// Punctuation between two digits stays in the number, so that "2.5" doesn't end a sentence and
// "2-3" isn't taken for 3.
fn continues(kind: Kind, rest: [(Size, Char)]) -> Bool {
  match (kind, rest) {
    (:sign, _) => false
    (:digit, [(_, '.' | ',' | ':' | '/' | '\u{2044}' | '^' | '-' | '‐' | '–'), (_, next), ..]) =>
      is_numeral(next)
    else => kind_of(rest[0].1) == kind
  }
}

fn gap_of(between: Str) -> Gap {
  if between.is_empty() or is_hyphen(between) { return :attached }
  gaps = between.chars.map(gap_made_by)
  if gaps.has(:line_break) and has_blank_line(between) { return :blank_line }
  if gaps.has(:full_stop) { return :full_stop }
  has_pause = gaps.has(:pause) or has_bullet(between)
  if not gaps.has(:line_break) {
    if has_pause or gaps.count(gap => gap is :slash) > 1 { return :pause }
    return if gaps.has(:slash) { :slash } else { :space }
  }

  // A line may be wrapped at the hyphen of "two-spotted", but the dash of a list starts its line.
  (marks, _) = unicode.split_suffix_where(between, c => c.is_space())
  if is_hyphen(marks) or not (has_pause or gaps.has(:slash)) { :line_break } else { :full_stop }
}

// Whether a run of asterisks is first on its line, or has white space on both sides. Others are
// for emphasis, as in "3 *german* roaches".
fn has_bullet(between: Str) -> Bool {
  if not between.has('*') { return false }
  lines = unicode.split_where(between, is_line_break)
  runs = unicode.split_where(between, c => c.is_space())
  (any at in 1..lines.size { unicode.trim(lines[at]).starts_with("*") })
    or any at in 1..runs.size - 1 { runs[at].has('*') and runs[at].trim_chars("*").is_empty() }
}

// Whether two line breaks have only white space between them. CR LF is one break.
fn has_blank_line(between: Str) -> Bool {
  marks = between.replace("\r\n", "\n").chars.filter(c => is_line_break(c) or not c.is_space())
  any at in 1..marks.size { is_line_break(marks[at - 1]) and is_line_break(marks[at]) }
}

fn is_hyphen(text: Str) -> Bool { text is "-" | "‐" | "–" }

fn gap_made_by(c: Char) -> Gap {
  match c {
    '.' | '!' | '?' | '。' => :full_stop
    '/' => :slash
    _ if is_line_break(c) => :line_break
    '\'' | '"' | '‘' | '’' | '“' | '”' | '*' | '_' => :space
    else => if c.is_space() { :space } else { :pause }
  }
}

pub fn is_line_break(c: Char) -> Bool {
  c is '\n' | '\r' | '\u{b}' | '\u{c}' | '\u{85}' | '\u{2028}' | '\u{2029}'
}
