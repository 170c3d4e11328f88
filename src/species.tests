const pests = """
  # Insects
  Cockroach, cockroaches,,
  german cockroach, german cockroaches, B. germanica  # the common one

  rat, rats
  black rat
  rat snake
  snake
  """

fn named_in(note: Str) -> Text {
  list = parse(pests)
  list.find(words.split(note)).map(found => list.names[found.species]).join("|")
}

test "a species goes by the first name on its line" {
  expect parse(pests).names
    == ["Cockroach", "german cockroach", "rat", "black rat", "rat snake", "snake"]
  expect parse("\u{feff}mouse, Mouse, mice\r\nrat\r\n").names == ["mouse", "rat"]
}

test "each kind of line ending starts a new species" {
  ending = each("\n", "\r\n", "\r")
  expect parse("mouse, mice{ending}rat, rats # pests{ending}ant").names == ["mouse", "rat", "ant"]
  expect parse("rat{ending}{ending}12") fails :bad_name(3, "12")
}

test "a line separator starts a new species" {
  expect parse("mouse, mice\u{2028}rat, rats").names == ["mouse", "rat"]
}

test "whatever breaks a line in a note starts a new species in the list" {
  for code in 0..0x3000 {
    c = Char.of(u32(code)) else continue
    if words.split("a{c}b").last()?.gap != :line_break { continue }
    expect parse("mouse, mice # small{c}rat, rats{c}ant").names == ["mouse", "rat", "ant"]
    expect parse("rat{c}{c}12") fails :bad_name(3, "12")
  }
}

test "a list that can't be used is refused" {
  expect parse(each("", "# nothing\n , \n")) fails :no_species
  expect parse("rat\nmouse, 12") fails :bad_name(2, "12")
  expect parse("mouse: mice") fails :bad_name(1, "mouse: mice")
  expect parse("rat, rats\n\nblack rat, RATS") fails :shared_name(3, "RATS", "rat")
  expect parse("fruit fly\nfruit-fly") fails :shared_name(2, "fruit-fly", "fruit fly")
}

// This is empty if the list is accepted.
fn refusal_of(list: Str) -> Text {
  _ = parse(list) catch e { return e.message() }
  ""
}

test "a bracket or a slash anywhere in any name is refused, but for a slash after its first letter" {
  name = each("mouse", "c/roach", "B. germanica", "Épeire", "4 spot")
  first_letter = if name == "4 spot" { 2 } else { 0 }
  chars = name.chars.map(c => "{c}")
  for mark in ["(", ")", "[", "]", "/"] {
    for at in 0..=chars.size {
      marked = chars[..at].join("") + mark + chars[at..].join("")
      is_allowed = mark == "/" and at == first_letter + 1 and not name.has('/')
      for line in [marked, "ant, {marked}", "ant, {marked} , ants # any"] {
        refusal = refusal_of("rat\n\n{line}\nfly")
        expect if is_allowed { refusal == "" } else { refusal.starts_with("line 3: \"{marked}\" ") }
      }
    }
  }
}

test "a full-width bracket or slash is refused too" {
  expect refusal_of("mouse{each("（", "）", "［", "］", "\u{ff0f}")}mice").starts_with("line 1: ")
}

test "a comment may hold anything" (comment: Text) {
  on_one_line = unicode.split_where(comment, words.is_line_break).join("")
  expect parse("c/roach # (a/b) [c] {on_one_line}\n#{on_one_line}/").names == ["c/roach"]
}

test "the longest name wins, however it's spaced" {
  between = each(" ", "   ", "-", "\n", " \r\n")
  expect named_in("GERMAN{between}Cockroaches") == "german cockroach"
  expect named_in("black rat snake") == "black rat"
}

test "only whole words match" {
  expect named_in("grate ratio rattle") == ""
  expect named_in("rat rat's (rats)") == "rat|rat|rat"
  expect named_in("black rations, german cockroachy rat") == "rat"
}

test "a name spans only the punctuation that it has itself" {
  expect named_in("bait was black{each(".", ",", ",\n", "\n-")} rat seen") == "rat"
  expect named_in("b.germanica") == "german cockroach"
}

test "a find gives the words that it covers" {
  expect parse(pests).find(words.split("two german cockroaches, rat"))
    == [Found { first: 1, end: 3, species: 1 }, Found { first: 3, end: 4, species: 2 }]
}

// With only these words, names often nest, overlap and tie. "ant" is also the end of "giant".
type Part = ant | rat | giant
type Name = List<Part> where 1 <= it.size <= 3
type Names = List<Name> where 1 <= it.size <= 6
type Parts = List<Part> where it.size <= 12

fn spelled(parts: [Part]) -> Text { parts.map(part => "{part.name}").join(" ") }

// Tries every name at every word, and then compares every pair of mentions.
fn slow_find(names: [Name], note: [Part]) -> List<Found> {
  var mentions = List<Found>()
  for first in 0..note.size {
    for species, name in names {
      end = first + name.size
      if end <= note.size and note[first..end] == name {
        mentions.push(Found { first, end, species })
      }
    }
  }

  mentions.filter(mention => not mentions.any(other => {
    size = spelled(names[mention.species]).size
    other_size = spelled(names[other.species]).size
    other.first < mention.end
      and mention.first < other.end
      and (other_size > size or (other_size == size and other.first < mention.first))
  }))
}

test "any list's names are found as a slow search finds them" (drawn: Names, extra: Parts) {
  names = Set.of(drawn).keys()
  list = parse(names.map(name => spelled(name)).join("\n"))

  // The names are in the note too, so that the long ones are met.
  for note in [extra, drawn.flat_map(name => name), extra + drawn.flat_map(name => name)] {
    expect list.find(words.split(spelled(note))) == slow_find(names, note)
  }
}

test "a name by itself is that species alone, whatever names it contains" (drawn: Names) {
  names = Set.of(drawn).keys()
  list = parse(names.map(name => spelled(name)).join("\n"))
  for species, name in names {
    expect list.find(words.split("saw {spelled(name)} here"))
      == [Found { first: 1, end: 1 + name.size, species }]
  }
}

test "a name is that species alone, however it's hyphenated and wrapped" (drawn: Names) {
  names = Set.of(drawn).keys()
  list = parse(names.map(name => spelled(name)).join("\n"))
  for hyphen in ["", "-", "‐", "–"] {
    for wrap in ["\n", "\r\n", " \n  ", "\u{2028}"] {
      for species, name in names {
        note = spelled(name).replace(" ", "{hyphen}{wrap}")
        expect list.find(words.split(note)) == [Found { first: 0, end: name.size, species }]
      }
    }
  }
}

const line_breaks: List<Text> = [
  "\n",
  "\r",
  "\r\n",
  "\u{b}",
  "\u{c}",
  "\u{85}",
  "\u{2028}",
  "\u{2029}",
]

test "no name runs over any blank line, even one that has punctuation there itself" {
  mark = each("", "-", ".", "&")
  list = parse("house{mark} mouse\nmouse")
  for first in line_breaks {
    for second in line_breaks {
      for space in ["", " ", "\t \u{a0}\u{3000}"] {
        if (first, space) == ("\r", "") and second == "\n" { continue }  // CR LF is one break.
        blank = first + space + second
        for gap in [mark + blank, blank + mark, "\n{mark}{blank} "] {
          expect list.find(words.split("house{gap}mouse"))
            == [Found { first: 1, end: 2, species: 1 }]
        }
      }
    }
  }
}

test "a name runs over any one line break, and over a line that isn't blank" {
  list = parse("house mouse\nB. germanica")
  for wrap in line_breaks {
    for note in ["house {wrap} mouse", "house{wrap}_{wrap}mouse", "B.{wrap}germanica"] {
      expect list.find(words.split(note)).map(found => found.end - found.first) == [2]
    }
  }
}

test "any list's names are found in each paragraph as if it stood alone" (drawn: Names, cut: u8) {
  names = Set.of(drawn).keys()
  list = parse(names.map(name => spelled(name)).join("\n"))
  note = drawn.flat_map(name => name)
  at = Int(cut) % note.size
  in_second = slow_find(names, note[at..])
    .map(found => Found { ..found, first: at + found.first, end: at + found.end })
  expect list.find(words.split("{spelled(note[..at])}\n\n{spelled(note[at..])}"))
    == slow_find(names, note[..at]) + in_second
}

const marks: List<Text> = [
  "",
  " ",
  "\u{a0}",
  "/",
  ",",
  ":",
  ";",
  "-",
  "—",
  "&",
  "(",
  "\\",
  "•",
  " * ",
  ".",
  "\n",
]

test "a slash in a name matches only a slash, with or without spaces" {
  (start, end) = each(("c", "roach"), ("4 c", "roach nymph"), ("É", "roach & co"))
  list = parse("{start}/{each("", " ")}{end}")
  for first in marks {
    for second in marks {
      for third in marks {
        gap = first + second + third
        is_slash = unicode.trim(gap) == "/" and not gap.has('\n')
        expect (gap, list.find(words.split("25 {start}{gap}{end}")).size)
          == (gap, if is_slash { 1 } else { 0 })
      }
    }
  }
}

test "a name whose slash isn't there doesn't hide a shorter one" {
  list = parse("g/roaches\nroaches")
  expect list.find(words.split("g, roaches g/roaches")).map(found => found.species) == [1, 0]
}

test "a name's other punctuation still matches a slash, or any other mark" {
  list = parse(each("b & w moth", "b/w moth, b & w moth", "b & w moth, b/w moth"))
  expect list.find(words.split("b{each("/", " & ", ", ")}w moth")).size == 1
}
