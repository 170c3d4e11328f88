import ./site_labels { SiteLabels }
import ./species
import ./tokens

// Each phrase in its plainest spelling, after its group's title.
fn phrases_in(file: Str) -> List<Text> {
  groups = parse(file)
  groups.group_of.map((phrase, group) => match phrase.side {
    :before => "{groups.titles[group]}: {phrase.words.reversed().join(" ")} *"
    :after => "{groups.titles[group]}: * {phrase.words.join(" ")}"
  })
}

test "a line has a title and phrases, and comments and blank lines are skipped" {
  ending = each("\n", "\r\n", "\r", "\u{2028}")
  file = "\u{feff}# Ours: 2026\nSigns: * bait taken,, signs of *,  # any\n \t\nKit:* trap\n"
  expect phrases_in(file.replace("\n", ending))
    == ["Signs: * bait taken", "Signs: signs of *", "Kit: * trap"]
  expect parse("{file}Nests".replace("\n", ending)) fails :no_title(5)
}

test "lines with the same title are one group, under its first spelling" {
  file = "Found dead: dead *\nNids d'été: * nid\n FOUND  DEAD : * carcass\nNIDS D'ÉTÉ: * guêpier"
  expect parse(file).titles == ["Found dead", "Nids d'été"]
  expect phrases_in(file)[2..] == ["Found dead: * carcass", "Nids d'été: * guêpier"]
}

const spellings: List<Text> = [
  "* Bait-Taken",
  "*BAIT \t taken",
  "*-bait\u{a0}taken",
  "＊ bait‐taken",
]

test "a phrase may be repeated in its own group, but not in another, however it's spelled" {
  spelling = each(spellings)
  expect phrases_in("Signs: * bait taken, {spelling}\nSIGNS: {spelling}") == ["Signs: * bait taken"]
  expect parse("Signs: * bait taken\n\nKit: * trap, {spelling}") fails :shared_phrase(3, _, "Signs")
}

test "the same words on the other side of the name are another phrase" {
  expect phrases_in("Signs: * bait\nKit: bait *") == ["Signs: * bait", "Kit: bait *"]
}

test "a line needs a title and a phrase" {
  expect parse(
    "Kit: * trap\n{each("* bait", ": * bait", " \u{ad}: * bait", "Kit # : * bait", ",")}"
  ) fails :no_title(2)
  expect parse("Kit: * trap\n{each("Kit:", "Signs: , ", "Signs: # * nest")}") fails :no_phrase(2)
}

test "a phrase needs words, and one star that's first or last" {
  phrase = each("trap", "*", "* -", "**", "* *", "* trap *", "** trap", "old * trap", "- * trap")
  expect parse("Signs: * nest\nKit: * bait, {phrase}, for *") fails :bad_phrase(2, _)
}

test "no digit or punctuation but a hyphen is accepted anywhere in a phrase" {
  for mark in "0123456789²½!\"$%&'()*+./:;<=>?@[\\]^_`\{|}~°’—\u{1b}".chars {
    for phrase in [
      "* {mark}bait",
      "* bait{mark}taken",
      "* bait {mark}",
      "{mark} for *",
      "for {mark} *",
    ] {
      expect parse("\nKit: {phrase}") fails :bad_phrase(2, _)
    }
  }
}

test "a file with no groups is refused" {
  expect parse(each("", "\n \n", "# Signs: * droppings\n")) fails :no_groups
}

const pests = """
  mouse, mice
  rat, rats
  black rat
  rat snake
  nest beetle
  """

const signs_and_kit = """
  Signs: * droppings, * bait taken, signs of *, * nest, lots of signs of *
  Kit: * trap, * bait, * bait taken away again, for *, of *
  """

// The title of each mention's group, or a dash if it has none.
fn titles_in(note: Str, file: Str = signs_and_kit, labels: SiteLabels = SiteLabels()) -> Text {
  groups = parse(file)
  all_tokens = tokens.of(words.normalize(note), species.parse(pests), labels)
  var titles = List<Text>()
  for at, token in all_tokens {
    if token.role is not :species(_) { continue }
    titles.push(groups.find(all_tokens, at).map(found => groups.titles[found.group]) else "-")
  }

  titles.join(" ")
}

test "a phrase matches whole words, whatever the case or spacing" {
  between = each(" ", " \t ", "-", "–", "\u{a0}")
  expect titles_in("Black{between}Rat{between}BAIT{between}taken") == "Signs"
  expect titles_in("SIGNS{between}of{between}mice") == "Signs"
  expect titles_in("mouse{between}trapped, therefor{between}mice") == "- -"
}

test "a phrase matches a label's own word" {
  labels = site_labels.parse("board,bait,signs")
  expect titles_in("mouse board, mouse trap, rat bait taken, signs of mice", labels: labels)
    == "- Kit Signs Signs"
  expect titles_in("5 m rats, 5 m2 rats", "Kit: m *", site_labels.parse("m")) == "Kit -"
}

test "a phrase stands straight beside the name, on its own side" {
  expect titles_in("rat and mouse droppings") == "- Signs"
  expect titles_in(each("signs of 2 rats", "rat's nest", "trap mice for", "rat old bait")) == "-"
}

test "all of a phrase is in the name's clause" {
  mark = each(", ", ": ", " (", " - ", "/", ". ", "\n", "-\n", "\n\n")
  expect titles_in("for{mark}mice{mark}trap") == "-"
  expect titles_in("rat bait{mark}taken") == "Kit"
  expect titles_in("signs{mark}of rats") == "Kit"
  expect titles_in("seen{mark}for rats{mark}rat trap{mark}seen") == "Kit Kit"
}

test "a name that runs over a line break has a phrase at either end" {
  expect titles_in("for black\nrat, black\nrat droppings") == "Kit Signs"
}

test "no word of a phrase is part of a name that's counted" {
  expect titles_in("mouse nest beetle, mouse nest") == "- - Signs"
  expect titles_in("nest beetle mouse", "Kit: nest *, beetle *, * mouse") == "- -"
  expect titles_in("black rat snake", "Prey: * snake") == "Prey"
}

test "a phrase after the name wins, and then the longest" {
  expect titles_in("lots of signs of mouse trap") == "Kit"
  expect titles_in("for mouse droppings") == "Signs"
  expect titles_in("rat bait, rat bait taken away, rat bait taken away again") == "Kit Signs Kit"
}

test "two mentions may share a phrase's words" {
  expect titles_in("rats on mice", "Above: * on\nBelow: on *") == "Above Below"
}

test "the letters of a code are a word, but those of an area aren't" {
  expect titles_in("mouse trap4") == "Kit"
  expect titles_in("20 m rats, 20 m2 rats", "Far: m *") == "Far -"
}
