// Each phrase in its plainest spelling, after its group's title.
fn phrases_in(file: Str) -> List<Text> {
  groups = parse(file)
  groups.group_of.map((phrase, group) => match phrase.side {
    :before => "{groups.titles[group]}: {phrase.words.join(" ")} *"
    :after => "{groups.titles[group]}: * {phrase.words.join(" ")}"
  })
}

test "a line has a title and phrases, and comments and blank lines are skipped" {
  ending = each("\n", "\r\n", "\r", "\u{2028}")
  file = "\u{feff}# Ours: 2026\nSigns: * bait taken,, signs of *,  # any\n \t\nKit:* trap\n"
  expect phrases_in(file.replace("\n", ending))
    == ["Signs: * bait taken", "Signs: signs of *", "Kit: * trap"]
  expect parse("{file}Nests".replace("\n", ending)) fails :no_title(5)
}

test "lines with the same title are one group, under its first spelling" {
  file = "Found dead: dead *\nNids d'été: * nid\n FOUND  DEAD : * carcass\nNIDS D'ÉTÉ: * guêpier"
  expect parse(file).titles == ["Found dead", "Nids d'été"]
  expect phrases_in(file)[2..] == ["Found dead: * carcass", "Nids d'été: * guêpier"]
}

const spellings: List<Text> = [
  "* Bait-Taken",
  "*BAIT \t taken",
  "*-bait\u{a0}taken",
  "＊ bait‐taken",
]

test "a phrase may be repeated in its own group, but not in another, however it's spelled" {
  spelling = each(spellings)
  expect phrases_in("Signs: * bait taken, {spelling}\nSIGNS: {spelling}") == ["Signs: * bait taken"]
  expect parse("Signs: * bait taken\n\nKit: * trap, {spelling}") fails :shared_phrase(3, _, "Signs")
}

test "the same words on the other side of the name are another phrase" {
  expect phrases_in("Signs: * bait\nKit: bait *") == ["Signs: * bait", "Kit: bait *"]
}

test "a line needs a title and a phrase" {
  expect parse(
    "Kit: * trap\n{each("* bait", ": * bait", " \u{ad}: * bait", "Kit # : * bait", ",")}"
  ) fails :no_title(2)
  expect parse("Kit: * trap\n{each("Kit:", "Signs: , ", "Signs: # * nest")}") fails :no_phrase(2)
}

test "a phrase needs words, and one star that's first or last" {
  phrase = each("trap", "*", "* -", "**", "* *", "* trap *", "** trap", "old * trap", "- * trap")
  expect parse("Signs: * nest\nKit: * bait, {phrase}, for *") fails :bad_phrase(2, _)
}

test "no digit or punctuation but a hyphen is accepted anywhere in a phrase" {
  for mark in "0123456789²½!\"$%&'()*+./:;<=>?@[\\]^_`\{|}~°’—\u{1b}".chars {
    for phrase in [
      "* {mark}bait",
      "* bait{mark}taken",
      "* bait {mark}",
      "{mark} for *",
      "for {mark} *",
    ] {
      expect parse("\nKit: {phrase}") fails :bad_phrase(2, _)
    }
  }
}

test "a file with no groups is refused" {
  expect parse(each("", "\n \n", "# Signs: * droppings\n")) fails :no_groups
}
