const pests = """
  # Insects
  Cockroach, cockroaches,,
  german cockroach, german cockroaches, B. germanica  # the common one

  rat, rats
  black rat
  rat snake
  snake
  """

fn named_in(note: Str) -> Text {
  list = parse(pests)
  list.find(words.split(note)).map(found => list.names[found.species]).join("|")
}

test "a species goes by the first name on its line" {
  expect parse(pests).names
    == ["Cockroach", "german cockroach", "rat", "black rat", "rat snake", "snake"]
  expect parse("\u{feff}mouse, Mouse, mice\r\nrat\r\n").names == ["mouse", "rat"]
}

test "a list that can't be used is refused" {
  expect parse(each("", "# nothing\n , \n")) fails :no_species
  expect parse("rat\nmouse, 12") fails :bad_name(2, "12")
  expect parse("mouse: mice") fails :bad_name(1, "mouse: mice")
  expect parse("rat, rats\n\nblack rat, RATS") fails :shared_name(3, "RATS", "rat")
  expect parse("fruit fly\nfruit-fly") fails :shared_name(2, "fruit-fly", "fruit fly")
}

test "the longest name wins, however it's spaced" {
  between = each(" ", "   ", "-", "\n", " \r\n")
  expect named_in("GERMAN{between}Cockroaches") == "german cockroach"
  expect named_in("black rat snake") == "black rat"
}

test "only whole words match" {
  expect named_in("grate ratio rattle") == ""
  expect named_in("rat rat's (rats)") == "rat|rat|rat"
  expect named_in("black rations, german cockroachy rat") == "rat"
}

test "a name spans only the punctuation that it has itself" {
  expect named_in("bait was black{each(".", ",", ",\n", "\n-")} rat seen") == "rat"
  expect named_in("b.germanica") == "german cockroach"
}

test "a find gives the words that it covers" {
  expect parse(pests).find(words.split("two german cockroaches, rat"))
    == [Found { first: 1, end: 3, species: 1 }, Found { first: 3, end: 4, species: 2 }]
}
