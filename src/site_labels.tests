fn labels_in(value: Str) -> Text { parse(value).labels.keys().sorted().join(" ") }

test "case, spaces, a spare comma and a repeat are ignored" {
  expect labels_in(" Bay , BOARD,,bay,trap") == "bay board trap"
  expect labels_in(",\u{a0}apt\t,\u{200b},") == "apt"
}

test "a label is spelled as a note's words are" {
  expect labels_in("ÉTAGE,e\u{301}tage,\u{ff21}pt,mon\u{ad}itor,Straße")
    == "apt monitor strasse étage"
}

test "a label that isn't one word of letters is refused, as it was written" {
  bad = each(
    "glue board",
    "glue-board",
    "glue\u{200b}board",
    "Bay2",
    "bay２",
    "m²",
    "7",
    "apt.",
    "-bay",
    "bay-",
    "bay's",
    "apt;bay",
    "#",
    "*",
  )
  expect parse("apt, {bad} ,bay") fails ValueError.bad_labels([bad])
}

test "a value with no label is refused" {
  expect parse(each("", " ", ",", " , ", "\u{ad}")) fails :no_labels
}

fn outcome(spellings: [Text]) -> Text {
  labels_in(spellings.join(",")) catch e { e.message() }
}

test "the order of the labels changes nothing, even in a refusal" (others: List<Text>, cut: u8) {
  for spellings in [others, others + ["bay", "Apt", "BAY"], ["bay 2", "apt.", "board"] + others] {
    at = Int(cut) % (spellings.size + 1)
    expect outcome(spellings[at..] + spellings[..at].reversed()) == outcome(spellings)
  }
}
