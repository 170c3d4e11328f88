import ./groups { Groups }
import ./notes
import ./site_labels { SiteLabels }
import ./species

fn review(rows: [Str]) -> Text {
  list = species.parse("mouse, mice\nrat, rats")
  all_notes = notes.parse("site,date,note\n{rows.join("\n")}")
  counted = season.count(all_notes, list, SiteLabels(), Groups())
  format(counted, Legend { species: list.names, groups: [] })
}

test "clear notes need no review" {
  expect review(["Mill,2026-04-01,2 mice and a rat", "Mill,2026-04-02,no rats"]) == ""
}

test "notes without species and unread quantities are listed in the file's order" {
  expected = """

    Notes that mention no known species (2)
    line 2  Mill  2026-04-01  "Several voles seen"
    line 5  Cafe  2026-04-03  ""

    Quantities that couldn't be read (3)
    line 2  Mill  2026-04-01  "Several": applied to no species
    line 4  Mill  2026-04-02  "2-3": rat counted as 1
    line 4  Mill  2026-04-02  "a few": mouse counted as 1

    """
  expect review([
    "Mill,2026-04-01,\"Several voles\nseen\"",
    "Mill,2026-04-02,2-3 rats and a few mice",
    "Cafe,2026-04-03,",
  ]) == expected
}

test "a number that may have been misapplied is listed" {
  expected = """

    Numbers to check, which weren't next to a species (4)
    line 2  Mill  2026-04-01  "12": mouse counted as 12
    line 3  Mill  2026-04-02  "3": applied to no species
    line 4  Mill  2026-04-03  "6": applied to no species
    line 5  Mill  2026-04-04  "two": rat counted as 2

    """
  expect review([
    "Mill,2026-04-01,\"12 traps, mouse seen\"",
    "Mill,2026-04-02,mice: 3",
    "Mill,2026-04-03,6 traps 3 large dead rats in trap 4",
    "Mill,2026-04-04,two holes chewed by rats",
  ]) == expected
}

test "a note can't send escapes to the terminal" {
  expect not review(["M\u{1b}[2J,2026-04-01,\u{1b}[2J"]).contains("\u{1b}")
}
