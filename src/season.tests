// Compares what's counted and listed in mixed notes with the model's reading of them.
import time { Date }
import ./model { Draft, Mark, Piece }
import ./review
import ./species

// A list's lines, with single spaces.
fn section(heading: Str, rows: [Text]) -> List<Text> {
  if rows.is_empty() { [] } else { ["{heading} ({rows.size})"] + rows }
}

fn modeled_lists(all_notes: [Note]) -> List<Text> {
  var marked = List<Text>()
  var unread = List<Text>()
  var doubtful = List<Text>()
  var each_note = List<Text>()
  for note in all_notes {
    reading = model.read(note.text)
    start = "line {note.line} {note.site} {note.date}"
    for detail in reading.unread { unread.push("{start} {detail}") }
    for detail in reading.doubtful { doubtful.push("{start} {detail}") }
    if reading.counts.is_empty() {
      marked.push("{start} \"{note.text.words().list().join(" ")}\"")
      each_note.push("{start} no known species")
    } else {
      each_note.push("{start} {reading.counts.map(((name, n)) => "{n} {name}").join(", ")}")
    }
  }

  section("Notes that mention no known species", marked)
    + section("Quantities that couldn't be read", unread)
    + section("Numbers to check, which weren't next to a species", doubtful)
    + section("Counts in each note", each_note)
}

fn expect_modeled_lists(texts: [Text], list: SpeciesList) {
  all_notes = List.filled_by(texts.size, at => Note {
    line: at + 2,
    site: "Site {at % 3}",
    date: Date { year: 2026, month: 4, day: at % 28 + 1 },
    text: texts[at],
  })

  counted = count(all_notes, list, Groups())
  labels = Labels { species: list.names, groups: [] }
  printed = review.format(counted, labels) + review.format_each_note(counted, labels)
  lines = printed.lines().filter(line => not line.is_empty())

  // The notes are on both sides so that a failure shows them.
  expect (texts, lines.map(line => line.words().list().join(" ")))
    == (texts, modeled_lists(all_notes))
}

type Drafts = List<Draft> where it.size <= 6

test "any season's counts and lists match the model" (drafts: Drafts) {
  expect_modeled_lists(drafts.map(draft => model.written(draft)), species.parse(model.pests))
}

test "any three pieces before a species match the model" {
  list = species.parse(model.pests)
  first = each(Piece.all)
  for second in Piece.all {
    start = "{first.text} {second.text}"
    expect_modeled_lists(Piece.all.map(third => "{start} {third.text} roaches"), list)
  }
}

test "any two pieces, with any mark between them, match the model" {
  list = species.parse(model.pests)
  mark = each(Mark.all)
  opening = each("", "3 ", "no mice ")
  for first in Piece.all {
    start = "{opening}{first.text}{mark.text}"
    expect_modeled_lists(Piece.all.map(second => "{start}{second.text} rat"), list)
  }
}
