// Compares what's counted and listed in mixed notes with the model's reading of them.
import time { Date }
import ./model { Draft, Label, Mark, Phrases, Piece }
import ./review
import ./site_labels
import ./species

// A list's lines, with single spaces.
fn section(heading: Str, rows: [Text]) -> List<Text> {
  if rows.is_empty() { [] } else { ["{heading} ({rows.size})"] + rows }
}

fn modeled_lists(all_notes: [Note], phrases: Phrases, labels: [Label]) -> List<Text> {
  var marked = List<Text>()
  var unread = List<Text>()
  var to_check = List<Text>()
  var may_hide = List<Text>()
  var each_note = List<Text>()
  for note in all_notes {
    reading = model.read(note.text, phrases, labels)
    start = "line {note.line} {note.site} {note.date}"
    for detail in reading.unread { unread.push("{start} {detail}") }
    for detail in reading.to_check { to_check.push("{start} {detail}") }
    quoted = "{start} \"{note.text.words().list().join(" ")}\""
    if reading.may_hide_animals { may_hide.push(quoted) }
    if reading.counts.is_empty() {
      marked.push(quoted)
      each_note.push("{start} no known species")
    } else {
      counts = reading.counts.map(mention => "{mention.count} {mention.describe()}")
      each_note.push("{start} {counts.join(", ")}")
    }
  }

  section("Notes that mention no known species", marked)
    + section("Quantities that couldn't be read", unread)
    + section("Numbers to check, which weren't next to a species", to_check)
    + section("Notes to check, where a group may hide animals", may_hide)
    + section("Counts in each note", each_note)
}

fn expect_modeled_lists(
  texts: [Text],
  list: SpeciesList,
  phrases: Phrases = Map(),
  labels: [Label] = [],
) {
  all_notes = List.filled_by(texts.size, at => Note {
    line: at + 2,
    site: "Site {at % 3}",
    date: Date { year: 2026, month: 4, day: at % 28 + 1 },
    text: texts[at],
  })

  all_groups = if phrases.is_empty() {
    Groups()
  } else {
    groups.parse(model.lines_of(phrases).join("\n"))
  }

  value = labels.map(label => label.name).join(",")
  parsed_labels = if labels.is_empty() { SiteLabels() } else { site_labels.parse(value) }
  counted = count(all_notes, list, parsed_labels, all_groups)
  legend = Legend { species: list.names, groups: all_groups.titles }
  printed = review.format(counted, legend) + review.format_each_note(counted, legend)
  lines = printed.lines().filter(line => not line.is_empty())

  // The notes are on both sides so that a failure shows them.
  expect (texts, lines.map(line => line.words().list().join(" ")))
    == (texts, modeled_lists(all_notes, phrases, labels))
}

type Drafts = List<Draft> where it.size <= 6

test "any season's counts and lists match the model" (drafts: Drafts) {
  expect_modeled_lists(drafts.map(draft => model.written(draft)), species.parse(model.pests))
}

test "any three pieces before a species match the model" {
  list = species.parse(model.pests)
  first = each(Piece.all)
  for second in Piece.all {
    start = "{first.text} {second.text}"
    expect_modeled_lists(Piece.all.map(third => "{start} {third.text} roaches"), list)
  }
}

test "any two pieces, with any mark between them, match the model" {
  list = species.parse(model.pests)
  mark = each(Mark.all)
  opening = each("", "3 ", "no mice ")
  for first in Piece.all {
    start = "{opening}{first.text}{mark.text}"
    expect_modeled_lists(Piece.all.map(second => "{start}{second.text} rat"), list)
  }
}

test "any season's lists match the model, with any groups" (drafts: Drafts, some_phrases: Phrases) {
  texts = drafts.map(draft => model.written(draft))
  for phrases in [some_phrases, model.all_phrases] {
    expect_modeled_lists(texts, species.parse(model.pests), phrases)
  }
}

test "any two pieces on either side of a species are grouped as the model says" {
  list = species.parse(model.pests)
  (start, end) =
    each(("", " rat"), ("3 ", " mice"), ("", " rat trap"), ("the rat ", ""), ("3 rat seen ", ""))
  for first in Piece.all {
    texts = Piece.all.map(second => "{start}{first.text} {second.text}{end}")
    expect_modeled_lists(texts, list, model.all_phrases)
  }
}

test "any mark in or beside a phrase is read as the model says" {
  note = "two seen sign of black rat seen trap 3".words().list()
  mark = each(Mark.all)
  texts = List.filled_by(note.size, at => note[..at].join(" ") + mark.text + note[at..].join(" "))
  for pattern, group in model.all_phrases {
    expect_modeled_lists(texts, species.parse(model.pests), Map.of_pairs([(pattern, group)]))
  }
}

type Labels = List<Label> where 1 <= it.size <= 4

test "any season's lists match the model, with any labels" (drafts: Drafts, labels: Labels) {
  texts = drafts.map(draft => model.written(draft))
  for phrases in [Map(), model.all_phrases] {
    expect_modeled_lists(texts, species.parse(model.pests), phrases, labels)
  }
}

test "any label between any two pieces is read as the model says" {
  list = species.parse(model.pests)
  label = each(Label.all)
  for first in Piece.all {
    texts = Piece.all.map(second => "{first.text} {label.name} {second.text} roaches")
    expect_modeled_lists(texts, list, model.all_phrases, [label])
  }
}
