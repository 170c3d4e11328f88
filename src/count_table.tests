// Compares the printed tables with a slow model that's written from the spec's words.
import random
import ./groups { Groups }
import ./model { Count, Draft, Group, Phrases }
import ./notes
import ./site_labels { SiteLabels }
import ./species

const names: List<Text> = model.pests.lines().map(line => "{line.cut(',').0}")

table Site  | spelling: Str | key: Str {
  cafe      | "Cafe"        | "cafe"
  mill      | "Mill"        | "mill"
  loud_mill | " MILL"       | "mill"
}

// These are in order. Two share a year, and two are the same month of different years.
table Month  | text: Str {
  april      | "2026-04"
  december   | "2026-12"
  next_april | "2027-04"
}

data Sample { site: Site, month: Month, draft: Draft }

// `file` is the lines of the groups file, if there is one.
fn printed_table(samples: [Sample], file: [Text] = []) -> Text {
  var export = "site,date,note\n"
  for sample in samples {
    text = model.written(sample.draft)
    export.add("{sample.site.spelling},{sample.month.text}-15,\"{text}\"\n")
  }

  list = species.parse(model.pests)
  all_groups = if file.is_empty() { Groups() } else { groups.parse(file.join("\n")) }
  legend = Legend { species: list.names, groups: all_groups.titles }
  format(season.count(notes.parse(export), list, SiteLabels(), all_groups), legend)
}

data ReadSample { site: Site, month: Month, counts: List<Count> }

fn model_mentions(samples: [ReadSample], name: Str) -> List<Count> {
  all = samples.flat_map(sample => sample.counts)
  all.filter(mention => name == "all species" or mention.species == name)
}

fn model_cell(samples: [ReadSample], name: Str) -> Text {
  "{model_mentions(samples, name).sum(mention => mention.count)}"
}

// The table's lines, in lower case and with single spaces.
fn model_table(drawn: [Sample], phrases: Phrases = Map(), group: Group? = none) -> List<Text> {
  samples = drawn.map(sample => ReadSample {
    site: sample.site,
    month: sample.month,
    counts: model.read(model.written(sample.draft), phrases).counts
      .filter(mention => mention.group == group),
  })

  months = Month.all.filter(month => samples.any(sample => sample.month == month))
  var lines: List<Text> = ["site species {months.map(month => "{month.text} ").join("")}total"]
  for site in ["cafe", "mill", "all sites"] {
    here = samples.filter(sample => site == "all sites" or sample.site.key == site)
    if here.is_empty() and site != "all sites" { continue }
    for name in names + ["all species"] {
      if name != "all species" and model_mentions(here, name).is_empty() { continue }
      var line = "{site} {name}"
      for month in months {
        then = here.filter(sample => sample.month == month)
        line.add(if then.is_empty() { " -" } else { " {model_cell(then, name)}" })
      }

      lines.push("{line} {model_cell(here, name)}")
    }
  }

  lines
}

fn plain_lines(printed: Str) -> List<Text> {
  lines = printed.lines().filter(line => not line.is_empty())
  lines.map(line => line.words().list().join(" ").lower_ascii())
}

test "the table matches the model" (samples: List<Sample>) {
  expect plain_lines(printed_table(samples)) == model_table(samples)
}

test "every group's table matches the model" (samples: List<Sample>, phrases: Phrases) {
  var expected = model_table(samples, phrases)
  for group in Set.of(phrases.values()) {
    expected.push(group.title.lower_ascii())
    expected += model_table(samples, phrases, group)
  }

  expect plain_lines(printed_table(samples, model.lines_of(phrases))) == expected
}

test "shuffling the notes changes nothing in the table" (samples: List<Sample>, seed: u64) {
  var shuffled = copy samples, rng = random.new(seed)
  rng.shuffle(edit shuffled)
  expect printed_table(shuffled) == printed_table(samples)
}

// Reads each number back from the printed tables, by its table's title, site, species and column.
fn numbers_in(printed: Str) -> Map<(Text, Text, Text, Int), Int> {
  var numbers = Map<(Text, Text, Text, Int), Int>(), title = ""
  for line in printed.lines() {
    cells = line.split_text("  ").map(cell => cell.trim()).filter(cell => not cell.is_empty())
    if cells.size == 1 { title = cells[0] }
    for column, cell in cells {
      if cell.to_int() is some(number) { numbers[(title, cells[0], cells[1], column)] = number }
    }
  }

  numbers
}

fn summed_over_tables(printed: Str) -> Map<(Text, Text, Int), Int> {
  var sums = Map<(Text, Text, Int), Int>()
  for (_, site, name, column), number in numbers_in(printed) {
    sums.get_or_insert((site, name, column), 0) += number
  }

  sums
}

test "the tables add up to the one that's printed without groups" (samples: List<Sample>) {
  without = summed_over_tables(printed_table(samples))
  expect not without.is_empty()
  expect summed_over_tables(printed_table(samples, model.lines_of(model.all_phrases))) == without
}

test "shuffling the notes and the phrases changes no total" (samples: List<Sample>, seed: u64) {
  file = model.lines_of(model.all_phrases)
  var shuffled = copy samples, shuffled_file = copy file, rng = random.new(seed)
  rng.shuffle(edit shuffled)
  rng.shuffle(edit shuffled_file)
  expect numbers_in(printed_table(shuffled, shuffled_file))
    == numbers_in(printed_table(samples, file))
}
