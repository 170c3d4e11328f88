// Compares the printed table with a slow model that's written from the spec's words.
import random
import ./groups { Groups }
import ./model { Draft }
import ./notes
import ./species

const names: List<Text> = model.pests.lines().map(line => "{line.cut(',').0}")

table Site  | spelling: Str | key: Str {
  cafe      | "Cafe"        | "cafe"
  mill      | "Mill"        | "mill"
  loud_mill | " MILL"       | "mill"
}

// These are in order. Two share a year, and two are the same month of different years.
table Month  | text: Str {
  april      | "2026-04"
  december   | "2026-12"
  next_april | "2027-04"
}

data Sample { site: Site, month: Month, draft: Draft }

fn printed_table(samples: [Sample]) -> Text {
  var export = "site,date,note\n"
  for sample in samples {
    text = model.written(sample.draft)
    export.add("{sample.site.spelling},{sample.month.text}-15,\"{text}\"\n")
  }

  list = species.parse(model.pests)
  format(season.count(notes.parse(export), list, Groups()), Labels {
    species: list.names,
    groups: [],
  })
}

data ReadSample { site: Site, month: Month, counts: List<(Text, Int)> }

fn model_mentions(samples: [ReadSample], name: Str) -> List<(Text, Int)> {
  all = samples.flat_map(sample => sample.counts)
  all.filter(((found, _)) => name == "all species" or found == name)
}

fn model_cell(samples: [ReadSample], name: Str) -> Text {
  "{model_mentions(samples, name).sum(((_, count)) => count)}"
}

// The table's lines, in lower case and with single spaces.
fn model_table(drawn: [Sample]) -> List<Text> {
  samples = drawn.map(sample => ReadSample {
    site: sample.site,
    month: sample.month,
    counts: model.read(model.written(sample.draft)).counts,
  })

  months = Month.all.filter(month => samples.any(sample => sample.month == month))
  var lines: List<Text> = ["site species {months.map(month => "{month.text} ").join("")}total"]
  for site in ["cafe", "mill", "all sites"] {
    here = samples.filter(sample => site == "all sites" or sample.site.key == site)
    if here.is_empty() and site != "all sites" { continue }
    for name in names + ["all species"] {
      if name != "all species" and model_mentions(here, name).is_empty() { continue }
      var line = "{site} {name}"
      for month in months {
        then = here.filter(sample => sample.month == month)
        line.add(if then.is_empty() { " -" } else { " {model_cell(then, name)}" })
      }

      lines.push("{line} {model_cell(here, name)}")
    }
  }

  lines
}

test "the table matches the model" (samples: List<Sample>) {
  printed = printed_table(samples).lower_ascii()
  lines = printed.lines().filter(line => not line.is_empty())
  expect lines.map(line => line.words().list().join(" ")) == model_table(samples)
}

test "shuffling the notes changes nothing in the table" (samples: List<Sample>, seed: u64) {
  var shuffled = copy samples, rng = random.new(seed)
  rng.shuffle(edit shuffled)
  expect printed_table(shuffled) == printed_table(samples)
}
