// Compares the printed table with a slow model that's written from the spec's words.
import random
import ./notes
import ./species

const names: List<Text> = ["cockroach", "german cockroach", "mouse"]
const pests = "cockroach, roaches\ngerman cockroach, german roaches\nmouse, mice"

table Piece | text: Str {
  german    | "German"
  roaches   | "roaches"
  mice      | "mice"
  three     | "three large"
  twenty    | "20 live"
  several   | "several small"
  filler    | "seen"
  comma     | ","
  stop      | "."
}

table Site  | spelling: Str | key: Str {
  cafe      | "Cafe"        | "cafe"
  mill      | "Mill"        | "mill"
  loud_mill | " MILL"       | "mill"
}

type Month = Int where 4 <= it <= 5
data Sample { site: Site, month: Month, pieces: List<Piece> }

fn printed_table(samples: [Sample]) -> Text {
  var export = "site,date,note\n"
  for sample in samples {
    text = sample.pieces.map(piece => piece.text).join(" ")
    export.add("{sample.site.spelling},2026-0{sample.month}-15,\"{text}\"\n")
  }

  list = species.parse(pests)
  format(season.count(notes.parse(export), list), list.names)
}

// The (species, count) of each mention.
fn model_counts(pieces: [Piece]) -> List<(Text, Int)> {
  var counts = List<(Text, Int)>(), waiting = 1
  for at, piece in pieces {
    match piece {
      :three => waiting = 3
      :twenty => waiting = 20
      :several | :stop => waiting = 1
      :mice => counts.push(("mouse", replace(edit waiting, 1)))
      :roaches => {
        name = if pieces.get(at - 1) == :german { "german cockroach" } else { "cockroach" }
        counts.push((name, replace(edit waiting, 1)))
      }
      :german | :filler | :comma => {}
    }
  }

  counts
}

fn model_mentions(samples: [Sample], name: Str) -> List<(Text, Int)> {
  all = samples.flat_map(sample => model_counts(sample.pieces))
  all.filter(((found, _)) => name == "all species" or found == name)
}

fn model_cell(samples: [Sample], name: Str) -> Text {
  "{model_mentions(samples, name).sum(((_, count)) => count)}"
}

// The table's lines, in lower case and with single spaces.
fn model_table(samples: [Sample]) -> List<Text> {
  months = [4, 5].filter(month => samples.any(sample => sample.month == month))
  var lines: List<Text> = ["site species {months.map(month => "2026-0{month} ").join("")}total"]
  for site in ["cafe", "mill", "all sites"] {
    here = samples.filter(sample => site == "all sites" or sample.site.key == site)
    if here.is_empty() and site != "all sites" { continue }
    for name in names + ["all species"] {
      if name != "all species" and model_mentions(here, name).is_empty() { continue }
      var line = "{site} {name}"
      for month in months {
        then = here.filter(sample => sample.month == month)
        line.add(if then.is_empty() { " -" } else { " {model_cell(then, name)}" })
      }

      lines.push("{line} {model_cell(here, name)}")
    }
  }

  lines
}

test "the table matches the model" (samples: List<Sample>) {
  printed = printed_table(samples).lower_ascii()
  lines = printed.lines().filter(line => not line.is_empty())
  expect lines.map(line => line.words().list().join(" ")) == model_table(samples)
}

test "shuffling the notes changes nothing in the table" (samples: List<Sample>, seed: u64) {
  var shuffled = copy samples, rng = random.new(seed)
  rng.shuffle(edit shuffled)
  expect printed_table(shuffled) == printed_table(samples)
}
