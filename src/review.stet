// Lists what the supervisor should look at by hand.
import unicode
import ./counting { Quantity, Sighting }
import ./season { CountedNote }

// Each list has a heading, and is left out if it's empty.
pub fn format(notes: [CountedNote], species_names: [Text]) -> Text {
  var no_species = List<List<Text>>(), unread = List<List<Text>>()
  var doubtful = List<List<Text>>()
  for counted in notes {
    if counted.sightings.is_empty() { no_species.push(row(counted, quote(counted.note.text))) }
    for (quantity, sighting) in quantities(counted) {
      detail = "{quote(quantity.text)}: {effect(sighting, species_names)}"
      if quantity.count is none {
        unread.push(row(counted, detail))
      } else if not counted.sightings.is_empty() and (quantity.is_far or sighting is none) {
        // By the rules, "12 traps, mouse in one" is twelve mice, and "mice: 3" is one.
        doubtful.push(row(counted, detail))
      }
    }
  }

  section("Notes that mention no known species", no_species)
    + section("Quantities that couldn't be read", unread)
    + section("Numbers to check, which weren't next to a species", doubtful)
}

// Shows where the table's totals come from.
pub fn format_each_note(notes: [CountedNote], species_names: [Text]) -> Text {
  section("Counts in each note", notes.map(counted => {
    counts = counted.sightings.map(seen => "{seen.count} {species_names[seen.species]}")
    row(counted, if counts.is_empty() { "no known species" } else { counts.join(", ") })
  }))
}

// Each of a note's quantities, with the sighting that it applied to.
fn quantities(counted: CountedNote) -> List<(Quantity, Sighting?)> {
  by_quantity = Map.of(counted.sightings, sighting => (sighting.quantity_at, sighting))
  var pairs = List<(Quantity, Sighting?)>()
  for at, clue in counted.clues {
    if clue is :quantity(quantity) { pairs.push((quantity, by_quantity.get(at))) }
  }

  pairs
}

fn effect(sighting: Sighting?, species_names: [Text]) -> Text {
  seen = sighting else return "applied to no species"
  "{species_names[seen.species]} counted as {seen.count}"
}

fn quote(text: Str) -> Text { "\"{unicode.words(text).list().join(" ")}\"" }

fn row(counted: CountedNote, detail: Str) -> List<Text> {
  ["line {counted.note.line}", counted.note.site, "{counted.note.date}", detail]
}

fn section(heading: Str, rows: [List<Text>]) -> Text {
  if rows.is_empty() {
    ""
  } else {
    "\n{heading} ({rows.size})\n{unicode.format_table(rows, [])}"
  }
}
