// Lists what the supervisor should look at by hand.
import unicode
import ./counting { Sighting }
import ./season { CountedNote, Legend }

// Clue `at` of note `note_at`, with the words to quote and the position of its sighting. That's a
// quantity, or a mention with the "no" or "none" that may be about it.
data Entry { note_at: Size, at: Size, text: Text, sighting_at: Size? }

type Reason = unread | to_check

// Each list has a heading, and is left out if it's empty.
pub fn format(notes: [CountedNote], legend: Legend) -> Text {
  no_species = without_species(notes).map(at => row(notes[at], quote(notes[at].note.text)))
  unread = listed(notes, :unread).map(entry => entry.row(notes, legend))
  to_check = listed(notes, :to_check).map(entry => entry.row(notes, legend))
  may_hide = where_group_may_hide(notes).map(at => row(notes[at], quote(notes[at].note.text)))

  section("Notes that mention no known species", no_species)
    + section("Quantities that couldn't be read", unread)
    + section("Numbers to check, which weren't next to a species", to_check)
    + section("Notes to check, where a group may hide animals", may_hide)
}

// Shows where the table's totals come from.
pub fn format_each_note(notes: [CountedNote], legend: Legend) -> Text {
  section("Counts in each note", notes.map(counted => {
    counts = counted.sightings.map(seen => "{seen.count} {describe(seen, legend)}")
    row(counted, if counts.is_empty() { "no known species" } else { counts.join(", ") })
  }))
}

// Returns positions in `notes`.
fn without_species(notes: [CountedNote]) -> List<Size> {
  // Exactly the notes that mention no species are marked, each of them once and in order.
  claim every at in result { at < notes.size }
  claim every at, counted in notes { result.has(at) == not has_species(counted) }
  claim every i in 0..result.size {
    every j in 0..i { result[j] < result[i] }
  }

  var marked = List<Size>()
  for at, counted in notes {
    if counted.sightings.is_empty() { marked.push(at) }
  }

  marked
}

// Returns positions in `notes`.
fn where_group_may_hide(notes: [CountedNote]) -> List<Size> {
  // Exactly the notes with a mention whose group may hide animals are listed, each once and in
  // order.
  claim every at in result { at < notes.size }
  claim every at, counted in notes {
    result.has(at) == any seen in counted.sightings { seen.may_hide_animals }
  }

  claim every i in 0..result.size {
    every j in 0..i { result[j] < result[i] }
  }

  var marked = List<Size>()
  for at, counted in notes {
    if counted.sightings.any(seen => seen.may_hide_animals) { marked.push(at) }
  }

  marked
}

fn listed(notes: [CountedNote], reason: Reason) -> List<Entry> {
  // Every quantity or mention that belongs on the list is there.
  claim every note_at, counted in notes {
    every at in 0..counted.clues.size {
      if belongs(counted, at, reason) { has_entry(result, note_at, at) }
    }
  }

  // Nothing else is, and each entry says how it was counted.
  claim every entry in result {
    entry.note_at < notes.size
      and belongs(notes[entry.note_at], entry.at, reason)
      and is_true_of(entry, notes[entry.note_at])
  }

  // Each is there once, in the file's order.
  claim every i in 0..result.size {
    every j in 0..i { is_before(result[j], result[i].note_at, result[i].at) }
  }

  var entries = List<Entry>()
  for note_at, counted in notes {
    sighting_at = sighting_of_each_clue(counted)
    for at, clue in counted.clues {
      // A new entry comes after all of those so far, which keeps them in order.
      invariant every entry in entries { is_before(entry, note_at, at) }

      match clue {
        :quantity(quantity) => {
          is_listed = match reason {
            :unread => quantity.count is none

            // By the rules, "12 traps, mouse in one" is twelve mice, and "mice: 3" is one.
            :to_check => quantity.count is not none
              and not counted.sightings.is_empty()
              and (quantity.is_far or sighting_at[at] is none)
          }

          if is_listed {
            entries.push(Entry { note_at, at, text: quantity.text, sighting_at: sighting_at[at] })
          }
        }

        // "Rats: none" is one rat.
        :species(_) => if reason is :to_check
            and sighting_at[at] is some(position)
            and counted.sightings[position].no_or_none is some(text) {
          entries.push(Entry { note_at, at, text, sighting_at: position })
        }
        :sentence_end => {}
      }
    }
  }

  entries
}

// For each of a note's clues, the position of the sighting that it's the name or the quantity of.
fn sighting_of_each_clue(counted: CountedNote) -> List<Size?> {
  claim result.size == counted.clues.size
  claim every at, position in result { is_sighting_of(position, counted, at) }

  var positions = List<Size?>.filled(counted.clues.size, none)
  for position, seen in counted.sightings {
    positions[seen.at] = position
    if seen.quantity_at is some(at) { positions[at] = position }
  }

  positions
}

spec fn has_species(counted: CountedNote) -> Bool {
  any clue in counted.clues { clue is :species(_) }
}

spec fn is_applied(counted: CountedNote, at: Int) -> Bool {
  any sighting in counted.sightings { sighting.quantity_at == at }
}

spec fn belongs(counted: CountedNote, at: Int, reason: Reason) -> Bool {
  if counted.clues.get(at) is some(:species(_)) {
    return reason == :to_check
      and any seen in counted.sightings { seen.at == at and seen.no_or_none is not none }
  }

  some(:quantity(quantity)) = counted.clues.get(at) else return false
  if quantity.count is none { return reason == :unread }
  reason == :to_check and has_species(counted) and (quantity.is_far or not is_applied(counted, at))
}

spec fn is_sighting_of(position: Size?, counted: CountedNote, at: Int) -> Bool {
  if position is some(found) {
    counted.sightings.get(found) is some(seen) and (seen.at == at or seen.quantity_at == at)
  } else {
    every seen in counted.sightings { seen.at != at and seen.quantity_at != at }
  }
}

spec fn is_true_of(entry: Entry, counted: CountedNote) -> Bool {
  if not is_sighting_of(entry.sighting_at, counted, entry.at) { return false }
  if counted.clues.get(entry.at) is some(:quantity(quantity)) { return entry.text == quantity.text }
  entry.sighting_at is some(position) and counted.sightings.get(position)?.no_or_none == entry.text
}

spec fn has_entry(entries: [Entry], note_at: Int, at: Int) -> Bool {
  any entry in entries { entry.note_at == note_at and entry.at == at }
}

spec fn is_before(entry: Entry, note_at: Int, at: Int) -> Bool {
  entry.note_at < note_at or (entry.note_at == note_at and entry.at < at)
}

fn Entry.row(self, notes: [CountedNote], legend: Legend) -> List<Text> {
  counted = notes[@note_at]
  row(counted, "{quote(@text)}: {@effect(counted, legend)}")
}

fn Entry.effect(self, counted: CountedNote, legend: Legend) -> Text {
  position = @sighting_at else return "applied to no species"
  seen = counted.sightings[position]
  "{describe(seen, legend)} counted as {seen.count}"
}

// As in "mouse" or "mouse (Signs)".
fn describe(seen: Sighting, legend: Legend) -> Text {
  name = legend.species[seen.species]
  if seen.group is some(group) { "{name} ({legend.groups[group]})" } else { name }
}

fn quote(text: Str) -> Text { "\"{unicode.words(text).list().join(" ")}\"" }

fn row(counted: CountedNote, detail: Str) -> List<Text> {
  ["line {counted.note.line}", counted.note.site, "{counted.note.date}", detail]
}

fn section(heading: Str, rows: [List<Text>]) -> Text {
  if rows.is_empty() {
    ""
  } else {
    "\n{heading} ({rows.size})\n{unicode.format_table(rows, [])}"
  }
}
