// Applies the counting rules to each of a season's notes.
import ./clues
import ./counting { Clue, Sighting }
import ./notes { Note }
import ./species { SpeciesList }

pub type CountedNote {
  pub readonly note: Note,
  pub readonly clues: List<Clue>,
  pub readonly sightings: List<Sighting>,
}
  // A note has no sightings exactly when it mentions no species.
  claim @sightings.is_empty() == every clue in @clues { clue is not :species(_) }

pub fn count(take all_notes: List<Note>, list: SpeciesList) -> List<CountedNote> {
  // No note is lost, repeated or moved, and each is counted from its own text alone.
  claim result.size == (old all_notes).size
  claim every at, counted in result {
    counted.note == (old all_notes)[at]
      and counted.clues == clues.find(counted.note.text, list)
      and counted.sightings == counting.sightings(counted.clues)
  }

  var counted = List<CountedNote>()
  for note in take all_notes {
    found = clues.find(note.text, list)
    sightings = counting.sightings(found)
    counted.push(CountedNote { note, clues: found, sightings })
  }

  counted
}
