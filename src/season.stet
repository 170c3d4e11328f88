// Applies the counting rules to each of a season's notes.
import ./clues
import ./counting { Clue, Sighting }
import ./notes { Note }
import ./species { SpeciesList }

pub data CountedNote { note: Note, clues: List<Clue>, sightings: List<Sighting> }

pub fn count(take all_notes: List<Note>, list: SpeciesList) -> List<CountedNote> {
  var counted = List<CountedNote>()
  for note in take all_notes {
    found = clues.find(note.text, list)
    sightings = counting.sightings(found)
    counted.push(CountedNote { note, clues: found, sightings })
  }

  counted
}
