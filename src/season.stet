// Applies the counting rules to each of a season's notes.
import ./clues
import ./counting { Clue, Sighting }
import ./grouping
import ./groups { Groups }
import ./notes { Note }
import ./site_labels { SiteLabels }
import ./species { SpeciesList }

pub type CountedNote {
  pub readonly note: Note,
  pub readonly clues: List<Clue>,
  pub readonly sightings: List<Sighting>,
}
  // A note has no sightings exactly when it mentions no species.
  claim @sightings.is_empty() == every clue in @clues { clue is not :species(_) }

  // Each sighting has a species' clue to itself, and takes its quantity from a quantity's clue.
  claim every i, seen in @sightings {
    @clues.get(seen.at) is some(:species(_))
      and (if seen.quantity_at is some(from) { @clues.get(from) is some(:quantity(_)) })
      and every earlier in @sightings[..i] { earlier.at < seen.at }
  }

// What the species and the groups are called, each by its position.
pub data Legend { species: [Text], groups: [Text] }

pub fn count(
  take all_notes: List<Note>,
  list: SpeciesList,
  labels: SiteLabels,
  groups: Groups,
) -> List<CountedNote> {
  // No note is lost, repeated or moved, and each is counted from its own text alone.
  claim result.size == (old all_notes).size
  claim every at, counted in result {
    counted.note == (old all_notes)[at]
      and counted.clues == clues.find(counted.note.text, list, labels).clues
      and counted.sightings
        == grouping.sightings(clues.find(counted.note.text, list, labels), groups)
  }

  var counted = List<CountedNote>()
  for note in take all_notes {
    findings = clues.find(note.text, list, labels)
    sightings = grouping.sightings(findings, groups)
    counted.push(CountedNote { note, clues: findings.clues, sightings })
  }

  counted
}
