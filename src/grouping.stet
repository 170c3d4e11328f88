// Decides which table each of a note's mentions goes in.
import ./clues { Findings }
import ./counting { Sighting }
import ./groups { Groups }

pub fn sightings(findings: Findings, groups: Groups) -> List<Sighting> {
  // No mention is lost or added, and each keeps the species and the count that it has without
  // groups.
  claim result.map(seen => without_group(seen)) == counting.sightings(findings.clues)

  // Each is in the main table or in that of one of the groups.
  claim every seen in result {
    if seen.group is some(group) { group < groups.titles.size }
  }

  var found = counting.sightings(findings.clues), mention = 0
  for at, token in findings.tokens {
    if token.role is not :species(_) { continue }
    found[mention].group = groups.find(findings.tokens, at)?.group
    mention += 1
  }

  found
}

spec fn without_group(seen: Sighting) -> Sighting { Sighting { ..seen, group: none } }
