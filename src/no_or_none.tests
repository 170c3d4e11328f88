import ./note_helpers { Picks, answer, mix, pests }
import ./site_labels { SiteLabels }
import ./species

// Nothing in `picks` can end the sentence.
fn mix_in_sentence(picks: Picks) -> Text { mix(picks).replace(". ", " ").replace("\n", " ") }

test "a species with no quantity is listed wherever its sentence says none" (
  before: Picks,
  after: Picks,
) {
  list = species.parse(pests)
  (start, end) = (mix_in_sentence(before), mix_in_sentence(after))

  // The mice take any quantity, so the rats have none. The word may be a suffix, a code or a label.
  for word in [" None ", " 4-None ", " B4-None ", " None4 ", " None 4 "] {
    for note in ["{start}{word}{end} mice, rats", "mice, rats {start}{word}{end}"] {
      for labels in [SiteLabels(), site_labels.parse("none")] {
        expect (note, answer(note, list, labels).lists.contains("\": rat counted as 1\n"))
          == (note, true)
      }
    }
  }
}
