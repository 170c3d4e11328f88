// Decides whether a denial, which is "no", "none", "neither" or "nor", means zero.
import ./tokens { Token, in_clause }

// It's zero only if it's plainly about a species, so that "no bait left as mice ate it" can't hide
// a pest. If the one at the start of `rest` is, returns how many tokens come before that species.
pub fn size_before_species(rest: [Token]) -> Int? {
  var size = 1
  while in_clause(rest, size) is some(next) {
    if next.role is :species(_) { return size }

    // The "dead" of "no dead 4 mice" may be a label.
    if next.is_place() or not words_after_denial.has(next.word.text) { break }
    size += 1
  }

  none
}

pub const words_after_denial: List<Text> = [
  "sign", "signs", "evidence", "trace", "traces", "activity", "sighting", "sightings", "of", "from",
  "a", "an", "any", "live", "dead", "or", "new", "fresh", "more", "further", "other", "visible",
]
