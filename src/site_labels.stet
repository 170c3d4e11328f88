// A site's own words for its numbered places, such as "apt" and "bay".
import unicode
import ./words { Word }

// `labels` are in lower case, as `words.split` gives them.
pub type SiteLabels { labels: Set<Text> = Set() }

pub type ValueError = no_labels | bad_labels(List<Text>)

pub fn ValueError.message(self) -> Text {
  problem = match self {
    :no_labels => "there's no label"
    :bad_labels(spellings) => "can't use {spellings.map(bad => "\"{bad}\"").join(" or ")}"
  }

  "{problem}. A label is one word of letters, and commas go between them"
}

pub fn SiteLabels.new() -> SiteLabels { SiteLabels {} }

// `value` has labels with commas between them.
pub fn parse(value: Str) -> SiteLabels {
  var labels = Set<Text>(), refused = Set<Text>()
  for spelling in value.split(',') {
    normal = words.normalize(spelling)
    label = unicode.trim(normal)
    match words.split(label) {
      _ if label.is_empty() => {}
      [word] if word.is_in_letters() and word.end - word.start == label.size =>
        labels.add(word.text)
      else => refused.add(unicode.trim(spelling))
    }
  }

  // Sorted, so that not even the message depends on the labels' order.
  if not refused.is_empty() { fail ValueError.bad_labels(refused.keys().sorted()) }
  if labels.is_empty() { fail ValueError.no_labels }
  SiteLabels { labels }
}

// Puts "trap" in the place of each label, so that every rule for reading a note takes it for that.
pub fn SiteLabels.read_as_traps(self, edit note: [Word]) {
  // Each label becomes "trap", and keeps its own word. No other word is respelled, and none moves.
  claim every at, word in note { is_read_from(self, word, (old note)[at]) }

  // A note with no label in it is left just as it was.
  claim if every word in old note { not @labels.has(word.text) } { note == old note }

  for at in 0..note.size {
    // Only a gap can have changed in the words that are left.
    invariant every left in at..note.size {
      note[left] == Word { ..(old note)[left], gap: note[left].gap }
    }

    if not @labels.has(note[at].text) { continue }
    note[at].label = replace(edit note[at].text, "trap")

    // The period of "no. 4" ends nothing, but that of "trap. 4" does.
    if note.get(at + 1)?.gap == :abbreviation { note[at + 1].gap = :full_stop }
  }
}

spec fn is_read_from(site: SiteLabels, word: Word, written: Word) -> Bool {
  word.start == written.start
    and word.end == written.end
    and if site.labels.has(written.text) {
      word.text == "trap" and word.label == written.text
    } else {
      word.text == written.text and word.label == written.label
    }
}
