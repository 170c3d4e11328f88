// A site's own words for its numbered places, such as "apt" and "bay".
import unicode
import ./numbers
import ./words { Word }

// `labels` are in lower case, as `words.split` gives them.
pub type SiteLabels { labels: Set<Text> = Set() }

pub type ValueError = no_labels | bad_labels(List<Text>)

pub fn ValueError.message(self) -> Text {
  problem = match self {
    :no_labels => "there's no label"
    :bad_labels(spellings) => "can't use {spellings.map(bad => "\"{bad}\"").join(" or ")}"
  }

  "{problem}. A label is one word of letters, and commas go between them"
}

pub fn SiteLabels.new() -> SiteLabels { SiteLabels {} }

// `value` has labels with commas between them.
pub fn parse(value: Str) -> SiteLabels {
  var labels = Set<Text>(), refused = Set<Text>()
  for spelling in value.split(',') {
    normal = words.normalize(spelling)
    label = unicode.trim(normal)
    match words.split(label) {
      _ if label.is_empty() => {}
      [word] if word.is_in_letters() and word.end - word.start == label.size =>
        labels.add(word.text)
      else => refused.add(unicode.trim(spelling))
    }
  }

  // Sorted, so that not even the message depends on the labels' order.
  if not refused.is_empty() { fail ValueError.bad_labels(refused.keys().sorted()) }
  if labels.is_empty() { fail ValueError.no_labels }
  SiteLabels { labels }
}

// Whether the word at `at` is to be read as "trap" is. `run` is the words between two names.
pub fn SiteLabels.is_label(self, run: [Word], at: Int) -> Bool {
  // That's so of each label that has a number straight after it, and of no other word.
  claim result == names_a_place(self, run, at)

  @labels.has(run[at].text)
    and run.get(at + 1) is some(next)
    and next.gap is :attached | :space
    and numbers.is_number(next.text)
}

spec fn names_a_place(site: SiteLabels, run: [Word], at: Int) -> Bool {
  0 <= at < run.size - 1
    and site.labels.has(run[at].text)
    and run[at + 1].gap is :attached | :space
    and numbers.is_number(run[at + 1].text)
}
