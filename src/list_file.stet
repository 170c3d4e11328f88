// The layout that the species list and the groups file share.
import unicode
import ./words

// Returns every line, normalized and without its comment.
pub fn lines(text: Str) -> List<Text> {
  // `Str.lines` only splits at LF, and any other line break would make one line of two.
  unicode.split_where(text.replace("\r\n", "\n"), words.is_line_break)
    .map(line => { "{words.normalize(line).cut('#').0}" })
}

// Returns what's between the commas. A spare comma is ignored.
pub fn items(line: Str) -> List<Text> {
  line.split(',').map(part => "{unicode.trim(part)}").filter(item => not item.is_empty())
}
