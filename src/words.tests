fn texts(text: Str) -> Text { split(normalize(text)).map(word => word.text).join("|") }
fn second_gap(text: Str) -> Gap { split(text)[1].gap }

test "words are runs of letters or of digits, in lower case" {
  expect texts("Two GERMAN  cockroaches!") == "two|german|cockroaches"
  expect texts("3mice in trap#B12") == "3|mice|in|trap|#|b|12"
  expect texts(" ... ") == ""
}

test "punctuation between digits stays in the number" {
  expect texts("2.5 1,200 2-3 10:30 4, 5. 6-") == "2.5|1,200|2-3|10:30|4|5|6"
}

test "different spellings of the same characters give the same words" {
  expect texts("Araigne\u{301}e") == texts("ARAIGN\u{c9}E")
  expect texts("cock\u{ad}roach \u{ff13}\u{a0}mice\u{200b}here") == "cockroach|3|mice|here"
}

test "a gap is the strongest break in it" {
  expect second_gap(each("a-b", "a1")) == :attached
  expect second_gap(each("a b", "a\tb", "a's", "a \"b\"")) == :space
  expect second_gap(each("a, b", "a; b", "a - b", "a (b)", "a//b", "a, /b")) == :pause
  expect second_gap(each("a/b", "a / b", "a/\"b\"")) == :slash
  expect second_gap(each("a\nb", "a \r\nb")) == :line_break
  expect second_gap(each("a. b", "a.b", "a!) b", "a?\nb", "a,\r\nb", "a/\nb", "4. 5")) == :full_stop
}

test "every mark makes its own kind of gap" {
  for mark in ".!?。".chars { expect second_gap("a{mark} b") == :full_stop }
  for mark in "\n\r\u{b}\u{c}\u{85}\u{2028}\u{2029}".chars {
    expect second_gap("a{mark}b") == :line_break
  }

  for mark in ",;:()[]&+—".chars { expect second_gap("a{mark}b") == :pause }
  for mark in "'\"‘’“”*_".chars { expect second_gap("a{mark}b") == :space }
  for mark in "-‐–".chars { expect second_gap("a{mark}b") == :attached }
  for mark in ".,:/\u{2044}-‐–".chars { expect texts("2{mark}3") == "2{mark}3" }
}

test "any text splits into words that are in order" (text: Text) {
  var end = 0
  for word in split(text) {
    expect end <= word.start < word.end <= text.size
    end = word.end
  }
}

table Spacer | text: Str {
  asterisk   | "*"
  space      | " "
  tab        | "\t"
  wide       | "\u{2003}"
  new_line   | "\n"
  crlf       | "\r\n"
  hyphen     | "-"
  comma      | ","
  quote      | "\""
}

fn Spacer.is_break(self) -> Bool { self is :new_line | :crlf }
fn Spacer.is_blank(self) -> Bool { self is :space | :tab | :wide or @is_break() }

// Puts "•" for each asterisk that's in a bullet, and "_", which is ignored, for each other one.
fn without_asterisks(between: [Spacer]) -> Text {
  List
    .filled_by(between.size, at => {
      if between[at] is not :asterisk { return "{between[at].text}" }
      start = (between[..at].find_last_where(other => other is not :asterisk) else -1) + 1
      is_first = between[..start]
          .last_where(other => other.is_break() or not other.is_blank())
          ?.is_break()
        == true
      is_spaced = between.get(start - 1)?.is_blank() == true
        and between[at..].first_where(other => other is not :asterisk)?.is_blank() == true
      if is_first or is_spaced { "•" } else { "_" }
    })
    .join("")
}

fn expect_bullets_as_punctuation(between: [Spacer]) {
  text = between.map(spacer => spacer.text).join("")
  expect (text, second_gap("a{text}1")) == (text, second_gap("a{without_asterisks(between)}1"))
}

test "asterisks are a bullet if they start a line or stand apart, and otherwise ignored" (
  between: List<Spacer>,
) {
  expect_bullets_as_punctuation(between)
}

test "an asterisk is read by that rule among any three marks" {
  marks = [each(Spacer.all), each(Spacer.all), each(Spacer.all)]
  for at in 0..=3 {
    expect_bullets_as_punctuation(marks[..at] + [Spacer.asterisk] + marks[at..])
  }
}
