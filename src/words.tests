fn texts(text: Str) -> Text { split(normalize(text)).map(word => word.text).join("|") }
fn second_gap(text: Str) -> Gap { split(text)[1].gap }

test "words are runs of letters or of digits, in lower case" {
  expect texts("Two GERMAN  cockroaches!") == "two|german|cockroaches"
  expect texts("3mice in trap#B12") == "3|mice|in|trap|#|b|12"
  expect texts(" ... ") == ""
}

test "punctuation between digits stays in the number" {
  expect texts("2.5 1,200 2-3 10:30 4, 5. 6-") == "2.5|1,200|2-3|10:30|4|5|6"
}

test "different spellings of the same characters give the same words" {
  expect texts("Araigne\u{301}e") == texts("ARAIGN\u{c9}E")
  expect texts("cock\u{ad}roach \u{ff13}\u{a0}mice\u{200b}here") == "cockroach|3|mice|here"
}

test "a gap is the strongest break in it" {
  expect second_gap(each("a-b", "a1")) == :attached
  expect second_gap(each("a b", "a\tb", "a's", "a \"b\"")) == :space
  expect second_gap(each("a, b", "a; b", "a - b", "a (b)", "a/b")) == :pause
  expect second_gap(each("a\nb", "a \r\nb")) == :line_break
  expect second_gap(each("a. b", "a.b", "a!) b", "a?\nb", "a,\r\nb", "4. 5")) == :full_stop
}

test "every mark makes its own kind of gap" {
  for mark in ".!?。".chars { expect second_gap("a{mark} b") == :full_stop }
  for mark in "\n\r\u{b}\u{c}\u{85}\u{2028}\u{2029}".chars {
    expect second_gap("a{mark}b") == :line_break
  }

  for mark in ",;:()[]/&+—".chars { expect second_gap("a{mark}b") == :pause }
  for mark in "'\"‘’“”*_".chars { expect second_gap("a{mark}b") == :space }
  for mark in "-‐–".chars { expect second_gap("a{mark}b") == :attached }
  for mark in ".,:/\u{2044}-‐–".chars { expect texts("2{mark}3") == "2{mark}3" }
}

test "any text splits into words that are in order" (text: Text) {
  var end = 0
  for word in split(text) {
    expect end <= word.start < word.end <= text.size
    end = word.end
  }
}
