fn read(phrase: Str) -> Int? {
  value_of(phrase.words().map(word => term_of(word) else panic("{word} is a quantity word")))
}

test "digits" {
  expect read("0") == 0
  expect read("007") == 7
  expect read("1,200") == 1200
  expect read("120,000") == 120_000
  expect read("9223372036854775807") == Int.max_value()
}

test "groups" {
  expect read(each("a", "an", "single")) == 1
  expect read(each("pair", "couple")) == 2
  expect read(each("half a dozen", "half dozen", "a half dozen")) == 6
  expect read(each("dozen", "a dozen")) == 12
  expect read(each("two dozen", "2 dozen")) == 24
  expect read("a hundred and five") == 105
  expect read("fifteen hundred") == 1500
  expect read("3 million") == 3_000_000
}

test "what isn't one exact whole number isn't read" {
  expect read(each("several", "a few", "several hundred", "dozens", "half", "half a hundred"))
    is none
  expect read(each("2-3", "2.5", "1/2", "10:30", "1,20", "0,200", "1200,000", "\u{663}")) is none
  expect read(each("two three", "1 200", "twenty ten", "twenty zero", "two and three")) is none
  expect read(each("hundred hundred", "a hundred dozen", "a hundred 200", "a hundred and")) is none
  expect read(each("a hundred 100", "a thousand ten hundred", "a dozen twelve")) is none
  expect read(each("9223372036854775808", "9223372036854775807 dozen")) is none
}

test "a number straight after dozen isn't added to it" {
  expect read("{each("dozen", "a dozen", "two dozen")} {each("one", "two", "eleven")}") is none
}

test "other words aren't terms" {
  expect term_of(each("", "mouse", "often", "someone")) is none
}

// Spells a number from 1 to 999 with words of its own, so that a slip in the code's lists shows.
fn spell(n: Int, joiner: Str) -> Text {
  ones = "- one two three four five six seven eight nine".words().list()
  teens = "ten eleven twelve thirteen fourteen fifteen sixteen seventeen eighteen nineteen"
  by_ten = "- - twenty thirty forty fifty sixty seventy eighty ninety"
  if n < 10 { return ones[n] }
  if n < 20 { return teens.words().list()[n - 10] }
  if n < 100 {
    return "{by_ten.words().list()[n / 10]} {if n % 10 == 0 { "" } else { ones[n % 10] }}"
  }

  if n % 100 == 0 { return "{ones[n / 100]} hundred" }
  "{ones[n / 100]} hundred {joiner} {spell(n % 100, joiner)}"
}

test "numbers in words read back" {
  expect read("zero") == 0
  for n in 1..1000 {
    expect read(spell(n, "")) == n
    expect read("{spell(n, "and")} thousand and {spell(1000 - n, "and")}") == n * 1000 + 1000 - n
  }
}
