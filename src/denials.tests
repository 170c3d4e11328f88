import ./note_helpers { counted }

test "no means zero" {
  expect counted("{each("No", "no sign of", "no live or dead", "12 checked, no")} mice")
    == "0 mouse"
  expect counted("no evidence of a rat") == "0 rat"
  expect counted("neither mice nor rats") == "0 mouse, 0 rat"
}

test "a no that may be about something else never hides a pest" {
  expect counted("no activity{each(",", ".")} mouse in trap 2") == "1 mouse"
  expect counted("no bait left as mice ate it") == "1 mouse, ?no"
  expect counted("No holes or marks from a mouse") == "1 mouse, ?No"
  expect counted("no more than 5 mice") == "5 mouse"
}

test "no applies to one species, and the next is listed" {
  expect counted("no mice or rats") == "0 mouse, 1 rat, ?or"
  expect counted("no mice. cockroach or rat") == "0 mouse, 1 cockroach, 1 rat"
}

// These are written out again, so that a slip in the code's list shows.
const words_that_keep_no_at_zero = """
  sign signs evidence trace traces activity sighting sightings of from a an any live dead or new
  fresh more further other visible
  """

test "no is zero across any of the words that it allows" {
  denial = each("no", "none", "neither", "nor")
  for word in words_that_keep_no_at_zero.words() {
    expect counted("{denial} {word} mice") == "0 mouse"
    expect counted("{denial} {word} bait mice") == "1 mouse, ?{denial}"
    expect counted("{denial} {word}, mice") == "1 mouse"
  }

  expect counted("{denial} {words_that_keep_no_at_zero.words().list().join(" ")} mice") == "0 mouse"
}

// A word that's added to this list can turn a pest that was seen into a zero.
test "no allows no other words" {
  expect words_after_denial.sorted().join(" ")
    == words_that_keep_no_at_zero.words().list().sorted().join(" ")
}
