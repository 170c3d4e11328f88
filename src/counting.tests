const mouse = Clue.species(0)
const rat = Clue.species(1)

fn number(count: Count) -> Clue { :quantity(Quantity { text: "{count}", count }) }
fn counts(clues: [Clue]) -> List<Count> { sightings(clues).map(sighting => sighting.count) }

test "a quantity applies to the next species only" {
  expect counts([number(3), mouse, rat]) == [3, 1]
  expect counts([mouse, number(0), rat, number(5)]) == [1, 0]
}

test "a quantity doesn't reach into the next sentence" {
  expect counts([number(3), :sentence_end, mouse]) == [1]
}

test "of two quantities the nearer counts, even if it can't be read" {
  several = Clue.quantity(Quantity { text: "several", count: none })
  expect counts([several, number(4), mouse]) == [4]
  expect counts([number(4), several, mouse]) == [1]
}
