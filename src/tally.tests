const april = YearMonth { year: 2026, month: 4 }
const may = YearMonth { year: 2026, month: 5 }

fn seen(counts: [(Int, Int)]) -> List<Sighting> {
  counts.map(((species, count)) => Sighting { species, count, at: 0, quantity_at: none })
}

test "counts add up by site, month and species" {
  tally = of([
    Visit { site: "cafe", month: april, sightings: seen([(0, 1), (1, 2), (0, 4)]) },
    Visit { site: "mill", month: april, sightings: seen([(0, 8)]) },
    Visit { site: "cafe", month: may, sightings: seen([(0, 16)]) },
  ])
  expect tally.total(Cell { site: "cafe", month: april, species: 0 }) == 5
  expect tally.total(Cell { site: "cafe", month: none, species: none }) == 23
  expect tally.total(Cell { site: none, month: april, species: 0 }) == 13
  expect tally.total(Cell { site: none, month: none, species: none }) == 31
  expect tally.total(Cell { site: "mill", month: may, species: none }) == 0
}

test "the largest counts add up exactly" {
  sightings = seen([(0, Int.max_value()), (0, Int.max_value())])
  tally = of([Visit { site: "cafe", month: april, sightings }])
  expect "{tally.total(Cell { site: none, month: none, species: 0 })}" == "18446744073709551614"
}
