// Gives each species in a note its count.

// What matters in a note, in the order that it was written.
pub type Clue = species(Int) | quantity(Quantity) | sentence_end

// `count` is none if the words, which are in `text`, couldn't be read as a number. `is_far` says
// that something comes before the next species that the number may be about instead. It's for the
// review, and has no effect on any count. Nor has `number_end`, which is the byte offset in the
// note where a number ends. It's none for a quantity that isn't a number, such as "a" or "no".
pub data Quantity { text: Text, count: Count?, is_far: Bool = false, number_end: Int? = none }

pub type Count = Int where it >= 0

// One mention of a species. `at` and `quantity_at` are positions in the clues. `group` is none
// if it's in the main table. The last two fields are marks for the review, and change no count.
pub data Sighting {
  species: Int,
  count: Count,
  at: Size,
  quantity_at: Size?,
  group: Size? = none,
  no_or_none: Text? = none,        // the word in its sentence that may mean there were none
  may_hide_animals: Bool = false,  // its group may have taken animals out of the main table
}

pub fn sightings(clues: [Clue]) -> List<Sighting> {
  // Each mention of a species is counted exactly once, and nothing else is.
  claim every sighting in result {
    sighting.at < clues.size and clues[sighting.at] == :species(sighting.species)
  }

  claim every at, clue in clues {
    if clue is :species(_) {
      any sighting in result { sighting.at == at }
    }
  }

  claim result.size == clues.count(clue => clue is :species(_))
  claim every i in 0..result.size {
    every j in 0..i { result[j].at < result[i].at }
  }

  // A quantity only applies to the nearest species after it in its sentence.
  claim every sighting in result {
    if sighting.quantity_at is some(from) { reaches(clues, from, sighting.at) }
  }

  // A species that any quantity reaches takes the nearest one.
  claim every sighting in result {
    every from in 0..sighting.at {
      if reaches(clues, from, sighting.at) { sighting.quantity_at is some(taken) and taken >= from }
    }
  }

  // It counts as that quantity, or as one if there's none or it can't be read.
  claim every sighting in result { has_right_count(clues, sighting) }

  // No quantity is counted twice.
  claim every a in result {
    every b in result {
      if a.quantity_at is not none and a.quantity_at == b.quantity_at { a.at == b.at }
    }
  }

  // Groups and marks are added later.
  claim every seen in result {
    seen.group is none and seen.no_or_none is none and not seen.may_hide_animals
  }

  var found = List<Sighting>()
  for at, clue in clues {
    :species(species) = clue else continue
    if at > 0 and clues[at - 1] is :quantity(quantity) {
      found.push(Sighting { species, count: quantity.count else 1, at, quantity_at: at - 1 })
    } else {
      found.push(Sighting { species, count: 1, at, quantity_at: none })
    }
  }

  found
}

pub spec fn without_group(seen: Sighting) -> Sighting {
  Sighting { ..seen, group: none, may_hide_animals: false }
}

// Whether there's a quantity at `from`, and no species or end of a sentence between it and `to`.
spec fn reaches(clues: [Clue], from: Int, to: Int) -> Bool {
  0 <= from < to <= clues.size
    and clues[from] is :quantity(_)
    and every between in from + 1..to { clues[between] is not :species(_) | :sentence_end }
}

spec fn has_right_count(clues: [Clue], sighting: Sighting) -> Bool {
  from = sighting.quantity_at else return sighting.count == 1
  clues.get(from) is some(:quantity(quantity)) and sighting.count == (quantity.count else 1)
}
