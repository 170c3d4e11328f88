// Adds up the notes' counts.
import time { YearMonth }
import ./counting { Sighting }

// What one note adds. `site` is the key that all of a site's spellings share.
pub data Visit { site: Text, month: YearMonth, sightings: [Sighting] }

// One number in a group's table, or in the main table if `group` is none. Any other field that's
// none stands for all sites, all months or all species.
pub data Cell { group: Size? = none, site: Text?, month: YearMonth?, species: Int? }

// An i128 has room for as many of the largest count as can fit in memory.
pub type Tally { totals: Map<Cell, i128> }

pub fn Tally.total(self, cell: Cell) -> i128 { @totals.get(cell) else 0 }

pub fn of(visits: [Visit]) -> Tally {
  // Every number in every table is the sum of the counts that belong in it.
  claim every cell: Cell {
    result.total(cell) == visits.sum(visit => share(visit, cell))
  }

  var tally = Tally { totals: Map() }
  for visit in visits {
    spec before = tally
    for at, sighting in visit.sightings {
      invariant every cell: Cell {
        tally.total(cell)
          == before.total(cell) + visit.sightings[..at].sum(seen => count_in(visit, seen, cell))
      }

      tally.add_to_months(visit.site, visit.month, sighting)
      tally.add_to_months(none, visit.month, sighting)
    }
  }

  tally
}

fn Tally.add_to_months(edit self, site: Text?, month: YearMonth, sighting: Sighting) {
  group = sighting.group
  @add(Cell { group, site, month, species: sighting.species }, sighting.count)
  @add(Cell { group, site, month, species: none }, sighting.count)
  @add(Cell { group, site, month: none, species: sighting.species }, sighting.count)
  @add(Cell { group, site, month: none, species: none }, sighting.count)
}

fn Tally.add(edit self, cell: Cell, count: Int) { @totals.get_or_insert(cell, 0) += count }

spec fn share(visit: Visit, cell: Cell) -> Int {
  visit.sightings.sum(seen => count_in(visit, seen, cell))
}

spec fn count_in(visit: Visit, sighting: Sighting, cell: Cell) -> Int {
  if belongs(visit, sighting, cell) { sighting.count } else { 0 }
}

spec fn belongs(visit: Visit, sighting: Sighting, cell: Cell) -> Bool {
  cell.group == sighting.group
    and (cell.site is none or cell.site == visit.site)
    and (cell.month is none or cell.month == visit.month)
    and (cell.species is none or cell.species == sighting.species)
}

pub proof fn site_total_is_the_sum_of_its_notes(visits: [Visit], site: Text, group: Size?) {
  claim of(visits).total(Cell { group, site, month: none, species: none })
    == visits.sum(visit => if visit.site == site {
      visit.sightings.sum(seen => if seen.group == group { seen.count } else { 0 })
    } else {
      0
    })
}

pub proof fn order_changes_no_total(visits: [Visit], reordered: [Visit], cell: Cell) {
  require is_permutation(visits, reordered)

  claim of(visits).total(cell) == of(reordered).total(cell)
}

// For each site, month and species, the main table and the groups' add up to the count without
// groups.
pub proof fn tables_add_up(grouped: [Visit], plain: [Visit], group_count: Size, cell: Cell) {
  require cell.group is none, is_grouping_of(grouped, plain, group_count)

  claim of(grouped).total(cell) + in_groups(of(grouped), group_count, cell) == of(plain).total(cell)

  visits_add_up(grouped, plain, group_count, cell)
  totals_are_sums(of(grouped), grouped, group_count, cell)
}

spec fn is_grouping_of(grouped: [Visit], plain: [Visit], group_count: Int) -> Bool {
  grouped.size == plain.size and every at, visit in grouped {
    visit.site == plain[at].site
      and visit.month == plain[at].month
      and visit.sightings.map(seen => counting.without_group(seen)) == plain[at].sightings
      and every seen in visit.sightings {
        if seen.group is some(group) { group < group_count }
      }
  }
}

// The sum of the cell in the first `group_count` groups' tables.
spec fn in_groups(tally: Tally, group_count: Size, cell: Cell) -> Int {
  if group_count == 0 { return 0 }
  in_groups(tally, group_count - 1, cell) + tally.total(Cell { ..cell, group: group_count - 1 })
}

proof fn totals_are_sums(tally: Tally, visits: [Visit], group_count: Size, cell: Cell) {
  require every other: Cell {
    tally.total(other) == visits.sum(visit => share(visit, other))
  }

  claim in_groups(tally, group_count, cell)
    == visits.sum(visit => grouped_share(visit, group_count, cell))

  if group_count > 0 {
    totals_are_sums(tally, visits, group_count - 1, cell)
    one_more_group(visits, group_count - 1, cell)
  }
}

proof fn one_more_group(visits: [Visit], group: Size, cell: Cell) {
  claim visits.sum(visit => grouped_share(visit, group + 1, cell))
    == visits.sum(visit => grouped_share(visit, group, cell))
      + visits.sum(visit => share(visit, Cell { ..cell, group }))

  if visits.size > 0 { one_more_group(visits[..visits.size - 1], group, cell) }
}

proof fn visits_add_up(grouped: [Visit], plain: [Visit], group_count: Size, cell: Cell) {
  require cell.group is none, is_grouping_of(grouped, plain, group_count)

  claim grouped.sum(visit => share(visit, cell))
      + grouped.sum(visit => grouped_share(visit, group_count, cell))
    == plain.sum(visit => share(visit, cell))
}

spec fn grouped_share(visit: Visit, group_count: Int, cell: Cell) -> Int {
  visit.sightings.sum(seen => grouped_count(visit, seen, group_count, cell))
}

// What a mention adds to the cell in the first `group_count` groups' tables.
spec fn grouped_count(visit: Visit, seen: Sighting, group_count: Int, cell: Cell) -> Int {
  if seen.group is some(group) and group < group_count {
    count_in(visit, seen, Cell { ..cell, group })
  } else {
    0
  }
}
