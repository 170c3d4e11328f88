// Lays out the tables of counts, with a row for each site and species, and a column for each month.
import time { YearMonth }
import unicode { Align }
import ./season { CountedNote, Legend }
import ./tally { Cell, Tally, Visit }

// The rows for one site, or for all sites if `site` is none.
type Block {
  site: Text?,
  title: Text,
  months: Set<YearMonth> = Set(),
  species_in_group: Map<Size?, Set<Int>> = Map(),
}

// What all the tables are made from.
type Summary { totals: Tally, months: List<YearMonth>, blocks: List<Block> }

// The main table comes first, and then each group's, under its title.
pub fn format(notes: [CountedNote], legend: Legend) -> Text {
  visits = notes.map(counted => Visit {
    site: counted.note.site_key(),
    month: counted.note.date.year_month(),
    sightings: counted.sightings,
  })

  summary = Summary {
    totals: tally.of(visits),
    months: Set.of(visits.map(visit => visit.month)).keys().sorted(),
    blocks: blocks(notes, visits),
  }

  var output = summary.format(none, legend.species)
  for group, title in legend.groups {
    // As a cell, a title can't send escapes to the terminal.
    output.add("\n{unicode.format_table([[title]], [])}{summary.format(group, legend.species)}")
  }

  output
}

fn Summary.format(self, group: Size?, species_names: [Text]) -> Text {
  var header: List<Text> = ["Site", "Species"]
  for month in @months { header.push("{month}") }
  header.push("Total")

  var rows: List<List<Text>> = [header]
  for at, block in @blocks {
    if at > 0 { rows.push([]) }
    for species in block.species_in(group) {
      rows.push([block.title, species_names[species]] + @counts(group, block, species))
    }

    rows.push([block.title, "All species"] + @counts(group, block, none))
  }

  unicode.format_table(rows, List.filled_by(@months.size + 3, at => if at < 2 {
    Align.left
  } else {
    Align.right
  }))
}

// A site's title is the first of its spellings in sorted order, so that it doesn't depend on the
// order of the notes.
fn blocks(notes: [CountedNote], visits: [Visit]) -> List<Block> {
  var sites = Map<Text, Block>(), all_sites = Block { site: none, title: "All sites" }
  for at, visit in visits {
    spelling = notes[at].note.site
    edit block =
      sites.get_or_insert_by(visit.site, () => Block { site: visit.site, title: spelling })
    if spelling < block.title { block.title = spelling }
    block.include(visit)
    all_sites.include(visit)
  }

  sites.keys().sorted().map(key => sites[key]) + [all_sites]
}

fn Block.include(edit self, visit: Visit) {
  @months.add(visit.month)
  for sighting in visit.sightings {
    @species_in_group.get_or_insert(sighting.group, Set()).add(sighting.species)
  }
}

fn Block.species_in(self, group: Size?) -> List<Int> {
  species = @species_in_group.get(group) else return []
  species.keys().sorted()
}

// A month without notes gets a dash, since a 0 would say that someone looked.
fn Summary.counts(self, group: Size?, block: Block, species: Int?) -> List<Text> {
  var cells = List<Text>()
  for month in @months {
    count = @totals.total(Cell { group, site: block.site, month, species })
    cells.push(if block.months.has(month) { "{count}" } else { "-" })
  }

  cells.push("{@totals.total(Cell { group, site: block.site, month: none, species })}")
  cells
}
