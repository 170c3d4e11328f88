// pest-tally --species FILE [--groups FILE] [--labels WORDS] NOTES
import cli
import io
import system
import ./count_table
import ./groups { Groups }
import ./notes
import ./review
import ./season { Legend }
import ./site_labels { SiteLabels }
import ./species

// Counts the species in trap inspection notes, by site and by month.
data Options {
  species: cli.File,  // the species list: on each line, a name and its variants, between commas
  // phrases that move mentions to tables of their own: on each line, as in "Signs: * droppings"
  groups: cli.File?,
  labels: List<Text>,  // more words like "trap" for numbered places, between commas, as in apt,bay
  // a CSV file with the columns site, date and note, or - for standard input
  notes: cli.FileOrDash,
  each_note: Bool,  // also print what each note counted
}

Options is cli.Cli {
  species as "-s --species FILE",
  groups as "--groups FILE",
  labels as "--labels WORDS",
  notes as "NOTES"
}

type Failure { exit_code: u8, message: Text }

const bad_input: u8 = 1
const wrong_option: u8 = 2
const unreadable_input: u8 = 2
const lost_output: u8 = 3

fn read_text(path: Path?, name: Str) -> Text {
  bytes = io.reader_or_stdin(path).read_all() catch e {
    fail Failure { exit_code: unreadable_input, message: e.unquoted() }
  }

  bytes.into_text() else fail invalid(name, "the text isn't UTF-8")
}

fn invalid(file_name: Str, problem: Str) -> Failure {
  Failure { exit_code: bad_input, message: "{file_name}: {problem}" }
}

fn read_groups(file: cli.File) -> Groups {
  text = read_text(file.path(), file.text())
  groups.parse(text) catch e { fail invalid(file.text(), e.message()) }
}

// `values` has one for each use of the option.
fn read_labels(values: [Text]) -> SiteLabels {
  if values.is_empty() { return SiteLabels() }
  site_labels.parse(values.join(",")) catch e {
    fail Failure { exit_code: wrong_option, message: "--labels: {e.message()}" }
  }
}

fn run(options: Options) {
  labels = read_labels(options.labels)
  list_name = options.species.text()
  list_text = read_text(options.species.path(), list_name)
  list = species.parse(list_text) catch e { fail invalid(list_name, e.message()) }
  all_groups = if options.groups is some(file) { read_groups(file) } else { Groups() }

  notes_name = if options.notes.file() is none { "standard input" } else { options.notes.text() }
  export = read_text(options.notes.path(), notes_name)
  all_notes = notes.parse(export) catch e { fail invalid(notes_name, e.message()) }

  counted = season.count(all_notes, list, labels, all_groups)
  legend = Legend { species: list.names, groups: all_groups.titles }
  var output = count_table.format(counted, legend) + review.format(counted, legend)
  if options.each_note { output += review.format_each_note(counted, legend) }
  io.with_stdout(add => add(output)) catch e {
    fail Failure { exit_code: lost_output, message: "the output is incomplete: {e.text()}" }
  }
}

fn main() -> u8 {
  options = cli.read<Options>("pest-tally") catch e { return cli.report(e) }
  run(options) catch failure {
    return io.report(failure.exit_code, "pest-tally: {system.unquoted_line(failure.message)}")
  }

  0
}
