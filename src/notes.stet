// Reads the exported notes.
import csv
import time { Date }
import unicode

// `line` is where the note's row starts in the file.
pub data Note { line: Int, site: Text, date: Date, text: Text }

pub type ExportError =
  | bad_csv(csv.ParseError)
  | no_column(Text)
  | note_and_notes
  | no_site(line: Int)
  | bad_date(line: Int, cell: Text)

pub fn ExportError.message(self) -> Text {
  match self {
    :bad_csv(e) => e.text()
    :no_column(name) => "the first row has no \"{name}\" column. It needs site, date and note"
    :note_and_notes => "the first row has both a \"note\" and a \"notes\" column. Keep just one"
    :no_site(line) => "line {line}: the site is blank"
    :bad_date(line, cell) => "line {line}: \"{cell}\" isn't a date such as 2026-04-30"
  }
}

// Fails at the first row that can't be read, since a table without that row would be wrong.
pub fn parse(export: Str) -> List<Note> {
  read_rows(export) catch csv.ParseError(e) { fail ExportError.bad_csv(e) }
}

fn read_rows(export: Str) -> List<Note> {
  // `csv.named_reader` would refuse two columns of one name, even if both are ignored.
  var reader = csv.reader(export, ',')
  names: List<Text> = if reader.next() { reader.row.map(unicode.name_key) } else { [] }
  site_at = column(names, "site", reader.line)
  date_at = column(names, "date", reader.line)
  text_at = column_of_notes(names, reader.line)

  var notes = List<Note>()
  while reader.next() {
    line = reader.line
    if reader.row.size != names.size { fail csv.ParseError { line, kind: :wrong_cell_count } }
    if reader.row.all(cell => cell.is_blank()) { continue }  // Spreadsheets export such rows.
    site = unicode.words(reader.row[site_at]).list().join(" ")
    if key_of(site).is_empty() { fail ExportError.no_site(line) }
    date = read_date(reader.row[date_at]) else fail ExportError.bad_date(line, reader.row[date_at])
    notes.push(Note { line, site, date, text: reader.row[text_at] })
  }

  notes
}

fn column_of_notes(names: [Text], line: Size) -> Size {
  // The column that's read is the only one that holds notes, so none is dropped.
  claim if succeeds {
    result < names.size and every at, name in names { (name is "note" | "notes") == (at == result) }
  }

  if names.has("note") and names.has("notes") { fail ExportError.note_and_notes }
  column(names, if names.has("notes") { "notes" } else { "note" }, line)
}

fn column(names: [Text], name: Str, line: Size) -> Size {
  if names.count(other => other == name) > 1 {
    fail csv.ParseError { line, kind: :duplicate_column }
  }

  names.find(name) else fail ExportError.no_column(name)
}

const before_time = ascii_set("T ")

// A time may follow the date. It's ignored along with its zone, so a note stays in the month that
// the technician saw.
fn read_date(cell: Str) -> Date? {
  Date.parse(try unicode.trim(cell).split_in(before_time).first())
}

pub fn Note.site_key(self) -> Text { key_of(@site) }

// Spellings of a site that differ only in case, spacing or invisible characters share a key.
fn key_of(site: Str) -> Text {
  visible = unicode.split_where(site, unicode.is_default_ignorable).join("")
  unicode.name_key(unicode.words(visible).join(" "))
}
