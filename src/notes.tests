fn parse_row(row: Str) -> List<Note> { parse("site,date,note\n{row}\n") }

test "columns are found by name, and other columns are ignored" {
  notes = parse(
    "\u{feff}Tech, Notes ,DATE,Site\r\nAnn,\"2 mice,\n1 rat\",2026-04-30,Mill\r\n,,,\r\nBo,,2026-05-01,Cafe"
  )
  expect notes.map(note => (note.line, note.site, "{note.date}", note.text))
    == [(2, "Mill", "2026-04-30", "2 mice,\n1 rat"), (5, "Cafe", "2026-05-01", "")]
}

test "ignored columns may share a name" {
  expect parse("site,date,note,photo,photo\nMill,2026-04-30,rat,a,b")[0].text == "rat"
}

table Extra  | header: Str {
  photo      | "photo"
  loud_photo | " PHOTO"
  unnamed    | ""
  blank      | " "
}

fn cells(extras: [Extra]) -> Text { extras.map(extra => "{extra.header},").join("") }

test "no other columns change a note" (first: List<Extra>, second: List<Extra>) {
  header = "{cells(first)}site,date,{cells(second)}note"
  row = "{"x,".repeat(first.size)}Mill,2026-04-30,{"x,".repeat(second.size)}rat"
  expect parse("{header}\n{row}") == parse_row("Mill,2026-04-30,rat")
}

test "a column that's needed can't be there twice" {
  header = each(
    "site,date,note,Site",
    "site,date,date,note",
    "note,site,date,note",
    "site,date,notes,notes",
  )
  expect parse("{header}\n") fails :bad_csv(csv.ParseError { line: 1, kind: :duplicate_column })
}

test "a file is read just when it has one column of notes, however that's spelled" {
  headers: List<Text> = ["note", " NOTE", "notes", "Notes ", "notes 2"]
  for first in headers {
    for second in headers {
      for third in headers {
        of_notes = [first, second, third].count(header => header != "notes 2")
        is_read = { parse("{first},site,{second},date,{third}\n").is_empty() } catch _ { false }
        expect is_read == (of_notes == 1)
      }
    }
  }
}

test "a time after the date is ignored" {
  cell = each(" 2026-04-30 ", "2026-04-30 23:30 EST", "2026-04-30T23:30:00-05:00")
  expect "{parse_row("Mill,{cell},rat")[0].date}" == "2026-04-30"
}

test "a site's case and spacing don't matter" {
  expect parse_row(" OLD \u{a0}Mill ,2026-04-30,rat")[0].site_key() == "old mill"
}

test "a site with an invisible character is the same site" {
  expect parse_row("Mill\u{200b},2026-04-30,rat")[0].site_key() == "mill"
  expect parse_row("\u{200b},2026-04-30,rat") fails :no_site(2)
}

test "no invisible character makes a site, or tells two apart" {
  for code in 0..0xe1000 {
    c = Char.of(u32(code)) else continue
    if not unicode.is_default_ignorable(c) { continue }
    site = "{c} Old {c} Cafe{c}\u{301}{c}"
    expect parse_row("{site},2026-04-30,rat")[0].site_key() == "old café"
    expect parse_row("{c} {c},2026-04-30,rat") fails :no_site(2)
  }
}

test "a row that can't be read is refused" {
  expect parse_row(" ,2026-04-30,rat") fails :no_site(2)
  expect parse_row(
    "Mill,{each("", "2026-02-30", "04/05/2026", "2026-04-301")},rat"
  ) fails :bad_date(2, _)
  expect parse_row(each("Mill,2026-04-30,rat, mouse", "Mill,2026-04-30,\"rat")) fails :bad_csv(_)
}

test "a missing column is named" {
  expect parse(each("", "date,note\n")) fails :no_column("site")
  expect parse("site,date\n") fails :no_column("note")
}

// `lines` is how many lines of the file the row takes.
table Row    | text: Str                     | lines: Int | note: Str? {
  plain      | "Mill,2026-04-30,rat"         | 1          | "rat"
  wrapped    | "Mill,2026-04-30,\"a,\n\nb\"" | 3          | "a,\n\nb"
  no_note    | "Mill,2026-04-30,"            | 1          | ""
  blank      | " ,, "                        | 1          | none
  empty_line | ""                            | 1          | none
}

fn export_of(rows: [Row]) -> Text { rows.map(row => "{row.text}\n").join("") }

test "every row that isn't blank becomes a note, with its own line" (rows: List<Row>) {
  var expected = List<(Int, Text)>(), line = 2
  for row in rows {
    if row.note is some(note) { expected.push((line, note)) }
    line += row.lines
  }

  expect parse_row(export_of(rows)).map(note => (note.line, note.text)) == expected
}

table BadRow | text: Str {
  no_site    | ",2026-04-30,rat"
  no_date    | "Mill,,rat"
  bad_date   | "Mill,2026-13-01,rat"
  only_site  | "Mill,,"
  only_date  | ",2026-04-30,"
  only_note  | ",,rat"
  short      | "Mill,2026-04-30"
  long       | "Mill,2026-04-30,rat,mouse"
  stray      | "Mill,2026-04-30,3\" rat"
}

test "a bad row is refused wherever it is" (before: List<Row>, bad: BadRow, after: List<Row>) {
  line = 2 + before.sum(row => row.lines)
  _ = parse_row("{export_of(before)}{bad.text}\n{export_of(after)}") catch e {
    expect "{e.message().replace(":", "")} ".contains("line {line} ")
    return
  }

  panic("the row was passed over")
}
