fn parse_row(row: Str) -> List<Note> { parse("site,date,note\n{row}\n") }

test "columns are found by name, and other columns are ignored" {
  notes = parse(
    "\u{feff}Tech, Notes ,DATE,Site\r\nAnn,\"2 mice,\n1 rat\",2026-04-30,Mill\r\n,,,\r\nBo,,2026-05-01,Cafe"
  )
  expect notes.map(note => (note.line, note.site, "{note.date}", note.text))
    == [(2, "Mill", "2026-04-30", "2 mice,\n1 rat"), (5, "Cafe", "2026-05-01", "")]
}

test "a time after the date is ignored" {
  cell = each(" 2026-04-30 ", "2026-04-30 23:30 EST", "2026-04-30T23:30:00-05:00")
  expect "{parse_row("Mill,{cell},rat")[0].date}" == "2026-04-30"
}

test "a site's case and spacing don't matter" {
  expect parse_row(" OLD \u{a0}Mill ,2026-04-30,rat")[0].site_key() == "old mill"
}

test "a row that can't be read is refused" {
  expect parse_row(" ,2026-04-30,rat") fails :no_site(2)
  expect parse_row(
    "Mill,{each("", "2026-02-30", "04/05/2026", "2026-04-301")},rat"
  ) fails :bad_date(2, _)
  expect parse_row(each("Mill,2026-04-30,rat, mouse", "Mill,2026-04-30,\"rat")) fails :bad_csv(_)
}

test "a missing column is named" {
  expect parse(each("", "date,note\n")) fails :no_column("site")
  expect parse("site,date\n") fails :no_column("note")
}
