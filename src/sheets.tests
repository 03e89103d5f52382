import csv
import ./samples { lead_with, three_helpers }

test "a blank cell is a missing field, and a heading's case and spaces don't matter" {
  sheet = parse("\u{feff}Email, Size \r\na,10\r\n\r\nb, \r\n", three_helpers())
  expect sheet.leads == [lead_with("email=a size=10"), lead_with("email=b")]
  expect sheet.columns.map(column => column.heading) == ["Email", " Size ", "region", "domain"]
}

test "an empty line isn't a lead, but a row of blank cells is" {
  expect parse("email,size\n\n,\n", three_helpers()).leads == [Lead.new()]
}

test "a quoted cell is kept as it was entered" {
  sheet = parse("name\n\" Acme, \"\"Inc\"\"\nUK\"\n", three_helpers())
  expect sheet.leads[0].values["name"].text == " Acme, \"Inc\"\nUK"
}

test "a column with a blank heading is no field, even if it's the only one" {
  sheet = parse(" \ncall back\n", three_helpers())
  expect sheet.columns[0] == Column { heading: " ", field: none }
  expect sheet.leads[0].values.is_empty() and sheet.leads[0].notes[0] == "call back"
}

test "headings that would be ambiguous are refused" {
  expect parse("size,SIZE\n", three_helpers()) fails BadHeading.repeated("size")
  expect parse(",size, ,size\n", three_helpers()) fails BadHeading.repeated("size")
  expect parse("Source of size\n", three_helpers()) fails BadHeading.reserved("source of size")
  expect parse("why unfinished\n", three_helpers()) fails BadHeading.reserved("why unfinished")
  expect parse("", three_helpers()) fails BadHeading.none_at_all
}

test "a row with too few or too many cells is refused" {
  expect parse("a,b\n1,2\n{each("1", "1,2,3")}\n", three_helpers()) fails csv.ParseError {
    line: 3,
    ..,
  }
}
