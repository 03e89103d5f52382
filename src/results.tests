import unicode
import ./ledger { Ledger }
import ./samples { answer, enter, helper, three_helpers }

fn results_for(leads_file: Str, book: Ledger, settings: Config = three_helpers()) -> Results {
  sheet = sheets.parse(leads_file, settings)
  var work = Desk.new(settings, sheet.leads, book, 1)
  in_service = settings.helpers.map(_ => true)
  expect work.dispatch(in_service, _ => false).is_empty()
  of(work, sheet.columns, in_service)
}

test "each lead is in one file, with the source of each field" {
  var book = Ledger.new(0)
  enter(edit book, "firms", "domain=x", answer("size=99 region=EU"))
  results = results_for("Domain,Size\nx,10\ny,\n", book)
  headings = "Domain,Size,region,source of domain,source of size,source of region"
  expect results.finished == "{headings}\r\nx,10,EU,team,team,firms\r\n"
  expect results.unfinished
    == "{headings},why unfinished\r\n"
      + "y,,,team,,,\"over budget: the cheapest route costs 5c, with 0c left\"\r\n"
  expect results.finished_count == 1 and results.unfinished_count == 1
}

test "a helper's formula is marked, and the team's value isn't" {
  var book = Ledger.new(0)
  enter(edit book, "firms", "domain=@x", answer("size=-5 region==1+1"))
  expect results_for("domain\n@x\n", book).finished.ends_with("@x,-5,'=1+1,team,firms,firms\r\n")
}

test "any text that a helper gives can be written, and reads back" (text: leads.Filled) {
  expect csv.unescape_formula(without_formula(text)) == text
}

test "a helper's text may begin with a byte-order mark, or have line breaks" {
  text = each("\u{feff}", "\u{feff}EU", "a\rb", "a\r\n\"b\"")
  expect without_formula(text) == text
}

test "a column with a blank heading stays in its place in both files, and has no source" {
  var book = Ledger.new(0)
  enter(edit book, "firms", "domain=c1.example", answer("size=250 industry=Energy region=EMEA"))
  settings = Config { helpers: [helper("firms", "domain", "size industry region", 5)] }
  file = "domain,,size, ,\nc1.example,call back,,,\n,,40,met at the fair,x\n"
  results = results_for(file, book, settings)

  headings = "domain,,size, ,,industry,region,"
    + "source of domain,source of size,source of industry,source of region"
  expect results.finished
    == "{headings}\r\nc1.example,call back,250,,,Energy,EMEA,team,firms,firms,firms\r\n"
  expect results.unfinished.starts_with(
    "{headings},why unfinished\r\n,,40,met at the fair,x,,,,team,,,\"no route"
  )
}

table Blank | heading: Str {
  empty     | ""
  space     | " "
  wide      | "\t\u{a0}"
}

// Unless its heading is blank, it's a field that no helper knows.
data SampleColumn { blank: Blank?, cell: Text }

test "every cell comes out in its own column, with or without a heading" (
  sample: List<SampleColumn>,
  size_at: u8,
) {
  var headings = List<Text>()
  for at, column in sample { headings.push(column.blank?.heading else "f{at}") }

  // Only the first lead has the size that's wanted.
  var first = sample.map(column => column.cell), second = sample.map(column => column.cell)
  place = Int(size_at) % (sample.size + 1)
  headings.insert(place, "size")
  first.insert(place, "=1")
  second.insert(place, " ")

  var writer = csv.Writer.for_programs(',')
  for cells in [headings, first, second] { writer.write_row(cells) }
  results = results_for(writer.take_text(), Ledger.new(0), Config { wanted: ["size"], helpers: [] })
  expect csv.rows(results.finished, ',') == table_for(headings, first)
  without_reasons = csv.rows(results.unfinished, ',').map(cells => copy cells[..cells.size - 1])
  expect without_reasons == table_for(headings, second)
}

// What the results should be for one row in which nothing was looked up.
fn table_for(headings: [Text], entered: [Text]) -> List<List<Text>> {
  var top = copy headings
  var cells = entered.map(cell => if unicode.trim(cell).is_empty() { Text("") } else { cell })
  for at, heading in headings {
    if unicode.trim(heading).is_empty() { continue }
    top.push("source of {heading}")
    cells.push(if cells[at].is_empty() { "" } else { "team" })
  }

  [top, cells]
}
