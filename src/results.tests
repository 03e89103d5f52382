import ./ledger { Ledger }
import ./samples { answer, enter, helper, three_helpers }

fn results_for(leads_file: Str, book: Ledger, settings: Config = three_helpers()) -> Results {
  sheet = sheets.parse(leads_file, settings)
  var work = Desk.new(settings, sheet.leads, book, 1)
  in_service = settings.helpers.map(_ => true)
  expect work.dispatch(in_service, _ => false).is_empty()
  of(work, sheet.columns, in_service)
}

test "each lead is in one file, with the source of each field" {
  var book = Ledger.new(0)
  enter(edit book, "firms", "domain=x", answer("size=99 region=EU"))
  results = results_for("Domain,Size\nx,10\ny,\n", book)
  headings = "Domain,Size,region,source of domain,source of size,source of region"
  expect results.finished == "{headings}\r\nx,10,EU,team,team,firms\r\n"
  expect results.unfinished
    == "{headings},why unfinished\r\n"
      + "y,,,team,,,\"over budget: the cheapest route costs 5c, with 0c left\"\r\n"
  expect results.finished_count == 1 and results.unfinished_count == 1
}

test "a helper's formula is marked, and the team's value isn't" {
  var book = Ledger.new(0)
  enter(edit book, "firms", "domain=@x", answer("size=-5 region==1+1"))
  expect results_for("domain\n@x\n", book).finished.ends_with("@x,-5,'=1+1,team,firms,firms\r\n")
}

test "any text that a helper gives can be written, and reads back" (text: leads.Filled) {
  expect csv.unescape_formula(without_formula(text)) == text
}

test "a helper's text may begin with a byte-order mark, or have line breaks" {
  text = each("\u{feff}", "\u{feff}EU", "a\rb", "a\r\n\"b\"")
  expect without_formula(text) == text
}

test "a column with a blank heading stays in its place in both files, and has no source" {
  var book = Ledger.new(0)
  enter(edit book, "firms", "domain=c1.example", answer("size=250 industry=Energy region=EMEA"))
  settings = Config { helpers: [helper("firms", "domain", "size industry region", 5)] }
  file = "domain,,size, ,\nc1.example,call back,,,\n,,40,met at the fair,x\n"
  results = results_for(file, book, settings)

  headings = "domain,,size, ,,industry,region,"
    + "source of domain,source of size,source of industry,source of region"
  expect results.finished
    == "{headings}\r\nc1.example,call back,250,,,Energy,EMEA,team,firms,firms,firms\r\n"
  expect results.unfinished.starts_with(
    "{headings},why unfinished\r\n,,40,met at the fair,x,,,,team,,,\"no route"
  )
}
