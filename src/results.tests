import ./ledger { Ledger }
import ./samples { answer, enter, three_helpers }

fn results_for(leads_file: Str, book: Ledger) -> Results {
  sheet = sheets.parse(leads_file, three_helpers())
  var work = Desk.new(three_helpers(), sheet.leads, book, 1)
  expect work.dispatch([true, true, true], _ => false).is_empty()
  of(work, sheet.columns, [true, true, true])
}

test "each lead is in one file, with the source of each field" {
  var book = Ledger.new(0)
  enter(edit book, "firms", "domain=x", answer("size=99 region=EU"))
  results = results_for("Domain,Size\nx,10\ny,\n", book)
  headings = "Domain,Size,region,source of domain,source of size,source of region"
  expect results.finished == "{headings}\r\nx,10,EU,team,team,firms\r\n"
  expect results.unfinished
    == "{headings},why unfinished\r\n"
      + "y,,,team,,,\"over budget: the cheapest route costs 5c, with 0c left\"\r\n"
  expect results.finished_count == 1 and results.unfinished_count == 1
}

test "a helper's formula is marked, and the team's value isn't" {
  var book = Ledger.new(0)
  enter(edit book, "firms", "domain=@x", answer("size=-5 region==1+1"))
  expect results_for("domain\n@x\n", book).finished.ends_with("@x,-5,'=1+1,team,firms,firms\r\n")
}

test "any text that a helper gives can be written, and reads back" (text: leads.Filled) {
  expect csv.unescape_formula(without_formula(text)) == text
}

test "a helper's text may begin with a byte-order mark, or have line breaks" {
  text = each("\u{feff}", "\u{feff}EU", "a\rb", "a\r\n\"b\"")
  expect without_formula(text) == text
}
