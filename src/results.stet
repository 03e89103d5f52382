// The two CSV files that a run ends with. Each has a lead's values, and then their sources.
import csv
import ./config
import ./desk { Desk }
import ./leads { Lead, Value }
import ./reasons
import ./sheets { Column }

pub data Results { finished: Text, unfinished: Text, finished_count: Size, unfinished_count: Size }

pub fn of(work: Desk, columns: [Column], in_service: [Bool]) -> Results {
  claim result.finished_count + result.unfinished_count == work.leads.size

  headings = columns.map(column => column.heading) + columns.map(column => column.source_heading())
  var finished = csv.Writer.for_programs(','), unfinished = csv.Writer.for_programs(',')
  finished.write_row(headings)
  unfinished.write_row(headings + [sheets.reason_heading])

  var planner = copy work.planner, finished_count = 0, unfinished_count = 0
  for lead in work.leads {
    if reasons.why_unfinished(edit planner, lead, work.book, in_service) is some(reason) {
      unfinished.write_row(row(lead, columns) + [reason])
      unfinished_count += 1
    } else {
      finished.write_row(row(lead, columns))
      finished_count += 1
    }
  }

  Results {
    finished: finished.take_text(),
    unfinished: unfinished.take_text(),
    finished_count,
    unfinished_count,
  }
}

// The row has the lead's values and then their sources. What the team entered is shown exactly, and
// so is what a helper gave, apart from the marks that keep it from being run as a formula.
spec fn shows(cells: [[u8]], lead: Lead, columns: [Column]) -> Bool {
  cells.size >= 2 * columns.size and every at, column in columns {
    (shown, source) = (cells[at], cells[columns.size + at])
    if lead.values.get(column.field) is some(value) {
      match value.source {
        :team => shown == value.text and source == "team"
        :helper(name) => csv.reads_back_as(shown, value.text, true) and source == name
      }
    } else {
      shown.is_empty() and source.is_empty()
    }
  }
}

fn row(lead: Lead, columns: [Column]) -> List<Text> {
  claim result.size == 2 * columns.size and shows(result, lead, columns)

  columns.map(column => value_cell(lead.values.get(column.field)))
    + columns.map(column => source_cell(lead.values.get(column.field)))
}

fn value_cell(known: read Value?) -> Text {
  value = known else return ""
  match value.source {
    :team => value.text
    :helper(_) => without_formula(value.text)
  }
}

fn source_cell(known: read Value?) -> Text {
  value = known else return ""
  match value.source {
    :team => config.team
    :helper(name) => name
  }
}

// A helper's text comes from outside, so it's marked wherever a spreadsheet would run it. Writing
// the whole file for people would mark the team's own values too, such as the handle @acme.
fn without_formula(text: Str) -> Text {
  claim csv.reads_back_as(result, text, true)

  cells = [Text(text)]
  var writer = csv.Writer.for_people(',')
  writer.write_row(cells)
  proof csv.written_table_grows(writer.pending_text(), "", [cells], 0, writer)
  proof csv.written_table_reads_back(writer.pending_text(), [cells], ',', true)
  rows = csv.rows(writer.take_text(), ',') catch _ { panic("a Writer's text is valid CSV") }
  rows[0][0]
}
