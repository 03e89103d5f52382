// The two CSV files that a run ends with. Each has a lead's values, and then their sources.
import csv
import ./config { Config }
import ./desk { Desk }
import ./leads { Lead, Value }
import ./reasons
import ./sheets { Column }
import ./tables { Table }

pub data Results { finished: Text, unfinished: Text, finished_count: Size, unfinished_count: Size }

pub fn of(work: Desk, columns: [Column], in_service: [Bool]) -> Results {
  proved require not columns.is_empty()
  claim result.finished_count + result.unfinished_count == work.leads.size
  claim result.is_report_on(work.leads, work.planner.config, columns)

  headings = columns.map(column => column.heading) + columns.map(column => column.source_heading())
  var finished = Table.new(headings), unfinished = Table.new(headings + [sheets.reason_heading])
  var planner = copy work.planner
  for at, lead in work.leads {
    spec settings = work.planner.config

    invariant identical(planner.config, settings)
    invariant lists(
      finished.rows,
      work.leads[..at].filter(one => is_complete(one, settings)),
      columns,
      false,
    )
    invariant lists(
      unfinished.rows,
      work.leads[..at].filter(one => not is_complete(one, settings)),
      columns,
      true,
    )

    if reasons.why_unfinished(edit planner, lead, work.book, in_service) is some(reason) {
      unfinished.add(row(lead, columns) + [reason])
    } else {
      finished.add(row(lead, columns))
    }
  }

  Results {
    finished_count: finished.size,
    unfinished_count: unfinished.size,
    finished: finished.into_text(),
    unfinished: unfinished.into_text(),
  }
}

// Read as CSV, one file has the leads that have every wanted field, and the other has the rest.
pub spec fn Results.is_report_on(self, leads: [Lead], settings: Config, columns: [Column]) -> Bool {
  complete = leads.filter(lead => is_complete(lead, settings))
  others = leads.filter(lead => not is_complete(lead, settings))
  tables.is_csv(@finished)
    and tables.is_csv(@unfinished)
    and lists(csv.table_of(@finished, ','), complete, columns, false)
    and lists(csv.table_of(@unfinished, ','), others, columns, true)
    and @finished_count == complete.size
    and @unfinished_count == others.size
}

spec fn is_complete(lead: Lead, settings: Config) -> Bool {
  every field in settings.wanted { lead.values.has(field) }
}

// The table has the headings, and then one row for each lead, in order.
spec fn lists(table: [[[u8]]], leads: [Lead], columns: [Column], has_reasons: Bool) -> Bool {
  width = 2 * columns.size + Int(has_reasons)
  table.size == leads.size + 1
    and (every cells in table { cells.size == width })
    and (every at, column in columns {
      table[0][at] == column.heading and table[0][columns.size + at] == "source of " + column.field
    })
    and every at, lead in leads {
      shows(table[at + 1], lead, columns)
        and not (has_reasons and table[at + 1][width - 1].is_empty())
    }
}

// The row has the lead's values and then their sources. What the team entered is shown exactly, and
// so is what a helper gave, apart from the marks that keep it from being run as a formula.
spec fn shows(cells: [[u8]], lead: Lead, columns: [Column]) -> Bool {
  cells.size >= 2 * columns.size and every at, column in columns {
    (shown, source) = (cells[at], cells[columns.size + at])
    if lead.values.get(column.field) is some(value) {
      match value.source {
        :team => shown == value.text and source == "team"
        :helper(name) => csv.reads_back_as(shown, value.text, true) and source == name
      }
    } else {
      shown.is_empty() and source.is_empty()
    }
  }
}

fn row(lead: Lead, columns: [Column]) -> List<Text> {
  claim result.size == 2 * columns.size and shows(result, lead, columns)

  columns.map(column => value_cell(lead.values.get(column.field)))
    + columns.map(column => source_cell(lead.values.get(column.field)))
}

fn value_cell(known: read Value?) -> Text {
  value = known else return ""
  match value.source {
    :team => value.text
    :helper(_) => without_formula(value.text)
  }
}

fn source_cell(known: read Value?) -> Text {
  value = known else return ""
  match value.source {
    :team => config.team
    :helper(name) => name
  }
}

// A helper's text comes from outside, so it's marked wherever a spreadsheet would run it. Writing
// the whole file for people would mark the team's own values too, such as the handle @acme.
fn without_formula(text: Str) -> Text {
  claim csv.reads_back_as(result, text, true)

  cells = [Text(text)]
  var writer = csv.Writer.for_people(',')
  writer.write_row(cells)
  proof csv.written_table_grows(writer.pending_text(), "", [cells], 0, writer)
  proof csv.written_table_reads_back(writer.pending_text(), [cells], ',', true)
  rows = csv.rows(writer.take_text(), ',') catch _ { panic("a Writer's text is valid CSV") }
  rows[0][0]
}
