// The two CSV files that a run ends with. Each has a lead's values, and then their sources.
import csv
import ./config { Config }
import ./desk { Desk }
import ./leads { Lead, Value }
import ./reasons
import ./sheets { Column }
import ./tables { Table }

pub data Results { finished: Text, unfinished: Text, finished_count: Size, unfinished_count: Size }

pub fn of(work: Desk, columns: [Column], in_service: [Bool]) -> Results {
  proved require not columns.is_empty()
  claim result.finished_count + result.unfinished_count == work.leads.size
  claim result.accounts_for(work.leads, work.planner.config, columns)

  fields = columns.filter_map(column => column.field)
  headings =
    columns.map(column => column.heading) + fields.map(field => sheets.source_heading(field))
  var finished = Table.new(headings), unfinished = Table.new(headings + [sheets.reason_heading])
  var planner = copy work.planner
  for at, lead in work.leads {
    spec settings = work.planner.config

    invariant identical(planner.config, settings)
    invariant lists(
      finished.rows,
      work.leads[..at].filter(one => is_complete(one, settings)),
      columns,
      false,
    )
    invariant lists(
      unfinished.rows,
      work.leads[..at].filter(one => not is_complete(one, settings)),
      columns,
      true,
    )

    if reasons.why_unfinished(edit planner, lead, work.book, in_service) is some(reason) {
      unfinished.add(row(lead, columns, fields) + [reason])
    } else {
      finished.add(row(lead, columns, fields))
    }
  }

  Results {
    finished_count: finished.size,
    unfinished_count: unfinished.size,
    finished: finished.into_text(),
    unfinished: unfinished.into_text(),
  }
}

// Read as CSV, one file has the leads that have every wanted field, and the other has the rest.
pub spec fn Results.accounts_for(self, leads: [Lead], settings: Config, columns: [Column]) -> Bool {
  complete = leads.filter(lead => is_complete(lead, settings))
  others = leads.filter(lead => not is_complete(lead, settings))
  tables.is_csv(@finished)
    and tables.is_csv(@unfinished)
    and lists(csv.table_of(@finished, ','), complete, columns, false)
    and lists(csv.table_of(@unfinished, ','), others, columns, true)
    and @finished_count == complete.size
    and @unfinished_count == others.size
}

spec fn is_complete(lead: Lead, settings: Config) -> Bool {
  every field in settings.wanted { lead.values.has(field) }
}

// The table has the headings, and then one row for each lead, in order.
spec fn lists(table: [[[u8]]], leads: [Lead], columns: [Column], has_reasons: Bool) -> Bool {
  fields = columns.filter_map(column => column.field)
  width = columns.size + fields.size + Int(has_reasons)
  table.size == leads.size + 1
    and (every cells in table { cells.size == width })
    and (every at, column in columns { table[0][at] == column.heading })
    and (every at, field in fields { table[0][columns.size + at] == "source of " + field })
    and every at, lead in leads {
      shows(table[at + 1], lead, columns, fields)
        and not (has_reasons and table[at + 1][width - 1].is_empty())
    }
}

// The row has a cell for each column, and then the source of each field. What the team entered is
// shown exactly, and so is what a helper gave, apart from the marks that stop a formula.
spec fn shows(cells: [[u8]], lead: Lead, columns: [Column], fields: [Text]) -> Bool {
  cells.size >= columns.size + fields.size
    and (every at, column in columns {
      if column.field is some(field) {
        shows_value(cells[at], lead.values.get(field))
      } else {
        cells[at] == (lead.notes.get(at) else "")
      }
    })
    and every at, field in fields {
      shows_source(cells[columns.size + at], lead.values.get(field))
    }
}

spec fn shows_value(cell: [u8], known: Value?) -> Bool {
  value = known else return cell.is_empty()
  if value.source is :team { cell == value.text } else { csv.reads_back_as(cell, value.text, true) }
}

spec fn shows_source(cell: [u8], known: Value?) -> Bool {
  value = known else return cell.is_empty()
  if value.source is :helper(name) { cell == name } else { cell == "team" }
}

fn row(lead: Lead, columns: [Column], fields: [Text]) -> List<Text> {
  claim result.size == columns.size + fields.size and shows(result, lead, columns, fields)

  List.filled_by(columns.size, at => column_cell(lead, columns[at], at))
    + fields.map(field => source_cell(lead.values.get(field)))
}

fn column_cell(lead: Lead, column: Column, at: Size) -> Text {
  if column.field is some(field) { return value_cell(lead.values.get(field)) }
  note = lead.notes.get(at) else return ""
  note
}

fn value_cell(known: read Value?) -> Text {
  value = known else return ""
  match value.source {
    :team => value.text
    :helper(_) => without_formula(value.text)
  }
}

fn source_cell(known: read Value?) -> Text {
  value = known else return ""
  match value.source {
    :team => config.team
    :helper(name) => name
  }
}

// A helper's text comes from outside, so it's marked wherever a spreadsheet would run it. Writing
// the whole file for people would mark the team's own values too, such as the handle @acme.
fn without_formula(text: Str) -> Text {
  claim csv.reads_back_as(result, text, true)

  cells = [Text(text)]
  var writer = csv.Writer.for_people(',')
  writer.write_row(cells)
  proof csv.written_table_grows(writer.pending_text(), "", [cells], 0, writer)
  proof csv.written_table_reads_back(writer.pending_text(), [cells], ',', true)
  rows = csv.rows(writer.take_text(), ',') catch _ { panic("a Writer's text is valid CSV") }
  rows[0][0]
}
