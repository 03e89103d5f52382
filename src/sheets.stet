// The leads file: a CSV file with a row of headings, and then a row for each lead.
import csv
import unicode
import ./config { Config }
import ./leads { Lead, Notes }

// A column whose heading is blank has no field.
pub data Column { heading: Text, field: Text? }

// The file's own columns come first, and then one for each other field that a helper could add.
pub data Sheet { columns: List<Column>, leads: List<Lead> }

pub type BadHeading = none_at_all | repeated(Text) | reserved(Text)

pub BadHeading is Shown {
  fn text(self) -> LogLine {
    match self {
      :none_at_all => "there's no row of headings"
      :repeated(heading) => "two columns are called {heading}"
      :reserved(heading) => "the results need the heading {heading}, so rename that column"
    }
  }
}

pub const reason_heading = "why unfinished"

spec fn Column.is_named_by_heading(self) -> Bool {
  name = unicode.trim(@heading)
  if @field is some(field) {
    not name.is_empty() and field == unicode.lowered(name)
  } else {
    name.is_empty()
  }
}

pub fn source_heading(field: Str) -> Text { "source of {field}" }

pub fn parse(text: Str, settings: Config) -> Sheet {
  claim if succeeds {
    result.is_reading_of(text) and has_columns_for(result.columns, settings)
  }

  // A `named_reader` would refuse two blank headings that have the same spaces.
  var reader = csv.reader(text, ',')
  if not reader.next() { fail BadHeading.none_at_all }
  proof csv.table_splits_at_first_record(reader.row, csv.without_bom(text, true), ',')
  columns = columns_for(reader.row, settings)
  width = reader.row.size
  spec table = csv.table_of(csv.without_bom(text, true), ',')
  var leads = List<Lead>()
  while reader.next() {
    invariant reader.separator_byte() == ',' and not reader.is_exact()
    invariant leads.size < table.size
      and table[leads.size + 1..] == csv.table_of(reader.remaining(), ',')
    invariant every at, lead in leads { is_lead_of(lead, columns, table[at + 1]) }

    if reader.row.size != width {
      fail csv.ParseError { line: reader.line, kind: :wrong_cell_count }
    }

    leads.push(lead_of(columns, reader.row))
  }

  Sheet { columns, leads }
}

// The columns begin with the file's headings, and there's one lead for each row below them.
pub spec fn Sheet.is_reading_of(self, text: Str) -> Bool {
  table = csv.table_of(csv.without_bom(text, true), ',')
  table.size == @leads.size + 1
    and table[0].size <= @columns.size
    and (every at, heading in table[0] { @columns[at].heading == heading })
    and (every column in @columns { column.is_named_by_heading() })
    and every at, lead in @leads { is_lead_of(lead, @columns, table[at + 1]) }
}

// Each cell that isn't blank is the lead's value of its column's field, or its note if the column
// has no field. The lead has no others.
spec fn is_lead_of(lead: Lead, columns: [Column], row: [[u8]]) -> Bool {
  opaque
  row.size <= columns.size
    and are_notes_of(lead.notes, columns, row)
    and (every at, cell in row {
      if columns[at].field is some(field) { is_blank(cell) or lead.values.get(field)?.text == cell }
    })
    and every field, value in lead.values {
      value.source is :team
        and any at, cell in row { columns[at].field == field and value.text == cell }
    }
}

spec fn are_notes_of(notes: Notes, columns: [Column], row: [[u8]]) -> Bool {
  row.size <= columns.size
    and (every at, cell in row {
      if columns[at].field is none { is_blank(cell) or notes.get(at) == cell }
    })
    and every at, note in notes {
      at < row.size and columns[at].field is none and note == row[at]
    }
}

spec fn is_blank(cell: [u8]) -> Bool {
  cell.size <= Size.max_items() and is_utf8(cell) and unicode.trim(cell).is_empty()
}

// Every field that's wanted, or that a helper could add, has a column to be shown in.
pub spec fn has_columns_for(columns: [Column], settings: Config) -> Bool {
  (every field in settings.wanted {
    any column in columns { column.field == field }
  })
    and every helper in settings.helpers {
      every field in helper.supplies {
        any column in columns { column.field == field }
      }
    }
}

spec fn has_distinct_fields(columns: [Column]) -> Bool {
  every j in 0..columns.size {
    every i in 0..j {
      columns[i].field is none or columns[i].field != columns[j].field
    }
  }
}

fn columns_for(headings: [Text], settings: Config) -> List<Column> {
  claim if succeeds {
    headings.size <= result.size
      and (every at, heading in headings { result[at].heading == heading })
      and (every column in result { column.is_named_by_heading() })
  }

  claim if succeeds {
    has_distinct_fields(result) and has_columns_for(result, settings)
  }

  var columns = List<Column>(), named = Set<Text>()
  for at, heading in headings {
    invariant columns.size == at and are_columns_of(columns, named)
    invariant every done in 0..at { columns[done].heading == headings[done] }

    if unicode.trim(heading).is_empty() {
      columns.push(Column { heading, field: none })
    } else {
      field = config.field_name(heading)
      if not named.add(field) { fail BadHeading.repeated(field) }
      columns.push(Column { heading, field })
    }
  }

  fields = settings.wanted + settings.helpers.flat_map(helper => helper.supplies)
  for at, field in fields {
    invariant columns.size >= headings.size and are_columns_of(columns, named)
    invariant every done, heading in headings { columns[done].heading == heading }
    invariant every done in fields[..at] { named.has(done) }

    if named.add(field) { columns.push(Column { heading: field, field }) }
  }

  for heading in named.map(field => source_heading(field)) + [reason_heading] {
    if named.has(heading) { fail BadHeading.reserved(heading) }
  }

  columns
}

// There's one column for each of these fields, and any others have blank headings.
spec fn are_columns_of(columns: [Column], fields: Set<Text>) -> Bool {
  has_distinct_fields(columns)
    and (every field in fields {
      any column in columns { column.field == field }
    })
    and every column in columns {
      column.is_named_by_heading() and if column.field is some(field) { fields.has(field) }
    }
}

fn lead_of(columns: [Column], row: [Text]) -> Lead {
  proved require row.size <= columns.size and has_distinct_fields(columns)
  claim is_lead_of(result, columns, row)

  var lead = Lead.new(notes_of(columns, row))
  for at, cell in row {
    invariant every done in 0..at {
      if columns[done].field is some(field) {
        is_blank(row[done]) or lead.values.get(field)?.text == row[done]
      }
    }

    invariant every field, value in lead.values {
      value.source is :team
        and any done in 0..at { columns[done].field == field and value.text == row[done] }
    }

    if columns[at].field is some(field) { lead.fill(field, cell, :team) }
  }

  lead
}

fn notes_of(columns: [Column], row: [Text]) -> Notes {
  proved require row.size <= columns.size
  claim are_notes_of(result, columns, row)

  var notes: Notes = Map()
  for at, cell in row {
    if columns[at].field is none and not unicode.trim(cell).is_empty() { notes[at] = cell }
  }

  notes
}
