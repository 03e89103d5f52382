// The leads file: a CSV file with a row of headings, and then a row for each lead.
import csv
import unicode
import ./config { Config }
import ./leads { Lead }

pub data Column { heading: Text, field: Text }

// The file's own columns come first, and then one for each other field that a helper could add.
pub data Sheet { columns: List<Column>, leads: List<Lead> }

pub type BadHeading = none_at_all | repeated(Text) | reserved(Text)

pub BadHeading is Shown {
  fn text(self) -> LogLine {
    match self {
      :none_at_all => "there's no row of headings"
      :repeated(heading) => "two columns are called {heading}"
      :reserved(heading) => "the results need the heading {heading}, so rename that column"
    }
  }
}

pub const reason_heading = "why unfinished"

spec fn Column.is_named_by_heading(self) -> Bool {
  @field == unicode.lowered(unicode.trim(@heading))
}

pub fn Column.source_heading(self) -> Text { "source of {@field}" }

pub fn parse(text: Str, settings: Config) -> Sheet {
  claim if succeeds {
    result.is_reading_of(text) and has_columns_for(result.columns, settings)
  }

  var reader = csv.named_reader(text, ',')
  proof csv.table_splits_at_first_record(reader.names, csv.without_bom(text, true), ',')
  columns = columns_for(reader.names, settings)
  spec table = csv.table_of(csv.without_bom(text, true), ',')
  spec width = reader.names.size
  var leads = List<Lead>()
  while reader.next() {
    invariant reader.names.size == width
      and reader.separator_byte() == ','
      and not reader.is_exact()
    invariant leads.size < table.size
      and table[leads.size + 1..] == csv.table_of(reader.remaining(), ',')
    invariant every at, lead in leads { is_lead_of(lead, columns, table[at + 1]) }

    leads.push(lead_of(columns, reader.row))
  }

  Sheet { columns, leads }
}

// The columns begin with the file's headings, and there's one lead for each row below them.
pub spec fn Sheet.is_reading_of(self, text: Str) -> Bool {
  table = csv.table_of(csv.without_bom(text, true), ',')
  table.size == @leads.size + 1
    and table[0].size <= @columns.size
    and (every at, heading in table[0] { @columns[at].heading == heading })
    and (every column in @columns { column.is_named_by_heading() })
    and every at, lead in @leads { is_lead_of(lead, @columns, table[at + 1]) }
}

// Each cell that isn't blank is the lead's value of its column's field, and the lead has no others.
spec fn is_lead_of(lead: Lead, columns: [Column], row: [[u8]]) -> Bool {
  opaque
  row.size <= columns.size
    and (every at, cell in row {
      is_utf8(cell)
        and (unicode.trim(cell).is_empty() or lead.values.get(columns[at].field)?.text == cell)
    })
    and every field, value in lead.values {
      value.source is :team
        and any at, cell in row { columns[at].field == field and value.text == cell }
    }
}

// Every field that's wanted, or that a helper could add, has a column to be shown in.
pub spec fn has_columns_for(columns: [Column], settings: Config) -> Bool {
  (every field in settings.wanted {
    any column in columns { column.field == field }
  })
    and every helper in settings.helpers {
      every field in helper.supplies {
        any column in columns { column.field == field }
      }
    }
}

spec fn has_distinct_fields(columns: [Column]) -> Bool {
  every j in 0..columns.size {
    every i in 0..j { columns[i].field != columns[j].field }
  }
}

fn columns_for(headings: [Text], settings: Config) -> List<Column> {
  claim if succeeds {
    0 < headings.size <= result.size
      and (every at, heading in headings { result[at].heading == heading })
      and (every column in result { column.is_named_by_heading() })
  }

  claim if succeeds {
    has_distinct_fields(result) and has_columns_for(result, settings)
  }

  if headings.is_empty() { fail BadHeading.none_at_all }
  var columns = Map<Text, Column>()
  for at, heading in headings {
    invariant columns.size == at and is_keyed_by_field(columns)
    invariant every done in 0..at { columns.entry_list()[done].value.heading == headings[done] }

    field = config.field_name(heading)
    if columns.has(field) { fail BadHeading.repeated(field) }
    columns[field] = Column { heading, field }
  }

  fields = settings.wanted + settings.helpers.flat_map(helper => helper.supplies)
  for at, field in fields {
    invariant columns.size >= headings.size and is_keyed_by_field(columns)
    invariant every done, heading in headings {
      columns.entry_list()[done].value.heading == heading
    }

    invariant every done in fields[..at] { columns.has(done) }

    if not columns.has(field) { columns[field] = Column { heading: field, field } }
  }

  for heading in columns.map((_, column) => column.source_heading()) + [reason_heading] {
    if columns.has(heading) { fail BadHeading.reserved(heading) }
  }

  columns.values()
}

spec fn is_keyed_by_field(columns: Map<Text, Column>) -> Bool {
  every field, column in columns { column.field == field and column.is_named_by_heading() }
}

fn lead_of(columns: [Column], row: [Text]) -> Lead {
  proved require row.size <= columns.size and has_distinct_fields(columns)
  claim is_lead_of(result, columns, row)

  var lead = Lead.new()
  for at, cell in row { lead.fill(columns[at].field, cell, :team) }
  lead
}
