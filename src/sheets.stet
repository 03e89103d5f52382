// The leads file: a CSV file with a row of headings, and then a row for each lead.
import csv
import ./config { Config }
import ./leads { Lead }

pub data Column { heading: Text, field: Text }

// The file's own columns come first, and then one for each other field that a helper could add.
pub data Sheet { columns: List<Column>, leads: List<Lead> }

pub type BadHeading = none_at_all | repeated(Text) | reserved(Text)

pub BadHeading is Shown {
  fn text(self) -> LogLine {
    match self {
      :none_at_all => "there's no row of headings"
      :repeated(heading) => "two columns are called {heading}"
      :reserved(heading) => "the results need the heading {heading}, so rename that column"
    }
  }
}

pub const reason_heading = "why unfinished"

pub fn Column.source_heading(self) -> Text { "source of {@field}" }

pub fn parse(text: Str, settings: Config) -> Sheet {
  var reader = csv.named_reader(text, ',')
  columns = columns_for(reader.names, settings)
  var leads = List<Lead>()
  while reader.next() { leads.push(lead_of(columns, reader.row)) }
  Sheet { columns, leads }
}

fn columns_for(headings: [Text], settings: Config) -> List<Column> {
  if headings.is_empty() { fail BadHeading.none_at_all }
  var columns = Map<Text, Column>()
  for heading in headings {
    field = config.field_name(heading)
    if columns.has(field) { fail BadHeading.repeated(field) }
    columns[field] = Column { heading, field }
  }

  for field in settings.wanted + settings.helpers.flat_map(helper => helper.supplies) {
    if not columns.has(field) { columns[field] = Column { heading: field, field } }
  }

  for heading in columns.map((_, column) => column.source_heading()) + [reason_heading] {
    if columns.has(heading) { fail BadHeading.reserved(heading) }
  }

  columns.values()
}

fn lead_of(columns: [Column], row: [Text]) -> Lead {
  var lead = Lead.new()
  for at, cell in row { lead.fill(columns[at].field, cell, :team) }
  lead
}
