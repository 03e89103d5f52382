// A CSV file that's being written, which is proved to read back as the rows that it was given.
import csv
import system

pub type Table {
  writer: csv.Writer,
  pub readonly size: Size = 0,                     // The number of rows below the headings.
  pub readonly rows: ProofOnly<List<List<Text>>>,  // The headings come first.
}
  claim @rows.size == @size + 1 and csv.has_valid_row_sizes(@rows)
  claim not @writer.escapes_formulas() and @writer.separator_byte() == ','
  claim csv.is_written_table(@writer.pending_text(), @rows, ',', false)

pub fn Table.new(headings: List<Text>) -> Table {
  proved require not headings.is_empty()
  claim result.rows == [headings]

  var writer = csv.Writer.for_programs(',')
  writer.write_row(headings)
  proof csv.written_table_grows(writer.pending_text(), "", [headings], 0, writer)
  Table { writer, rows: proof_only([headings]) }
}

pub fn Table.add(edit self, cells: List<Text>) {
  proved require not cells.is_empty()
  claim @rows == old @rows + [cells]

  spec earlier = @writer.pending_text()
  @writer.write_row(cells)
  proof csv.written_table_grows(
    @writer.pending_text(),
    earlier,
    @rows + [cells],
    @rows.size,
    @writer,
  )
  @rows = proof_only(@rows + [cells])
  @size += 1
}

pub fn Table.into_text(take self) -> Text {
  claim is_csv(result) and csv.table_of(result, ',') == @rows

  proof csv.written_table_reads_back(@writer.pending_text(), @rows, ',', false)
  var writer = take @writer
  writer.take_text()
}

pub spec fn is_csv(text: [u8]) -> Bool { csv.is_table(text, ',', system.no_limit) }
