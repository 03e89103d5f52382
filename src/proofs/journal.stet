// How the batches in a file change as it grows.
part of journal

proof fn adding_a_line(contents: [u8], line: [u8]) {
  require ends_a_line(contents), not line.has('\n')
  claim every batch: Batch {
    has_batch(contents + line + "\n", batch)
      == (has_batch(contents, batch) or is_line_of(line, batch))
  }

  spec longer = contents + line + "\n"
  prove is_line_at(longer, contents.size, contents.size + line.size)
  prove longer[contents.size..contents.size + line.size] == line
  prove every batch: Batch {
    if is_line_of(line, batch) { line.size > 0 and has_batch(longer, batch) }
  }
}

proof fn adding_part_of_a_line(contents: [u8], torn: [u8]) {
  require not torn.has('\n')
  claim every batch: Batch {
    has_batch(contents + torn, batch) == has_batch(contents, batch)
  }
}
