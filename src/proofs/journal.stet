// How the batches in a file change as it grows.
part of journal

proof fn adding_a_line(contents: [u8], line: [u8]) {
  require ends_a_line(contents), not line.has('\n')
  claim every batch: Batch {
    has_batch(contents + line + "\n", batch)
      == (has_batch(contents, batch) or is_line_of(line, batch))
  }

  spec longer = contents + line + "\n"
  prove is_line_at(longer, contents.size, contents.size + line.size)
}
