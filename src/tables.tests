test "cells with commas, quotes and line breaks are quoted" {
  var table = Table.new(["a", "b"])
  table.add(["x,y", "\"z\"\n"])
  table.add(["", "=1"])
  expect table.size == 2
  expect table.into_text() == "a,b\r\n\"x,y\",\"\"\"z\"\"\n\"\r\n,=1\r\n"
}
