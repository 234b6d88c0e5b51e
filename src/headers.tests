test "new names take the last line of the header, so the rows stay on theirs" {
  text = "\r\n\"a\nb\",c\r\n1,2"
  expect header_of(text) == Header { line: 2, cells: ["a\nb", "c"] }
  expect with_names(text, header_of(text), ["", "c"]) == "\n\n,c\n1,2"
  expect with_names("a,b", header_of("a,b"), ["a", ""]) == "a,\n"
  expect header_of("\n").cells.is_empty()
}
