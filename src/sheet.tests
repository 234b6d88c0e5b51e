test "a line of spaces and tabs is emptied, unless it's inside a quoted cell" {
  expect without_padding(" \t\r\n\"a\"\"\n \nb\" \n \n\t") == "\r\n\"a\"\"\n \nb\"\n\n"
}

test "any other line is left for the reader to judge" {
  text = each(" a , b ", "\u{a0}\n", " \r \n", "a\r", "\" \"\n")
  expect without_padding(text) == text
}
