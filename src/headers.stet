// Matches a file's headings to the columns that are read, whatever their case or the space around
// them.
import csv
import unicode

pub data MissingColumn { name: Text }
pub data RepeatedColumn { line: Int, name: Text }
pub data ColumnInUse { name: Text }

// A text's first row, and the line on which it starts.
pub data Header { line: Int, cells: List<Text> }

// An empty text's header has no cells.
pub fn header_of(text: Str) -> Header {
  var reader = csv.reader(text, ',')
  cells: List<Text> = if reader.next() { reader.row } else { [] }
  Header { line: reader.line, cells }
}

fn column_name(heading: Str) -> Text { unicode.fold_simple(unicode.trim(heading)) }

fn Header.names(self) -> List<Text> {
  names = @cells.map(column_name)
  var headings = Map<Text, Text>()
  for at, name in names {
    if name.is_empty() { continue }
    if headings.get(name) is some(first) { fail RepeatedColumn { line: @line, name: first } }
    headings[name] = unicode.trim(@cells[at])
  }

  names
}

// Returns each column's name if it's one of `needed`, and otherwise a blank, since csv would refuse
// two headings that are the same whitespace.
pub fn Header.match_columns(self, needed: [Text]) -> List<Text> {
  names = @names()
  for column in needed {
    if not names.has(column) { fail MissingColumn { name: column } }
  }

  names.map(name => if needed.has(name) { name } else { "" })
}

// Returns the index of the column that holds the stems' labels, which can't be one of `needed`.
pub fn Header.find_labels(self, stem_column: Str, needed: [Text]) -> Int {
  name = column_name(stem_column)
  if needed.has(name) { fail ColumnInUse { name } }

  // A blank would match a column with no name, such as R's row numbers, which hide every repeat.
  if name.is_empty() { fail MissingColumn { name: "\"\"" } }
  @names().find(name) else fail MissingColumn { name }
}

// Returns `text` with these names, which mustn't need quotes, in place of its header.
pub fn with_names(text: Str, header: Header, names: [Text]) -> Text {
  last_line = header.line + header.cells.sum(cell => cell.count("\n"))
  var rows: Str = text
  for _ in 0..last_line { rows = rows.cut('\n').1 else "" }

  "{"\n".repeat(last_line - 1)}{names.join(",")}\n{rows}"
}
