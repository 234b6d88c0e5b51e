// Rewrites CSV as people type it into what csv's strict reader takes. Every row keeps its line.
import csv

const padding = ascii_set(" \t")

// Drops the spaces and tabs around quoted cells, and those of a line that has nothing else.
pub fn without_padding(text: Str) -> Text {
  leniency = csv.Leniency { trim_around_quotes: true }
  repaired = csv.repair(text.trim_prefix("\u{feff}"), ',', leniency)
  var tidied = "", separator: Str = "", is_in_quotes = false
  for line in repaired.split('\n') {
    rest = line[line.skip(0, padding)..]
    is_blank = not is_in_quotes and (rest == "" or rest == "\r")
    tidied.add(separator)
    tidied.add(if is_blank { rest } else { line })
    separator = "\n"
    if line.count("\"") % 2 == 1 { is_in_quotes = not is_in_quotes }
  }

  tidied
}

// A text's first row, and the line on which it starts.
pub data Header { line: Int, cells: List<Text> }

// An empty text's header has no cells.
pub fn header_of(text: Str) -> Header {
  var reader = csv.reader(text, ',')
  cells: List<Text> = if reader.next() { reader.row } else { [] }
  Header { line: reader.line, cells }
}

// Returns `text` with these names, which mustn't need quotes, in place of its header.
pub fn with_names(text: Str, header: Header, names: [Text]) -> Text {
  last_line = header.line + header.cells.sum(cell => cell.count("\n"))
  var rows: Str = text
  for _ in 0..last_line { rows = rows.cut('\n').1 else "" }

  "{"\n".repeat(last_line - 1)}{names.join(",")}\n{rows}"
}
