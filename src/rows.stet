// Parses a CSV file's rows into stems, and says what's wrong with a row that's refused.
import csv
import unicode
import ./file_options { FileOptions }
import ./headers { header_of, with_names }
import ./sheet
import ./stems { Stem }
import ./trees { Centimeters, Diameter, Point, Status, parse_coordinate }

pub data BadRecord { line: Int, problem: Problem }

pub type Problem =
  | hidden_rows
  | no_tag
  | bad_position
  | half_position
  | bad_diameter
  | already_in_census(earlier_line: Int)
  | already_dead(death_line: Int)

pub fn BadRecord.message(self, options: FileOptions) -> Text {
  (noun, name) = if options.stem_column is none { ("tree", "tag") } else { ("stem", "stem") }
  reason = match @problem {
    :hidden_rows => "a quoted cell seems to hold the rows below it (remove the stray quote, or the cell's line breaks)"
    :no_tag => "the tag is empty"
    :bad_position => "x and y must be within 100000000 of 0, with at most 3 decimals"
    :half_position => "a stem needs both x and y, or neither"
    :bad_diameter => "a living {noun} needs a dbh above 0 and up to 10000, with at most 3 decimals"
    :already_in_census(line) => "this {name} is already in this census, on line {line}"
    :already_dead(line) => "this {noun} is alive, but was dead in an earlier census, on line {line}"
  }

  "line {@line}: {reason}"
}

type StatusWord = alive | dead

// The measurements stay text. A dead tree's diameter is often blank, 0 or NA, and csv's own reading
// of a Decimal would refuse 5e+05, which is how R writes 500000.
data Row { tag: Text, census: Int, x: Text, y: Text, dbh: Text, status: StatusWord }

Row is csv.Csv

fn parse_diameter(text: Str) -> Diameter? { Diameter.of(try Centimeters.read(text)) }

fn is_missing(cell: Str) -> Bool { cell == "" or cell == "NA" }

fn Row.stem(self, line: Int, take label: Text, options: FileOptions) -> Stem {
  // csv only trims spaces and tabs, and a no-break space would make this the tag of another tree.
  tag = unicode.trim(@tag)
  if tag.is_empty() { fail BadRecord { line, problem: :no_tag } }
  status: Status = match @status {
    :alive => :alive(parse_diameter(@dbh) else fail BadRecord { line, problem: :bad_diameter })
    :dead => :dead
  }

  // Crews often map only one of a tree's stems.
  if options.stem_column is not none and (is_missing(@x) or is_missing(@y)) {
    if is_missing(@x) != is_missing(@y) { fail BadRecord { line, problem: :half_position } }
    return Stem { line, tag, label, census: @census, position: none, status }
  }

  x = parse_coordinate(@x) else fail BadRecord { line, problem: :bad_position }
  y = parse_coordinate(@y) else fail BadRecord { line, problem: :bad_position }
  Stem { line, tag, label, census: @census, position: Point { x, y }, status }
}

// Two stray quotes in a column, such as ditto marks, make one cell of the rows between them. Unlike
// a note of several lines, that cell has at least a whole row's commas.
fn refuse_hidden_rows(cells: [Text], line: Int) {
  if cells.any(cell => cell.has('\n') and cell.count(",") >= cells.size - 1) {
    fail BadRecord { line, problem: :hidden_rows }
  }
}

pub fn read_stems(text: Str, options: FileOptions) -> List<Stem> {
  claim if succeeds and options.stem_column is none {
    every stem in result { stem.label == "" and stem.position is not none }
  }

  var tidied = sheet.without_padding(text)
  header = header_of(tidied)
  refuse_hidden_rows(header.cells, header.line)
  needed = csv.column_names<Row>()
  tidied = with_names(tidied, header, header.match_columns(needed))
  labels_at = options.stem_column.map(column => header.find_labels(column, needed))

  var reader = csv.named_reader(tidied, ','), stems = List<Stem>()
  while reader.next() {
    refuse_hidden_rows(reader.row, reader.line)

    // A spreadsheet saves an empty row as commas.
    if reader.row.all(cell => cell.is_blank()) { continue }
    row = reader.decode<Row>(csv.RecordOptions { trim_cells: true })
    label: Text = if labels_at is some(at) { unicode.trim(reader.row[at]) } else { "" }
    stems.push(row.stem(reader.line, label, options))
  }

  stems
}
