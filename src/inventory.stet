// Reads a forest's inventory: a CSV file with one row for each tree in each census.
import csv
import unicode
import ./trees { Centimeters, Diameter, Point, Status, Tree, parse_coordinate }

pub data Record { line: Int, tag: Text, census: Int, tree: Tree }

// The records are in the order of the file.
pub data Census { number: Int, records: List<Record> }

pub data MissingColumn { name: Text }
pub data BadRecord { line: Int, problem: Problem }

pub type Problem =
  | hidden_rows
  | no_tag
  | bad_position
  | bad_diameter
  | repeated_tag(earlier_line: Int)
  | already_dead(death_line: Int)

pub fn BadRecord.message(self) -> Text {
  reason = match @problem {
    :hidden_rows => "a quoted cell seems to hold the rows below it (remove the stray quote, or the cell's line breaks)"
    :no_tag => "the tag is empty"
    :bad_position => "x and y must be within 100000000 of 0, with at most 3 decimals"
    :bad_diameter => "a living tree needs a dbh above 0 and up to 10000, with at most 3 decimals"
    :repeated_tag(line) => "this tag is already in this census, on line {line}"
    :already_dead(line) => "this tree is alive, but was dead in an earlier census, on line {line}"
  }

  "line {@line}: {reason}"
}

type StatusWord = alive | dead

// The measurements stay text. A dead tree's diameter is often blank, 0 or NA, and csv's own reading
// of a Decimal would refuse 5e+05, which is how R writes 500000.
data Row { tag: Text, census: Int, x: Text, y: Text, dbh: Text, status: StatusWord }

Row is csv.Csv

fn parse_diameter(text: Str) -> Diameter? { Diameter.of(try Centimeters.read(text)) }

fn Row.record(self, line: Int) -> Record {
  // csv only trims spaces and tabs, and a no-break space would make this the tag of another tree.
  tag = unicode.trim(@tag)
  if tag.is_empty() { fail BadRecord { line, problem: :no_tag } }
  status: Status = match @status {
    :alive => :alive(parse_diameter(@dbh) else fail BadRecord { line, problem: :bad_diameter })
    :dead => :dead
  }

  x = parse_coordinate(@x) else fail BadRecord { line, problem: :bad_position }
  y = parse_coordinate(@y) else fail BadRecord { line, problem: :bad_position }
  Record { line, tag, census: @census, tree: Tree { position: Point { x, y }, status } }
}

// Two stray quotes in a column, such as ditto marks, make one cell of the rows between them. Unlike
// a note of several lines, that cell has at least a whole row's commas.
fn refuse_hidden_rows(cells: [Text], line: Int) {
  if cells.any(cell => cell.has('\n') and cell.count(",") >= cells.size - 1) {
    fail BadRecord { line, problem: :hidden_rows }
  }
}

fn read_records(text: Str) -> List<Record> {
  var reader = csv.named_reader(text, ','), records = List<Record>()
  refuse_hidden_rows(reader.names, reader.line)
  reader.rename_columns(name => unicode.trim(name).lower_ascii())
  for column in csv.column_names<Row>() {
    if not reader.names.has(column) { fail MissingColumn { name: column } }
  }

  while reader.next() {
    refuse_hidden_rows(reader.row, reader.line)

    // A spreadsheet saves an empty row as commas.
    if reader.row.all(cell => cell.is_blank()) { continue }
    row = reader.decode<Row>(csv.RecordOptions { trim_cells: true })
    records.push(row.record(reader.line))
  }

  records
}

// Two rows for one tree would make it its own neighbor.
fn refuse_repeats(records: [Record]) {
  claim succeeds == has_no_repeats(records)

  var seen = Map<(Text, Int), Int>()
  for at, record in records {
    invariant every key, index in seen {
      0 <= index < at and key == (records[index].tag, records[index].census)
    }

    if seen.get((record.tag, record.census)) is some(earlier) {
      fail BadRecord { line: record.line, problem: :repeated_tag(records[earlier].line) }
    }

    seen[(record.tag, record.census)] = at
  }
}

// A tree that comes back to life would compete after its death.
fn refuse_revivals(records: [Record]) {
  claim succeeds == has_no_revivals(records)

  var first_deaths = Map<Text, Int>()
  for at, record in records {
    invariant every tag, index in first_deaths {
      0 <= index < at and records[index].tag == tag and not records[index].tree.is_alive()
    }

    invariant every done in records[..at] {
      if not done.tree.is_alive() {
        first_deaths.get(done.tag) is some(first) and records[first].census <= done.census
      }
    }

    if record.tree.is_alive() { continue }
    if first_deaths.get(record.tag) is some(death) and records[death].census <= record.census {
      continue
    }

    first_deaths[record.tag] = at
  }

  for record in records {
    death = first_deaths.get(record.tag) else continue
    if record.tree.is_alive() and records[death].census < record.census {
      fail BadRecord { line: record.line, problem: :already_dead(records[death].line) }
    }
  }
}

spec fn has_no_repeats(records: [Record]) -> Bool {
  every a in 0..records.size {
    every b in 0..a {
      records[a].tag != records[b].tag or records[a].census != records[b].census
    }
  }
}

spec fn has_no_revivals(records: [Record]) -> Bool {
  every earlier in records {
    every later in records {
      if earlier.tag == later.tag
          and earlier.census < later.census
          and earlier.tree.status == :dead {
        later.tree.status == :dead
      }
    }
  }
}

// Each census that has a row is listed once, earliest first, with just its own rows.
spec fn are_censuses_of(censuses: [Census], records: [Record]) -> Bool {
  (every census in censuses {
    census.records == records.filter(record => record.census == census.number)
      and census.records.size > 0
  })
    and (every record in records {
      any census in censuses { census.number == record.census }
    })
    and (every a in 0..censuses.size {
      every b in 0..a { censuses[b].number < censuses[a].number }
    })
}

fn into_censuses(records: [Record]) -> List<Census> {
  claim succeeds == (has_no_repeats(records) and has_no_revivals(records))
  claim if succeeds { are_censuses_of(result, records) }

  refuse_repeats(records)
  refuse_revivals(records)

  var censuses = List<Census>()
  for number, members in take records.group_by(record => record.census) {
    censuses.push(Census { number, records: members })
  }

  censuses.sort_by(census => census.number)
  censuses
}

// Returns the censuses from earliest to latest.
pub fn read(text: Str) -> List<Census> {
  claim if read_records(text) returns records {
    succeeds == (has_no_repeats(records) and has_no_revivals(records))
      and if succeeds { are_censuses_of(result, records) } else { true }
  }

  // A tree that one census found dead is never alive in a later one, where it would compete.
  claim if succeeds {
    every later in 0..result.size {
      every earlier in 0..later { stay_dead(result[earlier], result[later]) }
    }
  }

  into_censuses(read_records(text))
}

spec fn stay_dead(earlier: Census, later: Census) -> Bool {
  every was in earlier.records {
    every now in later.records {
      if was.tag == now.tag and was.tree.status == :dead { now.tree.status == :dead }
    }
  }
}
