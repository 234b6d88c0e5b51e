// Reads a forest's inventory: a CSV file with one row for each tree, or stem, in each census.
import csv
import unicode
import ./missed
import ./records {
  Census, Record, are_censuses_of, are_distinct, into_censuses, stay_dead, trees_stay_dead,
}
import ./sheet
import ./stems { BadTree, Stem, is_flawed, is_tree_of, tree_of }
import ./trees { Centimeters, Diameter, Point, Status, parse_coordinate }

pub data MissingColumn { name: Text }
pub data RepeatedColumn { line: Int, name: Text }
pub data ColumnInUse { name: Text }
pub data BadRecord { line: Int, problem: Problem }

pub type Problem =
  | hidden_rows
  | no_tag
  | bad_position
  | half_position
  | bad_diameter
  | repeated_tag(earlier_line: Int)
  | already_dead(death_line: Int)

pub fn BadRecord.message(self, has_stems: Bool) -> Text {
  (noun, name) = if has_stems { ("stem", "stem") } else { ("tree", "tag") }
  reason = match @problem {
    :hidden_rows => "a quoted cell seems to hold the rows below it (remove the stray quote, or the cell's line breaks)"
    :no_tag => "the tag is empty"
    :bad_position => "x and y must be within 100000000 of 0, with at most 3 decimals"
    :half_position => "a stem needs both x and y, or neither"
    :bad_diameter => "a living {noun} needs a dbh above 0 and up to 10000, with at most 3 decimals"
    :repeated_tag(line) => "this {name} is already in this census, on line {line}"
    :already_dead(line) => "this {noun} is alive, but was dead in an earlier census, on line {line}"
  }

  "line {@line}: {reason}"
}

type StatusWord = alive | dead

// The measurements stay text. A dead tree's diameter is often blank, 0 or NA, and csv's own reading
// of a Decimal would refuse 5e+05, which is how R writes 500000.
data Row { tag: Text, census: Int, x: Text, y: Text, dbh: Text, status: StatusWord }

Row is csv.Csv

fn parse_diameter(text: Str) -> Diameter? { Diameter.of(try Centimeters.read(text)) }

fn is_missing(cell: Str) -> Bool { cell == "" or cell == "NA" }

fn Row.stem(self, line: Int, take label: Text?) -> Stem {
  // csv only trims spaces and tabs, and a no-break space would make this the tag of another tree.
  tag = unicode.trim(@tag)
  if tag.is_empty() { fail BadRecord { line, problem: :no_tag } }
  status: Status = match @status {
    :alive => :alive(parse_diameter(@dbh) else fail BadRecord { line, problem: :bad_diameter })
    :dead => :dead
  }

  // Crews often map only one of a tree's stems.
  if label is not none and (is_missing(@x) or is_missing(@y)) {
    if is_missing(@x) != is_missing(@y) { fail BadRecord { line, problem: :half_position } }
    return Stem { line, tag, label, census: @census, position: none, status }
  }

  x = parse_coordinate(@x) else fail BadRecord { line, problem: :bad_position }
  y = parse_coordinate(@y) else fail BadRecord { line, problem: :bad_position }
  Stem { line, tag, label, census: @census, position: Point { x, y }, status }
}

// Two stray quotes in a column, such as ditto marks, make one cell of the rows between them. Unlike
// a note of several lines, that cell has at least a whole row's commas.
fn refuse_hidden_rows(cells: [Text], line: Int) {
  if cells.any(cell => cell.has('\n') and cell.count(",") >= cells.size - 1) {
    fail BadRecord { line, problem: :hidden_rows }
  }
}

fn column_name(heading: Str) -> Text { unicode.fold_simple(unicode.trim(heading)) }

fn names_in(header: sheet.Header) -> List<Text> {
  refuse_hidden_rows(header.cells, header.line)
  names = header.cells.map(column_name)
  var headings = Map<Text, Text>()
  for at, name in names {
    if name.is_empty() { continue }
    if headings.get(name) is some(first) { fail RepeatedColumn { line: header.line, name: first } }
    headings[name] = unicode.trim(header.cells[at])
  }

  for column in csv.column_names<Row>() {
    if not names.has(column) { fail MissingColumn { name: column } }
  }

  names
}

fn find_labels(names: [Text], stem_column: Str) -> Int {
  name = column_name(stem_column)
  if csv.column_names<Row>().has(name) { fail ColumnInUse { name } }

  // A blank would match a column with no name, such as R's row numbers, which hide every repeat.
  if name.is_empty() { fail MissingColumn { name: "\"\"" } }
  names.find(name) else fail MissingColumn { name }
}

fn read_stems(text: Str, stem_column: Text?) -> List<Stem> {
  claim if succeeds and stem_column is none {
    every stem in result { stem.label is none and stem.position is not none }
  }

  var tidied = sheet.without_padding(text)
  header = sheet.header_of(tidied)
  names = names_in(header)
  labels_at = stem_column.map(column => find_labels(names, column))

  // csv would refuse two headings that are the same whitespace, so it only gets the names it needs.
  needed: List<Text> = names.map(name => if csv.column_names<Row>().has(name) { name } else { "" })
  tidied = sheet.with_names(tidied, header, needed)
  var reader = csv.named_reader(tidied, ','), stems = List<Stem>()
  while reader.next() {
    refuse_hidden_rows(reader.row, reader.line)

    // A spreadsheet saves an empty row as commas.
    if reader.row.all(cell => cell.is_blank()) { continue }
    row = reader.decode<Row>(csv.RecordOptions { trim_cells: true })
    label: Text? = if labels_at is some(at) { unicode.trim(reader.row[at]) } else { none }
    stems.push(row.stem(reader.line, label))
  }

  stems
}

// Two rows for one stem would count it twice.
fn refuse_repeats(stems: [Stem]) {
  claim succeeds == has_no_repeats(stems)

  var seen = Map<(Text, Text?, Int), Int>()
  for at, stem in stems {
    invariant every key, index in seen {
      0 <= index < at and key == (stems[index].tag, stems[index].label, stems[index].census)
    }

    if seen.get((stem.tag, stem.label, stem.census)) is some(earlier) {
      fail BadRecord { line: stem.line, problem: :repeated_tag(stems[earlier].line) }
    }

    seen[(stem.tag, stem.label, stem.census)] = at
  }
}

// A stem that comes back to life would compete after its death.
fn refuse_revivals(stems: [Stem]) {
  claim succeeds == has_no_revivals(stems)

  var first_deaths = Map<(Text, Text?), Int>()
  for at, stem in stems {
    invariant every key, index in first_deaths {
      0 <= index < at
        and key == (stems[index].tag, stems[index].label)
        and not stems[index].is_alive()
    }

    invariant every done in stems[..at] {
      if not done.is_alive() {
        first_deaths.get((done.tag, done.label)) is some(first)
          and stems[first].census <= done.census
      }
    }

    if stem.is_alive() { continue }
    if first_deaths.get((stem.tag, stem.label)) is some(death)
        and stems[death].census <= stem.census {
      continue
    }

    first_deaths[(stem.tag, stem.label)] = at
  }

  for stem in stems {
    death = first_deaths.get((stem.tag, stem.label)) else continue
    if stem.is_alive() and stems[death].census < stem.census {
      fail BadRecord { line: stem.line, problem: :already_dead(stems[death].line) }
    }
  }
}

spec fn has_no_repeats(stems: [Stem]) -> Bool {
  every a in 0..stems.size {
    every b in 0..a {
      stems[a].tag != stems[b].tag
        or stems[a].label != stems[b].label
        or stems[a].census != stems[b].census
    }
  }
}

spec fn has_no_revivals(stems: [Stem]) -> Bool {
  every earlier in stems {
    every later in stems {
      if earlier.tag == later.tag
          and earlier.label == later.label
          and earlier.census < later.census
          and earlier.status == :dead {
        later.status == :dead
      }
    }
  }
}

spec fn stems_of(stems: [Stem], tag: Text, census: Int) -> [Stem] {
  stems.filter(stem => (stem.tag, stem.census) == (tag, census))
}

spec fn is_record_of(record: Record, own: [Stem]) -> Bool {
  own.first() is some(first)
    and (record.line, record.tag, record.census) == (first.line, first.tag, first.census)
    and is_tree_of(record.tree, own)
    and record.living_stems == own.count(stem => stem.status != :dead)
    and not record.is_filled
}

// Each tag in each census is one tree, which is made of all its stems and no others.
spec fn are_trees_of(records: [Record], stems: [Stem]) -> Bool {
  (every record in records {
    is_record_of(record, stems_of(stems, record.tag, record.census))
  })
    and (every stem in stems {
      any record in records { record.tag == stem.tag and record.census == stem.census }
    })
    and are_in_order(records, stems)
}

spec fn first_row(stems: [Stem], record: Record) -> Int {
  stems.find_where(stem => stem.tag == record.tag and stem.census == record.census) else stems.size
}

// Whether the trees are in the order of their first rows, so that none is there twice.
spec fn are_in_order(records: [Record], stems: [Stem]) -> Bool {
  every a in 0..records.size {
    every b in 0..a { first_row(stems, records[b]) < first_row(stems, records[a]) }
  }
}

proof fn is_alone(stems: [Stem], at: Int) {
  require are_whole_trees(stems), 0 <= at < stems.size
  claim stems_of(stems, stems[at].tag, stems[at].census) == [stems[at]]
}

// Whether this is a tree of just that one row.
spec fn is_copy_of(record: Record, stem: Stem) -> Bool {
  (record.line, record.tag, record.census) == (stem.line, stem.tag, stem.census)
    and stem.position == record.tree.position
    and stem.status == record.tree.status
    and not record.is_filled
}

spec fn are_copies_of(records: [Record], stems: [Stem]) -> Bool {
  records.size == stems.size and every at, stem in stems { is_copy_of(records[at], stem) }
}

// Whether each row has a position, and is the only one with its tag in its census.
spec fn are_whole_trees(stems: [Stem]) -> Bool {
  (every stem in stems { stem.position is not none }) and every a in 0..stems.size {
    every b in 0..a {
      stems[b].tag != stems[a].tag or stems[b].census != stems[a].census
    }
  }
}

fn record_of(stems: [Stem]) -> Record {
  require stems.size > 0
  claim if succeeds { is_record_of(result, stems) }
  claim if fails BadTree { line, .. } { is_flawed(stems, line) }
  claim if stems.size == 1 and stems[0].position is not none {
    succeeds and is_copy_of(result, stems[0])
  }

  Stem { line, tag, census, .. } = stems[0]
  Record {
    line,
    tag,
    census,
    tree: tree_of(stems),
    living_stems: stems.count(stem => stem.is_alive()),
  }
}

fn combine(stems: [Stem]) -> List<Record> {
  claim if succeeds { are_trees_of(result, stems) }
  claim if fails BadTree { line, .. } {
    any stem in stems { is_flawed(stems_of(stems, stem.tag, stem.census), line) }
  }

  // Rows that could be read without their labels give the same trees, in the same order.
  claim if are_whole_trees(stems) { succeeds and are_copies_of(result, stems) }

  var waiting = stems.group_by(stem => (stem.tag, stem.census)), records = List<Record>()
  for at, stem in stems {
    invariant every key, own in waiting { own == stems_of(stems, key.0, key.1) and own.size > 0 }
    invariant every record in records {
      is_record_of(record, stems_of(stems, record.tag, record.census))
    }

    invariant every record in records { first_row(stems, record) < at }
    invariant every done in stems[..at] { not waiting.has((done.tag, done.census)) }
    invariant every other in stems {
      waiting.has((other.tag, other.census))
        or any record in records { record.tag == other.tag and record.census == other.census }
    }

    invariant are_in_order(records, stems)
    invariant if are_whole_trees(stems) { are_copies_of(records, stems[..at]) }

    // A tree takes the place of its first row.
    own = waiting.swap_remove((stem.tag, stem.census)) else continue
    proof if are_whole_trees(stems) { is_alone(stems, at) }
    records.push(record_of(own))
  }

  records
}

fn into_records(stems: [Stem], has_labels: Bool) -> List<Record> {
  proved require has_labels
    or every stem in stems { stem.label is none and stem.position is not none }
  claim if succeeds { has_no_repeats(stems) and has_no_revivals(stems) }
  claim if succeeds { are_distinct(result) }
  claim if succeeds and has_labels { are_trees_of(result, stems) }
  claim if succeeds and not has_labels { are_copies_of(result, stems) and trees_stay_dead(result) }
  claim if fails BadRecord { .. } { not (has_no_repeats(stems) and has_no_revivals(stems)) }
  claim if fails BadTree { line, .. } {
    has_labels and any stem in stems { is_flawed(stems_of(stems, stem.tag, stem.census), line) }
  }

  refuse_repeats(stems)
  refuse_revivals(stems)

  // With no labels, each row is a whole tree, and grouping them would only cost time and memory.
  if has_labels { combine(stems) } else { stems.map(stem => record_of([stem])) }
}

fn with_missed(take records: List<Record>, stems: [Stem]) -> List<Record> {
  proved require are_distinct(records)
  claim result == records + missed.estimates(records, stems)
  claim if trees_stay_dead(records) { trees_stay_dead(result) }

  filled = missed.estimates(records, stems)
  records + filled
}

fn read_records(text: Str, stem_column: Text?, fills_missed: Bool) -> List<Record> {
  var stems = read_stems(text, stem_column)
  records = into_records(stems, stem_column is not none)

  // Rows with no labels say no more than their records, and filling in needs their memory.
  if stem_column is none { stems = [] }
  if fills_missed { with_missed(records, stems) } else { records }
}

// Returns the censuses from earliest to latest. With no `stem_column`, each row is a whole tree.
// With `fills_missed`, the trees that a census missed come after its own.
pub fn read(text: Str, stem_column: Text? = none, fills_missed: Bool = false) -> List<Census> {
  claim if read_stems(text, stem_column) returns stems {
    if succeeds or stem_column is none {
      succeeds == (has_no_repeats(stems) and has_no_revivals(stems))
    }
  }

  claim if read_stems(text, stem_column) returns stems {
    if into_records(stems, stem_column is not none) returns records {
      succeeds
        and if fills_missed {
          labeled = if stem_column is none { stems[..0] } else { stems }
          are_censuses_of(result, records + missed.estimates(records, labeled))
        } else {
          are_censuses_of(result, records)
        }
    }
  }

  // Without stems, a tree that one census found dead is never alive in a later one.
  claim if succeeds and stem_column is none {
    every later in 0..result.size {
      every earlier in 0..later { stay_dead(result[earlier], result[later]) }
    }
  }

  into_censuses(read_records(text, stem_column, fills_missed))
}
