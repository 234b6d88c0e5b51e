import csv
import ./headers { ColumnInUse, MissingColumn, RepeatedColumn }
import ./samples { by_stem, dead, header, living, one_stem, stem_header }
import ./stems { BadTree }

test "rows are grouped into censuses, earliest first" {
  rows = "b,2015,1.5,-2,30.1,alive\na,2010,0,0.001,8,alive\na,2015,0,0.001,NA,dead\n"
  expect read(header + rows) == [
    Census { number: 2010, records: [one_stem(3, "a", 2010, living(0, 1, 8))] },
    Census {
      number: 2015,
      records: [
        one_stem(2, "b", 2015, living(1500, -2000, 30.1)),
        one_stem(4, "a", 2015, dead(0, 1)),
      ],
    },
  ]
  expect read(header).is_empty()
}

test "a spreadsheet's export is read, whatever its other columns" {
  text =
    "\u{feff}Status,Species, DBH,Y,X,Census,Tag\r\nalive,\"oak, red\", 12 ,2,1,1, 007\r\n,,,,,,\r\n"
  expect read(text)[0].records == [one_stem(2, "007", 1, living(1000, 2000, 12))]
}

test "a missing column is refused, even with no rows" {
  expect read("tag,census,x,y,dbh\n") fails MissingColumn { name: "status" }
  expect read("") fails MissingColumn { name: "tag" }
}

test "a living tree needs a tag and a diameter" {
  dbh = each("", "NA", "0", "-3", "10000.001", "1.0001")
  expect read(header + "a,1,0,0,{dbh},alive") fails BadRecord { line: 2, problem: :bad_diameter }
  expect read(header + " ,1,0,0,5,alive") fails BadRecord { line: 2, problem: :no_tag }
}

test "a cell that doesn't fit its column is refused" {
  row = each("a,x,0,0,5,alive", "a,1,0,0,5,sick")
  expect read(header + row) fails csv.RecordError { line: 2, .. }
}

test "a position is whole millimeters, on the map" {
  position = each(",0", "0.0001,0", "0,1e9")
  expect read(header + "a,1,{position},5,alive") fails BadRecord { line: 2, problem: :bad_position }
}

test "numbers are read as R writes them" {
  expect read(header + "a,1,5e+05,1e-03,1e+02,alive")[0].records[0].tree
    == living(500_000_000, 1, 100)
}

test "a tag can't be in one census twice" {
  expect read(header + "a,1,0,0,5,alive\na,2,0,0,5,alive\na ,1,9,9,,dead") fails BadRecord {
    line: 4,
    problem: :already_in_census(2),
  }
}

// Unicode has no whitespace above U+3000.
test "whitespace of any kind is dropped around a tag or a column's name, and kept inside" {
  for code in 0..=0x3000 {
    space = Char.of(u32(code)) else panic("the surrogates are higher")
    if not space.is_space() { continue }

    start = "\"{space}tag{space}\",census,x,y,dbh,status\n"
    rest = ",1,0,0,5,alive"
    expect read("{header}\"{space} a{space}b {space}\"{rest}")[0].records[0].tag == "a{space}b"
    expect read("{header}\"{space}\"{rest}") fails BadRecord { line: 2, problem: :no_tag }
    expect read("{start}a{rest}")[0].records[0].tag == "a"
  }
}

test "a dead tree can't come back, whatever the order of the rows" {
  expect read(header + "a,4,0,0,,dead\na,3,0,0,5,alive\na,1,0,0,,dead") fails BadRecord {
    line: 3,
    problem: :already_dead(4),
  }
}

// With so few tags and censuses, generated rows often repeat a tree or bring one back to life.
data Sighting { tag: Tag, census: Year, status: Finding }
type Finding = alive | dead
type Tag = ash | beech | cedar | elm
type Year = Int where -1 <= it <= 2

test "every row is read into its census, unless two rows contradict each other" (
  sightings: List<Sighting>,
) {
  var text: Text = header, accepted = List<Sighting>(), records = List<Record>()
  for next in sightings {
    line = accepted.size + 2
    row = "{next.tag.name},{next.census},{line},-0.5,7,{next.status.name}\n"
    if accepted.any(other => contradicts(next, other) or contradicts(other, next)) {
      expect read(text + row) fails BadRecord { .. }
      continue
    }

    text.add(row)
    accepted.push(next)
    tree = if next.status is :alive {
      living(line * 1000, -500, 7)
    } else {
      dead(line * 1000, -500)
    }

    records.push(one_stem(line, next.tag.name, next.census, tree))
  }

  expected = [-1, 0, 1, 2]
    .map(number => Census { number, records: records.filter(record => record.census == number) })
    .filter(census => not census.records.is_empty())
  expect read(text) == expected
}

fn contradicts(first: Sighting, second: Sighting) -> Bool {
  is_revival = first.census < second.census and first.status is :dead and second.status is :alive
  first.tag == second.tag and (first.census == second.census or is_revival)
}

test "a cell of several lines is only refused if it has a row's commas" {
  start = "tag,census,x,y,dbh,status,note\na,1,0,0,5,alive,"
  expect read(start + "\"a,b,c\r\nd,e,f,g\"")[0].records.size == 1
  expect read(start + "\"\r\nb,1,0,0,5,alive,\"") fails BadRecord { line: 2, problem: :hidden_rows }
  expect read("\ntag,census,x,y,dbh,status,\"\na,1,0,0,5,alive,\"") fails BadRecord {
    line: 2,
    problem: :hidden_rows,
  }
}

// What people leave in a column that isn't read. Only a stray note is out of place in a CSV file.
table Note    | cell: Str               | is_stray: Bool {
  blank       | ""                      | false
  plain       | "leaning"               | false
  many_commas | "\"a,b,c,d,e,f,g,h,i\"" | false
  two_lines   | "\"hollow,\nleaning\""  | false
  ditto       | "\""                    | true
  unclosed    | "\"forked"              | true
  inches      | "scar of 6\""           | true
}

data Margins { left: Note, right: Note }

test "whatever the notes hold, every tree is read or the file is refused" (
  top: Margins,
  rows: List<Margins>,
) {
  right_name = if top.right == top.left { "" } else { top.right.cell }
  var text = "{top.left.cell},tag,census,x,y,dbh,status,{right_name}\n"
  for at, row in rows {
    text.add("{row.left.cell},{at},1,0,0,5,alive,{row.right.cell}\n")
  }

  censuses = read(text) catch _ {
    expect ([top] + rows).any(row => row.left.is_stray or row.right.is_stray)
    return
  }

  tags = censuses.flat_map(census => census.records.map(record => record.tag))
  expect tags == List.filled_by(rows.size, at => "{at}")
}

table Padding | text: Str {
  bare        | ""
  space       | " "
  tab         | "\t"
  mixed       | " \t "
}

data CellLayout { before: Padding, is_quoted: Bool, after: Padding }

// How one line is typed, with the note at its end and any blank line above it.
data LineLayout { blank_above: Padding?, cells: [CellLayout; 8], note: Note, ends_in_crlf: Bool }

fn LineLayout.text(self, cells: [Text], is_padded: Bool) -> Text {
  ending = if @ends_in_crlf { "\r\n" } else { "\n" }
  var typed = List<Text>()
  for at, layout in @cells {
    cell: Text = if at == cells.size {
      @note.cell
    } else if layout.is_quoted {
      "\"{cells[at]}\""
    } else {
      cells[at]
    }

    typed.push(if is_padded { "{layout.before.text}{cell}{layout.after.text}" } else { cell })
  }

  row = typed.join(",") + ending
  blank = @blank_above else return row
  if is_padded { "{blank.text}{ending}{row}" } else { "{ending}{row}" }
}

type Outcome = accepted(List<Census>) | bad_csv(csv.ParseError) | bad_record(BadRecord) | refused

fn outcome_of(text: Str, options: FileOptions) -> Outcome {
  censuses = read(text, options) catch e {
    return match e {
      csv.ParseError(problem) => :bad_csv(problem)
      BadRecord(problem) => :bad_record(problem)
      else => :refused
    }
  }

  :accepted(censuses)
}

test "spaces and tabs around the cells change neither what's read nor why it's refused" (
  top: LineLayout,
  rows: List<(Sighting, LineLayout)>,
  has_stems: Bool,
  has_byte_order_mark: Bool,
) {
  options = if has_stems { by_stem } else { FileOptions {} }
  start = if has_byte_order_mark { "\u{feff}" } else { "" }
  names: List<Text> = ["tag", "stem", "census", "x", "y", "dbh", "status"]
  var bare = start + top.text(names, false), padded = start + top.text(names, true)
  expect outcome_of(padded, options) == outcome_of(bare, options)
  for (next, layout) in rows {
    cells: List<Text> = [next.tag.name, "", "{next.census}", "1.5", "-2", "7", next.status.name]
    (bare_row, padded_row) = (layout.text(cells, false), layout.text(cells, true))
    expected = outcome_of(bare + bare_row, options)
    expect outcome_of(padded + padded_row, options) == expected

    // Most refusals would hide the rows below, but a later quote may close an open one.
    if expected is :accepted(_) | :bad_csv(csv.ParseError { kind: :unclosed_quote, .. }) {
      bare.add(bare_row)
      padded.add(padded_row)
    }
  }
}

// A column that isn't read, or that repeats one that is.
table Heading | cell: Str          | meaning: Str {
  empty       | ""                 | ""
  space       | " "                | ""
  no_break    | "\u{a0}"           | ""
  quoted_tab  | "\"\t\""           | ""
  line_break  | "\"\r\n\""         | ""
  note        | "note"             | "note"
  loud_note   | "\"NOTE\n\""       | "note"
  two_lines   | "\"crown\nwidth\"" | "crown width"
  row_numbers | " X"               | "x"
}

test "a header is refused just if two columns share a name, and its rows keep their lines" (
  left: List<Heading>,
  right: List<Heading>,
  has_blank_line: Bool,
) {
  var before = List<Heading>(), after = List<Heading>()
  for at, next in left + right {
    was = (before, after)
    if at < left.size { before.push(next) } else { after.push(next) }
    top = (if has_blank_line { "\n" } else { "" })
      + before.map(heading => "{heading.cell},").join("")
      + "tag,census,x,y,dbh,status"
      + after.map(heading => ",{heading.cell}").join("")
    text = "{top}\n{"9,".repeat(before.size)}a,1,0,0,5,alive{",9".repeat(after.size)}"

    is_repeat = next.meaning == "x" or (was.0 + was.1).any(other => other.meaning == next.meaning)
    if next.meaning != "" and is_repeat {
      expect read(text) fails RepeatedColumn { .. }
      (before, after) = was
    } else {
      expect read(text)[0].records == [one_stem(top.count("\n") + 2, "a", 1, living(0, 0, 5))]
    }
  }
}

fn read_with_stems(rows: [Str]) -> List<Census> { read(stem_header + rows.join("\n"), by_stem) }

test "the rows with one tag in one census are one tree, in the place of the first" {
  censuses = read_with_stems([
    "b,1,1,9,9,60,dead",
    "a,1,1,4,0,40,alive",
    "b,2,2,1,1,13,alive",
    "b,2,1,1,2,12,alive",
    "b,,1,NA,,16,alive",
  ])
  expect censuses.map(census => census.records) == [
    [
      Record { line: 2, tag: "b", census: 1, tree: living(1000, 2000, 20), living_stems: 2 },
      one_stem(3, "a", 1, living(4000, 0, 40)),
    ],
    [one_stem(4, "b", 2, living(1000, 1000, 13))],
  ]
}

fn labeled_in(stem_column: Str) -> FileOptions { FileOptions { stem_column } }

test "the labels' column is matched like any other, and can't be one that's already read" {
  expect read("\u{a0}StemTag,{header}1,a,1,0,0,5,alive", labeled_in(" STEMTAG\u{a0}")).size == 1
  expect read(header, labeled_in("Stem")) fails MissingColumn { name: "stem" }
  expect read(",{header}", labeled_in(each("", " "))) fails MissingColumn { .. }

  in_use = each("tag", "Census", " x", "Y", "dbh", "status")
  expect read(stem_header, labeled_in(in_use)) fails ColumnInUse { .. }
}

// A capital sigma has two small forms, and the Deseret letters take four bytes each.
test "case is ignored in any alphabet" {
  (heading, column) = each(("ΚΟΡΜΌΣ", "κορμός"), ("ствол", "СТВОЛ"), ("Größe", "GRÖẞE"), ("𐐀", "𐐨"))
  expect read("{heading},{header}1,a,1,0,0,5,alive", labeled_in(column)).size == 1
  expect read("{heading},{column},{header}") fails RepeatedColumn { line: 1, .. }
}

// These are German for measurements and for mass.
test "names that differ in their letters are two columns, even if their capitals are the same" {
  expect read("Maße,Masse,{header}").is_empty()
}

test "labels are trimmed and then compared exactly, within their tree" {
  (first, second) = each(("1", "\u{a0}1 "), ("", "\"\n\""))
  rows = ["a,{first},1,0,0,5,alive", "b,{first},1,0,0,5,alive", "a,{second},1,0,0,,dead"]
  expect read_with_stems(rows.map(row => row[..])) fails BadRecord {
    line: 4,
    problem: :already_in_census(2),
  }

  distinct = ["7", "007", "a", "A", "", "NA"].map(label => "a,{label},1,0,0,5,alive\n")
  expect read(stem_header + distinct.join(""), by_stem)[0].records[0].living_stems == 6
}

test "a dead stem can't come back, but its tree can resprout under a new label" {
  expect read_with_stems([
    "a,1,3,0,0,5,alive", "a,2,1,0,0,5,alive", "a,1,1,0,0,,dead",
  ]) fails BadRecord { line: 2, problem: :already_dead(4) }

  censuses = read_with_stems(["a,1,1,0,0,,dead", "a,1,2,0,0,,dead", "a,2,2,,,5,alive"])
  expect censuses.map(census => census.records[0].tree) == [dead(0, 0), living(0, 0, 5)]
}

test "a stem has both x and y or neither, and only a stem may have neither" {
  status = each("alive", "dead")
  for position in ["1,", "NA,1"] {
    expect read_with_stems(["a,1,1,0,0,5,alive", "a,2,1,{position},5,{status}"]) fails BadRecord {
      line: 3,
      problem: :half_position,
    }
  }

  expect read_with_stems(["a,1,1,na,na,5,{status}"]) fails BadRecord {
    line: 2,
    problem: :bad_position,
  }

  expect read(header + "a,1,NA,NA,5,{status}") fails BadRecord { line: 2, problem: :bad_position }
}

test "a tree can't borrow its position from another census" {
  expect read_with_stems(["a,1,1,0,0,5,alive", "a,1,2,,,,dead"]) fails BadTree {
    line: 3,
    flaw: :no_position,
  }
}

test "a file that's accepted without labels has the same trees with any" (
  sightings: List<(Sighting, Tag?)>,
) {
  var text: Text = stem_header
  for at, (next, label) in sightings {
    row = "{next.tag.name},{label?.name else ""},{next.census},{at * 9},0,{at + 1}.001,{next.status.name}\n"
    expected = read(text + row) catch _ { continue }
    text.add(row)
    expect read(text, by_stem) == expected
  }
}

// b's first row is a dead one, in a census that nothing is filled in from.
test "filled-in trees come after a census's own, in the order of their tags' first rows" {
  rows = ["b,4,0,0,,dead", "a,1,0,0,5,alive", "b,1,0,0,5,alive", "a,3,0,0,5,alive"]
  text = header + rows.join("\n") + "\nb,3,0,0,5,alive\nc,2,0,0,,dead"
  expect read(text, FileOptions { fill_missed: true })[1].records
      .map(record => (record.tag, record.line))
    == [("c", 7), ("b", 4), ("a", 3)]
  expect read(text)[1].records.size == 1
}
