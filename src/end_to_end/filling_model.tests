// Compares the reports with --fill-missed to those of a file that a plain model filled in.
import server/scenarios { run_command, write_file }
import /src/file_options { FileOptions }
import /src/inventory
import /src/main
import /src/samples { StemRow, by_stem, stem_file }
import ./lattice { Reach, Step, Tag, expect_reports_as_by_hand }

// A row of an inventory whose censuses are unevenly spaced. A tree with no dbh is dead.
data Entry { tag: Tag, round: Round, x: Step, y: Step, dbh: Thousandths? }
type Round = Int where 0 <= it <= 4
type Thousandths = Int where 1 <= it <= 40_000

fn Entry.year(self) -> Int { [-3, 1, 2, 5, 13][@round] }

// Each census has a stem of its own, so that any tree may resprout with --stems.
fn Entry.row(self) -> StemRow {
  StemRow {
    tag: @tag.name,
    label: "{@round}",
    census: @year(),
    x: "{@x}",
    y: "{@y}",
    dbh: if @dbh is some(dbh) { "{dbh}e-3" } else { "" },
    is_alive: @dbh is not none,
  }
}

fn file_of(entries: [Entry]) -> Text { stem_file(entries.map(entry => entry.row())) }

// The row that someone would add by hand, or none if this tree wasn't missed in this round.
fn missed_entry(entries: [Entry], tag: Tag, round: Round) -> Entry? {
  own = entries.filter(entry => entry.tag == tag).sorted_by(entry => entry.round)
  if own.any(entry => entry.round == round) { return none }
  year = (try entries.first_where(entry => entry.round == round)).year()
  earlier = try own.last_where(entry => entry.round < round)
  later = try own.first_where(entry => entry.round > round)
  if (later.x - earlier.x).pow(2) + (later.y - earlier.y).pow(2) > 25 { return none }
  for other in entries {
    is_new = not entries.any(entry => entry.tag == other.tag and entry.round == earlier.round)
    is_there = (other.round, other.x, other.y) == (round, earlier.x, earlier.y)
    if is_new and is_there and other.dbh is not none { return none }
  }

  (from, to) = (F64(try earlier.dbh), F64(try later.dbh))
  dbh = from + (to - from) * F64(year - earlier.year()) / F64(later.year() - earlier.year())
  Entry { ..earlier, round, dbh: dbh.round().to_int(1, 40_000) else panic("it's in between") }
}

fn missed_entries(entries: [Entry]) -> List<Entry> {
  var added = List<Entry>()
  for entry in entries {
    for round in 0..=4 {
      added.push_unique(missed_entry(entries, entry.tag, round) else continue)
    }
  }

  added
}

test "with --fill-missed, the reports are those of a file that was filled in by hand" (
  drawn: List<Entry>,
  has_stems: Bool,
  reach: Reach,
) with scenarios {
  file_options = if has_stems { by_stem } else { FileOptions {} }
  var entries = List<Entry>()
  for entry in drawn {
    _ = inventory.read(file_of(entries + [entry]), file_options) catch _ { continue }
    entries.push(entry)
  }

  added = missed_entries(entries)
  stems_option = if has_stems { " --stems stem" } else { "" }
  scenarios.run(main.main, autostart: false, () => {
    write_file("in", file_of(entries))
    write_file("by_hand", file_of(entries + added))
    expect_reports_as_by_hand(
      "in{stems_option} --fill-missed",
      reach,
      by_hand: command => run_command("{command} by_hand{stems_option}").stdout,
      added_cells: (at, line) => {
        is_added = added.any(entry => line.starts_with("{entry.year()},{entry.tag.name},"))
        if at == 0 { "filled" } else if is_added { "yes" } else { "no" }
      },
    )
  })
}

// Generated rows seldom make a tree die, resprout and then get missed, so this tries every story.
test "a tree is filled in as it would be by hand, whichever censuses find it alive or dead" {
  var entries = List<Entry>()
  for round in 0..=4 {
    entries.push(Entry { tag: :elm, round, x: 0, y: 0, dbh: none })
    if each(true, false) {
      entries.push(Entry { tag: :ash, round, x: round, y: 0, dbh: each(none, 3.pow(round)) })
    }
  }

  filled = inventory.read(file_of(entries), FileOptions { ..by_stem, fill_missed: true })
  by_hand = inventory.read(file_of(entries + missed_entries(entries)), by_stem)
  expect filled.map(census => census.records.map(record => record.tree))
    == by_hand.map(census => census.records.map(record => record.tree))
}
