// Compares the reports with --stems to those of trees that a plain model combined.
import random
import server/scenarios { run_command, write_file }
import /src/inventory
import /src/main
import /src/samples { StemRow, by_stem, header, stem_file }
import ./lattice { Reach, Step, Tag, expect_reports_as_by_hand }

// A row of a coppiced inventory. With so few tags, labels and sizes, stems often tie or clash.
// A stem with no dbh is dead.
data Shoot { tag: Tag, label: Label, year: Year, spot: (Step, Step)?, dbh: Thickness? }
type Label = a | b | c | d
type Thickness = Int where 1 <= it <= 4
type Year = Int where 1 <= it <= 2

// A dead stem keeps a large dbh in its row, which mustn't count.
fn Shoot.row(self) -> StemRow {
  (x, y): (Text, Text) = if @spot is some((east, north)) {
    ("{east}", "{north}")
  } else {
    ("NA", "")
  }

  dbh = "{@dbh else 50}"
  StemRow {
    tag: @tag.name,
    label: @label.name,
    census: @year,
    x,
    y,
    dbh,
    is_alive: @dbh is not none,
  }
}

fn file_of(shoots: [Shoot]) -> Text { stem_file(shoots.map(shoot => shoot.row())) }

// A tree as someone would combine it by hand.
data Combined { tag: Text, year: Int, stems: Int, dbh: Text, x: Int, y: Int }

// Returns none if the tree is refused.
fn combined_from(own: [Shoot]) -> Combined? {
  living = own.filter(shoot => shoot.dbh is not none)
  mapped = living.filter(shoot => shoot.spot is not none)
  thickest = mapped.filter_map(shoot => shoot.dbh).max()
  candidates = if mapped.is_empty() {
    copy own
  } else {
    mapped.filter(shoot => shoot.dbh == thickest)
  }

  (x, y) = try candidates.filter_map(shoot => shoot.spot).min()
  for (east, north) in living.filter_map(shoot => shoot.spot) {
    if (east - x).pow(2) + (north - y).pow(2) > 25 { return none }
  }

  dbh = F64(living.filter_map(shoot => shoot.dbh).sum(each => each * each)).sqrt()
  Combined {
    tag: own[0].tag.name,
    year: own[0].year,
    stems: living.size,
    dbh: dbh.to_fixed(3),
    x,
    y,
  }
}

// Returns none if the inventory is refused.
fn combined_trees(shoots: [Shoot]) -> List<Combined>? {
  var trees = List<Combined>()
  for shoot in shoots {
    same_stem = shoots.filter(other => other.tag == shoot.tag and other.label == shoot.label)
    if same_stem.count(other => other.year == shoot.year) > 1 { return none }
    if shoot.dbh is not none
        and same_stem.any(other => other.year < shoot.year and other.dbh is none) {
      return none
    }

    own = shoots.filter(other => other.tag == shoot.tag and other.year == shoot.year)
    trees.push_unique(try combined_from(own))
  }

  trees
}

// Without --stems, a resprout needs a tag of its own, so the second census has its tags in
// capitals.
fn report_by_hand(command: Str) -> Text {
  var report = run_command(command).stdout
  for tag in Tag.all { report = report.replace(tag.name.upper_ascii(), tag.name) }

  report
}

test "with --stems, the reports are those of trees that were combined by hand" (
  drawn: List<Shoot>,
  seed: u64,
  reach: Reach,
) with scenarios {
  var shoots = List<Shoot>(), rng = random.new(seed)
  for shoot in drawn {
    longer = shoots + [shoot]
    if combined_trees(longer) is none {
      expect inventory.read(file_of(longer), by_stem) fails _
    } else {
      shoots = longer
    }
  }

  rng.shuffle(edit shoots)
  trees = combined_trees(shoots) else panic("the order doesn't decide what's refused")
  rows = trees.map(tree => {
    status = if tree.stems > 0 { "alive" } else { "dead" }
    tag = if tree.year == 1 { tree.tag } else { tree.tag.upper_ascii() }
    "{tag},{tree.year},{tree.x},{tree.y},{tree.dbh},{status}\n"
  })

  last_columns = trees
    .filter(tree => tree.stems > 0)
    .sorted_by(tree => tree.year)
    .map(tree => "{tree.stems},{tree.dbh},{tree.x}.000,{tree.y}.000")

  scenarios.run(main.main, autostart: false, () => {
    write_file("stems", file_of(shoots))
    write_file("trees", header + rows.join(""))
    expect_reports_as_by_hand(
      "stems --stems stem",
      reach,
      by_hand: command => report_by_hand("{command} trees"),
      added_cells: (at, _) => if at == 0 { "stems,dbh,x,y" } else { last_columns[at - 1] },
    )
  })
}
