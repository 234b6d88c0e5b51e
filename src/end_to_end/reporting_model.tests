// Compares each report with a plain model of it, on generated inventories. The model shares no code
// with the program, apart from Decimal's rounding and the mapped share, which correction.tests
// checks.
import server/scenarios { CommandResult, run_command, write_file }
import /src/correction { Millionths, mapped_share }
import /src/ground { Ground, Rectangle }
import /src/main
import /src/samples { header }
import /src/trees { Point }
import ./lattice { Reach, Step, ground_options }
import ./tool { neighbors_header, scores_header }

// A tree on a lattice of whole meters. It's measured in 2010 and 2020, and grows in between.
data Life { x: Step, y: Step, dbh: Width, story: Story }
type Width = Int where 1 <= it <= 40
type Story = survives | dies | already_dead | sprouts | is_lost
type Lives = List<Life> where it.size <= 14

data LivingTree { tag: Text, x: Int, y: Int, dbh: Int }

// Returns none if the census has no row for the tree.
fn Life.status(self, year: Int) -> Str? {
  (first, second): (Str?, Str?) = match @story {
    :survives => ("alive", "alive")
    :dies => ("alive", "dead")
    :already_dead => ("dead", "dead")
    :sprouts => (none, "alive")
    :is_lost => ("alive", none)
  }

  if year == 2010 { first } else { second }
}

fn Life.dbh_in(self, year: Int) -> Int {
  if year == 2010 { @dbh } else { @dbh + 3 }
}

// The censuses' rows are mixed, and the later census comes first.
fn inventory_of(lives: [Life]) -> Text {
  var text: Text = header
  for at, life in lives {
    for year in [2020, 2010] {
      status = life.status(year) else continue
      text.add("T{at},{year},{life.x},{life.y},{life.dbh_in(year)},{status}\n")
    }
  }

  text
}

fn living_trees(lives: [Life], year: Int) -> List<LivingTree> {
  var trees = List<LivingTree>()
  for at, life in lives {
    if life.status(year) == "alive" {
      trees.push(LivingTree { tag: "T{at}", x: life.x, y: life.y, dbh: life.dbh_in(year) })
    }
  }

  trees
}

fn distance(a: LivingTree, b: LivingTree) -> F64 {
  F64((a.x - b.x).pow(2) + (a.y - b.y).pow(2)).sqrt()
}

// In millimeters at first, as the old module has it, so that the last bit is the same.
fn hegyi(tree: LivingTree, other: LivingTree) -> F64 {
  meters = F64(((tree.x - other.x).pow(2) + (tree.y - other.y).pow(2)) * 1_000_000).sqrt() / 1000.0
  F64(other.dbh) / F64(tree.dbh) / max(meters, 0.1)
}

fn millionths(value: F64) -> Millionths {
  Millionths.from_float(value, :half_even) else panic("the model's scores are small")
}

fn divided(score: Millionths, share: Millionths) -> Millionths {
  score.mul_div(1_000_000, share.units, :half_even) else panic("the model's scores are small")
}

data Outcome {
  tree: LivingTree,
  rivals: List<LivingTree>,
  before: Millionths,
  share: Millionths,
  after: Millionths,
}

fn share_of(tree: LivingTree, reach: Reach) -> Millionths {
  plot = Rectangle { west: 0, south: 0, east: 9000, north: 10_000 }
  gap = Rectangle { west: 4000, south: 5000, east: 5000, north: 7000 }
  center = Point { x: tree.x * 1000, y: tree.y * 1000 }
  mapped_share(Ground(plot, [gap]), center, reach * 1000) else panic("some is mapped")
}

fn outcomes_of(trees: [LivingTree], reach: Reach, is_corrected: Bool) -> List<Outcome> {
  trees.map(tree => {
    rivals = trees.filter(other => other.tag != tree.tag and distance(tree, other) <= F64(reach))
    var total = 0.0
    for other in rivals { total += hegyi(tree, other) }

    before = millionths(total)
    share: Millionths = if is_corrected { share_of(tree, reach) } else { 1 }
    Outcome { tree, rivals, before, share, after: divided(before, share) }
  })
}

fn Outcome.ranks(self, all: [Outcome]) -> (Int, Int) {
  (1 + all.count(other => other.before > @before), 1 + all.count(other => other.after > @after))
}

fn score_rows(year: Int, all: [Outcome]) -> Text {
  all
    .map(outcome => {
      Outcome { tree, rivals, before, share, after } = outcome
      (was, now) = outcome.ranks(all)
      "{year},{tree.tag},{rivals.size},{before},{share},{after},{was},{now},{was - now}\n"
    })
    .join("")
}

fn neighbor_rows(year: Int, all: [Outcome]) -> Text {
  var rows = ""
  for outcome in all {
    Outcome { tree, rivals, share, .. } = outcome
    for other in rivals.sorted_by(rival => -millionths(hegyi(tree, rival)).units) {
      part = millionths(hegyi(tree, other))
      meters = distance(tree, other).to_fixed(3)
      rows.add("{year},{tree.tag},{other.tag},{meters},{part},{divided(part, share)}\n")
    }
  }

  rows
}

// Each row has single spaces between its cells. reporting.tests checks the table's layout.
fn move_rows(all: [Outcome], top: Int) -> List<Text> {
  all.sorted_by(outcome => outcome.ranks(all)).filter_map(outcome => {
    (was, now) = outcome.ranks(all)
    if was == now or (was > top and now > top) { return none }
    sign = if now < was { "+" } else { "" }
    "{outcome.tree.tag} {was} {now} {sign}{was - now} {outcome.before} {outcome.after}"
  })
}

fn summary_of(year: Int, all: [Outcome], moved: Int, top: Int?) -> Text {
  living = if all.size == 1 { "1 living tree" } else { "{all.size} living trees" }
  near = all.count(outcome => outcome.share != 1)
  moves = if moved == 1 { "1 rank moves" } else { "{moved} ranks move" }
  scope = if top is some(places) { " in the top {places}" } else { "" }
  "Census {year}: {living}, {near} near unmapped ground, {moves}{scope}"
}

test "the reports agree with a plain model" (
  lives: Lives,
  reach: Reach,
  is_corrected: Bool,
  top: Reach?,
) with scenarios {
  var scores = "{scores_header}\n"
  var neighbors = "{neighbors_header}\n"
  var moves = List<Text>()
  for year in [2010, 2020] {
    all = outcomes_of(living_trees(lives, year), reach, is_corrected)
    scores.add(score_rows(year, all))
    neighbors.add(neighbor_rows(year, all))
    moved = move_rows(all, top else lives.size)
    if lives.any(life => life.status(year) is not none) {
      moves.push(summary_of(year, all, moved.size, top))
    }

    moves.append(moved)
  }

  switch = if is_corrected { "" } else { " --no-correction" }
  options = "in --radius {reach} {ground_options}{switch}"
  limit = if top is some(places) { " --top {places}" } else { "" }
  scenarios.run(main.main, autostart: false, () => {
    write_file("in", inventory_of(lives))
    expect run_command("scores {options}") == CommandResult { stdout: scores }
    expect run_command("neighbors {options}") == CommandResult { stdout: neighbors }

    shown = run_command("moves {options}{limit}")
    expect shown.exit_code == 0
    rows = shown.stdout.lines().filter(line => line.starts_with("T") or line.starts_with("Census"))
    expect rows.map(row => row.words().list().join(" ")) == moves
  })
}
