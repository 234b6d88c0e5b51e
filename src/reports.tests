// Runs the real main on generated inventories, and compares each report with a plain model of it.
// The model shares no code with the program, apart from Decimal's rounding and the mapped share,
// which correction.tests checks.
import random
import server/scenarios { CommandResult, run_command, write_file }
import ./correction { Millionths, mapped_share }
import ./file_options { FileOptions }
import ./ground { Ground, Rectangle }
import ./inventory
import ./main
import ./samples { by_stem }
import ./trees { Point }

// A tree on a lattice of whole meters. It's measured in 2010 and 2020, and grows in between.
data Life { x: Step, y: Step, dbh: Width, story: Story }
type Step = Int where 0 <= it <= 9
type Width = Int where 1 <= it <= 40
type Story = survives | dies | already_dead | sprouts | is_lost
type Lives = List<Life> where it.size <= 14
type Reach = Int where 1 <= it <= 5

data Stem { tag: Text, x: Int, y: Int, dbh: Int }

// Returns none if the census has no row for the tree.
fn Life.status(self, year: Int) -> Str? {
  (first, second): (Str?, Str?) = match @story {
    :survives => ("alive", "alive")
    :dies => ("alive", "dead")
    :already_dead => ("dead", "dead")
    :sprouts => (none, "alive")
    :is_lost => ("alive", none)
  }

  if year == 2010 { first } else { second }
}

fn Life.dbh_in(self, year: Int) -> Int {
  if year == 2010 { @dbh } else { @dbh + 3 }
}

// The censuses' rows are mixed, and the later census comes first.
fn inventory_of(lives: [Life]) -> Text {
  var text = "tag,census,x,y,dbh,status\n"
  for at, life in lives {
    for year in [2020, 2010] {
      status = life.status(year) else continue
      text.add("T{at},{year},{life.x},{life.y},{life.dbh_in(year)},{status}\n")
    }
  }

  text
}

fn living_stems(lives: [Life], year: Int) -> List<Stem> {
  var stems = List<Stem>()
  for at, life in lives {
    if life.status(year) == "alive" {
      stems.push(Stem { tag: "T{at}", x: life.x, y: life.y, dbh: life.dbh_in(year) })
    }
  }

  stems
}

fn distance(a: Stem, b: Stem) -> F64 { F64((a.x - b.x).pow(2) + (a.y - b.y).pow(2)).sqrt() }

// In millimeters at first, as the old module has it, so that the last bit is the same.
fn hegyi(tree: Stem, other: Stem) -> F64 {
  meters = F64(((tree.x - other.x).pow(2) + (tree.y - other.y).pow(2)) * 1_000_000).sqrt() / 1000.0
  F64(other.dbh) / F64(tree.dbh) / max(meters, 0.1)
}

fn millionths(value: F64) -> Millionths {
  Millionths.from_float(value, :half_even) else panic("the model's scores are small")
}

fn divided(score: Millionths, share: Millionths) -> Millionths {
  score.mul_div(1_000_000, share.units, :half_even) else panic("the model's scores are small")
}

data Outcome {
  stem: Stem,
  rivals: List<Stem>,
  before: Millionths,
  share: Millionths,
  after: Millionths,
}

// Every point of the lattice is on mapped ground, since the gap is no wider than one step.
const ground_options = "--plot 0,0,9,10 --gap 4,5,5,7"

fn share_of(stem: Stem, reach: Reach) -> Millionths {
  plot = Rectangle { west: 0, south: 0, east: 9000, north: 10_000 }
  gap = Rectangle { west: 4000, south: 5000, east: 5000, north: 7000 }
  center = Point { x: stem.x * 1000, y: stem.y * 1000 }
  mapped_share(Ground(plot, [gap]), center, reach * 1000) else panic("some is mapped")
}

fn outcomes_of(stems: [Stem], reach: Reach, is_corrected: Bool) -> List<Outcome> {
  stems.map(stem => {
    rivals = stems.filter(other => other.tag != stem.tag and distance(stem, other) <= F64(reach))
    var total = 0.0
    for other in rivals { total += hegyi(stem, other) }

    before = millionths(total)
    share: Millionths = if is_corrected { share_of(stem, reach) } else { 1 }
    Outcome { stem, rivals, before, share, after: divided(before, share) }
  })
}

fn Outcome.ranks(self, all: [Outcome]) -> (Int, Int) {
  (1 + all.count(other => other.before > @before), 1 + all.count(other => other.after > @after))
}

fn score_rows(year: Int, all: [Outcome]) -> Text {
  all
    .map(tree => {
      (was, now) = tree.ranks(all)
      "{year},{tree.stem.tag},{tree.rivals.size},{tree.before},{tree.share},{tree.after},{was},{now},{was - now}\n"
    })
    .join("")
}

fn neighbor_rows(year: Int, all: [Outcome]) -> Text {
  var rows = ""
  for tree in all {
    for other in tree.rivals.sorted_by(rival => -millionths(hegyi(tree.stem, rival)).units) {
      part = millionths(hegyi(tree.stem, other))
      meters = distance(tree.stem, other).to_fixed(3)
      rows.add("{year},{tree.stem.tag},{other.tag},{meters},{part},{divided(part, tree.share)}\n")
    }
  }

  rows
}

// Each row has single spaces between its cells. main.tests checks how the table is laid out.
fn move_rows(all: [Outcome], top: Int) -> List<Text> {
  all.sorted_by(tree => tree.ranks(all)).filter_map(tree => {
    (was, now) = tree.ranks(all)
    if was == now or (was > top and now > top) { return none }
    sign = if now < was { "+" } else { "" }
    "{tree.stem.tag} {was} {now} {sign}{was - now} {tree.before} {tree.after}"
  })
}

fn summary_of(year: Int, all: [Outcome], moved: Int, top: Int?) -> Text {
  living = if all.size == 1 { "1 living tree" } else { "{all.size} living trees" }
  near = all.count(tree => tree.share != 1)
  moves = if moved == 1 { "1 rank moves" } else { "{moved} ranks move" }
  scope = if top is some(places) { " in the top {places}" } else { "" }
  "Census {year}: {living}, {near} near unmapped ground, {moves}{scope}"
}

test "the reports agree with a plain model" (
  lives: Lives,
  reach: Reach,
  is_corrected: Bool,
  top: Reach?,
) with scenarios {
  var scores =
    "census,tag,neighbors,old_score,mapped_share,new_score,old_rank,new_rank,rank_change\n"
  var neighbors = "census,tag,neighbor,distance,old_contribution,new_contribution\n"
  var moves = List<Text>()
  for year in [2010, 2020] {
    all = outcomes_of(living_stems(lives, year), reach, is_corrected)
    scores.add(score_rows(year, all))
    neighbors.add(neighbor_rows(year, all))
    moved = move_rows(all, top else lives.size)
    if lives.any(life => life.status(year) is not none) {
      moves.push(summary_of(year, all, moved.size, top))
    }

    moves.append(moved)
  }

  switch = if is_corrected { "" } else { " --no-correction" }
  options = "in --radius {reach} {ground_options}{switch}"
  limit = if top is some(places) { " --top {places}" } else { "" }
  scenarios.run(main.main, autostart: false, () => {
    write_file("in", inventory_of(lives))
    expect run_command("scores {options}") == CommandResult { stdout: scores }
    expect run_command("neighbors {options}") == CommandResult { stdout: neighbors }

    shown = run_command("moves {options}{limit}")
    expect shown.exit_code == 0
    rows = shown.stdout.lines().filter(line => line.starts_with("T") or line.starts_with("Census"))
    expect rows.map(row => row.words().list().join(" ")) == moves
  })
}

// A row of a coppiced inventory. With so few tags, labels and sizes, stems often tie or clash.
// A stem with no dbh is dead.
data Shoot { stool: Stool, label: Label, year: Visit, spot: (Step, Step)?, dbh: Thickness? }
type Stool = ash | elm | hazel | lime
type Label = a | b | c | d
type Thickness = Int where 1 <= it <= 4
type Visit = Int where 1 <= it <= 2

fn shoots_text(shoots: [Shoot]) -> Text {
  rows = shoots.map(shoot => {
    place = if shoot.spot is some((x, y)) { "{x},{y}" } else { "NA," }
    life = if shoot.dbh is some(dbh) { "{dbh},alive" } else { "50,dead" }
    "{shoot.stool.name},{shoot.label.name},{shoot.year},{place},{life}\n"
  })

  "tag,stem,census,x,y,dbh,status\n" + rows.join("")
}

// A tree as someone would combine it by hand.
data Combined { tag: Text, year: Int, stems: Int, dbh: Text, x: Int, y: Int }

// Returns none if the tree is refused.
fn combined_from(own: [Shoot]) -> Combined? {
  living = own.filter(shoot => shoot.dbh is not none)
  mapped = living.filter(shoot => shoot.spot is not none)
  thickest = mapped.filter_map(shoot => shoot.dbh).max()
  candidates = if mapped.is_empty() {
    copy own
  } else {
    mapped.filter(shoot => shoot.dbh == thickest)
  }

  (x, y) = try candidates.filter_map(shoot => shoot.spot).min()
  for (east, north) in living.filter_map(shoot => shoot.spot) {
    if (east - x).pow(2) + (north - y).pow(2) > 25 { return none }
  }

  dbh = F64(living.filter_map(shoot => shoot.dbh).sum(each => each * each)).sqrt()
  Combined {
    tag: own[0].stool.name,
    year: own[0].year,
    stems: living.size,
    dbh: dbh.to_fixed(3),
    x,
    y,
  }
}

// Returns none if the inventory is refused.
fn combined_trees(shoots: [Shoot]) -> List<Combined>? {
  var trees = List<Combined>()
  for shoot in shoots {
    same_stem = shoots.filter(other => other.stool == shoot.stool and other.label == shoot.label)
    if same_stem.count(other => other.year == shoot.year) > 1 { return none }
    if shoot.dbh is not none
        and same_stem.any(other => other.year < shoot.year and other.dbh is none) {
      return none
    }

    own = shoots.filter(other => other.stool == shoot.stool and other.year == shoot.year)
    trees.push_unique(try combined_from(own))
  }

  trees
}

// Without --stems, a resprout needs a tag of its own, so the second census has its tags in
// capitals.
fn report_by_hand(command: Str) -> Text {
  var report = run_command(command).stdout
  for stool in Stool.all {
    report = report.replace(stool.name.upper_ascii(), stool.name)
  }

  report
}

test "with --stems, the reports are those of trees that were combined by hand" (
  drawn: List<Shoot>,
  seed: u64,
  reach: Reach,
) with scenarios {
  var shoots = List<Shoot>(), rng = random.new(seed)
  for shoot in drawn {
    longer = shoots + [shoot]
    if combined_trees(longer) is none {
      expect inventory.read(shoots_text(longer), by_stem) fails _
    } else {
      shoots = longer
    }
  }

  rng.shuffle(edit shoots)
  trees = combined_trees(shoots) else panic("the order doesn't decide what's refused")
  rows = trees.map(tree => {
    status = if tree.stems > 0 { "alive" } else { "dead" }
    tag = if tree.year == 1 { tree.tag } else { tree.tag.upper_ascii() }
    "{tag},{tree.year},{tree.x},{tree.y},{tree.dbh},{status}\n"
  })

  last_columns = trees
    .filter(tree => tree.stems > 0)
    .sorted_by(tree => tree.year)
    .map(tree => "{tree.stems},{tree.dbh},{tree.x}.000,{tree.y}.000")

  scenarios.run(main.main, autostart: false, () => {
    write_file("stems", shoots_text(shoots))
    write_file("trees", "tag,census,x,y,dbh,status\n" + rows.join(""))
    for command in ["neighbors {ground_options}", "moves {ground_options}", "verify"] {
      expected = report_by_hand("{command} trees --radius {reach}")
      expect run_command("{command} stems --radius {reach} --stems stem")
        == CommandResult { stdout: expected }
    }

    var scores = ""
    for at, line in report_by_hand("scores trees --radius {reach} {ground_options}").lines() {
      scores.add(if at == 0 { "{line},stems,dbh,x,y\n" } else { "{line},{last_columns[at - 1]}\n" })
    }

    expect run_command("scores stems --radius {reach} {ground_options} --stems stem")
      == CommandResult { stdout: scores }
  })
}

// A row of an inventory whose censuses are unevenly spaced. A tree with no dbh is dead.
data Entry { tag: Stool, round: Round, x: Step, y: Step, dbh: Thousandths? }
type Round = Int where 0 <= it <= 4
type Thousandths = Int where 1 <= it <= 40_000

fn Entry.year(self) -> Int { [-3, 1, 2, 5, 13][@round] }

// Each census has a stem of its own, so that any tree may resprout with --stems.
fn entries_text(entries: [Entry]) -> Text {
  rows = entries.map(entry => {
    life = if entry.dbh is some(dbh) { "{dbh}e-3,alive" } else { ",dead" }
    "{entry.tag.name},{entry.round},{entry.year()},{entry.x},{entry.y},{life}\n"
  })

  "tag,stem,census,x,y,dbh,status\n" + rows.join("")
}

// The row that someone would add by hand, or none if this tree wasn't missed in this round.
fn missed_entry(entries: [Entry], tag: Stool, round: Round) -> Entry? {
  own = entries.filter(entry => entry.tag == tag).sorted_by(entry => entry.round)
  if own.any(entry => entry.round == round) { return none }
  year = (try entries.first_where(entry => entry.round == round)).year()
  earlier = try own.last_where(entry => entry.round < round)
  later = try own.first_where(entry => entry.round > round)
  if (later.x - earlier.x).pow(2) + (later.y - earlier.y).pow(2) > 25 { return none }
  for other in entries {
    is_new = not entries.any(entry => entry.tag == other.tag and entry.round == earlier.round)
    is_there = (other.round, other.x, other.y) == (round, earlier.x, earlier.y)
    if is_new and is_there and other.dbh is not none { return none }
  }

  (from, to) = (F64(try earlier.dbh), F64(try later.dbh))
  dbh = from + (to - from) * F64(year - earlier.year()) / F64(later.year() - earlier.year())
  Entry { ..earlier, round, dbh: dbh.round().to_int(1, 40_000) else panic("it's in between") }
}

fn missed_entries(entries: [Entry]) -> List<Entry> {
  var added = List<Entry>()
  for entry in entries {
    for round in 0..=4 {
      added.push_unique(missed_entry(entries, entry.tag, round) else continue)
    }
  }

  added
}

test "with --fill-missed, the reports are those of a file that was filled in by hand" (
  drawn: List<Entry>,
  has_stems: Bool,
  reach: Reach,
) with scenarios {
  file_options = if has_stems { by_stem } else { FileOptions {} }
  var entries = List<Entry>()
  for entry in drawn {
    _ = inventory.read(entries_text(entries + [entry]), file_options) catch _ { continue }
    entries.push(entry)
  }

  added = missed_entries(entries)
  options = if has_stems { "--radius {reach} --stems stem" } else { "--radius {reach}" }
  scenarios.run(main.main, autostart: false, () => {
    write_file("in", entries_text(entries))
    write_file("by_hand", entries_text(entries + added))
    for command in ["neighbors {ground_options}", "moves {ground_options}", "verify"] {
      expect run_command("{command} in {options} --fill-missed")
        == CommandResult { stdout: run_command("{command} by_hand {options}").stdout }
    }

    var scores = ""
    for at, line in run_command("scores by_hand {options} {ground_options}").stdout.lines() {
      is_added = added.any(entry => line.starts_with("{entry.year()},{entry.tag.name},"))
      scores.add("{line},{if at == 0 { "filled" } else if is_added { "yes" } else { "no" }}\n")
    }

    expect run_command("scores in {options} {ground_options} --fill-missed")
      == CommandResult { stdout: scores }
  })
}

// Generated rows seldom make a tree die, resprout and then get missed, so this tries every story.
test "a tree is filled in as it would be by hand, whichever censuses find it alive or dead" {
  var entries = List<Entry>()
  for round in 0..=4 {
    entries.push(Entry { tag: :elm, round, x: 0, y: 0, dbh: none })
    if each(true, false) {
      entries.push(Entry { tag: :ash, round, x: round, y: 0, dbh: each(none, 3.pow(round)) })
    }
  }

  filled = inventory.read(entries_text(entries), FileOptions { ..by_stem, fill_missed: true })
  by_hand = inventory.read(entries_text(entries + missed_entries(entries)), by_stem)
  expect filled.map(census => census.records.map(record => record.tree))
    == by_hand.map(census => census.records.map(record => record.tree))
}
