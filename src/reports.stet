// Writes the results as CSV, for R or Python. Tags aren't escaped, so a spreadsheet would run one
// such as =1+1 as a formula.
import csv
import io
import ./file_options { FileOptions }
import ./records { Census, Record }
import ./scoring { Ranking, contributions, grid_of }
import ./trees { Meters, Point, Radius }

pub data Scored { census: Census, ranking: Ranking }

fn stem_cells(record: Record) -> List<Text> {
  :alive(diameter) = record.tree.status else panic("only a living tree is scored")
  Point { x, y } = record.tree.position
  ["{record.living_stems}", "{diameter}", "{Meters.units(x)}", "{Meters.units(y)}"]
}

// Each of the file's options adds its columns at the end.
pub fn write_scores(results: [Scored], options: FileOptions, add: fn([u8]) fails io.Error) {
  var out = csv.Writer.for_programs(',', line_ending: :lf)
  add("census,tag,neighbors,old_score,mapped_share,new_score,old_rank,new_rank,rank_change")
  if options.stem_column is not none { add(",stems,dbh,x,y") }
  add(if options.fill_missed { ",filled\n" } else { "\n" })
  for result in results {
    Scored { census, ranking } = result
    for at, standing in ranking.standings {
      record = census.records[standing.index]
      var cells: List<Text> = [
        "{census.number}",
        record.tag,
        "{standing.neighbor_count}",
        "{standing.scores.before}",
        "{standing.scores.share}",
        "{standing.scores.after}",
        "{ranking.old_ranks[at]}",
        "{ranking.new_ranks[at]}",
        "{ranking.rise(at)}",
      ]
      if options.stem_column is not none { cells.append(stem_cells(record)) }
      if options.fill_missed {
        cells.push(if record.is_filled { "yes" } else { "no" })
      }

      out.write_row(cells)
      add(out.take_text())
    }
  }
}

// Lists each tree's neighbors from the one that crowds it most to the one that crowds it least.
pub fn write_neighbors(results: [Scored], radius: Radius, add: fn([u8]) fails io.Error) {
  var out = csv.Writer.for_programs(',', line_ending: :lf)
  add("census,tag,neighbor,distance,old_contribution,new_contribution\n")
  for result in results {
    Scored { census, ranking } = result
    grid = grid_of(census, radius)
    for standing in ranking.standings {
      focal = census.records[standing.index]
      for part in contributions(grid, standing) {
        neighbor = census.records[part.neighbor]
        out.write_row([
          "{census.number}",
          focal.tag,
          neighbor.tag,
          focal.tree.position.meters_to(neighbor.tree.position).to_fixed(3),
          "{part.scores.before}",
          "{part.scores.after}",
        ])
      }

      add(out.take_text())
    }
  }
}
