// Writes the results as CSV, for R, Python or a spreadsheet.
import csv
import io
import ./inventory { Census }
import ./scoring { Ranking }

pub data Scored { census: Census, ranking: Ranking }

pub fn write_scores(results: [Scored], add: fn([u8]) fails io.Error) {
  var out = csv.Writer.for_programs(',', line_ending: :lf)
  add("census,tag,neighbors,old_score,mapped_share,new_score,old_rank,new_rank,rank_change\n")
  for result in results {
    Scored { census, ranking } = result
    for at, standing in ranking.standings {
      out.write_row([
        "{census.number}",
        census.records[standing.index].tag,
        "{standing.neighbor_count}",
        "{standing.scores.before}",
        "{standing.scores.share}",
        "{standing.scores.after}",
        "{ranking.old_ranks[at]}",
        "{ranking.new_ranks[at]}",
        "{ranking.rise(at)}",
      ])
      add(out.take_text())
    }
  }
}
