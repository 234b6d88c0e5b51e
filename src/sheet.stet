// Rewrites CSV as people type it into what csv's strict reader takes. Every row keeps its line.
import csv

const padding = ascii_set(" \t")

// Drops the spaces and tabs around quoted cells, and those of a line that has nothing else.
pub fn without_padding(text: Str) -> Text {
  leniency = csv.Leniency { trim_around_quotes: true }
  repaired = csv.repair(text.trim_prefix("\u{feff}"), ',', leniency)
  var tidied = "", separator: Str = "", is_in_quotes = false
  for line in repaired.split('\n') {
    rest = line[line.skip(0, padding)..]
    is_blank = not is_in_quotes and (rest == "" or rest == "\r")
    tidied.add(separator)
    tidied.add(if is_blank { rest } else { line })
    separator = "\n"
    if line.count("\"") % 2 == 1 { is_in_quotes = not is_in_quotes }
  }

  tidied
}
