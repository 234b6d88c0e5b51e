// The options that say how a file is read.
import cli

// With no `stem_column`, each row is a whole tree. Ask this, since the rows themselves don't say.
pub data FileOptions {
  // each row is a stem, labeled in this column, and rows with one tag are one tree
  stem_column: Text? = none,
  // estimate a tree that has no row in a census, but is alive before and after
  fill_missed: Bool = false,
}

pub FileOptions is cli.Cli { stem_column as "--stems COLUMN" }
