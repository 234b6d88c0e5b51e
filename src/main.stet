// crowding COMMAND FILE --radius METERS --plot W,S,E,N
//
// Reads a forest's inventory, and reports how crowded each tree is. Every census is checked
// before anything is printed, so a mistake in the file never leaves half a report.
import cli
import csv
import io
import system
import ./file_options { FileOptions }
import ./headers { ColumnInUse, MissingColumn, RepeatedColumn }
import ./inventory
import ./moves
import ./options { MethodOptions, RadiusInMeters }
import ./records { Census }
import ./reports { Scored }
import ./rows { BadRecord }
import ./scoring { Method, Ranking, contributions, grid_of }
import ./stems { BadTree }
import ./trees { Radius }
import ./verify

// Scores how crowded each tree is, with a correction for plot edges. FILE is a CSV file with the
// columns tag, census, x, y, dbh and status.
type Command =
  // list each tree's old and new score and rank
  | scores(file: cli.File, MethodOptions, FileOptions)
  // list what each neighbor adds to each tree's scores
  | neighbors(file: cli.File, MethodOptions, FileOptions)
  // show which old ranks would move
  | moves(file: cli.File, MethodOptions, MoveOptions, FileOptions)
  // check the grid against the old module's slow loop
  | verify(file: cli.File, VerifyOptions, FileOptions)

data MoveOptions {
  top: Places?,  // only trees that are in the first N places, before or after
}

type Places = Int where it >= 1

data VerifyOptions {
  radius: RadiusInMeters,  // how far a tree's neighborhood reaches
}

Command is cli.Cli
VerifyOptions is cli.Cli { radius as "--radius METERS" }
MoveOptions is cli.Cli { top as "--top N" }

type BadInput { message: Text }
type Disagreement {}

fn read_censuses(file: cli.File, file_options: FileOptions) -> List<Census> {
  text = io.read_text(file.path()) catch e { fail BadInput { message: "{e}" } }
  inventory.read(text, file_options) catch e {
    reason = match e {
      csv.ParseError(problem) => "{problem}"
      csv.RecordError(problem) => "{problem}"
      MissingColumn(column) => "there's no column named {column.name}"
      RepeatedColumn(column) =>
        "two columns have the same name, {column.name}, on line {column.line}"
      ColumnInUse(column) =>
        "the column {column.name} is already read, and can't hold stems' labels"
      BadRecord(problem) => problem.message(file_options)
      BadTree(problem) => problem.message()
    }

    fail BadInput { message: "{file}: {reason}" }
  }
}

fn method_of(options: MethodOptions) -> Method {
  options.method() catch e { fail BadInput { message: "{e}" } }
}

fn score_file(file: cli.File, file_options: FileOptions, method: Method) -> List<Scored> {
  // Every census that was read is kept, in order, beside its own ranking.
  claim if succeeds {
    any inventory.read(_, _) returned censuses { result.map(scored => scored.census) == censuses }
  }

  claim if succeeds {
    every scored in result {
      any Ranking.of(census, _) returned ranking {
        census == scored.census and ranking == scored.ranking
      }
    }
  }

  var results = List<Scored>()
  for census in take read_censuses(file, file_options) {
    ranking = Ranking.of(census, method) catch e {
      fail BadInput { message: "{file}: line {e.line}: {e.reason.message}" }
    }

    results.push(Scored { census, ranking })
  }

  results
}

// Prints each census's verdict as soon as it's known, since the old loop can take minutes.
fn verify_file(file: cli.File, file_options: FileOptions, radius: Radius) {
  var agrees = true
  for census in read_censuses(file, file_options) {
    differing = verify.find_differences(grid_of(census, radius))
    if not differing.is_empty() { agrees = false }
    io.write_stdout(verify.describe(census, differing))
  }

  if not agrees { fail Disagreement {} }
}

spec fn Command.method_options(self) -> MethodOptions? {
  match self {
    :scores(_, options, _) | :neighbors(_, options, _) | :moves(_, options, _, _) => options
    :verify(_, _, _) => none
  }
}

spec fn Command.file_options(self) -> FileOptions {
  match self {
    :scores(_, _, options) | :neighbors(_, _, options) | :verify(_, _, options) => options
    :moves(_, _, _, options) => options
  }
}

fn run(command: Command) {
  // Every command reads the file as --stems and --fill-missed say to.
  claim before inventory.read(_, file_options) { command.file_options() == file_options }

  // Trees are scored with the radius and the ground that the command line gave.
  claim before Ranking.of(_, method) {
    command.method_options() is some(options) and options.asks_for(method)
  }

  claim before contributions(grid, _) {
    command.method_options() is some(options) and grid.radius == options.radius.units
  }

  // The grid and the old loop would agree at any radius, so a wrong one would go unnoticed.
  claim before verify.find_differences(grid) {
    command is :verify(_, options, _) and grid.radius == options.radius.units
  }

  match command {
    :scores(file, options, file_options) => {
      results = score_file(file, file_options, method_of(options))
      io.with_stdout(add => reports.write_scores(results, file_options, add))
    }
    :neighbors(file, options, file_options) => {
      method = method_of(options)
      results = score_file(file, file_options, method)
      io.with_stdout(add => reports.write_neighbors(results, method.radius, add))
    }
    :moves(file, options, shown, file_options) => {
      results = score_file(file, file_options, method_of(options))
      tables = results.map(result => moves.describe(result.census, result.ranking, shown.top))
      io.with_stdout(add => add(tables.join("\n")))
    }
    :verify(file, options, file_options) => verify_file(file, file_options, options.radius.units)
  }
}

// Prints the message on standard error, with any control characters escaped, and returns the code.
fn report_error(exit_code: u8, message: Str) -> u8 {
  io.report(exit_code, "crowding: {system.unquoted_line(message)}")
}

fn main() -> u8 {
  command = cli.read<Command>("crowding") catch e { return cli.report(e) }
  run(command) catch e {
    return match e {
      Disagreement(_) => report_error(1, "the grid and the old module disagree")
      BadInput(problem) => report_error(2, problem.message)
      io.Error(problem) => report_error(3, "the output is incomplete: {problem}")
    }
  }

  0
}
