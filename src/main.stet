// The command line: reads the files, and prints a report or the first mistake in them.
import cli
import io
import scan
import system
import ./comparison { Trial, comparison_report }
import ./days { Day }
import ./grading { Grading, grade_season }
import ./language
import ./procedures { Procedure }
import ./report { season_report }
import ./samples { read_season }
import ./seasons { Mistake, Season }
import ./status_report { status_report }

// Grades cocoa lots from cut-test samples, by procedures that draw beans in stages.
type Command =
  | grade(samples: cli.File, procedure: cli.File)  // print every lot's grade with its evidence
  | compare(samples: cli.File, procedures: Files)  // compare how many beans each procedure needs
  | status(samples: cli.File, procedure: cli.File, date: Text)  // say which lots to sample again

type Files = List<cli.File> where it.size >= 2, "give at least two procedures to compare"

Command is cli.Cli

data Failure { exit_code: u8, message: Text }

const mistake_in_file: u8 = 1
const wrong_command_line: u8 = 2
const unreadable_file: u8 = 2
const lost_output: u8 = 3

fn read_file(file: cli.File) -> Text {
  io.read_text(file.path()) catch e { fail Failure { exit_code: unreadable_file, message: "{e}" } }
}

fn mistake_at(place: Str, message: Str) -> Failure {
  Failure { exit_code: mistake_in_file, message: "{place}: {message}" }
}

fn load_season(file: cli.File, until: Day? = none) -> Season {
  read_season(read_file(file), until) catch Mistake(e) {
    fail mistake_at("{file.text()}:{e.line}", e.message)
  }
}

fn load_procedure(file: cli.File) -> Procedure {
  language.parse(read_file(file)) catch scan.ParseError(e) {
    fail mistake_at("{file.text()}:{e.line}:{e.column}", e.message)
  }
}

// `samples` and `source` are the files that the season and the procedure came from.
fn apply(season: Season, procedure: Procedure, samples: cli.File, source: cli.File) -> Grading {
  grade_season(season, procedure) catch e {
    fail mistake_at("{samples.text()}:{e.line}", "{e.message} (in {source.text()})")
  }
}

fn grade(samples: cli.File, source: cli.File) -> Text {
  season = load_season(samples)
  procedure = load_procedure(source)
  season_report(season, procedure, apply(season, procedure, samples, source))
}

fn compare(samples: cli.File, sources: Files) -> Text {
  season = load_season(samples)
  var trials = List<Trial>()
  for source in sources {
    procedure = load_procedure(source)
    grading = apply(season, procedure, samples, source)
    trials.push(Trial { name: source.text(), procedure, grading })
  }

  comparison_report(season, trials)
}

fn status(samples: cli.File, source: cli.File, written_date: Str) -> Text {
  date = Day.read(written_date) else fail Failure {
    exit_code: wrong_command_line,
    message: "DATE: expected a real date, written like 2026-10-05, but found \"{written_date}\"",
  }

  season = load_season(samples, date)
  procedure = load_procedure(source)
  status_report(season, procedure, apply(season, procedure, samples, source), date)
}

fn run(command: Command) {
  output = match command {
    :grade(samples, procedure) => grade(samples, procedure)
    :compare(samples, procedures) => compare(samples, procedures)
    :status(samples, procedure, date) => status(samples, procedure, date)
  }

  io.with_stdout(add => add(output)) catch e {
    fail Failure { exit_code: lost_output, message: "the output is incomplete: {e}" }
  }
}

fn main() -> u8 {
  command = cli.read<Command>("cuttest") catch e { return cli.report(e) }
  run(command) catch failure {
    return io.report(failure.exit_code, "cuttest: {system.unquoted_line(failure.message)}")
  }

  0
}
