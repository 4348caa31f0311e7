// Values and helpers that several modules' tests share.
import unicode
import ./comparison { Trial, comparison_report }
import ./days { Day }
import ./grades { Grade, Grades, Limit, Percent, Tally }
import ./grading { Grading, grade_season }
import ./language
import ./procedures { Procedure }
import ./samples { read_season }
import ./seasons { Season }

pub const ranking: List<Text> = ["mouldy", "slaty"]

pub fn limit(defect: Str, most: Percent) -> Limit {
  Limit { tally: Tally { name: defect, defects: [defect] }, most }
}

pub fn cocoa_grades() -> Grades {
  [
    Grade { name: "I", passes: true, limits: [limit("mouldy", 3), limit("slaty", 3)] },
    Grade { name: "II", passes: true, limits: [limit("mouldy", 4), limit("slaty", 8)] },
    Grade { name: "substandard", passes: false, limits: [] },
  ]
}

pub fn day(date: Str) -> Day { Day.read(date) else panic("it's a date") }

pub const staged: Str = embed "../examples/staged.cut"

pub const header = "date,depot,lot,beans,defects\n"

// A procedure that's small enough to follow by hand. One bad bean in the first ten is borderline.
pub const small = """
  defects mouldy > slaty
  grade A passes if mouldy <= 10% and slaty <= 20%
  grade B fails otherwise
  inspection light
    draw 10 and decide if clear by 5%
    draw 10 and decide
  inspection strict
    draw 30 and decide
  start light
  switch to strict when 1 of the last 1 lot did not pass
  switch to light when 2 of the last 2 lots passed

  """

pub data Graded { season: Season, procedure: Procedure, grading: Grading }

// Reads both files and grades the season, as each command does before it writes its report.
pub fn grade_files(samples: Str, source: Str, until: Day? = none) -> Graded {
  season = read_season(samples, until)
  procedure = language.parse(source)
  Graded { season, procedure, grading: grade_season(season, procedure) }
}

// Returns the report of `compare`. Each procedure is given by its name and its text.
pub fn compare_files(samples: Str, sources: [(Text, Text)]) -> Text {
  trials = sources.map(((name, source)) => {
    Graded { procedure, grading, .. } = grade_files(samples, source)
    Trial { name, procedure, grading }
  })

  comparison_report(read_season(samples), trials)
}

// Returns every character that has this Unicode property.
pub fn chars_with(property: Str) -> List<Char> {
  ranges = unicode.property_ranges(property) else panic("Unicode has this property")
  var chars = List<Char>()
  for range in ranges.chunks(2) {
    for code in range[0]..=range[1] { chars.push(Char.of(u32(code)) else panic("no surrogates")) }
  }

  chars
}
