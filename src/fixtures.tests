// Values that several modules' tests share.
import ./grades { Grade, Grades, Limit, Percent, Tally }

pub const ranking: List<Text> = ["mouldy", "slaty"]

pub fn limit(defect: Str, most: Percent) -> Limit {
  Limit { tally: Tally { name: defect, defects: [defect] }, most }
}

pub fn cocoa_grades() -> Grades {
  [
    Grade { name: "I", passes: true, limits: [limit("mouldy", 3), limit("slaty", 3)] },
    Grade { name: "II", passes: true, limits: [limit("mouldy", 4), limit("slaty", 8)] },
    Grade { name: "substandard", passes: false, limits: [] },
  ]
}

pub const staged: Str = embed "../examples/staged.cut"

pub const header = "date,depot,lot,beans,defects\n"
