// The command line and its exit codes. Each command's reports are tested in commands/.
import server/scenarios { start_command }
import ./commands/helpers { Files, files, on_machine, refusal, run_on, small_season }
import ./fixtures { small }

const small_files: Files = files(small_season, small)

test "a missing file or a wrong command line exits with 2" with scenarios {
  expect run_on(small_files, "grade x p.cut") == refusal(2, `"x": no such file or folder`)
  expect run_on(small_files, "grade s.csv").exit_code == 2
  expect run_on(small_files, "compare s.csv p.cut").exit_code == 2
  expect run_on(small_files, "--help").stdout.contains("usage")
}

test "status refuses a missing or impossible date as a wrong command line" with scenarios {
  date = each("2026-02-30", "2026-10-9", "today")
  message = "DATE: expected a real date, written like 2026-10-05, but found \"{date}\""
  expect run_on(small_files, "status s.csv p.cut {date}") == refusal(2, message)
  expect run_on(small_files, "status missing.csv p.cut {date}") == refusal(2, message)
  expect run_on(small_files, "status s.csv p.cut")
    == refusal(2, "too few arguments for SAMPLES PROCEDURE DATE: expected 3 (see --help)")
}

test "a mistake names its file and line, and nothing is graded" with scenarios {
  expect run_on(files(small_season, "defects mouldy\ngrade A"), "grade s.csv p.cut")
    == refusal(1, `p.cut:2:8: expected "passes" or "fails", but found the end of the file`)
  expect run_on(files(small_season + "\n2026-10-04,Ho,d,5,#6 slaty", small), "grade s.csv p.cut")
    == refusal(1, "s.csv:5: there is no bean #6 in a sample of 5")
  expect run_on(files(small_season + "\n2026-10-04,Ho,d,5,#5 flat", small), "grade s.csv p.cut")
    == refusal(1, `s.csv:5: the procedure has no defect named "flat" (in p.cut)`)
}

test "a reader that goes away ends the tool with 141" with scenarios {
  on_machine(small_files, () => {
    process = start_command("grade s.csv p.cut")
    process.close_output()
    expect process.wait_for_exit(1m) == 141
  })
}
