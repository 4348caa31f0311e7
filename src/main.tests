// These tests run the real main on a simulated machine.
import server/scenarios { CommandResult, run_command, start_command, write_file }
import ./fixtures { header, small }

const season = header + """
  2026-10-01,Tafo,a,30,#1 mouldy; #2 mouldy
  2026-10-02,Ho,b,30,#11 mouldy; #12 mouldy; #13 mouldy; #14 mouldy
  2026-10-03,Tafo,c,20,
  """

fn with_tool(scene: fn()) {
  scenarios.run(
    main,
    autostart: false,
    files: [("season.csv", season), ("small.cut", small)],
    scene,
  )
}

fn refusal(exit_code: u8, message: Str) -> CommandResult {
  CommandResult { exit_code: Int(exit_code), stderr: "cuttest: {message}\n" }
}

test "grade prints every lot, and then each depot's totals" with scenarios {
  with_tool(() => {
    expect run_command("grade season.csv small.cut") == CommandResult {
      stdout: """
        Tafo lot a: grade B, failed
          Under light inspection, on 2026-10-01. Cut 10 of 30 beans.
          beans  mouldy  slaty
             10       2      0  settled
          Misses A: mouldy 2 > 1 (10%)
          Tafo switches to strict: 1 of the last 1 lot did not pass (a).

        Ho lot b: grade A, passed
          Under light inspection, on 2026-10-02. Cut 10 of 30 beans.
          beans  mouldy  slaty
             10       0      0  settled
          Meets A: mouldy 0 <= 1 (10%), slaty 0 <= 2 (20%)

        Tafo lot c: undecided
          Under strict inspection, on 2026-10-03. Cut 20 of 20 beans.
          beans  mouldy  slaty
             20       0      0  not a full draw
          The samples ran out 10 beans short of draw 1, due by 2026-10-17.

        depot  passed  failed  undecided  strict lots  beans cut  ends on
        Ho          1       0          0            0         10  light
        Tafo        0       1          1            1         30  strict
        total       1       1          1            1         40

        """,
    }
  })
}

test "compare gives each procedure its own depot records" with scenarios {
  with_tool(() => {
    write_file("lax.cut", small.replace("1 of the last 1", "2 of the last 2"))
    output = run_command("compare season.csv small.cut lax.cut").stdout
    expect output.contains(
      "small.cut       1       1          1            1         40            50\n"
        + "lax.cut         2       1          0            0         30            30  20 fewer\n"
    )
    expect output.ends_with("Tafo   c    undecided  grade A, passed\n")
  })
}

test "a mistake names its file and line, and nothing is graded" with scenarios {
  with_tool(() => {
    write_file("bad.cut", "defects mouldy\ngrade A")
    expect run_command("grade season.csv bad.cut")
      == refusal(1, `bad.cut:2:8: expected "passes" or "fails", but found the end of the file`)

    write_file("bad.csv", season + "\n2026-10-04,Ho,d,5,#6 slaty")
    expect run_command("grade bad.csv small.cut")
      == refusal(1, "bad.csv:5: there is no bean #6 in a sample of 5")

    write_file("bad.csv", season + "\n2026-10-04,Ho,d,5,#5 flat")
    expect run_command("grade bad.csv small.cut")
      == refusal(1, `bad.csv:5: the procedure has no defect named "flat" (in small.cut)`)
  })
}

test "a missing file or a wrong command line exits with 2" with scenarios {
  with_tool(() => {
    expect run_command("grade x small.cut") == refusal(2, `"x": no such file or folder`)
    expect run_command("grade season.csv").exit_code == 2
    expect run_command("compare season.csv small.cut").exit_code == 2
    expect run_command("--help").stdout.contains("usage")
  })
}

test "a reader that goes away ends the tool with 141" with scenarios {
  with_tool(() => {
    process = start_command("grade season.csv small.cut")
    process.close_output()
    expect process.wait_for_exit(1m) == 141
  })
}
