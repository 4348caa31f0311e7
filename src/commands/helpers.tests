// Runs the real main on a simulated machine, for the tests of whole commands.
import server/scenarios { CommandResult, run_command, write_file }
import ../fixtures { header }
import ../main

// Each is a name and a text.
pub type Files = List<(Text, Text)>

pub fn files(samples: Str, procedure: Str) -> Files { [("s.csv", samples), ("p.cut", procedure)] }

pub fn on_machine(given: Files, scene: fn()) {
  scenarios.run(main.main, autostart: false, () => {
    for (name, text) in given { write_file(name, text) }
    scene()
  })
}

pub fn run_on(given: Files, command: Str) -> CommandResult {
  var result = CommandResult {}
  on_machine(given, () => { result = run_command(command) })
  result
}

pub fn refusal(exit_code: Int, message: Str) -> CommandResult {
  CommandResult { exit_code, stderr: "cuttest: {message}\n" }
}

// The tests put their procedures together from these parts, and add their own rules or revisions.
pub const standard = """
  defects mouldy > slaty
  grade I passes if mouldy <= 10% and slaty <= 20%
  grade reject fails otherwise

  """

pub const light = """
  inspection light
    draw 10 and decide if clear by 5%
    draw 10 and decide

  """

pub const strict = """
  inspection strict
    draw 20 and decide

  """

// A whole procedure, of seven lines.
pub const always_light = standard + light + "start light\n"

// Two revisions that add a defect. Only the second sets a limit on it.
pub const smoke_watched = """
  revised 2026-11-01
  defects mouldy > slaty > smoky

  """

pub const smoke_limited = """
  revised 2026-11-01
  defects mouldy > smoky > slaty
  grade I passes if mouldy <= 10% and smoky <= 10% and slaty <= 20%
  grade reject fails otherwise

  """

// For the procedure `small`, this has a lot with each result.
pub const small_season = header + """
  2026-10-01,Tafo,a,30,#1 mouldy; #2 mouldy
  2026-10-02,Ho,b,30,#11 mouldy; #12 mouldy; #13 mouldy; #14 mouldy
  2026-10-03,Tafo,c,20,
  """

// Lot B is borderline on smoke on its first day, and over the limit on its second.
pub const smoky_season = header + """
  2026-10-20,Ho,A,10,
  2026-11-02,Ho,B,10,#6 smoky
  2026-11-05,Ho,B,10,#1 smoky; #2 smoky
  """
