// A procedure, as the marketing office wrote it.
import ./depots { Level, Rule }
import ./inspection { Plan, Standard }

// There's a plan for every level that a depot can start at or be switched to.
pub data Edition { standard: Standard, plans: Map<Level, Plan>, rules: List<Rule> }

pub data Procedure { start: Level, original: Edition }

pub fn Edition.plan(self, level: Level) -> Plan {
  @plans.get(level) else panic("a procedure is refused unless it defines each level that it names")
}
