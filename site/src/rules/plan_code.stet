// A plan as a line of text, for saving and for links. A stretch looks like "line-120-A3B3C0D3E3F9",
// which is its formation, its effort, and each rider's initial and turn in tens of seconds. It ends
// in "-4", "-5" or "-6" if that many are to keep together. Dots go between the stretches.
import ./formation { Formation }
import ./plan { Effort, Order, Plan, Tactics, Together, Turn, turn_step }
import ./riders { Rider }
import ./road { Road }

pub fn write(plan: [Tactics]) -> Text { plan.map(write_tactics).join(".") }

fn write_tactics(tactics: Tactics) -> Text {
  turns = tactics.order.map(rider => "{rider.initial()}{tactics.turn_of(rider) / turn_step}")
  "{tactics.formation.name}-{tactics.effort}-{turns.join("")}{ending(tactics.together)}"
}

fn ending(together: Together) -> Text {
  if together == :off { "" } else { "-{together.riders}" }
}

// Returns none unless this is a whole plan for the road.
pub fn read(code: Str, road: Road) -> Plan? {
  claim if result is some(plan) { plan.size == road.stretches.size }

  var plan: Plan = []
  for part in code.split('.') { plan.push(try read_tactics(part)) }
  if plan.size == road.stretches.size { plan } else { none }
}

fn read_tactics(code: Str) -> Tactics? {
  // Off has no ending, so it's what is left when no other fits.
  together = try Together.all.last_where(together => code.ends_with(ending(together)))
  rest = try code.strip_suffix(ending(together))
  [formation, effort, pairs] = rest.split('-').list() else return none
  var order = List<Rider>(), turns = Tactics().turns
  for pair in pairs.bytes.chunks(2) {
    [initial, tens] = pair else return none
    rider = try Rider.all.first_where(rider => rider.initial()[0] == initial)
    order.push(rider)
    turns[Int(rider)] = try Turn.of(Int(try tens.to_digit(10)) * turn_step)
  }

  Tactics {
    order: try Order.of(order),
    turns,
    formation: try Formation.from_name(formation),
    effort: try Effort.of(try effort.to_int()),
    together,
  }
}
