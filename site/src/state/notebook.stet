// What the browser keeps between visits.
import json { Json }
import storage
import ../rules/courses { Course }
import ../rules/plan { Plan, Tactics, starting_plan }
import ../rules/plan_code

// These are plans' codes, by the name of their course.
data Notebook { plans: Map<Text, Text> = Map() }
Notebook is Json

live saved = storage.slot("turns-at-the-front", Notebook {})

pub fn plan_for(course: Course) -> Plan {
  code = @saved.value.plans.get(course.name) else ""
  plan_code.read(code, course.road()) else starting_plan(course.road())
}

pub fn save_plan(course: Course, plan: [Tactics]) {
  code = plan_code.write(plan)
  @saved.change(it => it.plans[course.name] = copy code)
}
