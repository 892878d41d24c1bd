// What the browser keeps between visits.
import json { Json }
import storage
import ../rules/courses { Course }
import ../rules/plan { Plan, Tactics, starting_plan }
import ../rules/plan_code
import ../rules/timing { Milliseconds }

// The fastest ride of a course, and the code of its plan.
data Best { code: Text, time: Milliseconds }
Best is Json

// Both of these go by the course's name, and `plans` has the code of the one that's being written.
data Notebook { plans: Map<Text, Text> = Map(), bests: Map<Text, Best> = Map() }
Notebook is Json

live saved = storage.slot("turns-at-the-front", Notebook {})

pub live is_newcomer = @saved.value.bests.size == 0

pub fn plan_for(course: Course) -> Plan {
  code = @saved.value.plans.get(course.name) else ""
  plan_code.read(code, course.road()) else starting_plan(course.road())
}

pub fn save_plan(course: Course, plan: [Tactics]) {
  code = plan_code.write(plan)
  @saved.change(it => it.plans[course.name] = copy code)
}

pub fn best_time(course: Course) -> Milliseconds? { @saved.value.bests.get(course.name)?.time }

pub fn best_plan(course: Course) -> Plan? {
  best = try @saved.value.bests.get(course.name)
  plan_code.read(best.code, course.road())
}

// Keeps the ride if it's the fastest yet.
pub fn record(course: Course, plan: [Tactics], time: Milliseconds) {
  code = plan_code.write(plan)
  @saved.change(it => {
    if it.bests.get(course.name) is some(best) and best.time <= time { return }
    it.bests[course.name] = Best { code: copy code, time }
  })
}
