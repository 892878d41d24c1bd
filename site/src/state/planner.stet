// The course and the stretch that are being planned for, and the changes that the player can make.
import extra/undo { History }
import ./notebook
import ../rules/courses { Course }
import ../rules/formation { Formation }
import ../rules/plan { Effort, Order, Plan, Tactics, Together, Turn }
import ../rules/riders { Rider }

pub var course = Course.harbor
pub var stretch_index: Size = 0

// The way back from `plan`, which is what this tab last saved for a course.
type Trail { history: History<Plan> = History<Plan>.new(), plan: Plan = [] }

var trails: List<Trail> = Course.all.map(_ => Trail {})

// However far a slider is dragged, that's one step to undo.
var is_sliding = false

pub live road = @course.road()
pub live plan = notebook.plan_for(@course)
pub live stretch = @road.stretches[@stretch_index]
pub live tactics = @plan[@stretch_index]

live trail = @trails[Int(@course)]

// Undo must never wipe out what another tab has saved.
pub live can_undo = @trail.plan == @plan and @trail.history.can_undo()

pub fn choose_course(chosen: Course) {
  end_slide()
  @stretch_index = 0
  @course = chosen
}

pub fn choose_stretch(index: Size) { @stretch_index = index }

pub fn set_formation(formation: Formation) {
  set_plan(plan_with(Tactics { ..@tactics, formation }))
}

pub fn set_together(together: Together) { set_plan(plan_with(Tactics { ..@tactics, together })) }

pub fn set_order(order: Order) { set_plan(plan_with(Tactics { ..@tactics, order })) }

pub fn slide_effort(effort: Effort) { slide_to(Tactics { ..@tactics, effort }) }

pub fn slide_turn(rider: Rider, turn: Turn) {
  var changed = @tactics
  changed.turns[Int(rider)] = turn
  slide_to(changed)
}

pub fn end_slide() { @is_sliding = false }

// Each move of a slider replaces the last. One that's back where it began has no step to replace,
// and the browser won't say when it's let go.
fn slide_to(take changed: Tactics) {
  next = plan_with(changed)
  if @is_sliding { take_back() }
  has_moved = next != @plan
  set_plan(next)
  @is_sliding = has_moved
}

// The plan, with other tactics for the stretch that's open.
fn plan_with(take changed: Tactics) -> Plan {
  var next = @plan
  next[@stretch_index] = changed
  next
}

pub fn set_plan(next: [Tactics]) {
  end_slide()
  if next == @plan { return }
  if @trail.plan != @plan { @trails[Int(@course)].history.clear() }
  @trails[Int(@course)].history.record(@plan)
  save(next)
}

pub fn take_back() {
  end_slide()
  var earlier = copy @plan
  if @can_undo and @trails[Int(@course)].history.undo(edit earlier) { save(earlier) }
}

fn save(next: [Tactics]) {
  @trails[Int(@course)].plan = next
  notebook.save_plan(@course, next)
}
