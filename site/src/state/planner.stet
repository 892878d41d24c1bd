// The course and the stretch that are being planned for, and the changes that the player can make.
import extra/undo { History }
import ./notebook
import ../rules/courses { Course }
import ../rules/formation { Formation }
import ../rules/plan { Effort, Order, Plan, Tactics, Turn }
import ../rules/riders { Rider }

pub var course = Course.harbor
pub var stretch_index: Size = 0

var history = History<Plan>.new()

// However far a slider is dragged, that's one step to undo.
var is_sliding = false

pub live road = @course.road()
pub live plan = notebook.plan_for(@course)
pub live stretch = @road.stretches[@stretch_index]
pub live tactics = @plan[@stretch_index]
pub live can_undo = @history.can_undo()

// Otherwise Undo would wipe out what another tab has just saved.
task forget_history {
  restart on notebook.outside_changes

  @history.clear()
}

pub fn choose_course(chosen: Course) {
  @history.clear()
  @stretch_index = 0
  @course = chosen
}

pub fn choose_stretch(index: Size) { @stretch_index = index }

pub fn set_formation(formation: Formation) {
  set_plan(plan_with(Tactics { ..@tactics, formation }))
}

pub fn set_order(order: Order) { set_plan(plan_with(Tactics { ..@tactics, order })) }

pub fn slide_effort(effort: Effort) { slide_to(Tactics { ..@tactics, effort }) }

pub fn slide_turn(rider: Rider, turn: Turn) {
  var changed = @tactics
  changed.turns[Int(rider)] = turn
  slide_to(changed)
}

pub fn end_slide() { @is_sliding = false }

fn slide_to(take changed: Tactics) {
  if not @is_sliding { @history.record(@plan) }
  @is_sliding = true
  notebook.save_plan(@course, plan_with(changed))
}

// The plan, with other tactics for the stretch that's open.
fn plan_with(take changed: Tactics) -> Plan {
  var next = @plan
  next[@stretch_index] = changed
  next
}

pub fn set_plan(next: [Tactics]) {
  end_slide()
  if next == @plan { return }
  @history.record(@plan)
  notebook.save_plan(@course, next)
}

pub fn take_back() {
  end_slide()
  var earlier = copy @plan
  if @history.undo(edit earlier) { notebook.save_plan(@course, earlier) }
}
