// The course and the stretch that are being planned for, and the changes that the player can make.
import ./notebook
import ../rules/courses { Course }
import ../rules/formation { Formation }
import ../rules/plan { Effort, Order, Tactics, Turn }
import ../rules/riders { Rider }

pub var course = Course.harbor
pub var stretch_index: Size = 0

pub live road = @course.road()
pub live plan = notebook.plan_for(@course)
pub live stretch = @road.stretches[@stretch_index]
pub live tactics = @plan[@stretch_index]

pub fn choose_course(chosen: Course) {
  @stretch_index = 0
  @course = chosen
}

pub fn choose_stretch(index: Size) { @stretch_index = index }

pub fn set_formation(formation: Formation) { set_tactics(Tactics { ..@tactics, formation }) }

pub fn set_order(order: Order) { set_tactics(Tactics { ..@tactics, order }) }

pub fn set_effort(effort: Effort) { set_tactics(Tactics { ..@tactics, effort }) }

pub fn set_turn(rider: Rider, turn: Turn) {
  var changed = @tactics
  changed.turns[Int(rider)] = turn
  set_tactics(changed)
}

fn set_tactics(take changed: Tactics) {
  var next = copy @plan
  next[@stretch_index] = changed
  notebook.save_plan(@course, next)
}
