// The course that's being planned for, and the plan.
import ../rules/courses { Course }
import ../rules/plan { starting_plan }

pub var course = Course.harbor
pub var stretch_index: Size = 0

pub live road = @course.road()
pub live plan = starting_plan(@road)
pub live stretch = @road.stretches[@stretch_index]
pub live tactics = @plan[@stretch_index]

pub fn choose_course(chosen: Course) {
  @course = chosen
  @stretch_index = 0
}

pub fn choose_stretch(index: Size) { @stretch_index = index }
