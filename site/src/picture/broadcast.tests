import ../rules/courses { Course }
import ../rules/plan { starting_plan }

test "when the clock stops, the fourth rider is on the line and in the picture" {
  road = each(Course.all).road()
  race = Race(road, starting_plan(road))
  last = shot_at(race, F64(race.time()) / 1000.0)
  fourth = last.figures[Int(race.counting.rider)]
  expect fourth.along.is_near(meters(road.length()), 0.03)
  expect (fourth.along - last.camera).abs() < 6.5
}
