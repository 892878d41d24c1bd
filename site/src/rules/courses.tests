import ./plan { starting_plan }
import ./plan_code
import ./race { Race }

// A search found these. Each is at least eight seconds inside the time for gold.
fn winning_stretches(course: Course) -> List<Text> {
  match course {
    :harbor => [
      "line-170-C5E7D8B8F9A2", "echelon_right-145-A5B5F2D9C5E6", "line-115-C9B0A1E0D5F7",
      "stagger_left-130-E0F7B0A7C6D9",
    ]
    :polder => [
      "stagger_left-150-F2C7B8D0E8A3", "echelon_left-160-A6B3F5E7C2D0",
      "echelon_right-125-B3A3E2F7D2C3", "stagger_right-125-F0C1A2B3E8D6", "line-160-D5F7C4A4E1B7",
    ]
    :col => [
      "stagger_right-150-B8A7F5E8C3D8", "line-115-F9E0B0C5D0A0", "line-135-C6D9F1E8B7A2",
      "echelon_left-115-E0B3D9F0A0C7", "line-115-B0D7F7E9C9A0",
    ]
    :worlds => [
      "line-150-E7D8C1F4A3B0", "stagger_left-120-E7B7F2A2D0C3", "echelon_left-130-F2C8D9B2A5E4",
      "line-150-B7A6E9D5C9F1", "echelon_right-120-B3E1A4F6C4D8", "stagger_right-125-D9C9B6E1F0A7",
      "line-135-A7E2D0C1B8F4",
    ]
  }
}

test "gold can be won on every course, and the starting plan wins nothing" {
  course = each(Course.all)
  road = course.road()
  winning = plan_code.read(winning_stretches(course).join("."), road) else panic("a bad code")
  expect course.medal_for(Race(road, winning).time() + 8000) == :gold
  expect course.medal_for(Race(road, starting_plan(road)).time()) is none
}

test "a medal takes its time or better" {
  times = [620_000, 620_001, 640_001, 665_000, 665_001]
  expect times.map(time => Course.harbor.medal_for(time))
    == [:gold, :silver, :bronze, :bronze, none]
  expect times.map(time => Course.harbor.next_medal(time))
    == [none, :gold, :silver, :silver, :bronze]
}
