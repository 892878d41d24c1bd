import ./advice
import ./plan { starting_plan }
import ./race { Race }
import ./radio
import ./samples { clock, race_of, random_tactics }
import ./summary

// A search found these. Each is at least eight seconds inside the time for gold.
fn winning_stretches(course: Course) -> List<Str> {
  match course {
    :harbor => [
      "line-170-C5E7D1F2B8A7",
      "echelon_right-145-A5B5D8F1C2E7",
      "line-115-E0A0F0B0C2D5",
      "stagger_left-135-A3B2F1E7C1D5",
    ]
    :polder => [
      "stagger_left-165-C3E8B1A3D3F2",
      "echelon_left-160-D4C2B4A5F3E5",
      "echelon_right-125-F0C2B3A3E3D1",
      "stagger_right-125-C0D4F5B3A6E0",
      "line-160-F4D3B3C4A3E5",
    ]
    :col => [
      "stagger_right-170-A0C5B4D7F7E8",
      "line-130-E9A9B2C4F9D7",
      "line-75-D9A3E8C2B4F3",
      "echelon_left-130-F0D9C9E6B1A9",
      "line-115-C6E5B5F7D9A8",
    ]
    :worlds => [
      "stagger_right-120-E0C2B7A3F5D3",
      "stagger_left-120-B9C9A2E5D7F0",
      "echelon_left-130-F0C5E5D9B4A4",
      "line-145-E4A7B7F3C9D5",
      "echelon_right-130-A9C7B2D9E8F6",
      "stagger_right-120-D9C7A0F0E6B0",
      "line-140-B9A7F4E1C2D0",
    ]
  }
}

test "gold can be won on every course, and the starting plan wins nothing" {
  course = each(Course.all)
  road = course.road()
  winning = race_of(course, winning_stretches(course))
  expect clock(winning) == ["10:08.5", "14:22.9", "15:46.1", "21:21.7"][Int(course)]
  expect course.medal_for(winning.time() + 8000) == :gold
  expect course.medal_for(Race(road, starting_plan(road)).time()) is none
}

// A race is proved to end, but not to be free of panics, and these are the roads that people ride.
test "any plan on a real course is ridden, told and advised on without a panic" (
  course: Course,
  seeds: [u64; 7],
) {
  set_time_limit(120s)
  road = course.road()
  plan = seeds[..road.stretches.size].map(random_tactics)
  race = Race(road, plan)
  _ = advice.advice(race)
  expect radio.incidents(race).all(incident => incident.distance <= road.length())
  expect summary.summaries(race)[3].rider == race.counting.rider
}

test "a medal takes its time or better" {
  times = [620_000, 620_001, 640_001, 665_000, 665_001]
  expect times.map(time => Course.harbor.medal_for(time))
    == [:gold, :silver, :bronze, :bronze, none]
  expect times.map(time => Course.harbor.next_medal(time))
    == [none, :gold, :silver, :silver, :bronze]
}
