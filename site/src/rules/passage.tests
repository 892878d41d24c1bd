import ./courses { Course }
import ./plan { Together }
import ./samples { dip_meters_at, down_the_dip, kept_together, random_race }

test "a stretch tells who was already dropped, and how long the team eased and waited" {
  race = kept_together(:harbor, [:off, :off, :off, :four])
  expect [0, 1, 2, 3].map(stretch => Passage(race, stretch)) == [
    Passage { dropped: [], eased: 0, waited: 0 },
    Passage { dropped: [], eased: 0, waited: 0 },
    Passage { dropped: [:finn], eased: 0, waited: 0 },
    Passage { dropped: [:anders, :bastien, :camilo, :dario, :finn], eased: 0, waited: 67 },
  ]
}

test "a stretch tells of giving up, and doesn't count that second as waiting" {
  (course, stretch, together, waited, gave_up) = each(
    (Course.harbor, 3, Together.six, 67, true),
    (Course.harbor, 3, Together.four, 67, false),
    (Course.col, 2, Together.six, 60, true),
    (Course.worlds, 6, Together.five, 125, true),
    (Course.polder, 2, Together.six, 59, false),
  )

  var choices = course.road().stretches.map(_ => Together.off)
  choices[stretch] = together
  race = kept_together(course, choices)
  expect Passage(race, stretch).waited == waited
  for index in 0..choices.size {
    expect Passage(race, index).gave_up == (gave_up and index == stretch)
  }
}

test "a stretch doesn't tell of giving up after the clock stopped" {
  (past_the_leader, gave_up) = each((0, true), (-10, false))
  race = down_the_dip([dip_meters_at(562) + past_the_leader])
  expect race.seconds[562].pacing.has_given_up() and Passage(race, 2).gave_up == gave_up
}

test "each second before the clock stops counts for one stretch, and as waiting if it's both" (
  seeds: [u64; 6],
) {
  set_time_limit(120s)
  race = random_race(seeds)
  var expected = List.filled(3, Passage { dropped: [], eased: 0, waited: 0 })
  for second in 1..race.seconds.size {
    (before, after) = (race.seconds[second - 1], race.seconds[second])
    edit here = expected[after.stretch]
    if after.stretch != before.stretch {
      here.dropped = before.rotation.dropped.sorted_by(rider => Int(rider))
    }

    if second * 1000 > race.time() { continue }
    if after.pacing.has_given_up() { here.gave_up = true }
    if after.pacing.is_waiting() {
      here.waited += 1
    } else if after.pacing.eases_for is not none {
      here.eased += 1
    }
  }

  expect [0, 1, 2].map(stretch => Passage(race, stretch)) == expected
}
