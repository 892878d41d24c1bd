import ./plan { Tactics }
import ./race { Race }
import ./radio { incidents }
import ./road { Road }
import ./samples { flat }

test "a rider who is asked too much cracks, and then loses the wheel" {
  order: List<Rider> = [:finn, :anders, :bastien, :camilo, :dario, :eyob]
  tactics = Tactics { order, turns: [40, 10, 10, 10, 10, 90], formation: :line, effort: 170 }
  race = Race(Road { stretches: [flat(1800)] }, [tactics])
  [crack, drop] = incidents(race) else panic("there should be two incidents")

  // He's 234 W over his threshold, with 17,000 J to spend.
  expect (crack.rider, crack.change, crack.second) == (:finn, :cracked, 73)
  expect drop.change is :lost_the_wheel(needed, 335) and needed > 335

  states = [72, 73, drop.second].map(second => state_of(race.seconds[second], :finn))
  expect states == [:spending, :cracked, :dropped]
  expect state_of(race.seconds[72], :anders) == :recovering
}
