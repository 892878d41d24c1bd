import ./plan { Tactics }
import ./road { Road }
import ./samples { flat }

test "a summary covers just the rider's own race" {
  tactics = Tactics { ..Tactics(), turns: [90, 0, 0, 0, 0, 0], effort: 110 }
  [anders, bastien, ..] =
    summaries(Race(Road { stretches: [flat(3000)] }, [tactics])) else panic("no riders")
  seconds = anders.time / 1000
  expect (anders.seconds_on_front, anders.average_power, anders.shelter) == (seconds, 484, 0)
  expect anders.reserve_left == (20_000 - 44 * seconds) / 200
  expect (bastien.seconds_on_front, bastien.shelter) == (0, 37)
}
