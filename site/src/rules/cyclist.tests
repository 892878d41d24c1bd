import ./road { Wind }

const calm = Conditions { gradient: 0, wind: Wind { from: :ahead, kmh: 0 }, shelter: 0 }

fn anders_at(speed: Speed) -> Cyclist {
  Cyclist { legs: Legs(:anders), position: Vector { along: 0, across: 0 }, speed }
}

test "following an easy pace takes only the power that it needs" {
  anders = anders_at(10_000).follow(10_000, calm)
  expect (anders.position.along, anders.power, anders.legs.reserve) == (10_000, 188, 20_000)
}

test "a rider who can't match a surge sprints, and falls short" {
  anders = anders_at(10_000).follow(15_000, calm)

  // The spare 1,012 J take 92 kg from 10 m/s to √122.
  expect (anders.speed, anders.power, anders.legs.reserve) == (11_045, 1200, 19_240)
}

test "crossing the road takes time" {
  var anders = anders_at(10_000)
  anders.steer_toward(-700)
  expect anders.position.across == -550
  anders.steer_toward(-700)
  expect anders.position.across == -700
}
