// How the page writes its numbers and sentences.
import ../rules/advice { Advice }
import ../rules/leading { HeldBack }
import ../rules/radio { Incident }
import ../rules/riders { Rider }
import ../rules/road { Millimeters, Road, Speed, Stretch }
import ../rules/timing { Milliseconds }

pub fn kilometers(distance: Millimeters) -> Text { "{(F64(distance) / 1e6).to_fixed(1)} km" }

pub fn slope(stretch: Stretch) -> Text {
  if stretch.gradient == 0 { return "flat" }
  "{stretch.gradient.abs()}% {if stretch.gradient > 0 { "climb" } else { "descent" }}"
}

pub fn terrain(stretch: Stretch) -> Text {
  "{kilometers(stretch.meters * 1000)} · {slope(stretch)} · {stretch.width.label}"
}

pub fn wind(stretch: Stretch) -> Text { "{stretch.wind.kmh} km/h {stretch.wind.from.label}" }

pub fn speed(pace: Speed) -> Text { "{(F64(pace) * 0.0036).to_fixed(1)} km/h" }

// Times are rounded up, so a time that misses a medal never looks as if it made it.
pub fn tenths(time: Milliseconds) -> Int { time.ceil_div(100) }

pub fn minutes(seconds: Int) -> Text { "{seconds / 60}:{(seconds % 60).zero_pad(2)}" }

pub fn clock(time: Milliseconds) -> Text { "{minutes(tenths(time) / 10)}.{tenths(time) % 10}" }

expect [0, 59_901, 620_000, 620_001].map(clock) == ["0:00.0", "1:00.0", "10:20.0", "10:20.1"]

pub fn headline(incident: Incident) -> Text {
  name = incident.rider.label
  match incident.change {
    :cracked => "{name} cracks."
    :recovered => "{name} has recovered."
    :lost_the_wheel(_, _) => "{name} loses the wheel."
    :rejoined => "{name} is back in the line."
    :eased_for => "The team eases for {name}."
    :began_wait => "The team sits up and waits."
    :gave_up_wait => "The team gives up waiting."
  }
}

pub fn holding_back(why: HeldBack) -> Text {
  match why {
    :waiting => "The team is waiting"
    :easing(rider) => "The team is easing for {rider.label}"
  }
}

// Why a rider lost the wheel. A need that's beyond their sprint gets no figure.
pub fn shortfall(rider: Rider, needed: Int, had: Int) -> Text {
  need = if needed > rider.sprint { "more than a flat-out sprint" } else { "{needed} W" }
  "Needs {need} to keep up, and has {had} W."
}

test shortfall {
  :finn, 1000, 335  => "Needs 1000 W to keep up, and has 335 W."
  :finn, 1001, 335  => "Needs more than a flat-out sprint to keep up, and has 335 W."
  :dario, 1001, 360 => "Needs 1001 W to keep up, and has 360 W."
}

pub fn already_dropped(riders: [Rider]) -> Text {
  if Rider.all.filter(rider => not riders.has(rider)) is [survivor] {
    return "All but {survivor.label} were already dropped."
  }

  names = riders.map(rider => rider.label)
  match names {
    [] => "Nobody was already dropped."
    [only] => "{only} was already dropped."
    [.., last] => "{names[..names.size - 1].join(", ")} and {last} were already dropped."
  }
}

test already_dropped {
  []                       => "Nobody was already dropped."
  [:finn]                  => "Finn was already dropped."
  [:dario, :finn]          => "Dario and Finn were already dropped."
  [:anders, :dario, :finn] => "Anders, Dario and Finn were already dropped."
  [:anders, :bastien, :camilo, :dario, :finn] => "All but Eyob were already dropped."
}

pub fn time_given_up(eased: Int, waited: Int) -> Text {
  match (eased, waited) {
    (0, 0) => "The team never eased or waited."
    (0, _) => "The team waited {waited} s and never eased."
    (_, 0) => "The team eased {eased} s and never waited."
    else => "The team waited {waited} s and eased {eased} s."
  }
}

test time_given_up {
  0, 0  => "The team never eased or waited."
  0, 67 => "The team waited 67 s and never eased."
  1, 0  => "The team eased 1 s and never waited."
  9, 25 => "The team waited 25 s and eased 9 s."
}

// The difference between two times, as the clock shows them.
pub fn margin(one: Milliseconds, other: Milliseconds) -> Text {
  difference = (tenths(one) - tenths(other)).abs()
  "{difference / 10}.{difference % 10} s"
}

pub fn against_best(time: Milliseconds, best: Milliseconds) -> Text {
  if tenths(time) == tenths(best) { return "Level with your best." }
  if time < best {
    "A new best, by {margin(time, best)}."
  } else {
    "{margin(time, best)} slower than your best."
  }
}

pub fn tip(advice: Advice, road: Road) -> Text {
  match advice {
    :find_shelter(index, shelter) => {
      place = road.stretches[index].name
      "{place}: the followers had only {shelter}% shelter. Try another formation, or longer turns."
    }
    :keep_four_together(lead) => {
      "The first rider was home {lead / 1000} s before the fourth. That strength could have towed the others. Try Keep together."
    }
    :ride_harder(left) => "{unspent(left)} Ask for more."
    :keep_fewer_together(left, seconds) =>
      "{unspent(left)} Keep together held them back for {seconds} s. Try keeping fewer together."
  }
}

fn unspent(percent: Int) -> Text {
  "The first four all finished with at least {percent}% of their reserve."
}
