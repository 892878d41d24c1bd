// Roads, plans and races for the tests to share.
import random
import ./courses { Course }
import ./formation { Formation }
import ./plan { Plan, Tactics, Together }
import ./plan_code
import ./race { Race }
import ./radio { incidents }
import ./riders { Rider }
import ./road { Quarter, Road, Stretch, Width, Wind }

pub const no_wind = Wind { from: :ahead, kmh: 0 }

pub fn flat(meters: Int) -> Stretch { Stretch { name: "Flat", meters, wind: no_wind } }

// Any tactics that the page's controls can make.
pub fn random_tactics(seed: u64) -> Tactics {
  var dice = random.new(seed), order: List<Rider> = Rider.all.map(rider => rider)
  dice.shuffle(edit order)

  var tactics = Tactics { ..Tactics(), order }
  for rider in Rider.all { tactics.turns[Int(rider)] = max(0, dice.below(12) - 2) * 10 }
  tactics.formation = Formation.all[dice.below(5)]
  tactics.effort = 50 + dice.below(25) * 5
  if dice.below(2) == 0 { tactics.together = Together.all[1 + dice.below(3)] }
  tactics
}

// A short stretch that may be steeper and windier than any of the page's own.
pub fn random_stretch(seed: u64) -> Stretch {
  var dice = random.new(seed)
  Stretch {
    name: "Anywhere",
    meters: 300 + dice.below(700),
    gradient: dice.below(25) - 10,
    wind: Wind { from: Quarter.all[dice.below(8)], kmh: dice.below(50) },
    width: Width.all[dice.below(2)],
  }
}

pub fn random_road_and_plan(seeds: [u64; 6]) -> (Road, Plan) {
  (Road { stretches: seeds[..3].map(random_stretch) }, seeds[3..].map(random_tactics))
}

pub fn random_race(seeds: [u64; 6]) -> Race {
  (road, plan) = random_road_and_plan(seeds)
  Race(road, plan)
}

// The race that a link gives, from the code for each of its stretches.
pub fn race_of(course: Course, stretches: [Str]) -> Race {
  road = course.road()
  Race(road, plan_code.read(stretches.join("."), road) else panic("a bad code"))
}

pub fn minutes(seconds: Int) -> Text { "{seconds / 60}:{(seconds % 60).zero_pad(2)}" }

pub fn clock(race: Race) -> Text {
  tenths = race.time().ceil_div(100)
  "{minutes(tenths / 10)}.{tenths % 10}"
}

// The starting plan, with a choice of Keep together for each stretch.
pub fn kept_together(course: Course, choices: [Together]) -> Race {
  Race(course.road(), choices.map(together => Tactics { ..Tactics(), together }))
}

// What the radio says of who is in the line, and of easing and waiting.
pub fn news_of_the_line(race: Race) -> List<Text> {
  incidents(race).filter_map(incident => {
    what = match incident.change {
      :cracked | :recovered => return none
      :lost_the_wheel(_, _) => "lost"
      :rejoined => "back"
      :eased_for => "ease for"
      :began_wait => "wait behind"
      :gave_up_wait => "give up behind"
    }

    "{minutes(incident.second)} {what} {incident.rider.label}"
  })
}

pub fn news_of_waits(race: Race) -> List<Text> {
  news_of_the_line(race).filter(line => line.contains("behind"))
}

// Col du Loup as far as The Dip, under All six, where the team waits from 8:22 and gives up at
// 9:22. The Dip is cut into stretches of these lengths.
pub fn down_the_dip(lengths: [Int]) -> Race {
  col = Course.col.road().stretches
  road = Road { stretches: col[..2] + lengths.map(meters => Stretch { ..col[2], meters }) }
  regroup = Tactics { ..Tactics(), together: :six }
  Race(road, List.filled(2, Tactics()) + lengths.map(_ => regroup))
}

// How many whole meters of The Dip the leader has ridden after this second.
pub fn dip_meters_at(second: Int) -> Int {
  team = down_the_dip([1600]).seconds[second]
  team.distance_of(team.leader()) / 1000 - 5000
}
