import ./plan { Together }
import ./radio { incidents }
import ./samples {
  clock, dip_meters_at, down_the_dip, flat, kept_together, news_of_the_line, news_of_waits,
}

test "keeping together changes the starting plan's time" {
  expect clock(kept_together(:harbor, [:four, :four, :four, :four])) == "11:10.5"
  expect clock(kept_together(:harbor, [:six, :six, :six, :six])) == "11:53.2"
  expect clock(kept_together(:harbor, [:off, :off, :off, :four])) == "11:14.5"
  expect clock(kept_together(:harbor, [:off, :off, :six, :off])) == "11:48.7"
  expect clock(kept_together(:worlds, [:off, :off, :off, :four, :four, :four, :four])) == "22:55.3"
  expect clock(kept_together(:worlds, List.filled(7, Together.off))) == "23:37.6"
}

test "giving up a wait saves time, and a wait that works costs what it did" {
  expect clock(kept_together(:harbor, [:off, :off, :off, :six])) == "11:14.5"
  expect clock(kept_together(:col, [:off, :off, :six, :off, :off])) == "16:55.2"
  expect clock(kept_together(:col, [:off, :off, :six, :six, :off])) == "17:04.4"
  expect clock(kept_together(:worlds, [:off, :off, :off, :off, :off, :off, :five])) == "23:30.7"
  expect clock(kept_together(:polder, [:off, :off, :six, :off, :off])) == "16:14.9"
}

test "a choice that's never needed rides just as Off does" {
  five = kept_together(:harbor, [:off, :five, :off, :off])
  off = kept_together(:harbor, [:off, :off, :off, :off])
  expect (five.seconds, five.finishes, five.counting) == (off.seconds, off.finishes, off.counting)
}

test "under Four, two riders are used up, and the team eases for the rest" {
  expect news_of_the_line(kept_together(:harbor, [:four, :four, :four, :four])) == [
    "5:31 lost Finn",
    "7:16 ease for Camilo",
    "7:19 lost Dario",
    "7:52 ease for Anders",
    "8:50 ease for Anders",
  ]
}

test "under All six, the team eases for Finn once on each stretch that tires him" {
  expect news_of_the_line(kept_together(:harbor, [:six, :six, :six, :six]))
    == ["5:07 ease for Finn", "6:27 ease for Finn", "9:34 ease for Finn"]
}

test "under Five, the sixth rider is let go" {
  news = news_of_the_line(kept_together(:harbor, [:off, :five, :off, :off]))
  expect news[0] == "5:31 lost Finn" and news.all(line => line.contains("lost"))
}

test "a lone leader waits until three are back" {
  race = kept_together(:harbor, [:off, :off, :off, :four])
  expect race.seconds[..521] == kept_together(:harbor, [:off, :off, :off, :off]).seconds[..521]
  expect news_of_the_line(race)[5..]
    == ["8:41 wait behind Eyob", "9:00 back Bastien", "9:22 back Camilo", "9:47 back Anders"]
  expect race.seconds[587].pacing.is_waiting() and not race.seconds[588].pacing.is_waiting()
}

test "a rider who is waited for on one stretch can be lost on the next" {
  expect news_of_the_line(kept_together(:harbor, [:off, :off, :six, :off])) == [
    "5:31 lost Finn",
    "6:09 wait behind Anders",
    "6:33 back Finn",
    "6:47 ease for Finn",
    "9:41 lost Finn",
  ]
}

test "a team that has regrouped on The Worlds loses nobody else" {
  news = news_of_the_line(kept_together(:worlds, [:off, :off, :off, :four, :four, :four, :four]))
  wait = news.find_where(line => line.contains("wait")) else panic("no wait")
  expect news[wait].starts_with("9:09 ")
  expect news[wait + 1..] == [
    "9:33 back Camilo",
    "9:53 back Anders",
    "14:23 ease for Camilo",
    "16:44 ease for Camilo",
    "18:24 ease for Eyob",
    "19:48 ease for Eyob",
  ]
}

test "a wait of over a minute goes on until the line has four, and is given up a second later" {
  expect news_of_the_line(kept_together(:harbor, [:off, :off, :off, :six]))[5..] == [
    "8:41 wait behind Eyob",
    "9:00 back Bastien",
    "9:22 back Camilo",
    "9:47 back Anders",
    "9:48 give up behind Eyob",
  ]

  race = kept_together(:worlds, [:off, :off, :off, :off, :off, :off, :five])
  expect news_of_the_line(race)[5..] == [
    "19:43 wait behind Bastien",
    "20:14 back Eyob",
    "21:07 back Anders",
    "21:47 back Camilo",
    "21:48 give up behind Bastien",
  ]
}

test "a wait is given up after 60 seconds, and the next stretch's has 60 of its own" {
  on_the_dip: List<Text> = ["8:22 wait behind Anders", "9:22 give up behind Camilo"]
  expect news_of_waits(kept_together(:col, [:off, :off, :six, :off, :off])) == on_the_dip
  expect news_of_waits(kept_together(:col, [:off, :off, :six, :six, :off]))
    == on_the_dip + ["9:50 wait behind Anders", "10:50 give up behind Camilo"]
}

test "a wait that works in its 59th second isn't given up" {
  race = kept_together(:polder, [:off, :off, :six, :off, :off])
  expect news_of_waits(race) == ["5:42 wait behind Anders"]
  expect news_of_the_line(race).has("6:40 back Finn")
}

test "a wait's 60 seconds run on into the next stretch, and may be up as that begins" {
  race = down_the_dip([dip_meters_at(each(530, 561)), 1500])
  expect incidents(race).filter(incident => incident.change == :gave_up_wait).map(it => it.second)
    == [562]
  expect race.seconds[562..].all(team => team.stretch == 3 and not team.pacing.is_waiting())
}

// It gives up at 10:45 with just four, and Mill Lane's wind is more than one of them can stand.
test "a team that has given up doesn't lose the four that it has" {
  race = kept_together(:polder, [:off, :off, :off, :five, :off])
  racing = race.seconds.filter(team => team.pacing.has_given_up())
  expect racing.any(team => team.pacing.eases_for is not none)
  expect racing.all(team => team.rotation.line.size == 4 and not team.pacing.is_waiting())
}

const calm_road = Road { stretches: [flat(9000)] }

// Everyone is on their spot at 14 m/s, except that the `slow` are at a walk, which they can't turn
// into more than 6 m/s in a second.
fn team_with(slow: [Rider]) -> Team {
  var team = Team(calm_road, Tactics())
  team.set_cyclists(team.cyclists.map(cyclist => {
    Cyclist { ..cyclist, speed: if slow.has(cyclist.rider()) { 1000 } else { 14_000 } }
  }))

  team
}

fn lead_of(team: Team, together: Together) -> Lead {
  lead(team, calm_road, Tactics { ..Tactics(), together })
}

// Flat out, Finn's 78 kg get 998 J, which makes 5.156 m/s. Camilo's 66 kg get 898 J, for 5.311 m/s.
test "the leader brakes for the slowest who is needed, and pays nothing for it" {
  team = team_with([:camilo, :finn])
  leads = Together.all.map(together => lead_of(team, together))
  expect leads.map(it => it.pacing.eases_for) == [none, none, :camilo, :finn]
  expect leads.map(it => it.cyclist.power) == [528, 528, 0, 0]
  expect leads[2..].map(it => it.cyclist.speed) == [5311, 5156]
}

fn move_up(edit team: Team, rider: Rider, millimeters: Int) {
  var cyclists = copy team.cyclists
  cyclists[Int(rider)].position.along += millimeters
  team.set_cyclists(cyclists)
}

test "a follower may use up their lead over their spot, but needn't close a gap" {
  (ahead, speed) = each((-5000, 5156), (0, 5156), (1, 5157), (1500, 6656))
  var team = team_with([:finn])
  move_up(edit team, :finn, ahead)
  expect lead_of(team, :six).cyclist.speed == speed
}

test "in a tie, the team eases for the rider who is furthest back" {
  var team = team_with([:camilo, :finn])
  move_up(edit team, :finn, 5311 - 5156)
  expect lead_of(team, each(Together.five, :six)).pacing.eases_for == :finn
}

test "a team that's waiting rides at half effort, and eases for anyone who is left" {
  var team = team_with([:finn])
  for rider in [Rider.bastien, :camilo, :dario] { team.rotation.drop(rider) }
  expect lead_of(team, :four).pacing == Pacing { wait: :waiting(1), eases_for: :finn }

  team.rotation.drop(:finn)
  waiting = lead_of(team, :four)
  expect (waiting.pacing.is_waiting(), waiting.pacing.eases_for, waiting.cyclist.power)
    == (true, none, 220)
  expect lead_of(team, :off).cyclist.power == 528
}

test "a team that has given up rides at full effort, but still eases for anyone who is left" {
  var team = team_with([:finn])
  team.pacing.wait = :given_up(0)
  team.rotation.drop(:dario)
  expect lead_of(team, :six).pacing == Pacing { wait: :given_up(0), eases_for: :finn }

  team.rotation.drop(:finn)
  racing = lead_of(team, :six)
  expect (racing.pacing.is_waiting(), racing.pacing.eases_for, racing.cyclist.power)
    == (false, none, 528)
}

test "a second of both waiting and easing counts as waiting, and giving up holds nobody back" {
  waits: List<Wait> = [:racing, :waiting(1), :given_up(0)]
  expect waits.map(wait => Pacing { wait }.held_back()) == [none, :waiting, none]
  expect waits.map(wait => Pacing { wait, eases_for: :finn }.held_back())
    == [:easing(:finn), :waiting, :easing(:finn)]
}
