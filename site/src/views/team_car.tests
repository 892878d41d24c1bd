// The tips that the page gives after a ride.
import random
import test_tabs { css, open_tab }
import ./steps { finished_link, ride }

with test_tabs

fn reserve_tip(left: Int, ending: Str) -> Text {
  "The first four all finished with at least {left}% of their reserve. {ending}"
}

fn held_back(seconds: Int) -> Text {
  "Keep together held them back for {seconds} s. Try keeping fewer together."
}

test "the team car names the stretches where the formation was wrong" {
  tab = open_tab("/")
  ride(tab)
  [sea_wall, spread] = tab.texts(css(".tips li")) else panic("there should be two tips")
  expect sea_wall.starts_with("Sea Wall: the followers had only")
  expect spread.starts_with("The first rider was home 7 s before the fourth.")
  expect spread.ends_with("Try Keep together.")

  // Eyob rode Run Home alone. At an easier pace he has followers there, who fan out the wrong way.
  tab.click("Change the plan")
  tab.type("Effort", "100")
  tab.click("Copy to all")
  tab.click("Stretch 4")
  tab.click("Echelon right")
  ride(tab)
  exposed = tab.texts(css(".tips li")).filter(tip => tip.contains(": the followers had only"))
  expect exposed.map(tip => tip.cut(':').0) == ["Sea Wall", "Run Home"]
}

test "the team car says what reserve the first four finished with" {
  tab = open_tab("/")
  tab.click("Stretch 3")
  tab.click("All six")
  ride(tab)
  expect tab.texts(css(".tips li")).last()
    == "The first four all finished with at least 56% of their reserve. {held_back(168)}"
}

test "the team car asks for more unless Five or All six held the team back for a minute" {
  set_time_limit(180s)
  fives: List<Text> = ["-5", "-5", "-5", "-5", "-5"]
  cases: List<(Text, Int, List<Text>, Text, Text)> = [
    ("col", 120, fives, "17:43.3", reserve_tip(60, held_back(315))),
    ("col", 170, fives, "18:13.9", reserve_tip(59, held_back(852))),
    ("harbor", 120, ["", "", "-6", ""], "11:48.7", reserve_tip(56, held_back(168))),
    ("harbor", 110, ["", "", "", "-6"], "11:41.0", reserve_tip(71, held_back(60))),
    ("col", 105, ["", "", "", "", "-6"], "18:07.4", reserve_tip(73, "Ask for more.")),
    ("polder", 115, ["-4", "-4", "-4", "-4", "-4"], "16:07.8", reserve_tip(39, "Ask for more.")),
  ]

  (course, effort, endings, time, tip) = cases[each(0..6)]
  tab = finished_link(course, endings.map(ending => "line-{effort}-A3B3C3D3E3F3{ending}"))
  expect tab.texts(css(".clock")) == [time]
  expect tab.texts(css(".tips li")).last() == tip
}

test "the team car's seconds are Last ride's under Five and All six, whatever is planned since" {
  set_time_limit(180s)
  var dice = random.new(each(3, 4, 5, 6)), total = 0
  endings = List.filled_by(4, _ => ["", "-4", "-5", "-6"][dice.below(4)])
  tab = finished_link(
    "harbor",
    endings.map(ending => "line-{100 + 5 * dice.below(4)}-A3B3C3D3E3F3{ending}"),
  )
  tab.click("Change the plan")
  for index, ending in endings {
    tab.click("Stretch {index + 1}")
    if ending is "" | "-4" { continue }
    for word in tab.texts(css(".last-ride"))[0].words() { total += word.to_int() else 0 }
  }

  tab.click("Reset")
  tab.click("Your last ride")
  tip = tab.texts(css(".tips li")).last() else panic("an easy ride has a tip")
  expect tip.ends_with("reserve. {if total >= 60 { held_back(total) } else { "Ask for more." }}")
}
