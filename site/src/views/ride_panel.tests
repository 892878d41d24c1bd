import test_tabs { css, wait }
import ./steps {
  clock, finished_link, laptop, offered, radio, seconds, start_the_offer, started, started_link,
  starting_with,
}

with test_tabs

test "the replay runs at the speed that it says, and stands still when it's paused" {
  tab = started(laptop)
  wait(1s)
  for rate in [15, 4, 60] {
    tab.click("{rate}×")
    before = seconds(tab)
    wait(2s)
    expect seconds(tab) - before == 2 * rate
  }

  tab.click("Pause")
  paused_at = clock(tab)
  wait(1s)
  expect clock(tab) == paused_at
}

test "the team rides to the finish without help, and the plan can't be changed meanwhile" {
  set_time_limit(120s)
  tab = started(laptop)
  tab.click("60×")
  expect tab.is_visible("All six are together.") and not tab.is_visible("Effort")
  wait(20s)
  expect clock(tab) == "11:14.3"
  expect tab.is_visible("Anders stopped the clock, fourth over the line.")

  tab.click("Replay")
  expect clock(tab) == "0:00.0" and tab.count(css(".radio li")) == 11
  tab.click("Change the plan")
  expect tab.is_visible("Effort") and tab.is_focused("Start the race")
}

test "the radio has only what has happened so far, and goes back to a moment" {
  tab = started(laptop)
  tab.type("Race time", "400")
  expect clock(tab) == "6:40.0"
  expect tab.is_visible("Fourth rider: 28.0 km/h, 3.1 km to go")
  expect tab.texts(css("figcaption strong")) == ["Beacon Hill"]
  expect tab.texts(css(".radio small"))
    == ["Needs 486 W to keep up, and has 335 W.", "4.1 km", "3.8 km"]

  tab.click(css(".radio button", showing: "Finn cracks."))
  expect radio(tab) == ["Finn cracks."]
  expect tab.texts(css("figcaption strong")) == ["Sea Wall"]
}

test "the radio tells of a lost wheel from that second, with no figure beyond a sprint" {
  stretches: List<Text> = [
    "stagger_right-115-F2D3E6B6A6C2",
    "line-140-B3D0E0C0F4A3",
    "line-105-E4C3F0B3A2D6",
    "echelon_left-130-A2C2E3D3B6F0",
    "line-120-A2B4C0F2D4E2",
  ]

  tab = started_link("col", stretches)
  dario = css(".radio li", showing: "Dario loses the wheel.")
  tab.type("Race time", "494")
  expect tab.count(dario) == 0
  tab.type("Race time", "495")
  expect clock(tab) == "8:15.0" and tab.count(dario) == 1
  expect tab.texts(css(".radio small"))[..2]
    == ["Needs more than a flat-out sprint to keep up, and has 360 W.", "5.1 km"]
}

// The radio's latest incident is at 14:27 or after, for a rider who is still short of the line.
test "the replay ends when the clock stops, even if the radio has more to tell" {
  stretches: List<Text> = [
    "stagger_left-80-D3E6F3C3A0B3",
    "stagger_left-55-E8A3B7C2D4F3",
    "line-75-F9B4D6C0A0E5",
    "echelon_right-140-E1D4B6F0C9A0",
  ]

  tab = finished_link("harbor", stretches)
  tab.type("Race time", "400")
  tab.click(css(".radio li:first-child button"))
  expect clock(tab) == "14:26.7" and tab.is_disabled("Finish")
}

test "opening another course in mid-race ends the replay, and the next race starts from nothing" {
  tab = started(laptop)
  wait(2s)
  tab.click("Harbor Loop")
  expect tab.is_visible("Pause")
  tab.click("Col du Loup")
  tab.click("Start the race")
  expect clock(tab) == "0:00.0" and tab.has_text(css(".situation"), "9.5 km to go")
}

test "the radio tells of a wait with the leader's jersey, and of easing with the follower's" {
  tab = offered("harbor", starting_with(["", "", "-6", ""]))
  expect tab.is_visible("This plan rides Harbor Loop in 11:48.7")
  start_the_offer(tab)
  for (news, jersey, time) in [
    ("The team sits up and waits.", "A", "6:09.0"),
    ("The team eases for Finn.", "F", "6:47.0"),
  ] {
    tab.type("Race time", "410")
    tab.click(css(".radio button", showing: news))
    expect clock(tab) == time and radio(tab)[0] == news
    expect tab.texts(css(".radio .jersey"))[0] == jersey
  }
}

test "the radio tells of giving up with the leader's jersey, and the road stops saying it waits" {
  tab = offered("col", starting_with(["", "", "-6", "", ""]))
  expect tab.is_visible("This plan rides Col du Loup in 16:55.2")
  start_the_offer(tab)
  tab.type("Race time", "561")
  expect tab.texts(css(".held-back")) == ["The team is waiting"]
  expect not tab.has_text(css(".radio"), "gives up")

  tab.type("Race time", "570")
  tab.click(css(".radio button", showing: "The team gives up waiting."))
  expect clock(tab) == "9:22.0" and tab.texts(css(".radio .jersey"))[0] == "C"
  expect tab.count(css(".held-back")) == 0
}

test "a second of both waiting and easing is a wait on the road, and both on the radio" {
  set_time_limit(120s)
  stretches = ["", "", "-4", ""].map(ending => "line-130-A3B3C3D3E3F3{ending}")
  tab = started_link("harbor", stretches)
  tab.type("Race time", "356")
  expect clock(tab) == "5:56.0" and tab.count(css(".held-back")) == 0
  tab.type("Race time", "357")
  expect tab.texts(css(".held-back")) == ["The team is waiting"]
  expect radio(tab)[..2] == ["The team sits up and waits.", "The team eases for Anders."]

  tab.click("Finish")
  expect clock(tab) == "11:13.4"
  tab.click("Change the plan")
  tab.click("Beacon Hill")
  expect tab.texts(css(".last-ride")) == [
    "Last ride: Camilo, Dario and Finn were already dropped. The team waited 15 s and eased 139 s.",
  ]
}
