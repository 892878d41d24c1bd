import test_tabs { BrowserTab, css, open_tab }
import ./steps { best, clock, radio, ride }

with test_tabs

fn formation(tab: BrowserTab) -> List<Text> { tab.texts(css(".formations [aria-pressed=true]")) }

test "each stretch of each course has its own tactics, which outlast a reload" {
  tab = open_tab("/")
  tab.click("Stretch 2")
  tab.click("Echelon right")
  tab.type("Effort", "150")
  tab.type("Camilo's turn", "0")
  tab.type("Dario's turn", "70")

  tab.reload()
  expect formation(tab) == ["Single line"]
  expect tab.texts(css(".reading")) == ["120%", "30 s", "30 s", "30 s", "30 s", "30 s", "30 s"]
  tab.click("Stretch 2")
  expect formation(tab) == ["Echelon right"]
  expect tab.texts(css(".reading")) == ["150%", "30 s", "30 s", "Sits on", "70 s", "30 s", "30 s"]
  expect tab.texts(css(".turn small"))[..3]
    == ["Leads at 660 W", "Leads at 585 W", "Stays at the back"]
  expect tab.value("Effort") == "150" and tab.value("Dario's turn") == "70"

  tab.click("The Polders")
  tab.click("Stretch 2")
  expect formation(tab) == ["Single line"]
}

test "a rider who is dragged up the order takes their turn with them" {
  tab = open_tab("/")
  tab.type("Dario's turn", "70")
  tab.drag(css(".order li:nth-child(4) button"), css(".order li:nth-child(1) button"))
  expect tab.texts(css(".turn strong")) == ["Dario", "Anders", "Bastien", "Camilo", "Eyob", "Finn"]
  expect tab.texts(css(".turn .reading"))[0] == "70 s"
}

test "leaving the last stretch of a long course for a short course is safe" {
  tab = open_tab("/")
  tab.click("The Worlds")
  tab.click("Stretch 7")
  tab.click("Harbor Loop")
  expect tab.texts(css(".sidebar h2")) == ["Quayside"]
}

test "a saved plan that's damaged gives way to the starting plan" {
  tab = open_tab("/")
  tab.store(:local, "turns-at-the-front", `{"plans":{"harbor":"line-150-A3B3C3D3E3F3"}}`)
  tab.reload()
  expect tab.value("Effort") == "120"
}

test "planning still works when the browser won't save" {
  tab = open_tab("/")
  tab.set_storage_full(true)
  tab.click("Echelon right")
  tab.type("Effort", "150")
  expect formation(tab) == ["Echelon right"] and tab.texts(css(".reading"))[0] == "150%"
}

test "the picture shows the shelter that each formation gives in a crosswind" {
  tab = open_tab("/")
  tab.click("Stretch 2")
  expect tab.attribute(css("#scene"), "aria-label")
    == "The team's shelter: Anders 0%, Bastien 0%, Camilo 0%, Dario 0%, Eyob 0%, Finn 0%"
  tab.click("Echelon right")
  tab.type("Bastien's turn", "0")
  expect tab.attribute(css("#scene"), "aria-label")
    == "The team's shelter: Anders 0%, Bastien 55%, Camilo 39%, Dario 45%, Eyob 51%, Finn 55%"
}

// At a walk, Mill Lane's wind comes from behind, so the others would shelter their leader.
test "the picture's shelter in a tailwind is for the speed that the team will really ride at" {
  tab = open_tab("/")
  tab.click("The Polders")
  tab.click("Mill Lane")
  tab.click("Echelon left")
  tab.type("Effort", "75")
  expect tab.attribute(css("#scene"), "aria-label")
    == "The team's shelter: Anders 0%, Bastien 0%, Camilo 0%, Dario 0%, Eyob 0%, Finn 4%"
}

// From the top of a page that's 800 pixels high, with nothing under the sticky start button.
fn shows_the_whole_plan(tab: BrowserTab) -> Bool {
  (tools, start) = (tab.bounding_box("Reset"), tab.bounding_box("Start the race"))
  top = tab.bounding_box(css(".page")).y
  tools.y + tools.height <= start.y and start.y + start.height - top <= 800.0
}

test "a newcomer sees the whole plan and the start button at 1280 by 800" {
  tab = open_tab("/")
  tab.resize(1280, 800)
  tab.click(each("Harbor Loop", "The Worlds"))
  tab.click("Stretch 4")
  expect shows_the_whole_plan(tab)
}

test "after a ride, each stretch's plan says who was dropped and what keeping together cost" {
  set_time_limit(120s)
  tab = open_tab("/")
  tab.resize(1280, 800)
  tab.click("Stretch 4")
  tab.click("Four")
  expect tab.count(css(".last-ride")) == 0
  tab.click("Start the race")
  tab.click("Change the plan")

  // It's about the ride, whatever has been planned since.
  tab.click("Off")
  expect tab.texts(css(".last-ride"))
    == ["Last ride: All but Eyob were already dropped. The team waited 67 s and never eased."]

  expect shows_the_whole_plan(tab)
  tab.click("Stretch 3")
  expect tab.texts(css(".last-ride"))
    == ["Last ride: Finn was already dropped. The team never eased or waited."]
  tab.click("The Worlds")
  expect tab.count(css(".last-ride")) == 0
}

test "after a ride, a stretch's plan says that the team gave up waiting there" {
  set_time_limit(120s)
  tab = open_tab("/")
  tab.resize(1280, 800)
  tab.click("Stretch 4")
  tab.click("All six")
  tab.click("Start the race")
  tab.click("Change the plan")
  expect tab.texts(css(".last-ride")) == [
    "Last ride: All but Eyob were already dropped. The team waited 67 s and never eased. It gave up waiting.",
  ]

  expect shows_the_whole_plan(tab)
  tab.click("Stretch 3")
  expect not tab.has_text(css(".last-ride"), "gave up")
}

test "Last ride outlasts a look at another course, but not a ride there or a reload" {
  set_time_limit(120s)
  tab = open_tab("/")
  ride(tab)
  tab.click("Change the plan")
  tab.click("The Polders")
  tab.click("Harbor Loop")
  tab.click("Beacon Hill")
  expect tab.texts(css(".last-ride"))
    == ["Last ride: Finn was already dropped. The team never eased or waited."]
  expect tab.count(css("#strips")) == 1

  if each(true, false) {
    tab.click("The Polders")
    tab.click("Start the race")
    tab.type("Race time", "462")
    expect clock(tab) == "7:42.0" and radio(tab)[0] == "Anders is back in the line."
    tab.click("Finish")
    expect clock(tab) == "16:28.0"
    tab.click("Harbor Loop")
  } else {
    tab.reload()
  }

  expect tab.count(css(".last-ride")) == 0 and tab.count(css("#strips")) == 0
  expect best(tab) == "11:14.3"
}
