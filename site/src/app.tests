import test_tabs { css, open_tab }

with test_tabs

test "each course opens on its first stretch" {
  tab = open_tab("/")
  expect tab.texts(css("figcaption span")) == ["2.0 km · flat · wide road", "14 km/h headwind"]
  tab.click("Col du Loup")
  expect tab.texts(css("figcaption strong")) == ["Valley Floor"]
}

test "a newcomer is briefed until they have ridden, and help is always there" {
  tab = open_tab("/")
  expect tab.is_visible(css(".briefing"))
  tab.click("Start the race")
  tab.click("Change the plan")
  expect not tab.is_visible(css(".briefing"))

  tab.click("How to play")
  expect tab.is_visible("Four riders count") and tab.has_text(css(".help"), "Keep together")
  expect tab.has_text(css(".help"), "Once a wait has lasted 60 seconds, the team gives it up")
  tab.click("Got it")
  expect not tab.is_visible("Four riders count")
}

test "the longest course fits a phone, before and after its race" {
  tab = open_tab("/")
  tab.resize(360, 740)
  tab.click("The Worlds")
  expect not tab.overflows_horizontally(css("html"))
  tab.click("Start the race")
  expect tab.bounding_box(css("#scene")).y >= -1.0
  tab.click("Finish")
  expect not tab.overflows_horizontally(css("html"))
}

test "clicking about at random breaks nothing" {
  set_time_limit(180s)
  tab = open_tab("/")
  tab.set_frame_rate(2)
  tab.run_random_steps(60)
}
