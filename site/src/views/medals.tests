import test_tabs { BrowserTab, css, open_blank_tab, open_tab }
import ./steps { best, clock, finished_link, link_to, radio, ride, start_the_offer }

with test_tabs

fn verdict_on_a_ride(tab: BrowserTab) -> List<Text> {
  ride(tab)
  verdict = tab.texts(css(".verdict > *"))
  tab.click("Change the plan")
  verdict
}

// The rules give this plan 622.299 s, and the starting plan 674.273 s.
fn plan_for_silver(tab: BrowserTab) {
  choices = [
    ("Single line", "160"), ("Echelon right", "145"), ("Echelon right", "115"),
    ("Stagger left", "130"),
  ]
  for index, (formation, effort) in choices {
    tab.click("Stretch {index + 1}")
    tab.click(formation)
    tab.type("Effort", effort)
  }
}

test "a better plan wins a medal, which a worse ride doesn't take away" {
  set_time_limit(120s)
  tab = open_tab("/")
  expect tab.texts(css(".targets dd")) == ["10:20", "10:40", "11:05", "–"]
  expect verdict_on_a_ride(tab) == ["No medal this time", "9.3 s short of bronze."]
  expect verdict_on_a_ride(tab)[2] == "Level with your best."

  plan_for_silver(tab)
  expect verdict_on_a_ride(tab)
    == ["Silver in 10:22.3", "2.3 s short of gold.", "A new best, by 52.0 s."]

  tab.type("Effort", "50")
  expect verdict_on_a_ride(tab)[2].ends_with("slower than your best.")
  tab.reload()
  expect best(tab) == "10:22.3" and tab.count(css(".masthead .medal-silver")) == 1
  tab.click("The Polders")
  expect best(tab) == "–"
}

// README.md walks a newcomer through this ride.
test "an echelon on Sea Wall turns the starting plan into a bronze" {
  set_time_limit(120s)
  tab = open_tab("/")
  ride(tab)
  expect clock(tab) == "11:14.3"
  tab.click("Change the plan")
  tab.click("Sea Wall")
  tab.click("Echelon right")
  ride(tab)
  expect tab.texts(css(".verdict > *"))
    == ["Bronze in 11:00.7", "20.7 s short of silver.", "A new best, by 13.6 s."]
  expect radio(tab).size == 2
  expect radio(tab)[0].starts_with("Finn loses the wheel.") and radio(tab)[1] == "Finn cracks."
  expect tab.texts(css(".radio button > small")) == ["5.6 km", "5.5 km"]
}

test "a first ride that wins gold has nothing to be short of, and needs no tip" {
  tab = finished_link("harbor", [
    "line-170-C5E7D1F2B8A7",
    "echelon_right-145-A5B5D8F1C2E7",
    "line-115-E0A0F0B0C2D5",
    "stagger_left-135-A3B2F1E7C1D5",
  ])

  expect tab.texts(css(".verdict > *")) == ["Gold in 10:08.5"]
  expect tab.count(css(".tips")) == 0 and not tab.is_visible("From the team car")
  expect tab.count(css(".masthead [aria-selected=true] .medal-gold")) == 1
  line = radio(tab).find("Camilo has recovered.") else panic("he should recover")
  expect tab.texts(css(".radio button > small"))[line] == "7.2 km"
}

test "a saved best keeps its time and medal, though its plan now rides slower" {
  code = List.filled(4, "line-120-A3B3C3D3E3F3").join(".")
  saved = `{"bests":{"harbor":{"code":"CODE","time":615000}}}`.replace("CODE", code)
  tab = open_blank_tab()
  tab.store(:local, "turns-at-the-front", saved)
  tab.visit("/")
  expect verdict_on_a_ride(tab)[2] == "59.3 s slower than your best."
  expect best(tab) == "10:15.0" and tab.count(css(".masthead .medal-gold")) == 1
}

test "a ride's time isn't given away early, and counts even if it's left half watched" {
  tab = open_tab("/")
  tab.click("Start the race")
  expect best(tab) == "–" and tab.count(css(".verdict")) == 0
  tab.click("The Polders")
  expect best(tab) == "–"
  tab.click("Harbor Loop")
  expect best(tab) == "11:14.3"
}

test "a ride counts even if the page is reloaded just before the line" {
  tab = open_tab("/")
  tab.click("Start the race")
  tab.type("Race time", "670")
  tab.reload()
  expect best(tab) == "11:14.3"
}

type Exit = finish | replan | other_course | reload | close

test "a new best is hidden while it's ridden, and kept however the ride is left" {
  set_time_limit(180s)
  exit = each(Exit.all)
  stretches = ["line-160", "echelon_right-145", "echelon_right-115", "stagger_left-130"]
  tab = open_blank_tab()
  tab.store(:local, "turns-at-the-front", `{"bests":{"harbor":{"code":"","time":674276}}}`)
  tab.visit(link_to("harbor", stretches.map(stretch => "{stretch}-A3B3C3D3E3F3")))
  start_the_offer(tab)
  expect best(tab) == "11:14.3" and tab.count(css(".masthead .medal")) == 0

  match exit {
    :finish => tab.click("Finish")
    :replan => tab.click("Change the plan")
    :other_course => tab.click("The Polders")
    :reload => tab.reload()
    :close => tab.close()
  }

  if exit != :close {
    expect tab.count(css(".masthead .medal-silver")) == 1
    tab.close()
  }

  later = open_tab("/")
  later.click("Reset")
  later.click("Best plan")
  expect best(later) == "10:22.3" and later.value("Effort") == "160"
}
