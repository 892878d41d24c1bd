import test_tabs { BrowserTab, css, open_tab, wait }
import ./steps { link_to, offered, starting_with }

with test_tabs

test "a friend who opens a link is offered the plan, once" {
  mine = open_tab("/")
  mine.click("Col du Loup")
  mine.type("Effort", "145")
  mine.click("Share plan")
  (_, some(query)) = (mine.copied() else "").cut('?') else panic("the link has no query")

  friend = open_tab("/?{query}", browser: "friend")
  friend.click("Open it")
  expect friend.is_visible("Valley Floor") and friend.value("Effort") == "145"
  friend.click("Undo")
  friend.reload()
  expect not friend.is_visible("Open it")
}

test "a link tells its time, and can be turned down" {
  stretches = ["line-160", "echelon_right-145", "echelon_right-115", "stagger_left-130"]
  tab = offered("harbor", stretches.map(stretch => "{stretch}-A3B3C3D3E3F3"))
  expect tab.is_visible("This plan rides Harbor Loop in 10:22.3")
  tab.click("Keep mine")
  expect tab.value("Effort") == "120"
}

test "a link that was cut short says so" {
  tab = open_tab("/?course=harbor&plan=line-160-A3B3C3")
  expect tab.is_visible("The plan in that link is damaged, so here is your own.")
  expect tab.value("Effort") == "120"
}

test "a whole plan is damaged if its link names no course that the page has" {
  code = starting_with(["", "", "", ""]).join(".")
  tab = open_tab("/?{each("course=paris&", "")}plan={code}")
  expect tab.is_visible("The plan in that link is damaged, so here is your own.")
  expect not tab.is_visible("Open it")
}

test "a link with no plan opens Harbor Loop, and says nothing" {
  tab = open_tab("/?course=col")
  expect tab.texts(css(".masthead [aria-selected=true]")) == ["Harbor Loop"]
  expect tab.count(css(".toast")) == 0 and not tab.is_visible("Open it")
}

test "a link with a bad ending on one stretch is damaged, and the player's own plan stays" {
  set_time_limit(120s)
  tab = open_tab("/")
  tab.click("Five")
  for bad in ["-3", "-7", "-0", "-04", "-4-4", "-"] {
    stretches = ["-4", bad, "", "-6"].map(ending => "line-160-A3B3C3D3E3F3{ending}")
    tab.visit(link_to("harbor", stretches))
    expect tab.is_visible("The plan in that link is damaged, so here is your own.")
    expect tab.value("Effort") == "120"
    expect tab.texts(css(".together [aria-pressed=true]")) == ["Five"]
  }
}

// Presses Share plan, and gives what a friend is told on opening the link.
fn offer_to_a_friend(tab: BrowserTab) -> Text {
  tab.click("Share plan")
  (_, some(query)) = (tab.copied() else "").cut('?') else panic("the link has no query")
  friend = open_tab("/?{query}", browser: "friend")
  offer = friend.texts(css("dialog h2"))[0]
  friend.close()
  offer
}

test "Share plan sends the last ride while that's on the screen, and otherwise what's planned" {
  set_time_limit(120s)
  tab = open_tab("/")
  tab.click("Start the race")
  tab.click("Change the plan")
  tab.type("Effort", "50")
  expect offer_to_a_friend(tab) == "This plan rides Harbor Loop in 12:33.5"
  expect tab.is_visible("A link to this plan is on your clipboard.")

  tab.click("Your last ride")
  expect offer_to_a_friend(tab) == "This plan rides Harbor Loop in 11:14.3"
  expect tab.is_visible("A link to this ride's plan is on your clipboard.")
  tab.click("Change the plan")
  expect tab.value("Effort") == "50"
}

// Another tab changes the plan after each press, and Quayside's effort tells the plans apart.
test "a link always has the plan that's on the screen, and sharing saves nothing" {
  set_time_limit(180s)
  var planned = 120, ridden = 120
  (tab, other) = (open_tab("/"), open_tab("/"))
  for open in [tab, other] { open.set_frame_rate(1) }
  presses = [
    "Start the race", "Pause", "Finish", "Replay", "Change the plan", "Your last ride",
    "Change the plan", "Start the race",
  ]

  for button in presses {
    tab.click(button)
    if button == "Start the race" { ridden = planned }
    planned += 5
    other.type("Effort", "{planned}")

    (is_watching, saved) = (button != "Change the plan", tab.stored(:local, "turns-at-the-front"))
    tab.click("Share plan")
    efforts = [if is_watching { ridden } else { planned }, 120, 120, 120]
    code = efforts.map(effort => "line-{effort}-A3B3C3D3E3F3").join(".")
    expect (tab.copied() else "").cut('?').1 == "course=harbor&plan={code}"
    expect tab.has_text(css(".toast"), "this ride's plan") == is_watching
    expect tab.stored(:local, "turns-at-the-front") == saved

    // The toast goes.
    wait(6s)
  }
}
