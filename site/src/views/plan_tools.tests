import test_tabs { BrowserTab, css, open_tab }

with test_tabs

test "a plan can be copied to every stretch and reset, and each can be undone" {
  tab = open_tab("/")
  tab.type("Effort", "150")
  tab.click("Copy to all")
  tab.click("Stretch 4")
  expect tab.value("Effort") == "150"
  tab.click("Reset")
  expect tab.value("Effort") == "120"
  tab.click("Undo")
  expect tab.value("Effort") == "150"
  tab.click("Undo")
  expect tab.value("Effort") == "120"
}

test "one drag of a slider is one step to undo" {
  tab = open_tab("/")
  tab.type("Finn's turn", "10")
  tab.point_at("Effort", 10.0, 8.0)
  tab.pointer_down()
  for x in [60.0, 120.0, 400.0] { tab.point_at("Effort", x, 8.0) }
  tab.pointer_up()
  expect tab.value("Effort") == "170"
  tab.click("Undo")
  expect tab.value("Effort") == "120" and tab.value("Finn's turn") == "10"
}

test "Undo doesn't reach into another course, or over another tab's work" {
  tab = open_tab("/")
  tab.click("Echelon left")
  tab.click("The Polders")
  expect tab.is_disabled("Undo")

  tab.click("Echelon left")
  expect not tab.is_disabled("Undo")
  tab.store(:local, "turns-at-the-front", `{"plans":{}}`)
  expect tab.is_disabled("Undo")
}

test "Undo doesn't outlast a reload" {
  tab = open_tab("/")
  tab.type("Effort", "150")
  expect not tab.is_disabled("Undo")
  tab.reload()
  expect tab.value("Effort") == "150" and tab.is_disabled("Undo")
}

test "a reset can still be undone after a look at another course" {
  tab = open_tab("/")
  tab.type("Effort", "150")
  tab.click("Reset")
  tab.click("The Polders")
  tab.click("Harbor Loop")
  tab.click("Undo")
  expect tab.value("Effort") == "150"
}

// A browser sends no change event for a drag that ends where it began.
test "a drag that changes nothing doesn't stop the next change from being undone" {
  tab = open_tab("/")
  width = tab.bounding_box("Effort").width
  tab.point_at("Effort", width * 0.58, 8.0)
  tab.pointer_down()
  for share in [0.2, 0.58] { tab.point_at("Effort", width * share, 8.0) }
  tab.pointer_up()
  expect tab.value("Effort") == "120"

  tab.click("The Polders")
  tab.press_in("Effort", "left")
  tab.click("Undo")
  expect tab.value("Effort") == "120"
}

test "the plan that set the best time can be brought back" {
  tab = open_tab("/")
  expect tab.is_disabled("Best plan")
  for effort in ["130", "50"] {
    tab.type("Effort", effort)
    tab.click("Start the race")
    tab.click("Change the plan")
  }

  tab.click("Best plan")
  expect tab.value("Effort") == "130"
}

fn choices(tab: BrowserTab) -> List<Text> {
  [1, 2, 3, 4].flat_map(number => {
    tab.click("Stretch {number}")
    tab.texts(css(".together [aria-pressed=true]"))
  })
}

test "Keep together is copied, saved, shared, reset and undone with the rest of the plan" {
  set_time_limit(120s)
  tab = open_tab("/")
  tab.click("Five")
  expect choices(tab) == ["Five", "Off", "Off", "Off"]
  tab.click("Stretch 1")
  tab.click("Copy to all")
  tab.reload()
  expect choices(tab) == ["Five", "Five", "Five", "Five"]

  tab.click("Share plan")
  code = List.filled(4, "line-120-A3B3C3D3E3F3-5").join(".")
  expect (tab.copied() else "").ends_with("?course=harbor&plan={code}")

  tab.click("Reset")
  expect choices(tab) == ["Off", "Off", "Off", "Off"]
  tab.click("Undo")
  expect choices(tab) == ["Five", "Five", "Five", "Five"]
}

test "the best plan brings back its Keep together" {
  set_time_limit(120s)
  tab = open_tab("/")
  tab.click("Four")
  tab.click("Copy to all")
  tab.click("Start the race")
  tab.click("Change the plan")
  tab.click("All six")
  tab.click("Best plan")
  expect choices(tab) == ["Four", "Four", "Four", "Four"]
}

test "a plan and a best that were saved before Keep together open with Off" {
  (plan, best) = (List.filled(4, "line-150-A3B3C3D3E3F3"), List.filled(4, "line-130-A3B3C3D3E3F3"))
  saved = `{"plans":{"harbor":"PLAN"},"bests":{"harbor":{"code":"BEST","time":615000}}}`
  tab = open_tab("/")
  tab.store(
    :local,
    "turns-at-the-front",
    saved.replace("PLAN", plan.join(".")).replace("BEST", best.join(".")),
  )
  tab.reload()
  expect tab.value("Effort") == "150" and choices(tab) == ["Off", "Off", "Off", "Off"]
  tab.click("Best plan")
  expect tab.value("Effort") == "130" and choices(tab) == ["Off", "Off", "Off", "Off"]
}
