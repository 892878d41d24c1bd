// The page, for someone who has only a keyboard.
import test_tabs { BrowserTab, css, open_tab }
import ./steps { seconds }

with test_tabs

fn tab_to(tab: BrowserTab, target: Str, key: Str) {
  for _ in 0..12 {
    if not tab.is_focused(target) { tab.press(key) }
  }

  expect tab.is_focused(target)
}

fn reopen_by_keys(tab: BrowserTab) {
  tab_to(tab, "Your last ride", "tab")
  tab.press("enter")
}

test "the last ride's radio and results can be seen again after the plan has changed" {
  set_time_limit(120s)
  tab = open_tab("/")
  tab.click("Start the race")
  tab.click("Change the plan")
  tab.type("Finn's turn", "0")
  reopen_by_keys(tab)
  expect tab.count(css(".radio li")) == 11 and tab.is_visible("4th")
  tab.click("Change the plan")
  expect tab.value("Finn's turn") == "0"
}

// The markup check doesn't see what a canvas does with the pointer.
test "wherever a click on a canvas leads, the keys lead too" {
  set_time_limit(300s)
  last_press = each("Finish", "Change the plan")
  tab = open_tab("/")
  tab.resize(1360, 1000)
  tab.set_frame_rate(1)
  tab.click("Start the race")
  tab.click(last_press)
  (before, page) = (tab.screen(), tab.bounding_box(css(".page")))
  for canvas in tab.bounding_boxes(css("canvas")) {
    tab.point_at(css(".page"), canvas.x - page.x + 3.0, canvas.y - page.y + canvas.height / 2.0)
    tab.pointer_down()
    tab.pointer_up()
    clicked = tab.screen()
    if clicked == before { continue }

    second = seconds(tab)
    tab.click(last_press)
    expect tab.screen() == before

    if not tab.is_visible("Race time") { reopen_by_keys(tab) }
    tab_to(tab, "Race time", "shift+tab")
    tab.press("home")
    for _ in 0..second { tab.press("right") }
    expect tab.screen() == clicked
  }
}

fn is_under_start_button(tab: BrowserTab, target: Str) -> Bool {
  (box, start) = (tab.bounding_box(target), tab.bounding_box("Start the race"))
  box.y < start.y + start.height and start.y < box.y + box.height
}

test "in a short window, the last rider's turn can be seen while it's set" {
  tab = open_tab("/")
  tab.resize(1366, 620)
  tab.focus("Dario's turn")
  tab_to(tab, "Finn's turn", "tab")
  expect not is_under_start_button(tab, "Finn's turn")
}

test "each of the plan's controls is in sight when Tab gets to it" {
  set_time_limit(180s)
  (width, height) = each((1366, 480), (1366, 660), (390, 800))
  tab = open_tab("/")
  tab.resize(width, height)
  tab.click("Echelon left")
  while not tab.is_focused("Start the race") {
    box = tab.bounding_box(css(":focus"))
    expect 0.0 <= box.y <= F64(height) - box.height
    expect not is_under_start_button(tab, css(":focus"))
    tab.press("tab")
  }
}
