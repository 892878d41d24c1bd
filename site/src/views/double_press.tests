// Where a press puts something else under the pointer, a double press does just what one does.
import test_tabs { BrowserTab, css, open_blank_tab, role, wait }

with test_tabs

fn opened(width: Int, height: Int) -> BrowserTab {
  tab = open_blank_tab()
  if width < 1000 { tab.add_touch_screen() }
  tab.resize(width, height)
  tab.visit("/")
  tab.set_frame_rate(5)
  tab
}

// Taps the spot on the screen where a point of the target is now, twice.
fn double_tap(tab: BrowserTab, target: Str, x: F64, y: F64, gap: Duration) {
  tab.finger_down(target, x, y)
  box = tab.bounding_box(target)
  tab.finger_up()
  wait(gap)
  page = tab.bounding_box(css("html"))
  tab.finger_down(css("html"), box.x + x - page.x, box.y + y - page.y)
  tab.finger_up()
}

fn has_the_starting_plan(tab: BrowserTab) -> Bool {
  tab.texts(css(".reading")) == ["120%", "30 s", "30 s", "30 s", "30 s", "30 s", "30 s"]
    and tab.is_disabled("Undo")
}

test "a double click on Change the plan opens the plan as it was ridden" {
  set_time_limit(120s)
  tab = opened(1280, 800)
  tab.click("Start the race")
  tab.click("Finish")
  box = tab.bounding_box("Change the plan")
  tab.point_at("Change the plan", box.width * each(0.5, 0.75), box.height / 2.0)
  tab.double_click("Change the plan")
  expect has_the_starting_plan(tab)

  tab.click("Start the race")
  tab.click("Finish")
  expect tab.texts(role(:timer)) == ["11:14.3"]
}

test "a double click or tap on Got it only closes the help" {
  set_time_limit(120s)
  tab = opened(412, 915)
  tab.click("How to play")
  wait(1s)
  x = tab.bounding_box("Got it").width * each(0.5, 0.8)
  if each(true, false) {
    tab.point_at("Got it", x, 2.0)
    tab.double_click("Got it")
  } else {
    double_tap(tab, "Got it", x, 2.0, 120ms)
  }

  expect not tab.is_visible("Four riders count") and has_the_starting_plan(tab)
}

test "a double tap on Start the race plays it from 0:00, and a tap a second later moves it" {
  set_time_limit(120s)
  (width, height) = each((412, 915), (768, 1024))
  tab = opened(width, height)
  box = tab.bounding_box("Start the race")
  double_tap(tab, "Start the race", box.width / 2.0, box.height / 2.0, 120ms)
  expect tab.is_visible("Pause") and tab.has_text(css(".situation"), "8.0 km to go")

  wait(1s)
  tab.tap("Race time")
  expect tab.is_visible("Play") and tab.texts(role(:timer)) == ["5:38.0"]
}
