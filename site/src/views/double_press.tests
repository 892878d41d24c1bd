// Where a press puts something else under the pointer, a double press does just what one does.
import random
import test_tabs { BrowserTab, css, wait }
import ./steps { clock, everything, laptop, opened, ride, seconds, started, touch_screen }

with test_tabs

const tall_phone = touch_screen(412, 915)

type Pointer = mouse | finger

// In pixels, from the window's top left corner.
type Spot = (F64, F64)

// Scrolls to a point of the target, which is given as shares of its width and height.
fn spot_on(tab: BrowserTab, target: Str, along: F64, down: F64) -> Spot {
  tab.hover(target)
  box = tab.bounding_box(target)
  (box.x + box.width * along, box.y + box.height * down)
}

fn press(tab: BrowserTab, pointer: Pointer, spot: Spot) {
  surface = css(if tab.count(css(".help")) > 0 { ".help" } else { "html" })
  box = tab.bounding_box(surface)
  (x, y) = (spot.0 - box.x, spot.1 - box.y)
  match pointer {
    :mouse => {
      tab.point_at(surface, x, y)
      tab.pointer_down()
      tab.pointer_up()
    }
    :finger => {
      tab.finger_down(surface, x, y)
      tab.finger_up()
    }
  }
}

fn press_twice(tab: BrowserTab, pointer: Pointer, spot: Spot) {
  press(tab, pointer, spot)
  wait(120ms)
  press(tab, pointer, spot)
}

fn has_the_starting_plan(tab: BrowserTab) -> Bool {
  tab.texts(css(".reading")) == ["120%", "30 s", "30 s", "30 s", "30 s", "30 s", "30 s"]
    and tab.is_disabled("Undo")
}

test "a double click on Change the plan opens the plan as it was ridden" {
  set_time_limit(120s)
  tab = opened(laptop)
  ride(tab)
  box = tab.bounding_box("Change the plan")
  tab.point_at("Change the plan", box.width * each(0.5, 0.75), box.height / 2.0)
  tab.double_click("Change the plan")
  expect has_the_starting_plan(tab)

  ride(tab)
  expect clock(tab) == "11:14.3"
}

test "a double click or tap on Got it only closes the help" {
  set_time_limit(120s)
  tab = opened(tall_phone)
  tab.click("How to play")
  wait(1s)
  press_twice(tab, each(Pointer.all), spot_on(tab, "Got it", each(0.5, 0.8), 0.05))
  expect not tab.is_visible("Four riders count") and has_the_starting_plan(tab)
}

test "a double tap on Start the race plays it from 0:00, and a tap a second later moves it" {
  set_time_limit(120s)
  tab = opened(each(tall_phone, touch_screen(768, 1024)))
  press_twice(tab, :finger, spot_on(tab, "Start the race", 0.5, 0.5))
  expect tab.is_visible("Pause") and tab.has_text(css(".situation"), "8.0 km to go")

  wait(1s)
  tab.tap("Race time")
  expect tab.is_visible("Play") and clock(tab) == "5:38.0"
}

// It goes round the buttons that swap one part of the page for another.
test "the second half of a double press does nothing, in any window and wherever it lands" {
  set_time_limit(300s)
  pointer = each(Pointer.all)
  var dice = random.new(1)
  swaps = ["Got it", "Start the race", "Change the plan", "Your last ride", "Change the plan"]
  tab = opened(tall_phone)
  for width in [360, 412, 600, 768, 1280, 1920] {
    tab.resize(width, 700 + dice.below(400))
    tab.click("How to play")
    wait(1s)
    for target in swaps {
      (x, y) = spot_on(tab, target, 0.1 + 0.8 * dice.float(), 0.1 + 0.8 * dice.float())
      press(tab, pointer, (x, y))
      wait(Duration.from_ms(100 * dice.below(4)))
      after_one = everything(tab)
      press(tab, pointer, (x + F64(dice.below(9) - 4), y + F64(dice.below(9) - 4)))
      expect everything(tab) == after_one
      wait(1s)
    }
  }
}

test "a press a second later works as usual, even after a run of quick ones" {
  set_time_limit(120s)
  pointer = each(Pointer.all)
  tab = opened(tall_phone)
  spot = spot_on(tab, "Start the race", 0.5, 0.5)
  for _ in 0..3 {
    press(tab, pointer, spot)
    wait(200ms)
  }

  expect tab.is_visible("Pause")
  wait(400ms)
  press(tab, pointer, spot)
  expect tab.is_visible("Play") and clock(tab) == "5:01.0"
}

test "quick presses all count on a control that stays put, and on its neighbor" {
  set_time_limit(120s)
  pointer = each(Pointer.all)
  tab = opened(laptop)
  for formation in ["Echelon left", "Stagger left", "Echelon right"] { tab.click(formation) }
  press_twice(tab, pointer, spot_on(tab, "Undo", 0.2, 0.5))
  expect tab.texts(css(".formations [aria-pressed=true]")) == ["Echelon left"]

  press(tab, pointer, spot_on(tab, "Stretch 2", 0.8, 0.5))
  press(tab, pointer, spot_on(tab, "Stretch 3", 0.2, 0.5))
  expect tab.texts(css(".sidebar h2")) == ["Beacon Hill"]
}

test "a double click on Pause counts twice, so the race plays on" {
  tab = started(laptop)
  wait(1s)
  tab.double_click("Pause")
  before = seconds(tab)
  wait(1s)
  expect tab.is_visible("Pause") and seconds(tab) > before
}

test "the keys work just after a press that was ignored" {
  tab = opened(tall_phone)
  press_twice(tab, each(Pointer.all), spot_on(tab, "Start the race", 0.5, 0.5))
  expect tab.is_focused("Pause")
  tab.press("enter")
  expect tab.is_visible("Play")
  tab.press_in("Race time", "end")
  expect clock(tab) == "11:14.3"
}

test "a double click outside the help only closes it" {
  tab = opened(laptop)
  tab.point_at("Effort", 300.0, 8.0)
  tab.press_in("How to play", "enter")
  for _ in 0..2 {
    tab.pointer_down()
    tab.pointer_up()
  }

  expect not tab.is_visible("Four riders count") and has_the_starting_plan(tab)
}
