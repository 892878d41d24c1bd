// These ride the starting plan round the 8 km of Harbor Loop. Anders leads for the first 0.3 km.
// Finn sits in until 1.7 km, has no shelter after 2 km, cracks at 3.8 km and is dropped at 4.1 km.
import test_tabs { BrowserTab, css, open_tab, wait }
import ./steps {
  Device, finished_link, laptop, ride, seconds, started, started_link, starting_with, touch_screen,
  x_of,
}
import ../rules/courses { Course }

with test_tabs

const desktop = Device { width: 1360, height: 900 }

const green = "3fb97a"
const amber = "f0a830"
const red = "f0484f"
const gray = "7c8698"
const white = "f4f1e8"
const blue = "3d9bff"
const blank = "141920"

fn color(tab: BrowserTab, canvas: Str, kilometers: F64, y: F64) -> Text {
  pixel = tab.color_at(css(canvas), x_of(tab, kilometers), y)
  "{pixel.r.hex(2)}{pixel.g.hex(2)}{pixel.b.hex(2)}"
}

// A strip is 42 pixels high. This reads its turn mark, a reserve of 80%, and its foot.
fn strip(tab: BrowserTab, rider: Rider, kilometers: F64) -> List<Text> {
  [4.0, 14.0, 38.0].map(y => color(tab, "#strips", kilometers, F64(Int(rider)) * 42.0 + y))
}

test "the strips show where each rider led, recovered, cracked and lost the wheel" {
  tab = started(desktop)
  tab.click("Finish")
  expect strip(tab, :anders, 0.15) == [white, amber, amber]
  expect strip(tab, :finn, 1.15) == [blank, green, green]
  expect strip(tab, :finn, 1.85) == [white, amber, amber]
  expect strip(tab, :finn, 3.1) == [blank, blank, amber]
  expect strip(tab, :finn, 3.88) == [blank, blank, red]
  expect strip(tab, :finn, 7.9) == [blank, blank, gray]
  expect color(tab, "#strips", 3.77, 229.0) == red
  expect color(tab, "#strips", 4.07, 228.0) == white
}

test "the strips show where a rider got back on" {
  stretches: List<Text> = [
    "echelon_right-85-A7D7C9F0B4E0",
    "echelon_left-165-D2C0A8B7F9E6",
    "line-50-D0F9C8E9B7A8",
    "line-130-D4B0E0F1C3A8",
  ]

  tab = finished_link("harbor", stretches, desktop)

  // Camilo catches the line at the foot of Beacon Hill.
  expect [4.5, 4.72].map(at => color(tab, "#strips", at, 106.0)) == [blank, white]
}

// With All six on Beacon Hill, Anders waits from its foot at 4.6 km. Dario eases at 5.3 km.
test "the leader's bar has a second color while the team waits or eases, and the key has it too" {
  tab = finished_link("harbor", starting_with(["", "", "-6", ""]), desktop)
  expect strip(tab, :anders, 0.15)[0] == white
  expect Rider.all.map(rider => strip(tab, rider, 4.66)[0])
    == [blue, blank, blank, blank, blank, blank]
  expect Rider.all.map(rider => strip(tab, rider, 5.3)[0])
    == [blank, blank, blank, blue, blank, blank]

  expect tab.texts(css(".legend li"))[1] == "Easing or waiting"
  expect tab.attribute(css(".legend li:nth-child(2) i"), "style")
    == "background-color: rgb(61, 155, 255);"
}

// With All six on Run Home, the team gives up at 6.6 km, just before Eyob hands over to Bastien.
test "the leader's bar is white again once the team gives up waiting" {
  tab = finished_link("harbor", starting_with(["", "", "", "-6"]), desktop)
  expect (strip(tab, :eyob, 6.5)[0], strip(tab, :bastien, 6.7)[0]) == (blue, white)
}

test "the chart gives nothing away before the replay gets there" {
  tab = started(desktop)
  tab.type("Race time", "400")
  expect strip(tab, :anders, 3.05)[2] == amber
  expect strip(tab, :anders, 5.1) == [blank, blank, blank]

  // Anders has 3,917 J of his 20,000, and Bastien, who is leading, has 6,335 of 22,000.
  expect tab.texts(css(".gauges small"))[..2] == ["390 W · 19% left", "468 W · 28% left"]
}

test "a wheel that's lost over the top of the hill is marked from that second" {
  formations = ["line", "echelon_right", "line", "stagger_left"]
  stretches = formations.map(formation => "{formation}-130-A3B3C3D3E3F3")
  tab = started_link("harbor", stretches, desktop)
  tab.set_frame_rate(5)

  // This is the left corner of Dario's mark, which covers a tip of the cross for his crack.
  tab.type("Race time", "507")
  expect color(tab, "#strips", 5.84, 142.0) == red
  tab.type("Race time", "508")
  expect color(tab, "#strips", 5.84, 142.0) == white
  tab.click("Finish")
  expect strip(tab, :dario, 5.9)[2] == gray
}

test "the last ride stays up while planning, until a new one replaces it" {
  tab = started(desktop)
  tab.click("Change the plan")
  tab.type("Anders's turn", "0")
  expect tab.is_visible("Your last ride") and strip(tab, :anders, 0.15)[0] == white

  ride(tab)
  expect strip(tab, :anders, 0.15)[0] == blank and strip(tab, :bastien, 0.15)[0] == white

  tab.click("The Polders")
  expect tab.count(css("#strips")) == 0
}

test "dragging along the chart moves the replay, until the pointer is let go" {
  tab = started(desktop)
  tab.point_at(css("#strips"), x_of(tab, 1.0), 50.0)
  tab.pointer_down()
  tab.point_at(css("#strips"), -60.0, 50.0)
  expect tab.has_text(css(".situation"), "8.0 km to go")
  tab.point_at(css("#strips"), x_of(tab, 5.0), 50.0)
  tab.pointer_up()
  tab.point_at(css("#strips"), x_of(tab, 7.0), 50.0)
  expect tab.has_text(css(".situation"), "3.0 km to go")
}

test "a right click on the chart leaves the race playing" {
  tab = started(laptop)
  wait(1s)
  tab.right_click(css("#strips"))
  expect tab.is_visible("Pause") and seconds(tab) < 30
}

test "from the plan, a drag along the chart opens the last ride only when it's let go" {
  tab = started(laptop)
  tab.click("Change the plan")
  wait(1s)
  tab.point_at(css("#strips"), x_of(tab, 1.0), 50.0)
  tab.pointer_down()
  tab.point_at(css("#strips"), x_of(tab, 5.0), 50.0)
  expect tab.is_visible("Start the race")
  tab.pointer_up()
  expect tab.is_visible("Play") and tab.has_text(css(".situation"), "3.0 km to go")
}

test "the profile has the hill in its place, and picks a stretch to plan or to watch" {
  tab = open_tab("/")
  tab.click("Beacon Hill")
  expect tab.texts(css(".sidebar h2")) == ["Beacon Hill"]
  expect [3.0, 5.7, 7.0].map(at => color(tab, "#profile", at, 30.0))
    == ["000000", "8a7429", "394354"]

  tab.click("Start the race")
  tab.click("Sea Wall")
  expect tab.has_text(css(".situation"), "6.0 km to go")
}

test "the playhead is at the fourth rider, who has ridden 4,894 m after 400 seconds" {
  tab = started(desktop)
  tab.type("Race time", "400")
  expect strip(tab, :finn, 4.902) == [white, white, white]
}

// A scroll bar may take 15 pixels of the window.
test "at 1280 pixels, every stretch has its whole name and its wind speed" {
  set_time_limit(120s)
  tab = open_tab("/")
  tab.resize(each(1265, 1280), 800)
  for course in Course.all {
    tab.click(course.label)
    for index, stretch in course.road().stretches {
      button = ".profile button:nth-of-type({index + 1})"
      expect tab.texts(css("{button} span")) == [stretch.name, "{stretch.wind.kmh} km/h"]
      room = tab.bounding_box(css(button))
      for box in tab.bounding_boxes(css("{button} span")) {
        expect box.width > 0.0 and box.x + box.width <= room.x + room.width
      }
    }
  }
}

// On a phone, opening the replay scrolls its buttons under the finger.
test "a tap on the chart opens the last ride at that point, whatever then comes under the finger" {
  set_time_limit(180s)
  tab = started(touch_screen(390, 700))
  tab.hover(css(".legend"))
  tab.resize(412, each(844, 915))
  for rider in Rider.all {
    tab.click("Change the plan")
    wait(1s)
    tab.finger_down(css("#strips"), x_of(tab, 4.0), F64(Int(rider)) * 42.0 + 21.0)
    tab.finger_up()
    wait(1s)
    expect tab.count(css(".situation", showing: "4.0 km to go")) == 1
  }
}
