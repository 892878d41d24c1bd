import test_tabs { BrowserTab, css, open_tab, wait }
import ./steps { Device, offered, start_the_offer, started_link, starting_with }
import ../picture/colors { chalk, ink, jersey }

with test_tabs

const asphalt = "#4b525e"

// The color this many meters ahead of the middle of a flat road's picture, left of it and above it.
fn color_at(tab: BrowserTab, ahead: F64, left: F64, up: F64) -> Text {
  box = tab.bounding_box(css("#scene"))
  scale = box.height / 6.8
  (x, y) = (box.width / 2.0 + ahead * scale, box.height * 0.68 - (left * 0.55 + up) * scale)
  pixel_at(tab, x, y)
}

fn pixel_at(tab: BrowserTab, x: F64, y: F64) -> Text {
  wait(100ms)
  pixel = tab.color_at(css("#scene"), x, y)
  "#{pixel.r.hex(2)}{pixel.g.hex(2)}{pixel.b.hex(2)}"
}

fn jersey_at(tab: BrowserTab, ahead: F64, left: F64) -> Text { color_at(tab, ahead, left, 1.13) }

test "each rider is drawn where the formation puts them" {
  tab = open_tab("/")
  tab.resize(1360, 860)
  expect jersey_at(tab, 5.25, 0.0) == jersey(:anders)
  expect jersey_at(tab, -5.25, 0.0) == jersey(:finn)

  tab.click("Echelon right")
  expect jersey_at(tab, 3.125, 1.7) == jersey(:anders)
  expect jersey_at(tab, -3.125, -1.8) == jersey(:finn)
}

test "a wind from the riders' left blows down the picture" {
  tab = open_tab("/")
  tab.click("Sea Wall")
  expect tab.is_visible("30 km/h crosswind from the left")
  expect tab.attribute(css("figcaption path"), "transform") == "rotate(90)"
}

test "the wakes lie to leeward" {
  tab = open_tab("/")
  tab.resize(1360, 860)
  tab.click("Sea Wall")
  expect color_at(tab, 1.05, 2.4, 0.0) == asphalt
  expect color_at(tab, 1.05, -2.0, 0.0) != asphalt
}

test "a climb rises ahead of the riders" {
  tab = open_tab("/")
  tab.resize(1360, 860)
  expect color_at(tab, 8.0, 3.6, 0.0) != asphalt
  tab.click("Beacon Hill")
  expect color_at(tab, 8.0, 3.6, 0.0) == asphalt
}

// With the starting plan, Finn loses the wheel at 5:31, off the left of the picture. Camilo does at
// 7:31, when the camera is on him. Both have cracked by then.
test "a rider is marked on the road from the second that they lose the wheel" {
  tab = open_tab("/")
  tab.resize(1360, 860)
  tab.click("Start the race")
  box = tab.bounding_box(css("#scene"))
  for second in [330, 331] {
    tab.type("Race time", "{second}")
    expect (pixel_at(tab, 126.0, box.height - 18.0) == chalk) == (second == 331)

    described = tab.attribute(css("#scene"), "aria-label") else ""
    expect described.ends_with("Finn 0% (dropped)") == (second == 331)
  }

  for second in [450, 451] {
    tab.type("Race time", "{second}")
    expect (pixel_at(tab, 447.0, 123.0) == chalk) == (second == 451)
  }
}

// Bastien leads up Beacon Hill at half his threshold, and the others have just chased back on.
test "riders who catch a slow line are in the picture, behind the leader" {
  stretches: List<Text> = [
    "echelon_right-85-A7D7C9F0B4E0",
    "echelon_left-165-D2C0A8B7F9E6",
    "line-50-D0F9C8E9B7A8",
    "line-130-D4B0E0F1C3A8",
  ]

  tab = offered("harbor", stretches, Device { width: 1360, height: 860 })
  expect tab.is_visible("This plan rides Harbor Loop in 14:23.1")
  start_the_offer(tab)
  tab.type("Race time", "433")
  expect pixel_at(tab, 310.0, 191.0) == jersey(:camilo)
  expect pixel_at(tab, 520.0, 173.0) == jersey(:anders)
  expect pixel_at(tab, 632.0, 163.0) == jersey(:bastien)
}

test "the picture says that the team is waiting or easing, in just those seconds" {
  tab = started_link("harbor", starting_with(["", "", "-6", ""]))
  said = [368, 369, 393, 394, 406, 407].map(second => {
    tab.type("Race time", "{second}")
    tab.texts(css(".held-back")).join("")
  })

  waiting = "The team is waiting"
  expect said == ["", waiting, waiting, "", "", "The team is easing for Finn"]
  tab.click("Change the plan")
  expect tab.count(css(".held-back")) == 0
}

// At 8:40, Finn is out of view behind, and Camilo ahead. Each mark is 126 pixels from the side.
test "the mark of a dropped rider who is out of view is inside their label" {
  tab = open_tab("/")
  tab.resize(1280, 800)
  tab.click("Start the race")
  tab.type("Race time", "520")
  box = tab.bounding_box(css("#scene"))
  for (mark, inward) in [(126.0, 1.0), (box.width - 126.0, -1.0)] {
    expect pixel_at(tab, mark, box.height - 18.0) == chalk

    // These go round the label's end, clear of the mark's own disc.
    for (along, down) in [(7.0, -8.0), (11.0, 0.0), (7.0, 7.0)] {
      expect pixel_at(tab, mark + inward * along, box.height - 18.0 + down) == ink
    }
  }
}

test "the key says what the tags mean, and leaves the corners to the labels" {
  tab = open_tab("/")
  tab.resize(each(360, 1000, 1280), 800)
  expect tab.texts(css(".key")) == ["Tags show how much of the wind each rider is spared"]
  (key, scene) = (tab.bounding_box(css(".key")), tab.bounding_box(css("#scene")))
  expect key.y >= scene.y + scene.height or key.x - scene.x > 140.0
}
