// Ways to open the page, ride a race and read it back, for the page's tests to share.
import test_tabs { BrowserTab, css, open_blank_tab, role }

// The window's size is in pixels.
pub data Device { width: Int, height: Int, has_touch: Bool = false }

pub const laptop = Device { width: 1280, height: 800 }
pub const phone = touch_screen(390, 844)

pub fn touch_screen(width: Int, height: Int) -> Device { Device { width, height, has_touch: true } }

fn visit(address: Str, device: Device) -> BrowserTab {
  tab = open_blank_tab()
  if device.has_touch { tab.add_touch_screen() }
  tab.resize(device.width, device.height)
  tab.visit(address)
  tab
}

// It gets five frames a second, so that a test can wait cheaply.
pub fn opened(device: Device) -> BrowserTab {
  tab = visit("/", device)
  tab.set_frame_rate(5)
  tab
}

pub fn started(device: Device) -> BrowserTab {
  tab = opened(device)
  tab.click("Start the race")
  tab
}

// Rides the plan that's open, and skips to its finish.
pub fn ride(tab: BrowserTab) {
  tab.click("Start the race")
  tab.click("Finish")
}

// The starting plan's code for each stretch, with these endings for Keep together.
pub fn starting_with(endings: [Str]) -> List<Text> {
  endings.map(ending => "line-120-A3B3C3D3E3F3{ending}")
}

pub fn link_to(course: Str, stretches: [Text]) -> Text {
  "/?course={course}&plan={stretches.join(".")}"
}

// The page is left offering the link's plan.
pub fn offered(course: Str, stretches: [Text], device: Device = laptop) -> BrowserTab {
  visit(link_to(course, stretches), device)
}

pub fn start_the_offer(tab: BrowserTab) {
  tab.click("Open it")
  tab.click("Start the race")
}

pub fn started_link(course: Str, stretches: [Text], device: Device = laptop) -> BrowserTab {
  tab = offered(course, stretches, device)
  start_the_offer(tab)
  tab
}

pub fn finished_link(course: Str, stretches: [Text], device: Device = laptop) -> BrowserTab {
  tab = started_link(course, stretches, device)
  tab.click("Finish")
  tab
}

pub fn clock(tab: BrowserTab) -> Text {
  [time] = tab.texts(role(:timer)) else panic("there should be one clock")
  time
}

// Where the replay's slider is.
pub fn seconds(tab: BrowserTab) -> Int {
  tab.value("Race time").to_int() else panic("not a number")
}

pub fn best(tab: BrowserTab) -> Text { tab.texts(css(".targets dd"))[3] }

// The radio's lines, with the latest first.
pub fn radio(tab: BrowserTab) -> List<Text> { tab.texts(css(".radio .news")) }

// How many pixels along the chart a point of Harbor Loop's 8 km is.
pub fn x_of(tab: BrowserTab, kilometers: F64) -> F64 {
  tab.bounding_box(css("#profile")).width * kilometers / 8.0
}

// All that the player sees, and all that's kept for them.
pub fn everything(tab: BrowserTab) -> (Text, Text?) {
  (tab.screen(), tab.stored(:local, "turns-at-the-front"))
}
