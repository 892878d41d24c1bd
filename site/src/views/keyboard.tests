// The page, for someone who has only a keyboard.
import test_tabs { BrowserTab, css, open_tab }

with test_tabs

fn tab_to(tab: BrowserTab, target: Str) {
  for _ in 0..60 {
    if tab.count(target) == 1 and tab.is_focused(target) { return }
    tab.press("tab")
  }

  panic("Tab never gets to {target}")
}

fn activate(tab: BrowserTab, target: Str) {
  tab_to(tab, target)
  tab.press("enter")
}

test "the last ride's radio and results can be seen again after the plan has changed" {
  set_time_limit(120s)
  tab = open_tab("/")
  tab.click("Start the race")
  tab.click("Change the plan")
  tab.type("Finn's turn", "0")
  activate(tab, "See it again")
  expect tab.count(css(".radio li")) == 12 and tab.is_visible("4th")
  activate(tab, "Change the plan")
  expect tab.value("Finn's turn") == "0"
}
