import test_tabs { css, open_tab }
import ./steps { ride }
import ../rules/courses { Course }
import ../rules/plan { starting_plan }
import ../rules/race { Race }
import ../rules/summary

with test_tabs

test "the team sheet has each rider's numbers, and sorts by them" {
  tab = open_tab("/")
  tab.click("Weight")
  expect tab.texts(css(".sheet tbody td"))[1..6]
    == ["58 kg", "350 W", "6.0 W/kg", "15 kJ", "Climbs, but fears wind"]
}

test "the results list all six as they finished, and the team's time is the fourth" {
  tab = open_tab("/")
  ride(tab)
  rows = tab.texts(css(".sheet tbody td")).chunks(6).map(cells => cells.join(" | "))
  expect tab.texts(css(".sheet .jersey")) == ["E", "B", "C", "A", "D", "F"]
  expect tab.texts(css(".sheet tbody td:nth-child(2)"))
    == ["11:06.5", "11:07.2", "11:13.7", "11:14.3", "11:40.8", "12:00.9"]
  expect tab.texts(css(".gauges small"))
    == ["11:14.3", "11:07.2", "11:13.7", "11:40.8", "11:06.5", "12:00.9"]

  // Anders took four turns of 30 seconds before he cracked.
  road = Course.harbor.road()
  anders = summary.summaries(Race(road, starting_plan(road)))[3]
  expect rows[3].ends_with(
    "4th | 11:14.3 | 2:00 | {anders.average_power} W | {anders.shelter}% | 0%"
  )
}
