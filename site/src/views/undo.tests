// Holds Undo against a plain model, which is a stack of versions for each course.
import random
import test_tabs { BrowserTab, css, open_tab }

with test_tabs

type Step = formation | key | drag | idle_drag | reset | undo | switch_course | other_tab

// The first stretch's effort and formation.
type Version = (Text, List<Text>)

const course_labels = ["Harbor Loop", "The Polders"]

fn version(tab: BrowserTab) -> Version {
  (tab.value("Effort"), tab.texts(css(".formations [aria-pressed=true]")))
}

fn effort(tab: BrowserTab) -> Int { tab.value("Effort").to_int() else panic("not a number") }

// The slider's thumb is 16 pixels wide.
fn drag_effort(tab: BrowserTab, efforts: [Int]) {
  track = tab.bounding_box("Effort").width - 16.0
  for index, percent in efforts {
    tab.point_at("Effort", 8.0 + track * F64(percent - 50) / 120.0, 8.0)
    if index == 0 { tab.pointer_down() }
  }

  tab.pointer_up()
  expect effort(tab) == efforts.last()
}

test "Undo goes back through each course's changes, as far as another tab's change to that course" {
  set_time_limit(300s)
  var dice = random.new(each(1, 2)), course = 0
  (tab, other) = (open_tab("/"), open_tab("/"))
  for open in [tab, other] { open.set_frame_rate(1) }

  var stacks: List<List<Version>> = [[], []], steps = Step.all.flat_map(step => [step, step, step])
  dice.shuffle(edit steps)
  for step in steps {
    before = version(tab)
    match step {
      :formation => tab.click(["Echelon left", "Stagger right"][dice.below(2)])
      :key => tab.press_in("Effort", "left")
      :drag => drag_effort(tab, [effort(tab), 60, 90 + 5 * dice.below(12)])
      :idle_drag => drag_effort(tab, [effort(tab), 60, effort(tab)])
      :reset => if tab.is_enabled("Reset") { tab.click("Reset") }
      :undo => if stacks[course].pop() is some(earlier) {
        tab.click("Undo")
        expect version(tab) == earlier
      }
      :switch_course => {
        course = 1 - course
        tab.click(course_labels[course])
      }
      :other_tab => {
        changed = dice.below(2)
        other.click(course_labels[changed])
        other.press_in("Effort", "right")
        stacks[changed].clear()
      }
    }

    if step is not :undo | :switch_course | :other_tab and version(tab) != before {
      stacks[course].push(before)
    }

    expect tab.is_disabled("Undo") == stacks[course].is_empty()
  }

  for index, stack in stacks {
    tab.click(course_labels[index])
    for earlier in stack.reversed() {
      tab.click("Undo")
      expect version(tab) == earlier
    }

    expect tab.is_disabled("Undo")
  }
}
