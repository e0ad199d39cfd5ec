import test_tabs { BrowserTab, becomes_true, role, wait }
import ./page_helpers { moods, open_phone, open_spring, point_at }

with test_tabs

fn shown_hint(tab: BrowserTab) -> Text { tab.texts(role(:status)).join("") }

fn says_broken_through(tab: BrowserTab) -> Bool { shown_hint(tab).contains("has broken through") }

fn hold_second_vent(tab: BrowserTab) {
  point_at(tab, 96, 80)
  tab.pointer_down()
  expect becomes_true(2s, () => moods(tab)[1] == "covered")
}

test "the hint says when a new vent breaks through, and starts over with the next hold" {
  set_time_limit(6m)
  tab = open_spring()
  wait(6s)
  hold_second_vent(tab)
  expect shown_hint(tab).starts_with("Keep holding")
  expect becomes_true(8s, () => [0, 2, 4].any(i => moods(tab)[i] == "boiling"))
  expect says_broken_through(tab)

  tab.pointer_up()
  wait(400ms)
  expect shown_hint(tab) == "Press and hold on a boiling vent."

  hold_second_vent(tab)
  expect moods(tab).has("asleep") and [0, 2, 4].any(i => moods(tab)[i] == "boiling")
  expect shown_hint(tab).starts_with("Keep holding")
}

test "the hint says when there's no vent left to wake" {
  set_time_limit(6m)
  tab = open_phone(360, 640)
  tab.type("Flow", "100")
  expect becomes_true(10s, () => moods(tab) == ["boiling", "boiling", "boiling"])
  hold_second_vent(tab)
  expect shown_hint(tab).contains("no vent left to wake")
}

test "a pause or no flow comes before a breakthrough, which is said again afterward" {
  set_time_limit(6m)
  tab = open_phone(360, 640)
  hold_second_vent(tab)
  expect becomes_true(8s, () => says_broken_through(tab))
  tab.press_in("Pause", "enter")
  expect shown_hint(tab).starts_with("The spring is paused")
  tab.press_in("Play", "enter")
  tab.press_in("Flow", "home")
  wait(1500ms)
  expect shown_hint(tab).starts_with("With no flow")
  tab.press_in("Flow", "right")
  expect moods(tab) == ["asleep", "covered", "asleep"] and says_broken_through(tab)

  tab.press_in("Fresh sand", "enter")
  expect shown_hint(tab).starts_with("The water is feeling")
}
