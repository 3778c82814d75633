import test_tabs { BrowserTab, TestColor, css, wait }
import ../helpers { open_game, send, spell }

with test_tabs

fn open_stage(is_calm: Bool) -> BrowserTab {
  tab = open_game()
  tab.resize(1280, 800)
  tab.set_reduced_motion(is_calm)
  tab
}

// The colors at points all over the canvas.
fn glimpse(tab: BrowserTab) -> List<TestColor> {
  List.filled_by(
    60,
    i => tab.color_at(css("canvas"), 20.0 + 21.0 * F64(i), 15.0 + 37.0 * F64(i * 3 % 10)),
  )
}

test "with reduced motion, the stage stands still before a charge and after a victory" {
  set_time_limit(2m)
  is_calm = each(true, false)
  tab = open_stage(is_calm)
  if each(false, true) { send(tab, "able") }
  wait(1s)
  earlier = glimpse(tab)
  wait(1750ms)
  expect (glimpse(tab) == earlier) == is_calm
}

test "with reduced motion, no veil of dust comes down when the scene changes" {
  is_calm = each(true, false)
  tab = open_stage(is_calm)
  wait(1s)
  tab.click("Daily")
  wait(300ms)
  sky = tab.color_at(css("canvas"), 2.0, 2.0)
  wait(1s)
  expect (tab.color_at(css("canvas"), 2.0, 2.0) == sky) == is_calm
}

test "with reduced motion, a bout still plays out on the stage" {
  set_time_limit(2m)
  tab = open_stage(true)
  spell(tab, "horn")
  tab.press("enter")
  wait(1s)
  locked = glimpse(tab)
  wait(3500ms)
  expect tab.is_visible("Your slanted N beats round G. HORN wins!") and glimpse(tab) != locked
}
