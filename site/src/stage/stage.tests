import test_tabs { BrowserTab, TestColor, becomes_true, css, open_tab, wait }
import ../helpers { open_game, send, shape_at, spell }

with test_tabs

test "the stage is painted from edge to edge, and follows the window's size" {
  tab = open_tab("/")
  tab.resize(900, 800)
  wait(100ms)
  sky = tab.color_at(css("canvas"), 895.0, 2.0)
  ground = tab.color_at(css("canvas"), 895.0, 366.0)
  expect sky.b > sky.r and ground.r > ground.b
}

test "the hero's horn shows the draft, with its first letter at the tip" {
  tab = open_game()
  tab.resize(1280, 800)
  spell(tab, "321")
  wait(500ms)
  horn = [(278.0, 175.0), (268.0, 207.0), (256.0, 238.0)]
  expect horn.map(((x, y)) => shape_at(tab, x, y)) == ["slanted", "straight", "round"]
  tab.press("escape")
  wait(500ms)
  expect horn.all(((x, y)) => shape_at(tab, x, y) == "none")
}

test "in a bout, the canvas shows the two words locked front to front" {
  tab = open_game()
  tab.resize(1280, 800)
  send(tab, "horn")
  tab.set_frame_rate(20)
  tab.click("Watch the bout against VEX again")
  wait(1s)

  // These points are just beside the letters N, R, O, H, V, E and X.
  xs = [507.0, 545.0, 581.0, 615.0, 656.0, 691.0, 729.0]
  ys = [235.0, 215.0, 190.0, 162.0, 162.0, 188.0, 209.0]
  expect List.filled_by(7, i => shape_at(tab, xs[i], ys[i]))
    == ["slanted", "round", "round", "straight", "slanted", "straight", "slanted"]
}

fn open_stage(is_calm: Bool) -> BrowserTab {
  tab = open_game()
  tab.resize(1280, 800)
  tab.set_reduced_motion(is_calm)
  tab
}

// The colors at points all over the canvas.
fn glimpse(tab: BrowserTab) -> List<TestColor> {
  List.filled_by(
    60,
    i => tab.color_at(css("canvas"), 20.0 + 21.0 * F64(i), 15.0 + 37.0 * F64(i * 3 % 10)),
  )
}

test "with reduced motion, the stage stands still before a charge and after a victory" {
  set_time_limit(2m)
  is_calm = each(true, false)
  tab = open_stage(is_calm)
  if each(false, true) { send(tab, "able") }
  wait(1s)
  earlier = glimpse(tab)
  wait(1750ms)
  expect (glimpse(tab) == earlier) == is_calm
}

test "with reduced motion, no veil of dust comes down when the scene changes" {
  is_calm = each(true, false)
  tab = open_stage(is_calm)
  wait(1s)
  tab.click("Daily")
  wait(300ms)
  sky = tab.color_at(css("canvas"), 2.0, 2.0)
  wait(1s)
  expect (tab.color_at(css("canvas"), 2.0, 2.0) == sky) == is_calm
}

test "with reduced motion, a bout still plays out on the stage" {
  set_time_limit(2m)
  tab = open_stage(true)
  send(tab, "horn")
  tab.set_frame_rate(20)
  tab.click("Watch the bout against VEX again")

  // These points are on V, E and X as the horns first meet. All three have fallen by the end.
  stones = [(656.0, 162.0), (691.0, 188.0), (729.0, 209.0)]
  wait(1s)
  expect stones.map(((x, y)) => shape_at(tab, x, y)) == ["slanted", "straight", "slanted"]
  tab.set_frame_rate(4)
  expect becomes_true(5s, () => tab.has_text(css(".commentary"), "It's a tie."))
  wait(1s)
  expect stones.all(((x, y)) => shape_at(tab, x, y) == "none") and tab.is_visible("Skip")
}

test "the stage shows each step of a bout, going backward too, and a blank stone is blank" {
  set_time_limit(2m)
  tab = open_stage(true)
  tab.click("Spar")
  spell(tab, "2113")
  tab.click("Step through the bout against VEX")
  wait(1s)

  // These points are the middles of the four stones, where a letter would be, and beside V, E and
  // X.
  stones = [
    (623.0, 162.0), (590.0, 190.0), (554.0, 215.0), (516.0, 235.0), (656.0, 162.0), (691.0, 188.0),
    (729.0, 209.0),
  ]

  expect stones.map(((x, y)) => shape_at(tab, x, y))
    == ["straight", "round", "round", "slanted", "slanted", "straight", "slanted"]
  start = glimpse(tab)
  for _ in 0..5 { tab.press("right") }
  wait(1s)
  expect stones.all(((x, y)) => shape_at(tab, x, y) == "none")
  for _ in 0..5 { tab.press("left") }
  wait(3s)
  expect glimpse(tab) == start
  expect stones.all(((x, y)) => shape_at(tab, x, y) != "none")
}
