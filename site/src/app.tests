import test_tabs { BrowserTab, css, open_tab, wait }
import ./helpers { open_game, open_game_at_stop, send, spell }

with test_tabs

test "the stage is painted from edge to edge, and follows the window's size" {
  tab = open_tab("/")
  tab.resize(900, 800)
  wait(100ms)
  sky = tab.color_at(css("canvas"), 895.0, 2.0)
  ground = tab.color_at(css("canvas"), 895.0, 366.0)
  expect sky.b > sky.r and ground.r > ground.b
}

test "the longest words fit on a small phone, and the keys stay still while a word is typed" {
  tab = open_game_at_stop(24)
  tab.resize(each(340, 600, 920), 700)
  send(tab, "horned")
  keys = tab.bounding_box(css(".keyboard"))
  for key in ["backspace", "escape", "1", "z", "z"] {
    expect not tab.overflows_horizontally(css("html"))
    tab.press(key)
    expect tab.bounding_box(css(".keyboard")) == keys
  }
}

test "no run of clicks and keys breaks the page" {
  set_time_limit(2m)
  tab = open_game()
  send(tab, "horn")
  tab.run_random_steps(80)
}
