import test_tabs { css }
import ../helpers { letters, open_game }

with test_tabs

test "the help gives the rules, and its example goes the way that its caption says" {
  tab = open_game()
  tab.click("How to play")
  expect tab.has_text(css(".help"), "round (has a curve) beats straight")
  expect letters(tab, ".help .clashes") == "HMHAHUOURL"
  tab.click("Close")
  expect tab.count(css(".help")) == 0
}

test "the help explains sparring, its price and stepping" {
  tab = open_game()
  tab.click("How to play")
  for words in ["Spar shows how", "free at herds 1 to 3", "two misses, once", "Step through any"] {
    expect tab.has_text(css(".help"), words)
  }
}

test "the help shows how to write a link to a friend's herd, and its example opens" {
  tab = open_game()
  tab.click("How to play")
  expect tab.has_text(css(".help"), "three to seven letters")
  links = tab.texts(css(".help code"))
  expect links == ["https://page.test/?herd=PIZZA-TACO-CURRY"]
  tab.visit(links[0].replace("https://page.test", ""))
  expect tab.is_visible("A friend's herd") and letters(tab, ".rivals") == "PIZZATACOCURRY"
}
