import codec
import json { Json }
import sha256
import test_tabs { BoundingBox, BrowserTab, css, open_blank_tab, open_tab }

// Opens the game at a low frame rate, since a test has to paint every frame that it waits through.
pub fn open_game_at(address: Str) -> BrowserTab {
  tab = open_tab(address)
  tab.set_frame_rate(4)
  tab
}

pub fn open_game() -> BrowserTab { open_game_at("/") }

// A herd's record as a save holds it. This isn't the game's own Record, so that a change there
// can't change the saves that the tests open. Like an older save, it says nothing of sparring.
pub data SavedRecord { tried: List<Text> = [], hints: Int = 0, stars: Int? = none }
SavedRecord is Json

data Save { records: Map<Text, SavedRecord> }
Save is Json

// Replaces the save. Each record goes with its herd's key, such as "trail 4".
pub fn store_records(tab: BrowserTab, records: [(Text, SavedRecord)]) {
  store_save(tab, json.encode(Save { records: Map.of(records, entry => entry) }))
}

// This takes any text, for a save that's damaged, or none to erase it.
pub fn store_save(tab: BrowserTab, text: Str?) { tab.store(:local, "progress", text) }

pub fn stored_save(tab: BrowserTab) -> Text? { tab.stored(:local, "progress") }

// Stores one star at each earlier stop, and any record for this one.
fn store_up_to(tab: BrowserTab, stop: Int, record: SavedRecord?) {
  var records = List.filled_by(stop - 1, index => ("trail {index + 1}", SavedRecord { stars: 1 }))
  if record is some(own) { records.push(("trail {stop}", own)) }
  store_records(tab, records)
}

pub fn open_game_at_stop(stop: Int, record: SavedRecord? = none) -> BrowserTab {
  tab = open_game()
  store_up_to(tab, stop, record)
  tab.reload()
  tab
}

pub type Pointer = mouse | finger

// Opens the game at a stop, on a screen of this size that's made for this pointer.
pub fn open_game_on(
  pointer: Pointer,
  width: Int,
  height: Int,
  stop: Int = 1,
  record: SavedRecord? = none,
) -> BrowserTab {
  tab = open_blank_tab()
  if pointer == :finger { tab.add_touch_screen() }
  tab.resize(width, height)
  store_up_to(tab, stop, record)
  tab.visit("/")
  tab.set_frame_rate(4)
  tab
}

// A point of the window, in pixels from its top left corner.
pub data Point { x: F64, y: F64 }

pub fn middle(box: BoundingBox) -> Point {
  Point { x: box.x + box.width / 2.0, y: box.y + box.height / 2.0 }
}

// Presses whatever is at a point of the window, without scrolling to it.
pub fn put_down(tab: BrowserTab, pointer: Pointer, point: Point) {
  y = point.y - tab.bounding_box(css("html")).y
  if pointer == :finger {
    tab.finger_down(css("html"), point.x, y)
  } else {
    tab.point_at(css("html"), point.x, y)
    tab.pointer_down()
  }
}

pub fn lift(tab: BrowserTab, pointer: Pointer) {
  if pointer == :finger { tab.finger_up() } else { tab.pointer_up() }
}

pub fn press_at(tab: BrowserTab, pointer: Pointer, point: Point) {
  put_down(tab, pointer, point)
  lift(tab, pointer)
}

pub fn spell(tab: BrowserTab, keys: Str) {
  for key in keys.chars { tab.press("{key}") }
}

// Holds a key down until it has repeated five times.
pub fn hold(tab: BrowserTab, key: Str) {
  tab.key_down(key)
  for _ in 0..5 { tab.key_repeat(key) }
  tab.key_up(key)
}

// The stones inside an element, as a screen reader gives them.
pub fn stones(tab: BrowserTab, selector: Str) -> List<Text> { tab.texts(css("{selector} .stone")) }

// The letters on those stones, with a blank stone as the first letter of its shape's name, and a
// fallen letter as a dot.
pub fn letters(tab: BrowserTab, selector: Str) -> Text {
  stones(tab, selector).map(stone => if stone.ends_with("out") { "." } else { stone[..1] }).join("")
}

// Types a word, sends it, and skips its bouts.
pub fn send(tab: BrowserTab, word: Str) {
  spell(tab, word)
  send_draft(tab)
}

// Sends the word that's already in the slots, and skips its bouts.
pub fn send_draft(tab: BrowserTab) {
  tab.press("enter")
  tab.click("Skip")
}

// The ticks, crosses and equals signs inside an element, as "won", "lost" and "tied".
pub fn marks(tab: BrowserTab, selector: Str) -> List<Text> { tab.texts(css("{selector} .mark")) }

// The words that are listed as sent.
pub fn tries(tab: BrowserTab) -> List<Text> {
  tab.texts(css(".tried button")).map(text => Text(text.cut(' ').0))
}

// What the rivals' rows say.
pub fn results(tab: BrowserTab) -> List<Text> { tab.texts(css(".result")) }

// The listed words that are offered as fitting the draft.
pub fn offered_words(tab: BrowserTab) -> List<Text> { tab.texts(css("[role=option]")) }

// The target for a press on one of those.
pub fn offered(word: Str) -> Text { css("[role=option]", text: word) }

pub fn advice(tab: BrowserTab) -> Text { tab.texts(css(".player > .advice")).join("") }
pub fn stars_in_reach(tab: BrowserTab) -> Int { tab.count(css(".stakes .star.lit")) }
pub fn stars_won(tab: BrowserTab) -> Int { tab.count(css(".victory .star.lit")) }
pub fn shows_price(tab: BrowserTab) -> Bool { tab.is_visible("counts as two misses") }
pub fn is_sparring(tab: BrowserTab) -> Bool { tab.attribute("Spar", "aria-pressed") == "true" }

// Whether all that the selector matches lies between the top and the bottom of the window.
pub fn is_in_sight(tab: BrowserTab, selector: Str, window_height: F64) -> Bool {
  boxes = tab.bounding_boxes(css(selector))
  not boxes.is_empty()
    and boxes.all(box => -0.5 <= box.y and box.y + box.height <= window_height + 0.5)
}

// The shape whose color is at this point of the canvas.
pub fn shape_at(tab: BrowserTab, x: F64, y: F64) -> Str {
  color = tab.color_at(css("canvas"), x, y)
  match (color.r, color.g, color.b) {
    (111, 211, 242) => "round"
    (255, 209, 92) => "straight"
    (255, 143, 163) => "slanted"
    else => "none"
  }
}

// Stands for a text that's too long to write out in a test.
pub fn fingerprint(text: Str) -> Text { codec.hex(sha256.sha256(text)[..8]) }
