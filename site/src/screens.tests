// Steps and questions that the page tests share.
import json
import test_tabs { BrowserTab, TestColor, css, open_blank_tab, open_tab, wait }
import ./picture/camera { Point }
import ./rules/colony { Colony }
import ./rules/seabed { Column, Row, Sand, Site }

pub fn glass() -> Text { css("canvas") }

// Opens the page, and waits until the eels have come out.
pub fn open_tank() -> BrowserTab {
  tab = open_tab("/")
  tab.set_frame_rate(5)
  wait(4s)
  tab
}

// Opens the page on a saved colony. It has drawn no frame yet, so the eels are still down.
pub fn open_saved(
  saved: Colony,
  width: Int = 1280,
  height: Int = 800,
  has_touch_screen: Bool = false,
) -> BrowserTab {
  tab = open_blank_tab()
  if has_touch_screen { tab.add_touch_screen() }
  tab.resize(width, height)
  store_colony(tab, saved)
  tab.visit("/")
  tab.set_frame_rate(5)
  tab
}

// Opens the page on any text at all, in place of a saved colony.
pub fn open_stored(text: Str?) -> BrowserTab {
  tab = open_blank_tab()
  tab.store(:local, "colony", text)
  tab.visit("/")
  tab.set_frame_rate(5)
  tab
}

// To an open page, this is a save by another tab.
pub fn store_colony(tab: BrowserTab, saved: Colony, is_heard: Bool = true) {
  tab.store(:local, "colony", json.encode(saved), is_heard)
}

pub fn stored_colony(tab: BrowserTab) -> Colony {
  json.decode<Colony>(tab.stored(:local, "colony") else "")
}

// Where a site is in the picture, on level sand.
pub fn at(column: Column, row: Row) -> Point {
  camera.above(Sand.level(), Site { column, row }.spot())
}

pub fn on_screen(tab: BrowserTab, point: Point) -> Point {
  point * (tab.bounding_box(glass()).width / camera.width)
}

pub fn color_on_screen(tab: BrowserTab, pixel: Point) -> TestColor {
  tab.color_at(glass(), pixel.x, pixel.y)
}

pub fn color(tab: BrowserTab, point: Point) -> TestColor {
  color_on_screen(tab, on_screen(tab, point))
}

// Whether a splendid eel's orange shows just above a burrow.
pub fn shows_orange(tab: BrowserTab, burrow: Point) -> Bool {
  4.any_below(i => {
    shade = color(tab, burrow - Point { y: 4.0 + 4.0 * F64(i) })
    shade.r > shade.b + 130
  })
}

// Whether a burrow's dark shows anywhere beside the eel that's in it.
pub fn shows_hole(tab: BrowserTab, burrow: Point) -> Bool {
  19.any_below(i => color(tab, burrow + Point { x: F64(i - 9), y: 1.0 }).r < 110)
}

pub fn point_at(tab: BrowserTab, point: Point) {
  pixel = on_screen(tab, point)
  tab.point_at(glass(), pixel.x, pixel.y)
}

pub fn touch(tab: BrowserTab, point: Point, finger: Int = 1) {
  pixel = on_screen(tab, point)
  tab.finger_down(glass(), pixel.x, pixel.y, finger)
}

pub fn scroll_to_end(tab: BrowserTab) { tab.scroll_by(css(".toolbar"), 0.0, 5000.0) }

// Where a point of the picture is in the window.
pub fn in_window(tab: BrowserTab, point: Point) -> Point {
  box = tab.bounding_box(glass())
  Point { x: box.x, y: box.y } + on_screen(tab, point)
}

// These go by the window. A step that named the tank would scroll to it, and move along with it.
pub fn touch_window(tab: BrowserTab, pixel: Point) {
  page = tab.bounding_box(css("body"))
  tab.finger_down(css("body"), pixel.x - page.x, pixel.y - page.y)
}

pub fn slide_finger(tab: BrowserTab, pixel: Point) {
  page = tab.bounding_box(css("body"))
  tab.finger_move(css("body"), pixel.x - page.x, pixel.y - page.y)
}

pub fn move_mouse(tab: BrowserTab, pixel: Point) {
  page = tab.bounding_box(css("body"))
  tab.point_at(css("body"), pixel.x - page.x, pixel.y - page.y)
}

// The ways to press in the tank.
pub type Means = mouse | finger | keys

pub fn Means.press(self, tab: BrowserTab, point: Point) {
  if self != :finger { point_at(tab, point) }
  match self {
    :mouse => tab.pointer_down()
    :finger => touch(tab, point)
    :keys => {
      tab.focus(glass())
      tab.key_down("space")
    }
  }
}

pub fn Means.release(self, tab: BrowserTab) {
  match self {
    :mouse => tab.pointer_up()
    :finger => tab.finger_up()
    :keys => tab.key_up("space")
  }
}

pub fn Means.tap(self, tab: BrowserTab, point: Point) {
  @press(tab, point)
  @release(tab)
}

pub fn click_at(tab: BrowserTab, point: Point) { Means.mouse.tap(tab, point) }

// The figure in the header that ends with this word.
pub fn tally(tab: BrowserTab, word: Str) -> Text {
  tab.texts(css(".tally li")).first_where(text => text.ends_with(word)) else panic("no such figure")
}

pub fn pass_night(tab: BrowserTab) {
  tab.click("Let night fall")
  wait(5s)
}

pub fn day(tab: BrowserTab) -> Text { tab.texts(css(".tally li"))[0] }

pub fn current_label(tab: BrowserTab) -> Text { tab.texts(css("legend"))[1] }

pub fn stage_shown(tab: BrowserTab) -> Text { tab.texts(css(".progress h2"))[0] }

pub fn hint(tab: BrowserTab) -> Text { tab.texts(css(".hint"))[0] }

// The heading of the card, which is the chosen eel's name if there is one.
pub fn card(tab: BrowserTab) -> Text { tab.texts(css(".resident h2"))[0] }

pub fn diary(tab: BrowserTab) -> List<Text> { tab.texts(css(".diary li")) }

// Opens an eel's card, without putting a hand in the tank.
pub fn choose(tab: BrowserTab, name: Str) {
  tab.click("Roll call")
  tab.click(name)
}
