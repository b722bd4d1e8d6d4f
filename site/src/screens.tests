// Steps and questions that the page tests share.
import json
import test_tabs { BrowserTab, TestColor, css, open_blank_tab, open_tab, wait }
import ./picture/camera { Point }
import ./rules/colony { Colony }
import ./rules/seabed { Column, Row, Sand, Site }

pub fn glass() -> Text { css("canvas") }

// Opens the page, and waits until the eels have come out.
pub fn open_tank() -> BrowserTab {
  tab = open_tab("/")
  tab.set_frame_rate(5)
  wait(4s)
  tab
}

pub fn open_saved(saved: Colony) -> BrowserTab {
  tab = open_blank_tab()
  tab.store(:local, "colony", json.encode(saved))
  tab.visit("/")
  tab.set_frame_rate(5)
  tab
}

// Where a site is in the picture, on level sand.
pub fn at(column: Column, row: Row) -> Point {
  camera.above(Sand.level(), Site { column, row }.spot())
}

pub fn on_screen(tab: BrowserTab, point: Point) -> Point {
  point * (tab.bounding_box(glass()).width / camera.width)
}

pub fn color(tab: BrowserTab, point: Point) -> TestColor {
  pixel = on_screen(tab, point)
  tab.color_at(glass(), pixel.x, pixel.y)
}

// Whether a splendid eel's orange shows just above a burrow.
pub fn shows_orange(tab: BrowserTab, burrow: Point) -> Bool {
  4.any_below(i => {
    shade = color(tab, burrow - Point { y: 4.0 + 4.0 * F64(i) })
    shade.r > shade.b + 130
  })
}

pub fn point_at(tab: BrowserTab, point: Point) {
  pixel = on_screen(tab, point)
  tab.point_at(glass(), pixel.x, pixel.y)
}

pub fn click_at(tab: BrowserTab, point: Point) {
  point_at(tab, point)
  tab.pointer_down()
  tab.pointer_up()
}

pub fn touch(tab: BrowserTab, point: Point, finger: Int = 1) {
  pixel = on_screen(tab, point)
  tab.finger_down(glass(), pixel.x, pixel.y, finger)
}

// The figure in the header that ends with this word.
pub fn tally(tab: BrowserTab, word: Str) -> Text {
  tab.texts(css(".tally li")).first_where(text => text.ends_with(word)) else panic("no such figure")
}

pub fn pass_night(tab: BrowserTab) {
  tab.click("Let night fall")
  wait(5s)
}

pub fn day(tab: BrowserTab) -> Text { tab.texts(css(".tally li"))[0] }

pub fn stored_colony(tab: BrowserTab) -> Colony {
  json.decode<Colony>(tab.stored(:local, "colony") else "")
}

// Opens an eel's card, without putting a hand in the tank.
pub fn choose(tab: BrowserTab, name: Str) {
  tab.click("Roll call")
  tab.click(name)
}
