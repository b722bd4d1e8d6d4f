// The forecast on the page: what the cards say of it, and how Show Tonight marks it.
import test_tabs { BrowserTab, TestColor, css, open_tab, wait }
import ./picture/camera { Point }
import ./rules/samples { block, burrows, colony_at, site }
import ./rules/seabed { Site }
import ./screens {
  at, choose, click_at, color_on_screen, day, glass, on_screen, open_saved, open_stored, pass_night,
  store_colony, stored_colony, tally,
}
import ./words

with test_tabs

fn plan(tab: BrowserTab) -> List<Text> { tab.texts(css(".resident .plan")) }

fn plan_of(tab: BrowserTab, name: Str) -> Text {
  choose(tab, name)
  plan(tab).join(" ")
}

test "each card says what its eel will do tonight, and follows the current" {
  set_time_limit(120s)
  tab = open_saved(samples.first_evening())
  wait(200ms)
  expect plan_of(tab, "Noodle") == "Tonight: will edge closer to its mate."
  expect plan_of(tab, "Wicket") == "Tonight: will move to have more room."
  expect plan_of(tab, "Tango") == "Tonight: will stay."
  expect plan_of(tab, "Spigot") == "Tonight: would move, but Clementine would lose food."
  expect plan_of(tab, "Pickle") == "Tonight: will move to find more food."
  tab.click("Lazy")
  wait(200ms)
  expect plan(tab) == ["Tonight: would move, but Clementine would lose food."]
  tab.click("Gentle")
  wait(200ms)
  expect plan(tab) == ["Tonight: will move to find more food."]
}

test "a card tells of a lookout that would be lost, and follows another tab's colony" {
  set_time_limit(120s)
  tab = open_saved(samples.courting_in_a_brisk_current())
  wait(200ms)
  expect plan_of(tab, "Noodle") == "Tonight: would move, but Wicket would lose lookout."
  expect plan_of(tab, "Tango") == "Tonight: will edge closer to its mate."

  store_colony(tab, colony_at([site(0, 0), site(20, 10)]))
  wait(200ms)
  for name in ["Noodle", "Tango"] {
    expect plan_of(tab, name) == "Tonight: can find no better site."
  }
}

test "until a larger colony from another tab has its own forecast, no card has one" {
  set_time_limit(120s)
  tab = open_saved(colony_at([site(10, 5)]))
  wait(200ms)
  store_colony(tab, colony_at([site(2, 2), site(11, 5)]))
  choose(tab, "Tango")
  expect tab.count(css(".resident .gauge")) == 5 and plan(tab) == []
  wait(200ms)
  expect plan_of(tab, "Noodle") == "Tonight: will move to be in sight of a neighbor."
}

test "the forecast follows meals, is hidden from dusk until morning, and is then of the next night" {
  set_time_limit(120s)
  tab = open_saved(colony_at([site(10, 3), site(10, 6)]))
  wait(200ms)
  expect plan_of(tab, "Noodle") == "Tonight: will stay."
  wait(20s)
  expect plan(tab) == ["Tonight: will edge closer to its mate."]
  tab.click("Let night fall")
  for _ in 0..10 {
    expect plan(tab) == []
    wait(400ms)
  }

  wait(1s)
  expect day(tab) == "Day 2" and plan(tab) == ["Tonight: will stay."]
}

test "when two tabs change the tank at once, both end with the forecast of what was kept" {
  set_time_limit(120s)
  first = open_saved(samples.first_evening())
  second = open_tab("/")
  second.set_frame_rate(5)
  for tab in [first, second] { choose(tab, "Pickle") }
  first.click("Brisk")
  second.click("Turn the current clockwise")
  first.click("Turn the current counterclockwise")
  second.click("Lazy")
  wait(1s)
  kept = words.plan(forecast.of(stored_colony(first)).plans[3])
  expect plan(first) == [kept] and plan(second) == [kept]
  expect kept == "Tonight: would move, but Clementine would lose food."
}

// The tests from here on read Show Tonight's marks back from the canvas's pixels.
fn show_tonight(tab: BrowserTab) {
  tab.press("5")
  wait(400ms)
}

fn is_vacancy_green(color: TestColor) -> Bool {
  color.r < 70 and color.g > color.b + 25 and color.g < 145
}

fn is_move_blue(color: TestColor) -> Bool { color.r < 90 and color.b > color.g + 80 }
fn is_refusal_red(color: TestColor) -> Bool { color.r > 170 and color.g < 75 and color.b < 75 }

// Where each site is on the screen, in the order of `all_sites`.
fn pixels(tab: BrowserTab) -> List<Point> {
  (sand, zoom) = (stored_colony(tab).sand, on_screen(tab, Point { x: 1.0 }).x)
  seabed.all_sites.map(it => camera.above(sand, it.spot()) * zoom)
}

// The sites that have a color at any of these distances to their right.
fn sites_with(tab: BrowserTab, offsets: [F64], has_color: fn(TestColor) -> Bool) -> List<Site> {
  var found = List<Site>()
  for i, pixel in pixels(tab) {
    if offsets.any(x => has_color(tab.color_at(glass(), pixel.x + x, pixel.y))) {
      found.push(seabed.all_sites[i])
    }
  }

  found
}

// A ring is green only at its rim, and a star in the middle too.
fn rings(tab: BrowserTab) -> List<Site> {
  rim = if tab.bounding_box(glass()).width < 500.0 { 4.0 } else { 7.0 }
  sites_with(tab, [rim, -rim], color => is_vacancy_green(color))
}

fn stars(tab: BrowserTab) -> List<Site> { sites_with(tab, [0.0], color => is_vacancy_green(color)) }

fn refusals(tab: BrowserTab) -> List<Site> {
  sites_with(tab, [0.0], color => is_refusal_red(color))
}

fn has_arrow(tab: BrowserTab, from: Site, to: Site) -> Bool {
  start = on_screen(tab, at(from.column, from.row))
  way = on_screen(tab, at(to.column, to.row)) - start
  [0.1, 0.5, 0.85].all(part => {
    pixel = start + way * part
    is_move_blue(color_on_screen(tab, pixel))
  })
}

fn summary(tab: BrowserTab) -> List<Text> { tab.texts(css(".tonight p")) }

test "Show Tonight marks a new tank's first night, follows the current, and changes nothing" {
  set_time_limit(180s)
  tank = samples.first_evening()
  tab = open_saved(tank, width: each(1280, 360))
  show_tonight(tab)
  expect tab.attribute("Tonight", "aria-pressed") == "true"
  for strength in ["Gentle", "Lazy", "Gentle"] {
    tab.click(strength)
    wait(400ms)
    is_gentle = strength == "Gentle"
    expect has_arrow(tab, site(7, 3), site(5, 3))
    expect has_arrow(tab, site(11, 6), site(10, 6)) == is_gentle
    expect has_arrow(tab, site(12, 6), site(12, 8)) == is_gentle
    expect has_arrow(tab, site(15, 7), site(15, if is_gentle { 9 } else { 10 }))
    expect has_arrow(tab, site(10, 2), site(10, 1)) == not is_gentle
    expect has_arrow(tab, site(11, 6), site(11, 9)) == not is_gentle
    expect rings(tab).size == (if is_gentle { 28 } else { 0 })
    expect stars(tab) == if is_gentle { [site(7, 0)] } else { [] }
    expect summary(tab)
      == ["4 will move, {if is_gentle { 1 } else { 0 }} will settle and 0 will be turned away."]
  }

  expect day(tab) == "Day 1" and stored_colony(tab) == tank
}

test "the marks show only with Show Tonight, and only by day" {
  set_time_limit(180s)
  tab = open_saved(samples.first_evening())
  show_tonight(tab)
  tab.click("Clear")
  wait(200ms)
  expect rings(tab) == [] and summary(tab) == []
  tab.click("Tonight")
  wait(200ms)
  expect stars(tab) == [site(7, 0)]
  tab.click("Let night fall")
  wait(200ms)
  expect stars(tab) == [] and not has_arrow(tab, site(7, 3), site(5, 3)) and summary(tab) == []
  wait(5s)
  expect tally(tab, "content") == "8 content" and summary(tab).size == 1
  expect burrows(stored_colony(tab)) == [
    site(5, 3), site(10, 2), site(10, 6), site(12, 8), site(14, 4), site(5, 7), site(15, 9),
    site(7, 0),
  ]
}

test "only the chosen eel's wish and objector are marked" {
  set_time_limit(180s)
  tab = open_saved(samples.first_evening(), width: each(1280, 360))
  show_tonight(tab)
  expect refusals(tab) == []
  choose(tab, "Spigot")
  wait(200ms)
  expect refusals(tab).has(site(5, 5))
  expect has_stop_sign(tab, site(14, 4))
  choose(tab, "Tango")
  wait(200ms)
  expect refusals(tab) == [] and not has_stop_sign(tab, site(14, 4))
}

// It's red above and below a white bar.
fn has_stop_sign(tab: BrowserTab, burrow: Site) -> Bool {
  pixel = on_screen(tab, at(burrow.column, burrow.row))
  color_on_screen(tab, pixel).g > 200
    and [-4.0, 4.0].all(y => is_refusal_red(tab.color_at(glass(), pixel.x, pixel.y + y)))
}

test "the marks and the words count those who'll be turned away" {
  set_time_limit(120s)
  tab = open_saved(samples.three_pairs(), width: each(1280, 360))
  show_tonight(tab)
  expect summary(tab) == ["0 will move, 1 will settle and 3 will be turned away."]
  expect rings(tab) == block(2, 5, 2, 3)
  expect stars(tab) == [site(2, 2)]
}

test "within a second of digging, the marks show the vacancies that it made" {
  set_time_limit(120s)
  tab = open_saved(samples.after_the_first_brood())
  show_tonight(tab)
  expect rings(tab) == []
  tab.click("Heap")
  for _ in 0..5 {
    click_at(tab, camera.above(stored_colony(tab).sand, site(5, 7).spot()))
  }

  tab.hover(css("h1"))
  wait(1s)

  // Row 9 is behind the dune, at the same place in the picture as row 8.
  expect rings(tab).filter(it => it.row != 9) == block(4, 5, 6, 8)
  expect stars(tab).filter(it => it.row != 9) == [site(4, 6), site(4, 8)]
}

test "an overcrowded colony opens as it was saved, with no vacancy and no word of one" {
  set_time_limit(180s)
  tab = open_stored(samples.overcrowded_save)
  tab.resize(360, 740)
  tab.click("Tonight")
  wait(10s)
  expect tally(tab, "out") == "36 of 36 out" and tally(tab, "content") == "22 content"
  expect burrows(stored_colony(tab)) == burrows(samples.overcrowded())
  expect rings(tab) == [] and summary(tab)[0].ends_with("0 will settle and 0 will be turned away.")
  expect not tab.has_text(css(".hint"), "vacancy")

  choose(tab, "Tango")
  expect tab.texts(css(".plan"))[0].starts_with("Tonight: would move, but ")
  for target in [css(".plan"), "Moods", "Food", "Sight", "Clear", "Tonight"] {
    box = tab.bounding_box(target)
    expect box.x >= 0.0 and box.x + box.width <= 360.0 and not tab.overflows_horizontally(target)
  }

  expect not tab.overflows_horizontally(css("html"))
  pass_night(tab)
  expect tab.count(css(".diary li")) > 0 and not tab.has_text(css(".diary"), "vacancy")
}

test "on a phone, no eel's name hides its wish, even in a crowded tank" {
  set_time_limit(120s)
  var tank = samples.overcrowded()
  tank.flow.heading = 6
  tab = open_saved(tank, width: 360)
  show_tonight(tab)
  for i, plan in forecast.of(tank).plans {
    :refused(wish) = plan else continue
    choose(tab, words.name(i))
    wait(200ms)
    pixel = on_screen(tab, camera.above(tank.sand, wish.site.spot()))
    expect is_refusal_red(color_on_screen(tab, pixel))
  }
}

test "on a phone, the ring, the star, the arrow, the cross and the stop sign differ in shape" {
  set_time_limit(120s)
  tab = open_saved(samples.first_evening(), width: 360)
  show_tonight(tab)
  choose(tab, "Spigot")
  wait(200ms)
  shapes = [at(3, 0), at(7, 0), at(5, 3), at(5, 5), at(14, 4)].map(point => {
    middle = on_screen(tab, point)
    List.filled_by(169, i => {
      color = tab.color_at(glass(), middle.x + F64(i % 13 - 6), middle.y + F64(i / 13 - 6))
      is_vacancy_green(color) or is_move_blue(color) or is_refusal_red(color)
    })
  })

  for second in 1..5 {
    for first in 0..second {
      unlike = List.filled_by(169, i => shapes[first][i] != shapes[second][i])
      expect unlike.count(it => it) >= 20
    }
  }
}
