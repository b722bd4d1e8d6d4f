expect heading_toward(1.0, 0.0) == 0 and heading_toward(0.0, 5.0) == 4
expect heading_toward(-1.0, 0.0) == 8 and heading_toward(1.0, -1.0) == 14
expect heading_toward(1.0, -0.01) == 0

test "a site is downstream or upstream, according to the heading" {
  site = Site { column: 13, row: 6 }
  expect Current { heading: 0 }.mouth_at(Sand.level(), site)
    == Place { along: 300, across: 100, height: 250 }
  expect Current { heading: 12 }.mouth_at(Sand.level(), site)
    == Place { along: -100, across: 300, height: 250 }
}

test "a mouth is over its own site" (flow: Current, site: Site) {
  if site.column is 0 | 20 or site.row is 0 | 10 { return }
  spot = flow.spot_under(flow.mouth_at(Sand.level(), site)) else panic("it's beyond the bed")
  expect spot.distance(site.spot()) <= 3
}
